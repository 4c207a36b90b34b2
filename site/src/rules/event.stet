import shading { Vec2 }
import ./fitting { Fitting }

// Something that a step did, for the moss, the pool and the sound to follow.
pub type Event =
  | splash(at: Vec2, force: F32)
  | plop(x: F32)
  | knock(tube: Fitting)
  | chime(bell: Fitting)
