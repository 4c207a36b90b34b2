// One cell of water in the air. Speeds are in cells for each step, and a second has 60 steps.
import shading { Vec2, random }
import ./body { Body }

const radius: F32 = 0.5
const gravity: F32 = 0.028

// No body is thinner than this, so a drop can't pass through one between two steps.
const top_speed: F32 = 1.3

// A drop that has got no lower for this many steps drips off the front of whatever holds it up.
// It's long enough for one that splashes up a gentle chute to run back down.
const patience = 200

// `lean`, from -1 to 1, is the way that this drop scatters when it strikes something.
pub data Drop { at: Vec2, velocity: Vec2, lean: F32, lowest: F32, steps_stuck: Int = 0 }

pub fn Drop.new(at: Vec2, velocity: Vec2, seed: Int) -> Drop {
  Drop { at, velocity, lean: random(seed) * 2 - 1, lowest: at.y }
}

// Each drop that was in the air is still there, just as it was. Others may have joined them.
pub spec fn keeps_drops(before: [Drop], after: [Drop]) -> Bool {
  before.size <= after.size and every k in 0..before.size { identical(after[k], before[k]) }
}

pub fn Drop.fall(edit self) {
  @velocity.y += gravity
  @velocity *= top_speed / max(@velocity.length(), top_speed)
  @at += @velocity
  @steps_stuck += 1
  if @at.y > @lowest + 1 { (@lowest, @steps_stuck) = (@at.y, 0) }
}

// Moves the drop out of a body's way, and returns how hard it struck if that made a splash.
pub fn Drop.strike(edit self, body: Body) -> F32? {
  offset = body.offset_to(@at)
  overlap = body.radius + radius - offset.length()
  if overlap <= 0 { return none }
  if @steps_stuck > patience {
    @lowest = @at.y
    return none
  }

  normal = offset.normalize_or_zero()
  force = max(-@velocity.dot(normal), 0)

  // Water that's only running over a surface stays on it.
  spray = if force > 0.2 { force * body.splashiness } else { 0 }
  @at += normal * overlap
  @velocity += normal * (force + spray * 0.6) + normal.perpendicular() * (spray * @lean)

  // Fast water drags more, so it leaves a chute at much the same speed however it arrived.
  @velocity *= 1 - 0.05 * min(@velocity.length(), top_speed)
  if spray > 0 { force } else { none }
}
