// What stirs the pool's surface. A place on it has the wall's x, and a y that counts from the far
// shore toward the viewer.
import shading { Vec2 }

// Drops land this far out from the wall.
pub const landing: F32 = 2.5

const ripple_steps: F32 = 110
const most_ripples = 160

// `age` runs from 0 to 1, by when the ring is `reach` cells in radius.
pub data Ripple { at: Vec2, reach: F32, age: F32 = 0 }

pub data Pond { ripples: List<Ripple> = [] }

pub fn Pond.disturb(edit self, at: Vec2, reach: F32) {
  // A gush makes a few clear rings, and not one for each of its drops.
  is_stirring = @ripples.any(ripple => ripple.age < 0.09 and (ripple.at - at).length() < 3)
  if not is_stirring and @ripples.size < most_ripples { @ripples.push(Ripple { at, reach }) }
}

pub fn Pond.step(edit self) {
  for edit ripple in @ripples { ripple.age += 1 / ripple_steps }
  @ripples.retain(ripple => ripple.age < 1)
}
