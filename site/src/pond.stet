// The ripples and the koi. A place on the pool has the wall's x, and a y that counts from the far
// shore toward the viewer.
import math { tau }
import shading { Vec2, direction, modulo, noise, vec2 }

// Drops land this far out from the wall.
pub const landing: F32 = 2.5

const ripple_steps: F32 = 110
const most_ripples = 160
const koi_count = 5
const lure_steps = 900

// Koi stay at least this far from the wall.
const shallows: F32 = 6

// `age` runs from 0 to 1, by when the ring is `reach` cells in radius.
pub data Ripple { at: Vec2, reach: F32, age: F32 = 0 }

// `marking`, from 0 to 1, sets a koi's size, its colors and where it wanders. `stroke` is the angle
// that its tail has reached in its beat.
pub data Koi { at: Vec2, marking: F32, heading: F32 = 0, stroke: F32 = 0 }

// The koi swim toward `lure` for `steps_lured` more steps.
pub data Pond {
  ripples: List<Ripple> = [],
  school: List<Koi> = List.filled_by(koi_count, k => Koi {
    at: vec2(F32(18 + k * 32), F32(9 + k % 3 * 5)),
    marking: F32(k) / koi_count,
  }),
  lure: Vec2 = Vec2.zero(),
  steps_lured: Int = 0,
}

pub fn Pond.touch(edit self, at: Vec2) {
  @disturb(at, 16)
  (@lure, @steps_lured) = (at, lure_steps)
}

pub fn Pond.disturb(edit self, at: Vec2, reach: F32) {
  // A gush makes a few clear rings, and not one for each of its drops.
  is_stirring = @ripples.any(ripple => ripple.age < 0.09 and (ripple.at - at).length() < 3)
  if not is_stirring and @ripples.size < most_ripples { @ripples.push(Ripple { at, reach }) }
}

pub fn Pond.step(edit self) {
  for edit ripple in @ripples { ripple.age += 1 / ripple_steps }
  @ripples.retain(ripple => ripple.age < 1)

  @steps_lured = max(@steps_lured - 1, 0)
  for edit koi in @school {
    if @steps_lured > 0 {
      koi.swim(@lure, 0.2 + koi.marking * 0.12)
    } else {
      koi.swim(koi.whim(), 0.08)
    }
  }
}

fn Koi.whim(self) -> Vec2 {
  mood = vec2(@stroke * 0.01, @marking * 53.7)
  vec2(noise(mood) * 280 - 60, noise(mood + 100) * 24 + shallows)
}

fn Koi.swim(edit self, goal: Vec2, speed: F32) {
  forward = direction(@heading)
  turn = forward.cross(goal - @at).atan2(forward.dot(goal - @at))

  // These wrap, or they'd grow too large to add to. A koi's whims repeat after a thousand beats.
  @heading = modulo(@heading + turn.clamp(-1, 1) * speed * 0.12, tau)
  @stroke = modulo(@stroke + speed * 0.7, 1000 * tau)
  @at += forward * vec2(speed, speed / 2)
  @at.y = max(@at.y, shallows)
}
