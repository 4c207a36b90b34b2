// One cell of water in the air. Speeds are in cells for each step, and a second has 60 steps.
import shading { Vec2, random, vec2 }
import ./body { Body }

const radius: F32 = 0.5
const gravity: F32 = 0.028

// No body is thinner than this, so a drop can't pass through one between two steps.
const top_speed: F32 = 1.3

// A drop that has got no lower for this many steps drips off the front of whatever holds it up.
// It's long enough for one that splashes up a gentle chute to run back down.
const patience = 200

// `lean`, from -1 to 1, is the way that this drop scatters when it strikes something.
// `poured_from` is the y of the peg of the tube that poured it, or 0 if none did.
pub data Drop {
  at: Vec2,
  velocity: Vec2,
  lean: F32,
  lowest: F32,
  steps_stuck: Int = 0,
  poured_from: Int = 0,
}

pub fn Drop.new(at: Vec2, velocity: Vec2, seed: Int) -> Drop {
  Drop { at, velocity, lean: random(seed) * 2 - 1, lowest: at.y }
}

// Each drop that was in the air is still there, just as it was. Others may have joined them.
pub spec fn keeps_drops(before: [Drop], after: [Drop]) -> Bool {
  before.size <= after.size and every k in 0..before.size { identical(after[k], before[k]) }
}

// Where a step would take it if nothing were in its way.
pub spec fn Drop.next_place(self) -> Vec2 {
  velocity = vec2(@velocity.x, @velocity.y + gravity)
  @at + velocity * (top_speed / max(velocity.length(), top_speed))
}

pub spec fn Drop.is_stuck(self) -> Bool { @steps_stuck > patience }

// A body pushes a drop that's inside it straight out to its surface, but lets a stuck one through.
pub spec fn pushed_out(at: Vec2, body: Body, is_stuck: Bool) -> Vec2 {
  offset = body.offset_to(at)
  overlap = body.radius + radius - offset.length()
  if overlap <= 0 or is_stuck { at } else { at + offset.normalize_or_zero() * overlap }
}

pub fn Drop.fall(edit self) {
  claim identical(@at, (old self).next_place())

  // It can't leap to the pool.
  claim if old @at.y.abs() <= 1000
      and old @velocity.x.abs() <= 1000
      and old @velocity.y.abs() <= 1000 {
    @at.y <= old @at.y + 1.4
  }

  @velocity.y += gravity
  @velocity *= top_speed / max(@velocity.length(), top_speed)
  @at += @velocity
  @steps_stuck += 1
  if @at.y > @lowest + 1 { (@lowest, @steps_stuck) = (@at.y, 0) }
}

// Moves the drop out of a body's way, and returns how hard it struck if that made a splash.
pub fn Drop.strike(edit self, body: Body) -> F32? {
  claim identical(@at, pushed_out(old @at, body, @is_stuck())) and @is_stuck() == old @is_stuck()

  offset = body.offset_to(@at)
  overlap = body.radius + radius - offset.length()
  if overlap <= 0 { return none }
  if @steps_stuck > patience {
    @lowest = @at.y
    return none
  }

  normal = offset.normalize_or_zero()
  force = max(-@velocity.dot(normal), 0)

  // Water that's only running over a surface stays on it.
  spray = if force > 0.2 { force * body.splashiness } else { 0 }
  @at += normal * overlap
  @velocity += normal * (force + spray * 0.6) + normal.perpendicular() * (spray * @lean)

  // Fast water drags more, so it leaves a chute at much the same speed however it arrived.
  @velocity *= 1 - 0.05 * min(@velocity.length(), top_speed)
  if spray > 0 { force } else { none }
}
