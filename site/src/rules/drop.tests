import shading { vec2 }
import ./body { Pose }

fn fall_among(bodies: [Body], from: Vec2, steps: Int, seed: Int = 0) -> Drop {
  var drop = Drop(from, Vec2.zero(), seed)
  for _ in 0..steps {
    drop.fall()
    for solid in bodies { _ = drop.strike(solid) }
  }

  drop
}

fn plank(center: Vec2, tilt: F32) -> Body {
  Body { pose: Pose(center, tilt: tilt), back: -20, front: 20, radius: 1 }
}

test "a drop at full speed doesn't pass through a thin plank, but runs down it" {
  start = vec2(0, F32(each(0..13)) / 10)
  drop = fall_among([plank(vec2(0, 80), 0.2)], start, 105)
  expect drop.at.x > 3 and drop.at.y < 80 + drop.at.x * 0.2
}

test "a drop that's trapped between two planks drips past them in the end" {
  trap = [plank(vec2(0, 20), 0.4), plank(vec2(0, 20), -0.4)]
  expect fall_among(trap, vec2(1, 10), 60).at.y < 20
  expect fall_among(trap, vec2(1, 10), 350).at.y > 40
}

test "a splashy body scatters drops to both sides" {
  boulder = Body { pose: Pose(vec2(0, 30)), radius: 4, splashiness: 0.4 }
  landings = List.filled_by(20, seed => fall_among([boulder], Vec2.zero(), 120, seed: seed).at.x)
  expect landings.any(x => x < -8) and landings.any(x => x > 8)
}
