import shading { vec2 }
import ./body { Pose }
import ./fitting { Facing }

fn fall_among(bodies: [Body], from: Vec2, steps: Int, seed: Int = 0) -> Drop {
  var drop = Drop(from, Vec2.zero(), seed)
  for _ in 0..steps {
    drop.fall()
    for solid in bodies { _ = drop.strike(solid) }
  }

  drop
}

fn plank(center: Vec2, tilt: F32) -> Body {
  Body { pose: Pose(center, tilt: tilt), back: -20, front: 20, radius: 1 }
}

test "a drop at full speed doesn't pass through a thin plank, but runs down it" {
  start = vec2(0, F32(each(0..13)) / 10)
  drop = fall_among([plank(vec2(0, 80), 0.2)], start, 105)
  expect drop.at.x > 3 and drop.at.y < 80 + drop.at.x * 0.2
}

test "a drop that's trapped between two planks drips past them in the end" {
  trap = [plank(vec2(0, 20), 0.4), plank(vec2(0, 20), -0.4)]
  expect fall_among(trap, vec2(1, 10), 60).at.y < 20
  expect fall_among(trap, vec2(1, 10), 350).at.y > 40
}

test "a splashy body scatters drops to both sides" {
  boulder = Body { pose: Pose(vec2(0, 30)), radius: 4, splashiness: 0.4 }
  landings = List.filled_by(20, seed => fall_among([boulder], Vec2.zero(), 120, seed: seed).at.x)
  expect landings.any(x => x < -8) and landings.any(x => x > 8)
}

test "a body pushes a drop to the nearest point of its surface, and leaves others alone" {
  pose = Pose(vec2(60, 50), facing: each(Facing.all), tilt: each(-0.42, 0, 0.52))
  rod = Body { pose, back: -8, front: 10, radius: 2.5 }
  for (from, to) in [
    (vec2(4, -1), vec2(4, -3)),
    (vec2(-7, 0.1), vec2(-7, 3)),
    (vec2(11, 0), vec2(13, 0)),
    (vec2(-8.6, 0.8), vec2(-9.8, 2.4)),
    (vec2(4, -3.1), vec2(4, -3.1)),
    (vec2(-11.1, 0), vec2(-11.1, 0)),
  ] {
    var drop = Drop(pose.to_garden(from), vec2(0, 1), 0)
    expect rod.is_near(drop.at)
    _ = drop.strike(rod)
    expect (pose.to_local(drop.at) - to).length() < 0.01
  }
}
