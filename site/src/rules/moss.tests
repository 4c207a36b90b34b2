import shading { vec2 }

fn patch_at(x: Int, y: Int) -> Int { y / patch_size * columns + x / patch_size }

test "a splash is wettest in the middle, and leaves far stone dry" {
  var wall = Wall(bare())
  wall.wet(vec2(41, 61), 1000, reach: 3)
  expect [41, 45, 47, 49].map(x => Int(wall.damp[patch_at(x, 61)])) == [1000, 600, 100, 0]
}

test "a splash beyond the wall's edge doesn't wrap around to the other side" {
  var wall = Wall(bare())
  wall.wet(each(vec2(-20, 50), vec2(180, 50), vec2(50, -20), vec2(50, 1e9)), 1000, reach: 3)
  expect wall.damp.all(damp => damp == 0)
}

test "stone that's splashed more often grows thicker moss, which lasts once it's dry" {
  var wall = Wall(bare())
  for turn in 0..200 {
    wall.wet(vec2(30, 50), 1000, reach: 2)
    if turn % 8 == 0 { wall.wet(vec2(80, 50), 1000, reach: 2) }
    wall.dry()
    wall.grow(turn)
  }

  for _ in 0..400 { wall.dry() }
  expect wall.damp.all(damp => damp == 0)
  expect wall.moss[patch_at(30, 50)] > 180
  expect 20 < wall.moss[patch_at(80, 50)] < 90
  expect wall.moss[patch_at(130, 50)] == 0
}
