fn moss_at(world: World, x: Int, y: Int) -> u8 {
  world.wall.moss[y / moss.patch_size * moss.columns + x / moss.patch_size]
}

test "moss grows around a stone that's splashed, and not around one that isn't" {
  var world = World(
    [
      Fitting { kind: :spout, x: 40 },
      Fitting { kind: :stone, x: 40, y: 60 },
      Fitting { kind: :stone, x: 120, y: 60 },
    ],
    moss.bare(),
  )
  for _ in 0..60 * steps_a_second { world.step() }
  expect moss_at(world, 45, 54) > 40
  expect moss_at(world, 125, 54) == 0
}
