import ./rules/layouts { Layout }

fn moss_at(world: World, x: Int, y: Int) -> u8 {
  world.wall.moss[y / moss.patch_size * moss.columns + x / moss.patch_size]
}

test "moss grows around a stone that's splashed, and not around one that isn't" {
  var world = World(
    [
      Fitting { kind: :spout, x: 40 },
      Fitting { kind: :stone, x: 40, y: 60 },
      Fitting { kind: :stone, x: 120, y: 60 },
    ],
    moss.bare(),
  )
  for _ in 0..60 * steps_a_second { world.step() }
  expect moss_at(world, 45, 54) > 40
  expect moss_at(world, 125, 54) == 0
}

// A change that's meant to leave the water and the moss alone has to leave these figures alone.
test "a minute leaves each starting garden with just these drops, and this much moss" {
  set_time_limit(2m)
  (layout, drops, mossy_patches) = each(
    (Layout.cascade, (298, 95, 223, 3884), 2840),
    (:twin_stairs, (298, 124, 292, 3786), 2608),
    (:bell_choir, (298, 164, 144, 3894), 3399),
    (:mill_race, (299, 301, 26, 3874), 2662),
    (:bare_wall, (300, 19, 0, 4181), 519),
  )
  var world = World(layout.fittings(), moss.bare())
  for _ in 0..3600 { world.step() }

  running = world.garden
  in_tubes = running.pieces.sum(hung => hung.water())
  expect (running.spring, running.air.size, in_tubes, running.pool) == drops
  expect world.wall.moss.count(thickness => thickness > 0) == mossy_patches
}
