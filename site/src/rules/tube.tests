fn tube_with(scale: Scale, rings: Notch, columns: [Size]) -> Tube {
  var tube = Tube(scale, rings)
  for column in columns { expect tube.admit(column) }
  tube
}

test "a drop weighs by its distance from the pivot" {
  expect tube_with(:small, 1, [2]).leverage() == 0
  expect tube_with(:small, 1, [0]).leverage() == -2
  expect tube_with(:small, 1, [14]).leverage() == 12
  expect tube_with(:large, 1, [0, 10, 10, 23]).leverage() == -4 + 6 + 6 + 19
}

test "a tie doesn't tip a tube, and one more unit of leverage does" {
  var tied = tube_with(:small, 1, [14, 14, 12]), ahead = tube_with(:small, 1, [14, 14, 12, 3])
  expect tied.leverage() == 34 and tied.counterweight() == 34
  tied.swing()
  ahead.swing()
  expect tied.tilt == at_rest and ahead.tilt > at_rest
}

test "water runs to the closed end of a resting tube, and lies level there" {
  var tube = tube_with(:small, 5, [9, 9, 9, 10, 10, 10, 11, 11, 12])
  for _ in 0..30 { expect tube.flow() == 0 }
  expect tube.depths == [3, 2, 2, 1, 1, 0, 0, 0, 0, 0, 0, 0, 0, 0, 0]
}

test "a tube turns a drop away when its mouth is full" {
  var tube = tube_with(:small, 1, [13, 13, 13, 13, 13, 13])
  expect not tube.admit(13)
  expect tube.water() == 6
}

test "under a drip, every tube fills, tips all the way, empties and rights itself" {
  var tube = Tube(each(Scale.all), each(1..=5))
  steps_per_drop = each(3, 8, 20)
  for step in 0..4000 {
    // Drops that are still running in from the mouth may make it nod before it really goes.
    if tube.tilt > 0 { break }
    if step % steps_per_drop == 0 { expect tube.admit(tube.depths.size - 5) }
    _ = tube.flow()
    tube.swing()
  }

  var lowest = tube.tilt
  for _ in 0..300 {
    _ = tube.flow()
    tube.swing()
    lowest = max(lowest, tube.tilt)
  }

  expect (lowest, tube.water(), tube.tilt) == (fully_tipped, 0, at_rest)
}

// Some drops arrive at one column on each of some steps.
data Gush { column: u8, drops: Depth, steps: u8 }

test "however it was filled, a tube that's left alone is at rest in five seconds" (
  scale: Scale,
  rings: Notch,
  gushes: List<Gush>,
) {
  var tube = Tube(scale, rings)
  for gush in gushes {
    for _ in 0..gush.steps {
      tube.swing()
      _ = tube.flow()
      for _ in 0..gush.drops { _ = tube.admit(gush.column % tube.depths.size) }
    }
  }

  for step in 0..360 {
    tube.swing()
    _ = tube.flow()
    if step >= 300 { expect tube.tilt == at_rest }
  }
}
