import ./garden { Garden }

test "in each starting garden, every tube knocks, every bell rings and every wheel turns" {
  set_time_limit(120s)
  var idle = each(Layout.all).fittings()
  var running = Garden(idle)
  expect running.pieces.size == idle.size
  idle.retain(one => one.kind is :tube | :bell | :wheel)
  for _ in 0..2400 {
    _ = running.step()
    for hung in running.pieces {
      if hung.steps_silent == 0 or hung.rotor.spin.abs() > 0.01 {
        idle.retain(one => one != hung.fitting)
      }
    }
  }

  expect idle == []
}
