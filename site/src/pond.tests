test "drops that land together share a ripple, which fades" {
  var pond = Pond {}
  for x in [40, 41, 90] { pond.disturb(shading.vec2(F32(x), landing), 9) }
  expect pond.ripples.size == 2
  for _ in 0..120 { pond.step() }
  expect pond.ripples.is_empty()
}
