test "drops that land together share a ripple, which fades" {
  var pond = Pond {}
  for x in [40, 41, 90] { pond.disturb(shading.vec2(F32(x), landing), 9) }
  expect pond.ripples.size == 2
  for _ in 0..120 { pond.step() }
  expect pond.ripples.is_empty()
}

test "koi come to a touch, and never leave the water" {
  var pond = Pond {}
  pond.touch(vec2(20, 0))
  var nearest = List.filled(pond.school.size, F32(999))
  for _ in 0..lure_steps {
    pond.step()
    for k, koi in pond.school {
      nearest[k] = min(nearest[k], (koi.at - vec2(20, 0)).length())
      expect koi.at.y >= shallows
    }
  }

  expect nearest.all(distance => distance < 20)
}
