test "drops that land together share a ripple, which fades" {
  var pond = Pond {}
  for x in [40, 41, 90] { pond.disturb(shading.vec2(F32(x), landing), 9) }
  expect pond.ripples.size == 2
  for _ in 0..120 { pond.step() }
  expect pond.ripples.is_empty()
}

test "koi come to a touch, and never leave the water" {
  var pond = Pond {}
  pond.touch(vec2(20, 0))
  var nearest = List.filled(pond.school.size, F32(999))
  for _ in 0..lure_steps {
    pond.step()
    for k, koi in pond.school {
      nearest[k] = min(nearest[k], (koi.at - vec2(20, 0)).length())
      expect koi.at.y >= shallows
    }
  }

  expect nearest.all(distance => distance < 20)
}

test "a koi still beats its tail and turns after four days" {
  set_time_limit(120s)
  var koi = Koi { at: vec2(80, 15), marking: 0 }
  for _ in 0..4 * 24 * 3600 * 60 { koi.swim(vec2(80, 20), 0.08) }
  before = copy koi
  koi.swim(koi.at + direction(koi.heading + 0.1) * 50, 0.08)
  expect 0.05 < koi.stroke - before.stroke < 0.06
  expect 0.0009 < koi.heading - before.heading < 0.001
}
