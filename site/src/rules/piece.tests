const medium_tube = Fitting { kind: :tube, x: 80, y: 50 }

fn tube_with_three_drops() -> Piece {
  var piece = Piece(medium_tube)
  for _ in 0..3 { expect piece.take_in(vec2(10, 0)) }
  piece
}

test "a resting tube raises its mouth on the side that it faces" {
  right = Piece(medium_tube).body().pose.to_garden(vec2(10, 0))
  left = Piece(Fitting { ..medium_tube, facing: :left }).body().pose.to_garden(vec2(10, 0))
  expect (right - vec2(89.1, 45.9)).length() < 0.1
  expect (left - vec2(70.9, 45.9)).length() < 0.1
}

test "water gets into a tube only by its mouth" {
  var piece = Piece(medium_tube)
  expect not piece.take_in(each(vec2(2, -2), vec2(17, 0), vec2(10, 3), vec2(10, -6)))
}

test "a tube that's moved keeps its water" {
  var piece = tube_with_three_drops(), air = List<Drop>()
  piece.refit(Fitting { ..medium_tube, x: 20, notch: 5 }, edit air)
  expect (piece.water(), air.size) == (3, 0)
}

test "a tube that's cut to another size drops its water where it lay" {
  var piece = tube_with_three_drops(), air = List<Drop>()
  piece.refit(Fitting { ..medium_tube, scale: :small }, edit air)
  expect (piece.water(), air.size) == (0, 3)
  expect air.all(spilt => (spilt.at - vec2(89.1, 45.9)).length() < 2)
}

test "a tube's mouth ends at its lip, and is as long as its size gives it" {
  (scale, from, to) =
    each((fitting.Scale.small, 4.5, 12.5), (:medium, 5.5, 15.5), (:large, 7.5, 19.5))
  var piece = Piece(Fitting { ..medium_tube, scale })
  expect [from - 0.1, from + 0.1, to - 0.1, to + 0.1].map(x => piece.take_in(vec2(F32(x), 0)))
    == [false, true, true, false]
}
