import ../rules/fitting { Fitting }

test "a tube's cells are stacked up from its floor, whichever way it faces" {
  var hung = Piece(Fitting { kind: :tube, x: 80, y: 50, facing: each(:left, :right) })
  for _ in 0..2 { expect hung.take_in(vec2(10, 0)) }
  pose = hung.body().pose
  expect in_piece(hung).map(cell => (pose.to_local(cell.at) * 2).map(shading.round) / 2)
    == [vec2(10, 1.5), vec2(10, 0.5)]
  expect pose.down.y > 0
}
