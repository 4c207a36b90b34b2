import shading { vec2 }
import ./hand { mouse_at, small_world }
import ./rules/fitting { Fitting }
import ./rules/moss

test "taking down a piece in the middle of a drag ends the drag" {
  var scene = small_world(), visitor = Visitor()
  visitor.hand.press(edit scene, mouse_at(100, 11))
  visitor.take_down(edit scene)
  visitor.hand.move(edit scene, mouse_at(65, 58))
  visitor.take_down(edit scene)
  expect scene.garden.pieces.map(hung => hung.fitting.peg()) == [vec2(40, 50)]
}

fn fittings_in(scene: World) -> List<Fitting> { scene.garden.pieces.map(hung => hung.fitting) }

test "any piece that's taken down and put straight back leaves the same arrangement" (
  fittings: List<Fitting>,
) {
  var scene = World(fittings, moss.bare())
  before = fittings_in(scene)
  for index in 0..before.size {
    var visitor = Visitor { hand: Hand { selected: index } }
    visitor.take_down(edit scene)
    for _ in 0..2 { visitor.put_back(edit scene) }
    expect fittings_in(scene) == before and visitor == Visitor { hand: Hand { selected: index } }
  }
}

test "a press still picks up the small stone in front of a large one that's been put back" {
  large = Fitting { kind: :stone, x: 100, y: 50, scale: :large }
  small = Fitting { ..large, x: 102, scale: :small }
  var scene = World([large, small], moss.bare()), visitor = Visitor { hand: Hand { selected: 0 } }
  visitor.take_down(edit scene)
  visitor.put_back(edit scene)
  visitor.hand.press(edit scene, mouse_at(102, 50))
  expect fittings_in(scene) == [large, small] and visitor.hand.selected == 1
}

test "putting a piece back ends a drag, or lets go of the leaf" {
  var scene = small_world(), visitor = Visitor { hand: Hand { selected: 0 } }
  visitor.take_down(edit scene)
  visitor.hand.press(edit scene, each(mouse_at(40, 50), mouse_at(100, 80)))
  visitor.put_back(edit scene)
  visitor.hand.move(edit scene, mouse_at(65, 58))
  expect fittings_in(scene) == fittings_in(small_world())
  expect visitor.hand.selected == 0 and scene.leaf is none
}

test "a tube comes back empty, and the water that it had is still in the air" {
  tube = Fitting { kind: :tube, x: 90, y: 40 }
  var scene = World([tube, Fitting { kind: :spout, x: 100 }], moss.bare())
  var visitor = Visitor { hand: Hand { selected: 0 } }
  for _ in 0..200 { scene.step() }
  (held, falling) = (scene.garden.pieces[0].water(), scene.garden.air.size)
  visitor.take_down(edit scene)
  visitor.put_back(edit scene)
  expect held > 10 and scene.garden.pieces[0].water() == 0
  expect scene.garden.air.size == falling + held
}
