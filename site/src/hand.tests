import ./rules/moss

fn small_world() -> World {
  World([Fitting { kind: :spout, x: 100 }, Fitting { kind: :tube, x: 40, y: 50 }], moss.bare())
}

// A cell is four pixels wide.
fn mouse_at(x: F32, y: F32) -> Pointer {
  Pointer { tip: :mouse, at: vec2(x, y), pixel: vec2(x, y) * 4 }
}

test "a piece follows the hand from where it was picked up, and stops at the wall's edge" {
  var scene = small_world(), hand = Hand {}
  hand.press(edit scene, mouse_at(45, 48))
  hand.move(edit scene, mouse_at(65, 58))
  expect scene.garden.pieces[1].fitting.peg() == vec2(60, 60)
  hand.move(edit scene, mouse_at(-500, 500))
  hand.let_go(edit scene)
  hand.move(edit scene, mouse_at(65, 58))
  expect scene.garden.pieces[1].fitting.peg() == vec2(8, 102)
}

test "a piece stays put until the pointer strays, and then follows it even back to the next peg" {
  (tip, limit) = each((Tip.mouse, F32(3)), (:finger, 8), (:pen, 8))
  way = each(vec2(1, 0), vec2(0, -1), vec2(-0.6, 0.8))
  var scene = small_world(), hand = Hand {}
  peg = vec2(40, 50)

  // A cell is one pixel wide here.
  hand.press(edit scene, Pointer { tip, at: peg, pixel: peg })
  for (slide, follows) in [
    (limit - 0.1, false),
    (-limit + 0.1, false),
    (limit + 0.1, true),
    (F32(1), true),
  ] {
    at = peg + way * slide
    hand.move(edit scene, Pointer { tip, at, pixel: at })
    expect scene.garden.pieces[1].fitting.peg() == if follows { at.map(shading.round) } else { peg }
  }
}

test "the leaf and the koi follow the smallest move" {
  var scene = small_world(), hand = Hand {}
  hand.press(edit scene, mouse_at(100, 50))
  hand.move(edit scene, mouse_at(100.25, 50))
  expect scene.leaf?.pose.origin == vec2(100.25, 50)
  hand.press(edit scene, mouse_at(100, 120))
  hand.move(edit scene, mouse_at(100.25, 120))
  expect scene.pond.lure.x == 100.25
}

test "a leaf in the stream scatters it, until it's let go" {
  var scene = small_world(), hand = Hand {}
  hand.press(edit scene, mouse_at(100, 50))
  for _ in 0..200 { scene.step() }
  expect hand.selected is none and scene.garden.air.any(falling => falling.at.x > 110)
  hand.let_go(edit scene)
  for _ in 0..200 { scene.step() }
  expect scene.garden.air.all(falling => 99 < falling.at.x < 101)
}

test "new pieces are selected, and keep clear of each other" {
  var scene = small_world(), hand = Hand {}
  kind = each(Kind.all)
  for count in 2..7 {
    hand.hang(edit scene, kind)
    expect hand.selected == count
    expect room_at(scene.garden.pieces[count].fitting.peg(), scene.garden.pieces[..count]) > 12
  }
}

test "taking down a piece in the middle of a drag ends the drag" {
  var scene = small_world(), hand = Hand {}
  hand.press(edit scene, mouse_at(100, 11))
  hand.take_down(edit scene)
  hand.move(edit scene, mouse_at(65, 58))
  hand.take_down(edit scene)
  expect scene.garden.pieces.map(hung => hung.fitting.peg()) == [vec2(40, 50)]
}

test "a bell that's been dropped on a wheel can be picked up again" {
  wheel = Fitting { kind: :wheel, x: 80, y: 50 }
  var scene = World([wheel, Fitting { kind: :bell, x: 83, y: 50 }], moss.bare()), hand = Hand {}
  hand.press(edit scene, mouse_at(83, 50))
  expect hand.selected == 1
}

test "a leaf that's held by a key starts below the selected piece, and stays on the wall" {
  var scene = small_world(), hand = Hand { selected: 0 }
  hand.hold_leaf(edit scene, Vec2.zero())
  expect scene.leaf?.pose.origin == vec2(100, 21) and hand.selected is none
  hand.hold_leaf(edit scene, vec2(500, -500))
  hand.call_koi(edit scene)
  expect scene.leaf?.pose.origin == vec2(160, 0) and scene.pond.lure.x == 160
}

fn fittings_in(scene: World) -> List<Fitting> { scene.garden.pieces.map(hung => hung.fitting) }

test "any piece that's taken down and put straight back leaves the same arrangement" (
  fittings: List<Fitting>,
) {
  var scene = World(fittings, moss.bare())
  before = fittings_in(scene)
  for index in 0..before.size {
    var hand = Hand { selected: index }
    hand.take_down(edit scene)
    for _ in 0..2 { hand.put_back(edit scene) }
    expect fittings_in(scene) == before and hand == Hand { selected: index }
  }
}

test "a press still picks up the small stone in front of a large one that's been put back" {
  large = Fitting { kind: :stone, x: 100, y: 50, scale: :large }
  small = Fitting { ..large, x: 102, scale: :small }
  var scene = World([large, small], moss.bare()), hand = Hand { selected: 0 }
  hand.take_down(edit scene)
  hand.put_back(edit scene)
  hand.press(edit scene, mouse_at(102, 50))
  expect fittings_in(scene) == [large, small] and hand.selected == 1
}

test "putting a piece back ends a drag, or lets go of the leaf" {
  var scene = small_world(), hand = Hand { selected: 0 }
  hand.take_down(edit scene)
  hand.press(edit scene, each(mouse_at(40, 50), mouse_at(100, 80)))
  hand.put_back(edit scene)
  hand.move(edit scene, mouse_at(65, 58))
  expect fittings_in(scene) == fittings_in(small_world())
  expect hand.selected == 0 and scene.leaf is none
}

test "a tube comes back empty, and the water that it had is still in the air" {
  tube = Fitting { kind: :tube, x: 90, y: 40 }
  var scene = World([tube, Fitting { kind: :spout, x: 100 }], moss.bare())
  var hand = Hand { selected: 0 }
  for _ in 0..200 { scene.step() }
  (held, falling) = (scene.garden.pieces[0].water(), scene.garden.air.size)
  hand.take_down(edit scene)
  hand.put_back(edit scene)
  expect held > 10 and scene.garden.pieces[0].water() == 0
  expect scene.garden.air.size == falling + held
}
