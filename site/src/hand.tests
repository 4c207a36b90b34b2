import ./rules/moss

pub fn small_world() -> World {
  World([Fitting { kind: :spout, x: 100 }, Fitting { kind: :tube, x: 40, y: 50 }], moss.bare())
}

// A cell is four pixels wide.
pub fn mouse_at(x: F32, y: F32) -> Pointer {
  Pointer { tip: :mouse, at: vec2(x, y), pixel: vec2(x, y) * 4 }
}

test "a piece follows the hand from where it was picked up, and stops at the wall's edge" {
  var scene = small_world(), hand = Hand {}
  hand.press(edit scene, mouse_at(45, 48))
  hand.move(edit scene, mouse_at(65, 58))
  expect scene.garden.pieces[1].fitting.peg() == vec2(60, 60)
  hand.move(edit scene, mouse_at(-500, 500))
  hand.let_go(edit scene)
  hand.move(edit scene, mouse_at(65, 58))
  expect scene.garden.pieces[1].fitting.peg() == vec2(8, 102)
}

test "a piece stays put until the pointer strays, and then follows it even back to the next peg" {
  (tip, limit) = each((Tip.mouse, F32(3)), (:finger, 8), (:pen, 8))
  way = each(vec2(1, 0), vec2(0, -1), vec2(-0.6, 0.8))
  var scene = small_world(), hand = Hand {}
  peg = vec2(40, 50)

  // A cell is one pixel wide here.
  hand.press(edit scene, Pointer { tip, at: peg, pixel: peg })
  for (slide, follows) in [
    (limit - 0.1, false),
    (-limit + 0.1, false),
    (limit + 0.1, true),
    (F32(1), true),
  ] {
    at = peg + way * slide
    hand.move(edit scene, Pointer { tip, at, pixel: at })
    expect scene.garden.pieces[1].fitting.peg() == if follows { at.map(shading.round) } else { peg }
  }
}

test "the leaf and the koi follow the smallest move" {
  var scene = small_world(), hand = Hand {}
  hand.press(edit scene, mouse_at(100, 50))
  hand.move(edit scene, mouse_at(100.25, 50))
  expect scene.leaf?.pose.origin == vec2(100.25, 50)
  hand.press(edit scene, mouse_at(100, 120))
  hand.move(edit scene, mouse_at(100.25, 120))
  expect scene.pond.lure.x == 100.25
}

test "a leaf in the stream scatters it, until it's let go" {
  var scene = small_world(), hand = Hand {}
  hand.press(edit scene, mouse_at(100, 50))
  for _ in 0..200 { scene.step() }
  expect hand.selected is none and scene.garden.air.any(falling => falling.at.x > 110)
  hand.let_go(edit scene)
  for _ in 0..200 { scene.step() }
  expect scene.garden.air.all(falling => 99 < falling.at.x < 101)
}

test "a bell that's been dropped on a wheel can be picked up again" {
  wheel = Fitting { kind: :wheel, x: 80, y: 50 }
  var scene = World([wheel, Fitting { kind: :bell, x: 83, y: 50 }], moss.bare()), hand = Hand {}
  hand.press(edit scene, mouse_at(83, 50))
  expect hand.selected == 1
}

test "a leaf that's held by a key starts below the selected piece, and stays on the wall" {
  var scene = small_world(), hand = Hand { selected: 0 }
  hand.hold_leaf(edit scene, Vec2.zero())
  expect scene.leaf?.pose.origin == vec2(100, 21) and hand.selected is none
  hand.hold_leaf(edit scene, vec2(500, -500))
  hand.call_koi(edit scene)
  expect scene.leaf?.pose.origin == vec2(160, 0) and scene.pond.lure.x == 160
}
