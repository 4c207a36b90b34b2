// Presses, taps and drags on the wall.
import shading { vec2 }
import test_tabs { css, wait }
import ../keepsake { Keepsake }
import ../rules/fitting { Fitting }
import ./helpers {
  Device, click_at, desktop, drag, open_on, phone, place_of, point_at, saved_in, selected_in,
  store_garden, tap_at,
}
import ./pixels { color_of, open_drawn }

with test_tabs

test "a dragged piece moves and is outlined, and a press on bare wall holds up a leaf" {
  set_time_limit(8m)
  tab = open_drawn()
  drag(tab, (114.0, 51.0), (80.0, 30.0))
  wait(250ms)
  expect color_of(tab, 113.0, 49.0).is_stone() and color_of(tab, 79.0, 28.0).r > 175
  expect color_of(tab, 80.0, 22.7).r > 220

  point_at(tab, 60.0, 40.0)
  tab.pointer_down()
  wait(250ms)
  expect color_of(tab, 60.0, 39.0).is_green() and color_of(tab, 80.0, 22.7).r < 180
}

test "a press on the top of a chute, or the tip of a tube, doesn't go through to the piece behind" {
  set_time_limit(8m)
  tab = open_on(desktop, Keepsake {
    fittings: [
      Fitting { kind: :wheel, x: 40, y: 40 },
      Fitting { kind: :chute, x: 40, y: 40 },
      Fitting { kind: :stone, x: 100, y: 80, scale: :large },
      Fitting { kind: :tube, x: 82, y: 87, scale: :large },
    ],
  })

  selected = [(40.0, 38.5), (40.0, 44.0), (100.0, 81.5), (103.0, 78.0)].map(at => {
    click_at(tab, at)
    selected_in(tab) else ""
  })

  expect selected == ["chute", "wheel", "tube", "stone"].map(kind => "The selected {kind}")
}

test "a tap on a low stone doesn't press the button that appears under the finger" {
  set_time_limit(8m)
  stone = Fitting { kind: :stone, x: 113, y: 97 }
  tab = open_on(phone, Keepsake { fittings: [stone] })
  tap_at(tab, 444.0, 253.0)
  expect saved_in(tab).fittings == [stone] and tab.is_visible("Take it down")
  tab.tap("Take it down")
  expect saved_in(tab).fittings == []
}

test "a low stone that's been tapped can be tapped again, and dragged from the same spot" {
  set_time_limit(8m)
  stone = Fitting { kind: :stone, x: 113, y: 97 }
  tab = open_on(phone, Keepsake { fittings: [stone] })
  for _ in 0..2 { tap_at(tab, 444.0, 253.0) }
  expect saved_in(tab).fittings == [stone] and tab.is_visible("Take it down")

  tab.finger_down(css("canvas"), 444.0, 253.0)
  tab.finger_move(css("canvas"), 370.0, 170.0)
  tab.finger_up()
  expect saved_in(tab).fittings == [Fitting { ..stone, x: 80, y: 60 }]
}

test "a tap only selects a piece, whatever it is, all along the foot of the wall" {
  set_time_limit(8m)
  tab = open_on(phone, Keepsake { fittings: [] })
  for kind in fitting.Kind.all.filter(one => one != :spout) {
    for x in 8..=152 by 12 {
      piece = Fitting { kind, x, y: 97 }
      store_garden(tab, Keepsake { fittings: [piece] })

      // A cell is 2.24 pixels wide here, and the wall begins 191 pixels in.
      tap_at(tab, 191.0 + F64(x) * 2.24, 253.0)
      expect saved_in(tab).fittings == [piece] and tab.is_visible("Take it down")
    }
  }
}

test "a tap only selects a piece that juts out past the wall, to where its buttons will be" {
  set_time_limit(8m)
  tab = open_on(phone, Keepsake { fittings: [] })
  tab.resize(640, 340)
  for y in 42..=102 by 10 {
    chute = Fitting { kind: :chute, x: 152, y, scale: :large, notch: 1 }
    store_garden(tab, Keepsake { fittings: [chute] })
    (across, down) = place_of(tab, chute.peg() + vec2(18, 2))
    tap_at(tab, across, down)
    expect saved_in(tab).fittings == [chute] and tab.is_visible("Take it down")
  }
}

const lone_stone = Fitting { kind: :stone, x: 80, y: 56 }

test "a finger that slides up to 8 pixels only selects, and after that can reach any peg" {
  set_time_limit(8m)
  tab = open_on(phone, Keepsake { fittings: [] })
  tab.resize(360, 640)
  for (slides, x) in [([2.0][..], 80), ([7.0], 80), ([8.0], 80), ([26.0], 92), ([26.0, 2.0], 81)] {
    store_garden(tab, Keepsake { fittings: [lone_stone] })
    tab.press("escape")
    tab.finger_down(css("canvas"), 180.0, 250.0)
    for slide in slides { tab.finger_move(css("canvas"), 180.0 + slide, 250.0) }
    tab.finger_up()
    expect saved_in(tab).fittings == [Fitting { ..lone_stone, x }]
    expect tab.is_visible("Take it down")
  }
}

test "a mouse that moves up to 3 pixels only selects" {
  set_time_limit(8m)
  tab = open_on(desktop, Keepsake { fittings: [lone_stone] })
  for (pixels, x) in [(2.0, 80), (3.0, 80), (4.0, 81)] {
    drag(tab, (80.0, 56.0), (80.0 + pixels / 4.0, 56.0))
    expect saved_in(tab).fittings == [Fitting { ..lone_stone, x }]
    expect tab.is_visible("Take it down")
  }
}

test "a click on any piece, even one that's just been added, leaves the saved pieces alone" {
  set_time_limit(8m)
  tab = open_on(desktop)
  for kind in fitting.Kind.all { tab.click("Add a {kind.name}") }
  before = saved_in(tab).fittings
  expect before.size == 22
  for one in before {
    peg = (F64(one.peg().x), F64(one.peg().y))
    click_at(tab, peg)
    expect selected_in(tab) == "The selected {one.kind.name}"
    expect saved_in(tab).fittings == before
  }
}

test "a near miss selects a stone, and the hint stays until the wall is pressed" {
  set_time_limit(8m)
  tab = open_on(desktop, Keepsake { fittings: [lone_stone] })
  expect tab.is_visible(css(".hint"))
  for key in ["n", "escape"] { tab.press(key) }
  expect tab.is_visible(css(".hint"))

  click_at(tab, (87.0, 56.0))
  expect selected_in(tab) == "The selected stone"
  click_at(tab, (90.0, 56.0))
  expect selected_in(tab) is none and not tab.is_visible(css(".hint"))
  tab.reload()
  expect tab.is_visible(css(".hint"))
}

test "a right click selects nothing, and the hint stays" {
  set_time_limit(8m)
  tab = open_on(desktop, Keepsake { fittings: [lone_stone] })
  tab.reload()
  point_at(tab, 80.0, 60.0)
  tab.right_click(css("canvas"))
  expect selected_in(tab) is none and tab.is_visible(css(".hint"))
  click_at(tab, (80.0, 60.0))
  expect selected_in(tab) == "The selected stone"
}

test "a drag that's canceled leaves its piece where it had got to, selected and saved" {
  set_time_limit(8m)
  tab = open_on(Device { ..phone, window: (360, 640) }, Keepsake { fittings: [lone_stone] })
  tab.finger_down(css("canvas"), 180.0, 250.0)
  tab.finger_move(css("canvas"), 206.0, 250.0)
  tab.cancel_touch()
  moved = Fitting { ..lone_stone, x: 92 }
  expect selected_in(tab) == "The selected stone" and saved_in(tab).fittings == [moved]
  tab.reload()
  expect saved_in(tab).fittings == [moved]
}

test "of two fingers, only the later one moves its piece" {
  set_time_limit(8m)
  bell = Fitting { kind: :bell, x: 40, y: 56 }
  tab = open_on(Device { ..phone, window: (360, 640) }, Keepsake { fittings: [lone_stone, bell] })
  tab.finger_down(css("canvas"), 180.0, 250.0, finger: 1)
  tab.finger_down(css("canvas"), 93.0, 250.0, finger: 2)
  tab.finger_move(css("canvas"), 232.0, 250.0, finger: 1)
  tab.finger_move(css("canvas"), 119.0, 250.0, finger: 2)
  for finger in [1, 2] { tab.finger_up(finger: finger) }
  expect saved_in(tab).fittings == [lone_stone, Fitting { ..bell, x: 52 }]
  expect selected_in(tab) == "The selected bell"
}
