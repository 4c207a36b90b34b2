import codec
import shading { vec2 }
import test_tabs { BoundingBox, BrowserTab, css, wait }
import ./keepsake { Keepsake }
import ./picture/ferns
import ./picture/lanterns
import ./rules/fitting { Fitting }
import ./rules/layouts
import ./rules/moss
import ./page_tests/helpers {
  Device, click_at, desktop, drag, every_kind, is_in_sight, is_inside, moss_notice, moss_of,
  named_save, open_on, phone, place_of, point_at, saved_in, selected_in, store_garden,
  take_down_a_piece, tally_in, tap_at,
}
import ./page_tests/pixels { Color, brightest_along, color_of, let_run, open_drawn }

with test_tabs

test "splashed stone darkens and then grows moss, and dry stone does neither" {
  set_time_limit(8m)
  tab = open_drawn()
  dry = color_of(tab, 33.0, 31.0)
  expect dry.is_stone()
  let_run(tab, 12s)
  expect color_of(tab, 33.0, 31.0).g < dry.g - 25
  let_run(tab, 60s)
  expect color_of(tab, 33.0, 19.0).is_green()
  expect color_of(tab, 75.0, 28.0).is_stone()
}

test "a hung stone under a full spout darkens, and still stands out from the wet wall" {
  set_time_limit(8m)
  tab = open_drawn(fittings: [
    Fitting { kind: :spout, x: 50, notch: 5 },
    Fitting { kind: :stone, x: 50, y: 50 },
    Fitting { kind: :stone, x: 120, y: 50 },
  ])

  let_run(tab, 8s)
  (wet, dry) = (color_of(tab, 50.0, 50.0), color_of(tab, 120.0, 50.0))
  expect wet.g < dry.g - 45 and wet.b < dry.b - 45

  // It's warmer than the wall and the spray around it, and paler than the wall that it shelters.
  for beside in [color_of(tab, 43.5, 50.0), color_of(tab, 56.5, 50.0)] {
    expect wet.r - wet.b > beside.r - beside.b + 50
  }

  expect wet.r > color_of(tab, 50.0, 56.5).r + 50
}

test "each kind of piece is drawn where it hangs" {
  set_time_limit(8m)
  tab = open_drawn()
  expect color_of(tab, 24.3, 52.0).is_bamboo()  // This is a tube's tail.
  expect color_of(tab, 20.8, 54.2).is_red()     // This is the first of its three rings.
  expect color_of(tab, 22.7, 53.3).is_red() and not color_of(tab, 23.8, 52.8).is_red()
  expect color_of(tab, 52.0, 66.7).is_bamboo()   // This is a chute.
  expect color_of(tab, 30.0, 11.5).is_bamboo()   // This is a spout.
  expect color_of(tab, 134.0, 96.5).is_bamboo()  // This is a bell, which is much the same color.
  expect color_of(tab, 30.6, 85.0).is_bamboo()   // This is the wheel's rim.
  expect color_of(tab, 113.0, 49.0).r > 175      // This is a stone, which is paler than the wall.
}

test "a tube is seen to fill, tip and come back empty" {
  set_time_limit(8m)
  tab = open_drawn()
  expect not color_of(tab, 126.5, 26.0).is_water()
  let_run(tab, 3.5s)
  expect color_of(tab, 126.5, 26.0).is_water()

  // The rings on its tail rise as its mouth goes down.
  expect color_of(tab, 140.4, 32.2).is_red() and not color_of(tab, 139.9, 22.9).is_red()
  let_run(tab, 1.5s)
  expect color_of(tab, 139.9, 22.9).is_red() and not color_of(tab, 140.4, 32.2).is_red()
  before_knock = brightest_along(tab, 141.0, 36.5)
  let_run(tab, 1s)
  expect color_of(tab, 140.4, 32.2).is_red() and not color_of(tab, 126.5, 26.0).is_water()

  // Its knock spreads as a ring from the peg under its tail.
  expect brightest_along(tab, 141.0, 36.5) > before_knock + 15
}

// Whether any of ten cells straight down from a place shows water.
fn has_drops_below(tab: BrowserTab, x: F64, y: F64) -> Bool {
  List.filled_by(10, k => color_of(tab, x, y + F64(k))).any(seen => seen.is_water())
}

test "water lies in the spring, and falls from the spouts but not between them" {
  set_time_limit(8m)
  tab = open_drawn()
  expect color_of(tab, 70.5, 7.5).is_water()
  expect has_drops_below(tab, 122.0, 13.0) and not has_drops_below(tab, 100.0, 13.0)
}

test "night falls, the lanterns are lit, and the water can still be seen" {
  set_time_limit(8m)
  tab = open_drawn()
  expect color_of(tab, 80.0, -14.0).b > 180 and color_of(tab, -6.0, 83.2).r < 30
  let_run(tab, 190s)
  expect color_of(tab, -6.0, 83.2).r > 240
  expect color_of(tab, 110.0, -14.0).r < 70 and color_of(tab, 75.0, 50.0).r < 100
  expect has_drops_below(tab, 122.0, 13.0)
  expect lanterns.haunts.any(haunt => {
    firefly = lanterns.firefly_at(haunt, 190.6)
    seen = color_of(tab, F64(firefly.x).clamp(0.0, 160.0), F64(firefly.y))
    seen.is_green() and seen.g > 210
  })
}

test "the pool lies below the wall, and ripples where water lands" {
  set_time_limit(8m)
  tab = open_drawn()
  expect color_of(tab, 20.0, 102.0).is_stone() and color_of(tab, 20.0, 109.0).is_pool()
  calm = brightest_along(tab, 88.0, 107.5)
  let_run(tab, 6.5s)
  expect brightest_along(tab, 88.0, 107.5) > calm + 25
}

test "a dragged piece moves and is outlined, and a press on bare wall holds up a leaf" {
  set_time_limit(8m)
  tab = open_drawn()
  drag(tab, (114.0, 51.0), (80.0, 30.0))
  wait(250ms)
  expect color_of(tab, 113.0, 49.0).is_stone() and color_of(tab, 79.0, 28.0).r > 175
  expect color_of(tab, 80.0, 22.7).r > 220

  point_at(tab, 60.0, 40.0)
  tab.pointer_down()
  wait(250ms)
  expect color_of(tab, 60.0, 39.0).is_green() and color_of(tab, 80.0, 22.7).r < 180
}

test "a press on the top of a chute, or the tip of a tube, doesn't go through to the piece behind" {
  set_time_limit(8m)
  tab = open_on(desktop, Keepsake {
    fittings: [
      Fitting { kind: :wheel, x: 40, y: 40 },
      Fitting { kind: :chute, x: 40, y: 40 },
      Fitting { kind: :stone, x: 100, y: 80, scale: :large },
      Fitting { kind: :tube, x: 82, y: 87, scale: :large },
    ],
  })

  selected = [(40.0, 38.5), (40.0, 44.0), (100.0, 81.5), (103.0, 78.0)].map(at => {
    click_at(tab, at)
    selected_in(tab) else ""
  })

  expect selected == ["chute", "wheel", "tube", "stone"].map(kind => "The selected {kind}")
}

test "a tap on a low stone doesn't press the button that appears under the finger" {
  set_time_limit(8m)
  stone = Fitting { kind: :stone, x: 113, y: 97 }
  tab = open_on(phone, Keepsake { fittings: [stone] })
  tap_at(tab, 444.0, 253.0)
  expect saved_in(tab).fittings == [stone] and tab.is_visible("Take it down")
  tab.tap("Take it down")
  expect saved_in(tab).fittings == []
}

test "a low stone that's been tapped can be tapped again, and dragged from the same spot" {
  set_time_limit(8m)
  stone = Fitting { kind: :stone, x: 113, y: 97 }
  tab = open_on(phone, Keepsake { fittings: [stone] })
  for _ in 0..2 { tap_at(tab, 444.0, 253.0) }
  expect saved_in(tab).fittings == [stone] and tab.is_visible("Take it down")

  tab.finger_down(css("canvas"), 444.0, 253.0)
  tab.finger_move(css("canvas"), 370.0, 170.0)
  tab.finger_up()
  expect saved_in(tab).fittings == [Fitting { ..stone, x: 80, y: 60 }]
}

test "a tap only selects a piece, whatever it is, all along the foot of the wall" {
  set_time_limit(8m)
  tab = open_on(phone, Keepsake { fittings: [] })
  for kind in fitting.Kind.all.filter(one => one != :spout) {
    for x in 8..=152 by 12 {
      piece = Fitting { kind, x, y: 97 }
      store_garden(tab, Keepsake { fittings: [piece] })

      // A cell is 2.24 pixels wide here, and the wall begins 191 pixels in.
      tap_at(tab, 191.0 + F64(x) * 2.24, 253.0)
      expect saved_in(tab).fittings == [piece] and tab.is_visible("Take it down")
    }
  }
}

test "a tap only selects a piece that juts out past the wall, to where its buttons will be" {
  set_time_limit(8m)
  tab = open_on(phone, Keepsake { fittings: [] })
  tab.resize(640, 340)
  for y in 42..=102 by 10 {
    chute = Fitting { kind: :chute, x: 152, y, scale: :large, notch: 1 }
    store_garden(tab, Keepsake { fittings: [chute] })
    (across, down) = place_of(tab, chute.peg() + vec2(18, 2))
    tap_at(tab, across, down)
    expect saved_in(tab).fittings == [chute] and tab.is_visible("Take it down")
  }
}

const lone_stone = Fitting { kind: :stone, x: 80, y: 56 }

test "a finger that slides up to 8 pixels only selects, and after that can reach any peg" {
  set_time_limit(8m)
  tab = open_on(phone, Keepsake { fittings: [] })
  tab.resize(360, 640)
  for (slides, x) in [([2.0][..], 80), ([7.0], 80), ([8.0], 80), ([26.0], 92), ([26.0, 2.0], 81)] {
    store_garden(tab, Keepsake { fittings: [lone_stone] })
    tab.press("escape")
    tab.finger_down(css("canvas"), 180.0, 250.0)
    for slide in slides { tab.finger_move(css("canvas"), 180.0 + slide, 250.0) }
    tab.finger_up()
    expect saved_in(tab).fittings == [Fitting { ..lone_stone, x }]
    expect tab.is_visible("Take it down")
  }
}

test "a mouse that moves up to 3 pixels only selects" {
  set_time_limit(8m)
  tab = open_on(desktop, Keepsake { fittings: [lone_stone] })
  for (pixels, x) in [(2.0, 80), (3.0, 80), (4.0, 81)] {
    drag(tab, (80.0, 56.0), (80.0 + pixels / 4.0, 56.0))
    expect saved_in(tab).fittings == [Fitting { ..lone_stone, x }]
    expect tab.is_visible("Take it down")
  }
}

test "a click on any piece, even one that's just been added, leaves the saved pieces alone" {
  set_time_limit(8m)
  tab = open_on(desktop)
  for kind in fitting.Kind.all { tab.click("Add a {kind.name}") }
  before = saved_in(tab).fittings
  expect before.size == 22
  for one in before {
    peg = (F64(one.peg().x), F64(one.peg().y))
    click_at(tab, peg)
    expect selected_in(tab) == "The selected {one.kind.name}"
    expect saved_in(tab).fittings == before
  }
}

// Each has its own weight, by which a test can tell which one is selected.
const outermost_tubes: List<Fitting> = [
  Fitting { kind: :tube, x: 8, y: 20, notch: 1 },
  Fitting { kind: :tube, x: 152, y: 20, notch: 2 },
  Fitting { kind: :tube, x: 8, y: 102, notch: 3 },
  Fitting { kind: :tube, x: 80, y: 102, notch: 4 },
  Fitting { kind: :tube, x: 152, y: 102, notch: 5 },
]

const full_wall: List<Fitting> = outermost_tubes
  + List.filled_by(23, k => Fitting { kind: fitting.Kind.all[k % 6], x: 30 + k * 4, y: 60 })

// This takes in the spouts' pegs too.
fn box_of_pegs(tab: BrowserTab) -> BoundingBox {
  ((x, y), (right, bottom)) = (place_of(tab, vec2(8, 11)), place_of(tab, vec2(152, 102)))
  BoundingBox { x, y, width: right - x, height: bottom - y }
}

fn expect_nothing_covered(tab: BrowserTab) {
  canvas = tab.bounding_box(css("canvas"))
  panels = tab.bounding_boxes(css(".bar, .hint, .tally, .toast"))
  boxes = panels + [box_of_pegs(tab)]
  for k, one in boxes {
    expect is_inside(one, canvas) and not boxes[..k].any(other => other.overlaps(one))
  }

  // Nor has anything been scrolled out of sight.
  footer = tab.bounding_box(css("footer"))
  expect tab.bounding_boxes(css("footer > *")).all(part => is_inside(part, footer))
  for button in tab.bounding_boxes(css("button")) {
    expect panels.any(panel => is_inside(button, panel))
  }
}

test "each outermost peg and each of a tube's buttons can be pressed in a small window" {
  set_time_limit(8m)
  tab = open_on(phone, Keepsake { fittings: full_wall })
  (width, height) = each((740, 340), (640, 340), (640, 450), (360, 640), (1280, 600))
  tab.resize(width, height)
  pegs = box_of_pegs(tab)
  tab.press("n")
  for tube in reverse outermost_tubes {
    (x, y) = place_of(tab, tube.peg())
    tap_at(tab, x, y)
    expect tab.attribute("Weight {tube.notch}", "aria-pressed") == "true"
    expect saved_in(tab).fittings == full_wall and box_of_pegs(tab) == pegs
  }

  for notch in reverse 1..=5 {
    tab.tap("Weight {notch}")
    expect saved_in(tab).fittings[0].notch == notch
  }

  for scale in fitting.Scale.all {
    tab.tap("Make it {scale.name}")
    expect saved_in(tab).fittings[0].scale == scale
  }

  tab.tap("Turn it around")
  expect saved_in(tab).fittings[0].facing == :left
  tab.tap("Take it down")
  expect saved_in(tab).fittings == full_wall[1..] and box_of_pegs(tab) == pegs
}

// These include both sides of each size at which style.css changes the layout.
fn window_sizes() -> List<(Int, Int)> {
  var sizes = List<(Int, Int)>()
  for width in [360, 479, 480, 639, 640, 740, 767, 768, 820, 831, 832, 1280, 1920] {
    for height in [340, 400, 401, 450, 512, 513, 600, 640, 1000] {
      if width >= 640 or height >= 640 { sizes.push((width, height)) }
    }
  }

  sizes
}

test "nothing covers a peg or a button in any window, and no button shrinks to fit" {
  set_time_limit(8m)
  has_touch = each(true, false)
  tab = open_on(Device { ..phone, has_touch }, Keepsake { fittings: full_wall })
  tab.press("n")
  tab.resize(1280, 800)
  roomy = tab.bounding_boxes(css("button"))
  expect roomy.all(button => button.height >= if has_touch { 36.0 } else { 26.0 })

  for (width, height) in window_sizes() {
    tab.resize(width, height)
    expect_nothing_covered(tab)
    for k, button in tab.bounding_boxes(css("button")) {
      expect button.width >= roomy[k].width and button.height >= roomy[k].height
    }
  }
}

test "no kind of piece covers a peg with its buttons, or moves the wall by being selected" {
  set_time_limit(8m)
  tab = open_on(phone, Keepsake { fittings: full_wall.reversed() })
  for (width, height) in [(640, 340), (640, 450), (360, 640)] {
    tab.resize(width, height)
    pegs = box_of_pegs(tab)
    for key in ["n", "n", "n", "n", "n", "n", "escape"] {
      tab.press(key)
      expect_nothing_covered(tab)
      expect box_of_pegs(tab) == pegs
    }
  }
}

test "a stone is taken down and put back by touch in a small window, and the wall stays still" {
  set_time_limit(8m)
  tab = open_on(phone, Keepsake { fittings: layouts.cascade })
  (width, height) = each((360, 640), (640, 340))
  tab.resize(width, height)
  (pegs, (x, y)) = (box_of_pegs(tab), place_of(tab, vec2(121, 51)))
  tap_at(tab, x, y)
  tab.tap("Take it down")
  expect saved_in(tab).fittings.size == 15 and box_of_pegs(tab) == pegs
  expect_nothing_covered(tab)
  tab.tap("Put back the stone")
  expect saved_in(tab).fittings == layouts.cascade and box_of_pegs(tab) == pegs
}

test "the button that puts a piece back is whole in any window, beside the hint on a full wall" {
  set_time_limit(8m)
  has_touch = each(true, false)
  tab = open_on(
    Device { ..phone, has_touch },
    Keepsake { fittings: [Fitting { kind: :wheel, x: 80 }] + full_wall[1..] },
  )
  take_down_a_piece(tab)
  tab.click("Add a bell")
  tab.press("escape")
  tab.resize(1280, 800)
  roomy = tab.bounding_box("Put back the wheel")
  expect roomy.height >= (if has_touch { 36.0 } else { 26.0 }) and tab.is_visible(css(".hint"))
  for (width, height) in window_sizes() {
    tab.resize(width, height)
    expect_nothing_covered(tab)
    expect is_inside(tab.bounding_box(css(".put-back")), tab.bounding_box(css("footer")))
    button = tab.bounding_box("Put back the wheel")
    expect button.width >= roomy.width and button.height >= roomy.height
  }
}

test "a wall that has made room for the buttons is drawn where the pointer finds it" {
  set_time_limit(8m)
  tab = open_on(phone, Keepsake { fittings: every_kind })
  tab.set_gpu_drawing(true)
  tab.resize(640, 450)
  wait(250ms)
  for ring in [vec2(20.8, 54.2), vec2(140.4, 32.2)] {
    (x, y) = place_of(tab, ring)
    seen = tab.color_at(css("canvas"), x, y)
    expect Color { r: seen.r, g: seen.g, b: seen.b }.is_red()
  }
}

test "the tally accounts for every drop, and the gauge reads the selected tube" {
  set_time_limit(8m)
  tab = open_drawn()
  tab.set_gpu_drawing(false)
  click_at(tab, (30.0, 50.0))
  expect tab.is_visible("Leverage 0 of 140")
  tab.click("Weight 5")
  expect tab.is_visible("Leverage 0 of 210")

  wait(2s)
  expect tab.texts(css(".tally dt")) == ["Spring", "Air", "Tubes", "Pool"]
  counts = tally_in(tab)
  expect counts.sum() == 4500

  // Two spouts have each let fall 12 drops a second, and a drop takes half a second to land.
  expect counts[0] > 295 and 8 <= counts[1] <= 12 and 46 <= counts[2] <= 58
}

test "a piece can be added, resized, turned around and taken down" {
  set_time_limit(8m)
  tab = open_drawn()
  tab.click("Add a tube")
  tab.click("Make it large")
  wait(250ms)
  expect tab.is_visible("Leverage 0 of 272") and color_of(tab, 69.7, 48.6).is_red()
  tab.click("Turn it around")
  wait(250ms)
  expect color_of(tab, 90.3, 48.6).is_red() and not color_of(tab, 69.7, 48.6).is_red()
  tab.click("Take it down")
  wait(250ms)
  expect not color_of(tab, 90.3, 48.6).is_red() and not tab.is_visible("Take it down")
}

test "a maple and a grove stand around the wall" {
  set_time_limit(8m)
  tab = open_drawn()
  expect color_of(tab, 168.0, -6.0).is_red()
  expect color_of(tab, -12.0, 100.0).is_green() and color_of(tab, 40.0, -1.0).is_green()
}

test "moss that was saved is drawn, with ferns that reach out over bare stone" {
  set_time_limit(8m)
  lower_half =
    List.filled_by(moss.patch_count, k => u8(if k / moss.columns >= 18 { 255 } else { 0 }))
  tab = open_drawn(cover: codec.base64(lower_half))
  expect greens_along(tab, 42.0) > 40
    and greens_along(tab, 33.0) > 1
    and greens_along(tab, 24.0) == 0
}

test "ferns are plainly paler than the moss that they grow from" {
  set_time_limit(8m)
  tab = open_drawn(fittings: [], cover: moss_of(255, 255))
  fronds = ferns.growing_in(List.filled(moss.patch_count, u8(255)))
    .filter(leaf => leaf.shape == :frond and 20 < leaf.root.x < 140 and 30 < leaf.root.y < 90)
  on_ferns = fronds[..30].map(frond => {
    at = frond.root + frond.span * 0.3
    color_of(tab, F64(at.x), F64(at.y)).g
  })

  anywhere = List.filled_by(30, k => color_of(tab, 20.0 + F64(k) * 4.0, 30.0 + F64(k) * 2.0).g)
  expect on_ferns.sorted()[15] > anywhere.sorted()[15] + 50
}

fn greens_along(tab: BrowserTab, y: F64) -> Int {
  List.filled_by(50, k => color_of(tab, 55.0 + F64(k), y)).count(seen => seen.is_green())
}

test "the notice covers no peg and no button, and stays while a piece is selected and let go" {
  set_time_limit(8m)
  tab = open_on(phone, Keepsake { fittings: full_wall, cover: "?" })
  for (width, height) in [(740, 340), (640, 340), (640, 401), (640, 450), (360, 640), (1280, 600)] {
    tab.resize(width, height)
    for key in ["n", "escape"] {
      tab.press(key)
      expect tab.is_visible(moss_notice)
      expect_nothing_covered(tab)
    }
  }
}

test "however many notices there are, they cover no peg, no button and none of the shelf" {
  set_time_limit(8m)
  tab = open_on(phone, Keepsake { fittings: full_wall, cover: "?" })
  for k in 1..=each(1, 7) {
    for (key, text) in named_save(k, "Garden with a long name{k}", "junk") {
      tab.store(:local, key, text)
    }
  }

  for (width, height) in [(640, 340), (640, 401), (360, 640), (1280, 600)] {
    tab.resize(width, height)
    (sky, notices) = (tab.bounding_box(css(".toasts")), tab.bounding_boxes(css(".toast")))
    expect notices.size >= 2 and notices[..2].all(notice => is_inside(notice, sky))
    tab.click("Gardens")
    boxes = tab.bounding_boxes(css(".bar, .hint, .tally, .shelf")) + [box_of_pegs(tab)]
    expect not boxes.any(box => box.overlaps(sky))
    expect is_inside(tab.bounding_box(css(".shelf")), tab.bounding_box(css("canvas")))
    tab.click("Close the shelf")
  }

  // Those that don't fit can be scrolled to.
  tab.scroll_by(css(".toast:first-child"), 0.0, 1000.0)
  wait(1s)
  oldest = tab.bounding_box(css(".toast:last-child"))
  expect oldest.y + oldest.height < tab.bounding_box(css("#clearing")).y + 1.0
}

test "koi and lilies are seen in the pool" {
  set_time_limit(8m)
  tab = open_drawn()
  expect color_of(tab, 22.0, 114.4).r > 170
  expect color_of(tab, 142.0, 111.0).is_pool() and color_of(tab, 158.7, 111.0).is_green()
}

test "the garden is silent until it's asked, and goes on running as it sounds" {
  set_time_limit(8m)
  tab = open_drawn()
  expect tab.attribute("Sound", "aria-pressed") == "false"
  tab.click("Sound")
  let_run(tab, 5s)
  expect tab.attribute("Sound", "aria-pressed") == "true" and color_of(tab, 139.9, 22.9).is_red()
}

test "on a phone the help opens at its title each time, and its end can be reached" {
  set_time_limit(8m)
  tab = open_on(phone, Keepsake { fittings: [] })
  (width, height) = each((360, 640), (640, 340))
  tab.resize(width, height)
  tab.tap("Help")
  expect is_in_sight(tab, css("dialog h2"), frame: "dialog")
  tab.scroll_by(css("dialog h2"), 0.0, 2000.0)
  wait(1s)
  expect is_in_sight(tab, "Back to the garden", frame: "dialog")
  expect not is_in_sight(tab, css("dialog h2"), frame: "dialog")
  tab.press("escape")
  expect tab.count(css("dialog")) == 0

  tab.press_in("Help", "enter")
  expect is_in_sight(tab, css("dialog h2"), frame: "dialog")
  tab.press("tab")
  expect tab.is_focused("Back to the garden")
  expect is_in_sight(tab, "Back to the garden", frame: "dialog")
  tab.press("enter")
  expect tab.count(css("dialog")) == 0 and tab.is_focused("Help")
}

test "every dialog opens with its first words in sight, in any window, even under a notice" {
  set_time_limit(8m)
  tab = open_on(phone, Keepsake { fittings: [], cover: each("", "?") })
  for target in ["Gardens", "Add Bare wall"] { tab.click(target) }
  for (width, height) in [(1280, 800), (1280, 600), (360, 640), (640, 340), (320, 240)] {
    tab.resize(width, height)
    for (opener, frame, start) in [
      ("Help", "dialog", "h2"),
      ("Gardens", ".shelf", "h2"),
      ("Rename Bare wall", ".renaming", "label"),
      ("Remove Bare wall", ".confirm", "h2"),
    ] {
      tab.press_in(opener, "enter")
      expect is_in_sight(tab, css("{frame} {start}"), frame: frame)
      if opener != "Gardens" { tab.press("escape") }
    }

    tab.press("escape")
  }
}

fn paddles_along(tab: BrowserTab, x: F64, y: F64) -> List<Bool> {
  List.filled_by(12, k => color_of(tab, x, y + F64(k) / 2.0 - 3.0).is_bamboo())
}

test "a wheel is seen to turn once it's under a spout" {
  set_time_limit(8m)
  tab = open_drawn()
  drag(tab, (22.0, 85.0), (117.0, 20.0))
  let_run(tab, 2s)
  before = paddles_along(tab, 109.8, 20.0)
  wait(250ms)
  after = paddles_along(tab, 109.8, 20.0)
  expect List.filled_by(12, k => before[k] != after[k]).count(has_changed => has_changed) >= 3
}

test "a first visit opens the cascade, and no mix of clicks and keys breaks it" {
  set_time_limit(8m)
  tab = open_on(Device { is_drawing: true, window: (390, 800) })
  let_run(tab, 11s)
  expect saved_in(tab).fittings == layouts.cascade
  tab.set_gpu_drawing(false)
  tab.run_random_steps(40)
}
