// Where the wall, the buttons, the notices and the dialogs go in each size of window.
import shading { vec2 }
import test_tabs { BoundingBox, BrowserTab, css, wait }
import ../keepsake { Keepsake }
import ../rules/fitting { Fitting }
import ../rules/layouts
import ./helpers {
  Device, every_kind, is_in_sight, is_inside, moss_notice, named_save, open_on, phone, place_of,
  saved_in, take_down_a_piece, tap_at,
}
import ./pixels { Color }

with test_tabs

// Each has its own weight, by which a test can tell which one is selected.
const outermost_tubes: List<Fitting> = [
  Fitting { kind: :tube, x: 8, y: 20, notch: 1 },
  Fitting { kind: :tube, x: 152, y: 20, notch: 2 },
  Fitting { kind: :tube, x: 8, y: 102, notch: 3 },
  Fitting { kind: :tube, x: 80, y: 102, notch: 4 },
  Fitting { kind: :tube, x: 152, y: 102, notch: 5 },
]

const full_wall: List<Fitting> = outermost_tubes
  + List.filled_by(23, k => Fitting { kind: fitting.Kind.all[k % 6], x: 30 + k * 4, y: 60 })

// This takes in the spouts' pegs too.
fn box_of_pegs(tab: BrowserTab) -> BoundingBox {
  ((x, y), (right, bottom)) = (place_of(tab, vec2(8, 11)), place_of(tab, vec2(152, 102)))
  BoundingBox { x, y, width: right - x, height: bottom - y }
}

test "each outermost peg and each of a tube's buttons can be pressed in a small window" {
  set_time_limit(8m)
  tab = open_on(phone, Keepsake { fittings: full_wall })
  (width, height) = each((740, 340), (640, 340), (640, 450), (360, 640), (1280, 600))
  tab.resize(width, height)
  pegs = box_of_pegs(tab)
  tab.press("n")
  for tube in reverse outermost_tubes {
    (x, y) = place_of(tab, tube.peg())
    tap_at(tab, x, y)
    expect tab.attribute("Weight {tube.notch}", "aria-pressed") == "true"
    expect saved_in(tab).fittings == full_wall and box_of_pegs(tab) == pegs
  }

  for notch in reverse 1..=5 {
    tab.tap("Weight {notch}")
    expect saved_in(tab).fittings[0].notch == notch
  }

  for scale in fitting.Scale.all {
    tab.tap("Make it {scale.name}")
    expect saved_in(tab).fittings[0].scale == scale
  }

  tab.tap("Turn it around")
  expect saved_in(tab).fittings[0].facing == :left
  tab.tap("Take it down")
  expect saved_in(tab).fittings == full_wall[1..] and box_of_pegs(tab) == pegs
}

fn expect_nothing_covered(tab: BrowserTab) {
  canvas = tab.bounding_box(css("canvas"))
  panels = tab.bounding_boxes(css(".bar, .hint, .tally, .toast"))
  boxes = panels + [box_of_pegs(tab)]
  for k, one in boxes {
    expect is_inside(one, canvas) and not boxes[..k].any(other => other.overlaps(one))
  }

  // Nor has anything been scrolled out of sight.
  footer = tab.bounding_box(css("footer"))
  expect tab.bounding_boxes(css("footer > *")).all(part => is_inside(part, footer))
  for button in tab.bounding_boxes(css("button")) {
    expect panels.any(panel => is_inside(button, panel))
  }
}

// These include both sides of each size at which style.css changes the layout.
fn window_sizes() -> List<(Int, Int)> {
  var sizes = List<(Int, Int)>()
  for width in [360, 479, 480, 639, 640, 740, 767, 768, 820, 831, 832, 1280, 1920] {
    for height in [340, 400, 401, 450, 512, 513, 600, 640, 1000] {
      if width >= 640 or height >= 640 { sizes.push((width, height)) }
    }
  }

  sizes
}

test "nothing covers a peg or a button in any window, and no button shrinks to fit" {
  set_time_limit(8m)
  has_touch = each(true, false)
  tab = open_on(Device { ..phone, has_touch }, Keepsake { fittings: full_wall })
  tab.press("n")
  tab.resize(1280, 800)
  roomy = tab.bounding_boxes(css("button"))
  expect roomy.all(button => button.height >= if has_touch { 36.0 } else { 26.0 })

  for (width, height) in window_sizes() {
    tab.resize(width, height)
    expect_nothing_covered(tab)
    for k, button in tab.bounding_boxes(css("button")) {
      expect button.width >= roomy[k].width and button.height >= roomy[k].height
    }
  }
}

test "no kind of piece covers a peg with its buttons, or moves the wall by being selected" {
  set_time_limit(8m)
  tab = open_on(phone, Keepsake { fittings: full_wall.reversed() })
  for (width, height) in [(640, 340), (640, 450), (360, 640)] {
    tab.resize(width, height)
    pegs = box_of_pegs(tab)
    for key in ["n", "n", "n", "n", "n", "n", "escape"] {
      tab.press(key)
      expect_nothing_covered(tab)
      expect box_of_pegs(tab) == pegs
    }
  }
}

test "a wall that has made room for the buttons is drawn where the pointer finds it" {
  set_time_limit(8m)
  tab = open_on(phone, Keepsake { fittings: every_kind })
  tab.set_gpu_drawing(true)
  tab.resize(640, 450)
  wait(250ms)
  for ring in [vec2(20.8, 54.2), vec2(140.4, 32.2)] {
    (x, y) = place_of(tab, ring)
    seen = tab.color_at(css("canvas"), x, y)
    expect Color { r: seen.r, g: seen.g, b: seen.b }.is_red()
  }
}

test "a stone is taken down and put back by touch in a small window, and the wall stays still" {
  set_time_limit(8m)
  tab = open_on(phone, Keepsake { fittings: layouts.cascade })
  (width, height) = each((360, 640), (640, 340))
  tab.resize(width, height)
  (pegs, (x, y)) = (box_of_pegs(tab), place_of(tab, vec2(121, 51)))
  tap_at(tab, x, y)
  tab.tap("Take it down")
  expect saved_in(tab).fittings.size == 15 and box_of_pegs(tab) == pegs
  expect_nothing_covered(tab)
  tab.tap("Put back the stone")
  expect saved_in(tab).fittings == layouts.cascade and box_of_pegs(tab) == pegs
}

test "the button that puts a piece back is whole in any window, beside the hint on a full wall" {
  set_time_limit(8m)
  has_touch = each(true, false)
  tab = open_on(
    Device { ..phone, has_touch },
    Keepsake { fittings: [Fitting { kind: :wheel, x: 80 }] + full_wall[1..] },
  )
  take_down_a_piece(tab)
  tab.click("Add a bell")
  tab.press("escape")
  tab.resize(1280, 800)
  roomy = tab.bounding_box("Put back the wheel")
  expect roomy.height >= (if has_touch { 36.0 } else { 26.0 }) and tab.is_visible(css(".hint"))
  for (width, height) in window_sizes() {
    tab.resize(width, height)
    expect_nothing_covered(tab)
    expect is_inside(tab.bounding_box(css(".put-back")), tab.bounding_box(css("footer")))
    button = tab.bounding_box("Put back the wheel")
    expect button.width >= roomy.width and button.height >= roomy.height
  }
}

test "the notice covers no peg and no button, and stays while a piece is selected and let go" {
  set_time_limit(8m)
  tab = open_on(phone, Keepsake { fittings: full_wall, cover: "?" })
  for (width, height) in [(740, 340), (640, 340), (640, 401), (640, 450), (360, 640), (1280, 600)] {
    tab.resize(width, height)
    for key in ["n", "escape"] {
      tab.press(key)
      expect tab.is_visible(moss_notice)
      expect_nothing_covered(tab)
    }
  }
}

test "however many notices there are, they cover no peg, no button and none of the shelf" {
  set_time_limit(8m)
  tab = open_on(phone, Keepsake { fittings: full_wall, cover: "?" })
  for k in 1..=each(1, 7) {
    for (key, text) in named_save(k, "Garden with a long name{k}", "junk") {
      tab.store(:local, key, text)
    }
  }

  for (width, height) in [(640, 340), (640, 401), (360, 640), (1280, 600)] {
    tab.resize(width, height)
    (sky, notices) = (tab.bounding_box(css(".toasts")), tab.bounding_boxes(css(".toast")))
    expect notices.size >= 2 and notices[..2].all(notice => is_inside(notice, sky))
    tab.click("Gardens")
    boxes = tab.bounding_boxes(css(".bar, .hint, .tally, .shelf")) + [box_of_pegs(tab)]
    expect not boxes.any(box => box.overlaps(sky))
    expect is_inside(tab.bounding_box(css(".shelf")), tab.bounding_box(css("canvas")))
    tab.click("Close the shelf")
  }

  // Those that don't fit can be scrolled to.
  tab.scroll_by(css(".toast:first-child"), 0.0, 1000.0)
  wait(1s)
  oldest = tab.bounding_box(css(".toast:last-child"))
  expect oldest.y + oldest.height < tab.bounding_box(css("#clearing")).y + 1.0
}

test "on a phone the help opens at its title each time, and its end can be reached" {
  set_time_limit(8m)
  tab = open_on(phone, Keepsake { fittings: [] })
  (width, height) = each((360, 640), (640, 340))
  tab.resize(width, height)
  tab.tap("Help")
  expect is_in_sight(tab, css("dialog h2"), frame: "dialog")
  tab.scroll_by(css("dialog h2"), 0.0, 2000.0)
  wait(1s)
  expect is_in_sight(tab, "Back to the garden", frame: "dialog")
  expect not is_in_sight(tab, css("dialog h2"), frame: "dialog")
  tab.press("escape")
  expect tab.count(css("dialog")) == 0

  tab.press_in("Help", "enter")
  expect is_in_sight(tab, css("dialog h2"), frame: "dialog")
  tab.press("tab")
  expect tab.is_focused("Back to the garden")
  expect is_in_sight(tab, "Back to the garden", frame: "dialog")
  tab.press("enter")
  expect tab.count(css("dialog")) == 0 and tab.is_focused("Help")
}

test "every dialog opens with its first words in sight, in any window, even under a notice" {
  set_time_limit(8m)
  tab = open_on(phone, Keepsake { fittings: [], cover: each("", "?") })
  for target in ["Gardens", "Add Bare wall"] { tab.click(target) }
  for (width, height) in [(1280, 800), (1280, 600), (360, 640), (640, 340), (320, 240)] {
    tab.resize(width, height)
    for (opener, frame, start) in [
      ("Help", "dialog", "h2"),
      ("Gardens", ".shelf", "h2"),
      ("Rename Bare wall", ".renaming", "label"),
      ("Remove Bare wall", ".confirm", "h2"),
    ] {
      tab.press_in(opener, "enter")
      expect is_in_sight(tab, css("{frame} {start}"), frame: frame)
      if opener != "Gardens" { tab.press("escape") }
    }

    tab.press("escape")
  }
}
