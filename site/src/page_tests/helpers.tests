// What the page's tests share.
import browser
import codec
import json
import shading { Vec2, vec2 }
import test_tabs { BoundingBox, BrowserTab, css, open_blank_tab }
import ../camera
import ../display { Display }
import ../keepsake { Keepsake }
import ../rules/fitting { Fitting }
import ../rules/moss

// ## Opening the page

// A device that has a GPU runs in Chromium, where time passes. Drawing there is slow, so it's off
// unless a test asks for it.
pub data Device {
  has_gpu: Bool = true,
  has_touch: Bool = false,
  is_drawing: Bool = false,
  window: (Int, Int) = (1280, 800),
}

// This is much the quickest. No time passes in its garden, so it grows no moss of its own, and its
// keys and buttons work only with a PretendGpu.
pub const simulator = Device { has_gpu: false }

// A cell is four pixels wide here, and the wall's corner is at (80, 64).
pub const desktop = Device { window: (800, 608) }

// A phone that's on its side has no room for the buttons below the wall.
pub const phone = Device { has_touch: true, window: (740, 340) }

// The browser first stores `garden` as "My garden", and then any other keys and texts in `stored`.
pub fn open_on(
  device: Device,
  garden: Keepsake? = none,
  stored: List<(Text, Text)> = [],
  browser: Str = "tab",
) -> BrowserTab {
  tab = open_blank_tab(browser: browser)
  if device.has_touch { tab.add_touch_screen() }
  if device.has_gpu {
    tab.add_gpu()
    tab.set_gpu_drawing(device.is_drawing)
    tab.resize(device.window.0, device.window.1)
    tab.set_frame_rate(4)
  }

  if garden is some(saved) { store_garden(tab, saved) }
  for (key, text) in stored { tab.store(:local, key, text) }
  tab.visit("/")
  tab
}

pub data PretendGpu {}

pub PretendGpu is Display {
  fn find_gpu(self) -> Display.find_gpu { :found }
  fn wait_for_loss(self) -> Display.wait_for_loss { :canceled }
  fn play(self, _canvas: HTMLCanvasElement) -> Display.play { :canceled }
}

// ## Gardens to open it on

pub const every_kind: List<Fitting> = [
  Fitting { kind: :spout, x: 30, notch: 4 },
  Fitting { kind: :tube, x: 23, y: 27, scale: :small },
  Fitting { kind: :tube, x: 30, y: 50 },
  Fitting { kind: :chute, x: 54, y: 67, notch: 2 },
  Fitting { kind: :tube, x: 86, y: 86, facing: :left, scale: :large, notch: 4 },
  Fitting { kind: :spout, x: 122, notch: 4 },
  Fitting { kind: :tube, x: 131, y: 28, facing: :left },
  Fitting { kind: :stone, x: 114, y: 51 },
  Fitting { kind: :tube, x: 118, y: 78 },
  Fitting { kind: :wheel, x: 22, y: 85 },
  Fitting { kind: :bell, x: 135, y: 97 },
]

pub const mossy_garden = Keepsake {
  fittings: [Fitting { kind: :spout, x: 50 }, Fitting { kind: :stone, x: 50, y: 50 }],
  cover: moss_of(90, 10),
}

// Moss of one thickness on the upper half of the wall, and of another on the lower.
pub fn moss_of(upper: u8, lower: u8) -> Text {
  codec.base64(List.filled(moss.patch_count / 2, upper) + List.filled(moss.patch_count / 2, lower))
}

// The keys and texts of a garden that has a name. Its digit gives its place on the shelf.
pub fn named_save(digit: Int, name: Text, text: Text) -> List<(Text, Text)> {
  id = "garden/00000000-0000-7000-8000-00000000000{digit}"
  [("{id}.name", json.encode(name)), (id, text)]
}

pub const eight_gardens: List<(Text, Text)> = List
  .filled_by(8, k => named_save(k + 1, "Garden {k + 1}", json.encode(mossy_garden)))
  .flat_map(save => save)

// ## What a person does

// These three take places in cells, in a desktop's window.
pub fn point_at(tab: BrowserTab, x: F64, y: F64) {
  tab.point_at(css("canvas"), 80.0 + x * 4.0, 64.0 + y * 4.0)
}

pub fn drag(tab: BrowserTab, from: (F64, F64), to: (F64, F64)) {
  point_at(tab, from.0, from.1)
  tab.pointer_down()
  point_at(tab, to.0, to.1)
  tab.pointer_up()
}

pub fn click_at(tab: BrowserTab, at: (F64, F64)) { drag(tab, at, at) }

// The pixel that shows a place in the garden, in any window.
pub fn place_of(tab: BrowserTab, peg: Vec2) -> (F64, F64) {
  canvas = tab.bounding_box(css("canvas"))
  size = vec2(F32(canvas.width), F32(canvas.height))
  box = tab.bounding_box(css("#clearing"))
  shown = camera.for_window(size, camera.Clearing {
    top_left: vec2(F32(box.x), F32(box.y)),
    size: vec2(F32(box.width), F32(box.height)),
  })

  at = (peg - shown.top_left) / shown.size * size
  (F64(at.x), F64(at.y))
}

// This one takes a pixel.
pub fn tap_at(tab: BrowserTab, x: F64, y: F64) {
  tab.finger_down(css("canvas"), x, y)
  tab.finger_up()
}

pub const editing_keys = ["left", "right", "up", "down", "home", "end", "backspace", "delete", "f"]

// With nothing selected, it's the backmost one.
pub fn take_down_a_piece(tab: BrowserTab) {
  for key in ["n", "backspace"] { tab.press(key) }
}

// Opens the shelf, and presses one of its buttons.
pub fn choose(tab: BrowserTab, target: Str) {
  tab.click("Gardens")
  tab.click(target)
}

// The shelf has to be open.
pub fn rename(tab: BrowserTab, name: Str, typed: Str) {
  tab.click("Rename {name}")
  tab.type("New name", typed)
  tab.click("Rename")
}

pub fn remove(tab: BrowserTab, name: Str) {
  for target in ["Gardens", "Remove {name}"[..], "Remove", "Close the shelf"] { tab.click(target) }
}

// ## What the page shows

pub fn selected_in(tab: BrowserTab) -> Text? {
  if tab.is_visible(css(".inspector")) {
    tab.attribute(css(".inspector"), "aria-label")
  } else {
    none
  }
}

// The drops in the spring, the air, the tubes and the pool.
pub fn tally_in(tab: BrowserTab) -> List<Int> {
  tab.texts(css(".tally dd")).filter_map(text => text.to_int())
}

// The shelf's names, with a star after the one that's marked as open.
pub fn shelf_in(tab: BrowserTab) -> Text {
  was_closed = not tab.is_visible("Close the shelf")
  if was_closed { tab.click("Gardens") }
  marks = tab.texts(css(".plots li")).map(card => if card.contains("Open now") { "*" } else { "" })
  listed = tab.texts(css(".plots strong"))
  expect tab.texts(css(".plots [aria-current=true]")) == [listed[marks.find("*") else 0]]
  if was_closed { tab.click("Close the shelf") }
  List.filled_by(listed.size, k => "{listed[k]}{marks[k]}").join(", ")
}

// Oldest first.
pub fn notices_in(tab: BrowserTab) -> List<Text> {
  tab.texts(css(".toast")).map(text => text.replace(" ×", "")).reversed()
}

pub const moss_notice = "Part of “My garden” couldn't be read, so the moss was lost."

pub fn is_inside(inner: BoundingBox, outer: BoundingBox) -> Bool {
  outer.x <= inner.x
    and inner.x + inner.width <= outer.x + outer.width
    and outer.y <= inner.y
    and inner.y + inner.height <= outer.y + outer.height
}

// Whether all of the target is in the window, and in a `frame` that could have scrolled it away.
pub fn is_in_sight(tab: BrowserTab, target: Str, frame: Str = "canvas") -> Bool {
  box = tab.bounding_box(target)
  [css(frame), css("canvas")].all(outer => is_inside(box, tab.bounding_box(outer)))
}

// ## What the browser stores

// Saves "My garden" as another tab would.
pub fn store_garden(tab: BrowserTab, garden: Keepsake, is_heard: Bool = true) {
  tab.store(:local, "garden", json.encode(garden), is_heard: is_heard)
}

// The save of the garden that was last opened.
pub fn saved_in(tab: BrowserTab) -> Keepsake {
  id = tab.stored(:local, "gardens.last_opened") else ""
  json.decode<Keepsake>(tab.stored(:local, id) else "")
}

// A tab saves as it's hidden, and that lets go of nothing.
pub fn saved_by_hiding(tab: BrowserTab) -> Keepsake {
  tab.hide()
  tab.show()
  saved_in(tab)
}

// An arrow key saves the garden, even if there's no piece for it to move.
pub fn saved_by_key(tab: BrowserTab) -> Keepsake {
  tab.press("left")
  saved_in(tab)
}

pub fn saved_as(tab: BrowserTab, name: Str) -> Keepsake {
  json.decode<Keepsake>(tab.stored(:local, key_of(tab, name)) else "")
}

pub fn key_of(tab: BrowserTab, name: Str) -> Text {
  key = tab.stored_keys(:local)
    .first_where(one => tab.stored(:local, one) == json.encode(copy name))
  key?.strip_suffix(".name") else "garden"
}
