// Opening, adding, renaming and removing gardens, in one tab and in several.
import codec
import test_tabs { BrowserTab, css, role, wait }
import ../display { Display }
import ../keepsake { Keepsake }
import ../rules/fitting { Fitting }
import ../rules/layouts { Layout }
import ../rules/moss
import ./helpers {
  Device, PretendGpu, choose, desktop, drag, eight_gardens, is_in_sight, moss_of, mossy_garden,
  open_on, phone, remove, rename, saved_as, saved_in, shelf_in, simulator, store_garden,
  take_down_a_piece, tally_in,
}

with test_tabs

test "the save from before the shelf is My garden, which waits as it was left while another runs" {
  set_time_limit(8m)
  tab = open_on(desktop, mossy_garden)
  expect shelf_in(tab) == "My garden*" and saved_in(tab) == mossy_garden

  // It's left between two of its regular saves, with moss that neither had.
  wait(8s)
  tab.press("n")
  choose(tab, "Add Bell choir")
  left = saved_as(tab, "My garden")
  expect left.fittings == mossy_garden.fittings and left.cover != mossy_garden.cover
  expect saved_in(tab).fittings.size == 19 and saved_in(tab).moss() == moss.bare()
  expect tally_in(tab) == [300, 0, 0, 4200] and not tab.is_visible("Take it down")

  wait(60s)
  expect tally_in(tab).sum() == 4500 and tally_in(tab)[1] > 0
  choose(tab, "Open My garden")
  expect saved_in(tab) == left and tally_in(tab) == [300, 0, 0, 4200]
  expect saved_as(tab, "Bell choir").moss() != moss.bare()
  tab.reload()
  expect shelf_in(tab) == "My garden*, Bell choir"
}

test "a copy has the same pieces on a bare wall, and what's done to it leaves the original alone" {
  set_time_limit(8m)
  tab = open_on(desktop)
  take_down_a_piece(tab)
  wait(60s)
  choose(tab, "These pieces on a bare wall")
  original = saved_as(tab, "Cascade")
  expect original.fittings.size == 15 and original.moss() != moss.bare()
  expect saved_as(tab, "Cascade 2") == Keepsake { ..original, cover: moss_of(0, 0) }

  drag(tab, (121.0, 51.0), (100.0, 34.0))
  take_down_a_piece(tab)
  wait(11s)
  expect saved_in(tab).fittings.size == 14
  expect saved_in(tab).fittings.has(Fitting { kind: :stone, x: 100, y: 34 })
  expect saved_as(tab, "Cascade") == original

  choose(tab, "Add Cascade")
  expect shelf_in(tab) == "Cascade, Cascade 2, Cascade 3*" and saved_in(tab).fittings.size == 16
  remove(tab, "Cascade 2")
  choose(tab, "Add Cascade")
  expect shelf_in(tab) == "Cascade, Cascade 3, Cascade 2*"
}

test "a tab's water and selection outlast opening its own garden, and what's done to another" {
  set_time_limit(8m)
  (tab, other) = (open_on(desktop), open_on(desktop))
  for key in ["n", "n"] { tab.press(key) }
  wait(3s)
  before = tally_in(tab)
  choose(tab, "Open Cascade")
  choose(other, "Add Mill race")
  take_down_a_piece(other)
  expect tally_in(tab) == before and before[1] > 0 and tab.is_visible("Weight 3")
  expect shelf_in(tab) == "Cascade*, Mill race" and shelf_in(other) == "Cascade, Mill race*"
  choose(other, "Add Bare wall")
  remove(other, "Bare wall")
  expect tally_in(tab) == before and tab.is_visible("Weight 3")

  choose(tab, "Open Mill race")
  take_down_a_piece(tab)
  expect saved_as(tab, "Mill race").fittings.size == 10
  expect saved_as(tab, "Cascade").fittings.size == 16
}

test "a page starts on the garden that was last opened in any tab" with Display = PretendGpu {} {
  (tab, other) = (open_on(simulator, mossy_garden), open_on(simulator))
  choose(other, "Add Twin stairs")
  choose(tab, "Open My garden")
  tab.reload()
  expect shelf_in(tab) == "My garden, Twin stairs*"
  choose(other, "Open My garden")
  tab.close()
  expect shelf_in(open_on(simulator)) == "My garden*, Twin stairs"
}

test "each garden's picture has its own pieces and moss" with Display = PretendGpu {} {
  tab = open_on(simulator, mossy_garden)
  choose(tab, "Add Bell choir")
  take_down_a_piece(tab)
  tab.click("Gardens")
  (mine, choir) = (".plots li:nth-child(1) .sketch", ".plots li:nth-child(2) .sketch")
  expect tab.count(css("{mine} .piece")) == 2 and tab.count(css("{choir} .piece")) == 18
  expect tab.attribute(css("{mine} .stone"), "d") == "M50.0 50.0L50.0 50.0"

  // A picture's file ends with its pixels.
  for (sketch, cover) in [(mine, mossy_garden.moss()), (choir, moss.bare())] {
    address = tab.attribute(css("{sketch} image"), "href") else ""
    expect (codec.from_base64(address.cut(',').1 else "") else []).ends_with(cover)
  }
}

test "a garden is renamed by typing over its name, which changes no piece" {
  set_time_limit(8m)
  tab = open_on(desktop)
  for target in ["Add Mill race", "Open Cascade"] { choose(tab, target) }
  for key in ["n", "n"] { tab.press(key) }
  wait(2s)
  before = tally_in(tab)
  choose(tab, "Rename Cascade")
  for key in "space space F e r n space f a l l x backspace s space enter".split(' ') {
    tab.press(key)
  }

  expect shelf_in(tab) == "Fern falls*, Mill race"
  tab.press("escape")
  expect saved_as(tab, "Fern falls").fittings == layouts.cascade
  expect tab.is_visible("Weight 3") and tally_in(tab) == before
}

test "a name that's blank, too long or another garden's is refused, with a reason"
    with Display = PretendGpu {} {
  tab = open_on(simulator)
  for target in ["Add Mill race", "Open Cascade"] { choose(tab, target) }
  tab.click("Gardens")
  for (typed, reason) in [
    ("", "A garden needs a name."),
    ("   ", "A garden needs a name."),
    ("abcdefghijklmnopqrstuvwxy", "A name can have at most 24 characters."),
    ("MILL RACE", "Another garden already has that name."),
  ] {
    rename(tab, "Cascade", typed)
    expect tab.texts(css("form [role=alert]")) == [reason]
    tab.click("Cancel")
    expect shelf_in(tab) == "Cascade*, Mill race"
  }

  rename(tab, "Cascade", "Fern falls")
  rename(tab, "Fern falls", "FERN FALLS")
  rename(tab, "FERN FALLS", "abcdefghijklmnopqrstuvwx")
  tab.click("These pieces on a bare wall")
  tab.reload()
  expect shelf_in(tab) == "abcdefghijklmnopqrstuvwx, Mill race, abcdefghijklmnopqrstuv 2*"
}

test "a garden that another tab renames keeps its water and its selection" {
  set_time_limit(8m)
  (tab, other) = (open_on(desktop), open_on(desktop))
  for key in ["n", "n"] { tab.press(key) }
  wait(3s)
  before = tally_in(tab)
  other.click("Gardens")
  rename(other, "Cascade", "Fern falls")
  expect shelf_in(tab) == "Fern falls*" and tally_in(tab) == before and tab.is_visible("Weight 3")
}

const full_notice = "The shelf is full. Remove a garden to make room."

fn fill_shelf(tab: BrowserTab) {
  for _ in 2..=8 { choose(tab, "Add Cascade") }
}

test "a full shelf refuses, and removing a garden asks first" with Display = PretendGpu {} {
  tab = open_on(simulator)
  fill_shelf(tab)
  choose(tab, "Open Cascade 3")
  tab.click("Gardens")
  expect tab.is_visible(full_notice) and tab.is_disabled("These pieces on a bare wall")
  expect Layout.all.all(layout => tab.is_disabled("Add {layout.title}"))

  tab.click("Remove Cascade 3")
  expect tab.is_visible("Remove “Cascade 3”?")
  tab.click("Cancel")
  expect tab.count(css(".plots li")) == 8 and shelf_in(tab).contains("Cascade 3*")
  for target in ["Remove Cascade 3", "Remove"] { tab.click(target) }
  expect shelf_in(tab).starts_with("Cascade*, Cascade 2, Cascade 4")
  expect tab.count(css(".plots li")) == 7 and not tab.is_visible(full_notice)
  tab.click("Add Bare wall")
  expect shelf_in(tab).ends_with("Cascade 8, Bare wall*") and not tab.is_visible("Dismiss")
}

test "an only garden can't be removed, even if there were two when the question was asked"
    with Display = PretendGpu {} {
  (tab, other) = (open_on(simulator, mossy_garden), open_on(simulator))
  choose(other, "Add Mill race")
  choose(tab, "Remove My garden")
  remove(other, "Mill race")
  tab.click("Remove")
  expect shelf_in(tab) == "My garden*" and tab.is_disabled("Remove My garden")
  expect saved_in(tab) == mossy_garden
}

test "a question goes if another tab removes its garden, and no key then reaches the wall"
    with Display = PretendGpu {} {
  (tab, other) = (open_on(simulator, mossy_garden), open_on(simulator))
  choose(other, "Add Mill race")
  tab.press("n")
  choose(tab, each("Remove Mill race", "Rename Mill race"))
  expect tab.is_visible("Cancel")
  remove(other, "Mill race")
  expect not tab.is_visible("Cancel")
  tab.press("backspace")
  expect saved_as(tab, "My garden") == mossy_garden
}

// The tab is frozen while another one does this, in a browser that starts with the same saves.
fn sleep_while(tab: BrowserTab, deed: fn(BrowserTab)) {
  tab.hide()
  stored = tab.stored_keys(:local).filter_map(key => (copy key, try tab.stored(:local, key)))
  other = open_on(simulator, stored: stored, browser: "twin")
  deed(other)
  other.hide()
  for key in tab.stored_keys(:local) + other.stored_keys(:local) {
    tab.store(:local, key, other.stored(:local, key), is_heard: false)
  }
}

test "a tab whose garden is removed opens the first and says why, even if it was asleep"
    with Display = PretendGpu {} {
  (tab, other) = (open_on(simulator), open_on(simulator))
  choose(other, "Add Mill race")
  take_down_a_piece(other)
  choose(tab, "Open Mill race")
  tab.click("Gardens")
  expect tab.count(css(".plots li:has([aria-current=true]) .piece")) == 11
  for key in ["escape", "n"] { tab.press(key) }
  if each(true, false) {
    sleep_while(tab, twin => remove(twin, "Mill race"))
    tab.show()
  } else {
    remove(other, "Mill race")
  }

  expect tab.is_visible("“Mill race” was removed in another tab, so the first garden was opened.")
  expect not tab.is_visible("Take it down")
  for one in [tab, other] {
    expect shelf_in(one) == "Cascade*"
    one.reload()
    expect shelf_in(one) == "Cascade*" and saved_in(one).fittings == layouts.cascade
  }
}

test "a late save doesn't bring back a garden that was removed" with Display = PretendGpu {} {
  tab = open_on(simulator, mossy_garden)
  choose(tab, "Add Mill race")
  remove(tab, "My garden")
  store_garden(tab, mossy_garden)
  expect shelf_in(tab) == "Mill race*" and shelf_in(open_on(simulator)) == "Mill race*"
}

test "a tab that has slept can't add a ninth garden, or take a name that's now in use"
    with Display = PretendGpu {} {
  tab = open_on(simulator, mossy_garden)
  tab.click("Gardens")
  sleep_while(tab, twin => fill_shelf(twin))
  tab.show()
  expect tab.is_visible(full_notice) and tab.count(css(".plots li")) == 8
  rename(tab, "My garden", "cascade 7")
  expect tab.is_visible("Another garden already has that name.")
}

test "in a phone's window, the last of eight gardens can be opened, renamed and removed by touch" {
  set_time_limit(8m)
  tab = open_on(Device { ..phone, window: each((360, 640), (640, 340)) }, stored: eight_gardens)
  tab.tap("Gardens")
  expect is_in_sight(tab, css(".shelf")) and not tab.overflows_horizontally(css(".shelf"))
  expect tab.bounding_boxes(css(".shelf button")).all(box => min(box.width, box.height) >= 36.0)

  // A swipe that begins on a garden scrolls the shelf, and opens nothing.
  top = tab.bounding_box("Open Garden 8").y
  tab.finger_down("Open Garden 1", 60.0, 90.0)
  tab.finger_move("Open Garden 1", 60.0, -60.0)
  tab.finger_up()
  expect tab.bounding_box("Open Garden 8").y < top - 50.0

  for target in ["Open Garden 8", "Gardens", "Rename Garden 8"] { tab.tap(target) }
  expect is_in_sight(tab, css(".renaming")) and is_in_sight(tab, "Rename")
  tab.type("New name", "W".repeat(24))
  tab.tap("Rename")
  expect shelf_in(tab).ends_with("Garden 7, {"W".repeat(24)}*")
  expect not tab.overflows_horizontally(css(".shelf"))

  tab.tap("Remove {"W".repeat(24)}")
  expect is_in_sight(tab, "Remove") and not tab.overflows_horizontally(css(".confirm"))
  tab.tap("Remove")
  expect shelf_in(tab).starts_with("Garden 1*") and shelf_in(tab).ends_with("Garden 7")
}

fn press_by_keys(tab: BrowserTab, label: Str) {
  target = role(:button, label)
  for _ in 0..40 {
    if tab.is_focused(target) { break }
    tab.press("tab")
  }

  expect tab.is_focused(target) and is_in_sight(tab, target)
  tab.press("enter")
}

test "in a phone's window, the last of eight gardens can be opened, renamed and removed by keys" {
  set_time_limit(8m)
  tab = open_on(Device { ..phone, window: each((360, 640), (640, 340)) }, stored: eight_gardens)
  for target in ["Gardens", "Open Garden 8"] { press_by_keys(tab, target) }
  expect tab.is_focused("Gardens")
  for target in ["Gardens", "Rename Garden 8"] { press_by_keys(tab, target) }
  for key in ["Z", "enter"] { tab.press(key) }
  expect shelf_in(tab).ends_with("Garden 7, Z*") and tab.is_focused(role(:button, "Rename Z"))

  for target in ["Remove Z", "Remove"] { press_by_keys(tab, target) }
  expect shelf_in(tab).starts_with("Garden 1*") and shelf_in(tab).ends_with("Garden 7")
  expect tab.count(css(".shelf:focus-within")) == 1
  press_by_keys(tab, "Add Mill race")
  expect shelf_in(tab).ends_with("Garden 7, Mill race*")
}
