import codec
import json
import test_tabs { BrowserTab, css, open_blank_tab, role, wait }
import ./display { Display }
import ./helpers {
  Device, PretendGpu, choose, click_at, desktop, drag, eight_gardens, is_in_sight, moss_of,
  mossy_garden, named_save, open_on, phone, remove, saved_in, simulator, store_garden,
  take_down_a_piece, tally_in,
}
import ./keepsake { Keepsake }
import ./rules/fitting { Fitting }
import ./rules/moss

with test_tabs

// The shelf's names, with a star after the one that's marked as open.
fn shelf_in(tab: BrowserTab) -> Text {
  was_closed = not tab.is_visible("Close the shelf")
  if was_closed { tab.click("Gardens") }
  marks = tab.texts(css(".plots li")).map(card => if card.contains("Open now") { "*" } else { "" })
  listed = tab.texts(css(".plots strong"))
  expect tab.texts(css(".plots [aria-current=true]")) == [listed[marks.find("*") else 0]]
  if was_closed { tab.click("Close the shelf") }
  List.filled_by(listed.size, k => "{listed[k]}{marks[k]}").join(", ")
}

fn saved_as(tab: BrowserTab, name: Str) -> Keepsake {
  json.decode<Keepsake>(tab.stored(:local, key_of(tab, name)) else "")
}

fn key_of(tab: BrowserTab, name: Str) -> Text {
  key = tab.stored_keys(:local)
    .first_where(one => tab.stored(:local, one) == json.encode(copy name))
  key?.strip_suffix(".name") else "garden"
}

test "the save from before the shelf is My garden, which waits as it was left while another one runs" {
  set_time_limit(8m)
  tab = open_on(desktop, mossy_garden)
  expect shelf_in(tab) == "My garden*" and saved_in(tab) == mossy_garden

  // It's left between two of its regular saves, with moss that neither had.
  wait(8s)
  tab.press("n")
  choose(tab, "Add Bell choir")
  left = saved_as(tab, "My garden")
  expect left.fittings == mossy_garden.fittings and left.cover != mossy_garden.cover
  expect saved_in(tab).fittings.size == 19 and saved_in(tab).moss() == moss.bare()
  expect tally_in(tab) == [300, 0, 0, 4200] and not tab.is_visible("Take it down")

  wait(60s)
  expect tally_in(tab).sum() == 4500 and tally_in(tab)[1] > 0
  choose(tab, "Open My garden")
  expect saved_in(tab) == left and tally_in(tab) == [300, 0, 0, 4200]
  expect saved_as(tab, "Bell choir").moss() != moss.bare()
  tab.reload()
  expect shelf_in(tab) == "My garden*, Bell choir"
}

test "a copy has the same pieces on a bare wall, and what's done to it leaves the original alone" {
  set_time_limit(8m)
  tab = open_on(desktop)
  take_down_a_piece(tab)
  wait(60s)
  choose(tab, "These pieces on a bare wall")
  original = saved_as(tab, "Cascade")
  expect original.fittings.size == 15 and original.moss() != moss.bare()
  expect saved_as(tab, "Cascade 2") == Keepsake { ..original, cover: moss_of(0, 0) }

  drag(tab, (121.0, 51.0), (100.0, 34.0))
  take_down_a_piece(tab)
  wait(11s)
  expect saved_in(tab).fittings.size == 14
  expect saved_in(tab).fittings.has(Fitting { kind: :stone, x: 100, y: 34 })
  expect saved_as(tab, "Cascade") == original

  choose(tab, "Add Cascade")
  expect shelf_in(tab) == "Cascade, Cascade 2, Cascade 3*" and saved_in(tab).fittings.size == 16
  remove(tab, "Cascade 2")
  choose(tab, "Add Cascade")
  expect shelf_in(tab) == "Cascade, Cascade 3, Cascade 2*"
}

test "a tab's water and selection outlast opening its own garden, and what's done to another" {
  set_time_limit(8m)
  (tab, other) = (open_on(desktop), open_on(desktop))
  for key in ["n", "n"] { tab.press(key) }
  wait(3s)
  before = tally_in(tab)
  choose(tab, "Open Cascade")
  choose(other, "Add Mill race")
  take_down_a_piece(other)
  expect tally_in(tab) == before and before[1] > 0 and tab.is_visible("Weight 3")
  expect shelf_in(tab) == "Cascade*, Mill race" and shelf_in(other) == "Cascade, Mill race*"
  choose(other, "Add Bare wall")
  remove(other, "Bare wall")
  expect tally_in(tab) == before and tab.is_visible("Weight 3")

  choose(tab, "Open Mill race")
  take_down_a_piece(tab)
  expect saved_as(tab, "Mill race").fittings.size == 10
  expect saved_as(tab, "Cascade").fittings.size == 16
}

test "a page starts on the garden that was last opened in any tab" with Display = PretendGpu {} {
  (tab, other) = (open_on(simulator, mossy_garden), open_on(simulator))
  choose(other, "Add Twin stairs")
  choose(tab, "Open My garden")
  tab.reload()
  expect shelf_in(tab) == "My garden, Twin stairs*"
  choose(other, "Open My garden")
  tab.close()
  expect shelf_in(open_on(simulator)) == "My garden*, Twin stairs"
}

test "each garden's picture has its own pieces and moss" with Display = PretendGpu {} {
  tab = open_on(simulator, mossy_garden)
  choose(tab, "Add Bell choir")
  take_down_a_piece(tab)
  tab.click("Gardens")
  (mine, choir) = (".plots li:nth-child(1) .sketch", ".plots li:nth-child(2) .sketch")
  expect tab.count(css("{mine} .piece")) == 2 and tab.count(css("{choir} .piece")) == 18
  expect tab.attribute(css("{mine} .stone"), "d") == "M50.0 50.0L50.0 50.0"

  // A picture's file ends with its pixels.
  for (sketch, cover) in [(mine, mossy_garden.moss()), (choir, moss.bare())] {
    address = tab.attribute(css("{sketch} image"), "href") else ""
    expect (codec.from_base64(address.cut(',').1 else "") else []).ends_with(cover)
  }
}

fn rename(tab: BrowserTab, name: Str, typed: Str) {
  tab.click("Rename {name}")
  tab.type("New name", typed)
  tab.click("Rename")
}

test "a garden is renamed by typing over its name, which changes no piece" {
  set_time_limit(8m)
  tab = open_on(desktop)
  for target in ["Add Mill race", "Open Cascade"] { choose(tab, target) }
  for key in ["n", "n"] { tab.press(key) }
  wait(2s)
  before = tally_in(tab)
  choose(tab, "Rename Cascade")
  for key in "space space F e r n space f a l l x backspace s space enter".split(' ') {
    tab.press(key)
  }

  expect shelf_in(tab) == "Fern falls*, Mill race"
  tab.press("escape")
  expect saved_as(tab, "Fern falls").fittings == layouts.cascade
  expect tab.is_visible("Weight 3") and tally_in(tab) == before
}

test "a name that's blank, too long or another garden's is refused, with a reason"
    with Display = PretendGpu {} {
  tab = open_on(simulator)
  for target in ["Add Mill race", "Open Cascade"] { choose(tab, target) }
  tab.click("Gardens")
  for (typed, reason) in [
    ("", "A garden needs a name."),
    ("   ", "A garden needs a name."),
    ("abcdefghijklmnopqrstuvwxy", "A name can have at most 24 characters."),
    ("MILL RACE", "Another garden already has that name."),
  ] {
    rename(tab, "Cascade", typed)
    expect tab.texts(css("form [role=alert]")) == [reason]
    tab.click("Cancel")
    expect shelf_in(tab) == "Cascade*, Mill race"
  }

  rename(tab, "Cascade", "Fern falls")
  rename(tab, "Fern falls", "FERN FALLS")
  rename(tab, "FERN FALLS", "abcdefghijklmnopqrstuvwx")
  tab.click("These pieces on a bare wall")
  tab.reload()
  expect shelf_in(tab) == "abcdefghijklmnopqrstuvwx, Mill race, abcdefghijklmnopqrstuv 2*"
}

test "a garden that another tab renames keeps its water and its selection" {
  set_time_limit(8m)
  (tab, other) = (open_on(desktop), open_on(desktop))
  for key in ["n", "n"] { tab.press(key) }
  wait(3s)
  before = tally_in(tab)
  other.click("Gardens")
  rename(other, "Cascade", "Fern falls")
  expect shelf_in(tab) == "Fern falls*" and tally_in(tab) == before and tab.is_visible("Weight 3")
}

const full_notice = "The shelf is full. Remove a garden to make room."

fn fill_shelf(tab: BrowserTab) {
  for _ in 2..=8 { choose(tab, "Add Cascade") }
}

test "a full shelf refuses, and removing a garden asks first" with Display = PretendGpu {} {
  tab = open_on(simulator)
  fill_shelf(tab)
  choose(tab, "Open Cascade 3")
  tab.click("Gardens")
  expect tab.is_visible(full_notice) and tab.is_disabled("These pieces on a bare wall")
  expect Layout.all.all(layout => tab.is_disabled("Add {layout.title}"))

  tab.click("Remove Cascade 3")
  expect tab.is_visible("Remove “Cascade 3”?")
  tab.click("Cancel")
  expect tab.count(css(".plots li")) == 8 and shelf_in(tab).contains("Cascade 3*")
  for target in ["Remove Cascade 3", "Remove"] { tab.click(target) }
  expect shelf_in(tab).starts_with("Cascade*, Cascade 2, Cascade 4")
  expect tab.count(css(".plots li")) == 7 and not tab.is_visible(full_notice)
  tab.click("Add Bare wall")
  expect shelf_in(tab).ends_with("Cascade 8, Bare wall*") and not tab.is_visible("Dismiss")
}

test "an only garden can't be removed, even if there were two when the question was asked"
    with Display = PretendGpu {} {
  (tab, other) = (open_on(simulator, mossy_garden), open_on(simulator))
  choose(other, "Add Mill race")
  choose(tab, "Remove My garden")
  remove(other, "Mill race")
  tab.click("Remove")
  expect shelf_in(tab) == "My garden*" and tab.is_disabled("Remove My garden")
  expect saved_in(tab) == mossy_garden
}

test "a question goes if another tab removes its garden, and no key then reaches the wall"
    with Display = PretendGpu {} {
  (tab, other) = (open_on(simulator, mossy_garden), open_on(simulator))
  choose(other, "Add Mill race")
  tab.press("n")
  choose(tab, each("Remove Mill race", "Rename Mill race"))
  expect tab.is_visible("Cancel")
  remove(other, "Mill race")
  expect not tab.is_visible("Cancel")
  tab.press("backspace")
  expect saved_as(tab, "My garden") == mossy_garden
}

// The tab is frozen while another one does this, in a browser that starts with the same saves.
fn sleep_while(tab: BrowserTab, deed: fn(BrowserTab)) {
  tab.hide()
  stored = tab.stored_keys(:local).filter_map(key => (copy key, try tab.stored(:local, key)))
  other = open_on(simulator, stored: stored, browser: "twin")
  deed(other)
  other.hide()
  for key in tab.stored_keys(:local) + other.stored_keys(:local) {
    tab.store(:local, key, other.stored(:local, key), is_heard: false)
  }
}

test "a tab whose garden is removed opens the first and says why, even if it was asleep"
    with Display = PretendGpu {} {
  (tab, other) = (open_on(simulator), open_on(simulator))
  choose(other, "Add Mill race")
  take_down_a_piece(other)
  choose(tab, "Open Mill race")
  tab.click("Gardens")
  expect tab.count(css(".plots li:has([aria-current=true]) .piece")) == 11
  for key in ["escape", "n"] { tab.press(key) }
  if each(true, false) {
    sleep_while(tab, twin => remove(twin, "Mill race"))
    tab.show()
  } else {
    remove(other, "Mill race")
  }

  expect tab.is_visible("“Mill race” was removed in another tab, so the first garden was opened.")
  expect not tab.is_visible("Take it down")
  for one in [tab, other] {
    expect shelf_in(one) == "Cascade*"
    one.reload()
    expect shelf_in(one) == "Cascade*" and saved_in(one).fittings == layouts.cascade
  }
}

test "a late save doesn't bring back a garden that was removed" with Display = PretendGpu {} {
  tab = open_on(simulator, mossy_garden)
  choose(tab, "Add Mill race")
  remove(tab, "My garden")
  store_garden(tab, mossy_garden)
  expect shelf_in(tab) == "Mill race*" and shelf_in(open_on(simulator)) == "Mill race*"
}

test "a tab that has slept can't add a ninth garden, or take a name that's now in use"
    with Display = PretendGpu {} {
  tab = open_on(simulator, mossy_garden)
  tab.click("Gardens")
  sleep_while(tab, twin => fill_shelf(twin))
  tab.show()
  expect tab.is_visible(full_notice) and tab.count(css(".plots li")) == 8
  rename(tab, "My garden", "cascade 7")
  expect tab.is_visible("Another garden already has that name.")
}

test "in a phone's window, the last of eight gardens can be opened, renamed and removed by touch" {
  set_time_limit(8m)
  tab = open_on(Device { ..phone, window: each((360, 640), (640, 340)) }, stored: eight_gardens)
  tab.tap("Gardens")
  expect is_in_sight(tab, css(".shelf")) and not tab.overflows_horizontally(css(".shelf"))
  expect tab.bounding_boxes(css(".shelf button")).all(box => min(box.width, box.height) >= 36.0)

  // A swipe that begins on a garden scrolls the shelf, and opens nothing.
  top = tab.bounding_box("Open Garden 8").y
  tab.finger_down("Open Garden 1", 60.0, 90.0)
  tab.finger_move("Open Garden 1", 60.0, -60.0)
  tab.finger_up()
  expect tab.bounding_box("Open Garden 8").y < top - 50.0

  for target in ["Open Garden 8", "Gardens", "Rename Garden 8"] { tab.tap(target) }
  expect is_in_sight(tab, css(".renaming")) and is_in_sight(tab, "Rename")
  tab.type("New name", "W".repeat(24))
  tab.tap("Rename")
  expect shelf_in(tab).ends_with("Garden 7, {"W".repeat(24)}*")
  expect not tab.overflows_horizontally(css(".shelf"))

  tab.tap("Remove {"W".repeat(24)}")
  expect is_in_sight(tab, "Remove") and not tab.overflows_horizontally(css(".confirm"))
  tab.tap("Remove")
  expect shelf_in(tab).starts_with("Garden 1*") and shelf_in(tab).ends_with("Garden 7")
}

fn press_by_keys(tab: BrowserTab, label: Str) {
  target = role(:button, label)
  for _ in 0..40 {
    if tab.is_focused(target) { break }
    tab.press("tab")
  }

  expect tab.is_focused(target) and is_in_sight(tab, target)
  tab.press("enter")
}

test "in a phone's window, the last of eight gardens can be opened, renamed and removed by keys" {
  set_time_limit(8m)
  tab = open_on(Device { ..phone, window: each((360, 640), (640, 340)) }, stored: eight_gardens)
  for target in ["Gardens", "Open Garden 8"] { press_by_keys(tab, target) }
  expect tab.is_focused("Gardens")
  for target in ["Gardens", "Rename Garden 8"] { press_by_keys(tab, target) }
  for key in ["Z", "enter"] { tab.press(key) }
  expect shelf_in(tab).ends_with("Garden 7, Z*") and tab.is_focused(role(:button, "Rename Z"))

  for target in ["Remove Z", "Remove"] { press_by_keys(tab, target) }
  expect shelf_in(tab).starts_with("Garden 1*") and shelf_in(tab).ends_with("Garden 7")
  expect tab.count(css(".shelf:focus-within")) == 1
  press_by_keys(tab, "Add Mill race")
  expect shelf_in(tab).ends_with("Garden 7, Mill race*")
}

test "the shelf and its questions close if the GPU goes, and Enter then answers none of them" {
  set_time_limit(8m)
  tab = open_on(Device { ..phone, window: (640, 340) }, stored: eight_gardens)
  before = shelf_in(tab)
  for question in ["Remove", "Rename"] {
    choose(tab, "{question} Garden 8")
    if question == "Rename" { tab.type("New name", "Z") }
    tab.focus(question)
    tab.lose_gpu(missing_for: 1s)
    wait(500ms)
    expect tab.count(css("dialog")) == 0
    tab.press("enter")
    wait(2s)
    expect tab.count(css("dialog")) == 0 and shelf_in(tab) == before
  }
}

// Oldest first.
fn notices_in(tab: BrowserTab) -> List<Text> {
  tab.texts(css(".toast")).map(text => text.replace(" ×", "")).reversed()
}

// Three gardens are saved, and the second was last open. Their page has been left.
fn leave_three(tab: BrowserTab) {
  for target in ["Add Cascade", "Add Mill race", "Open Cascade"] { choose(tab, target) }
  tab.close()
}

test "a garden that can't be read is named, set aside and left off, and costs no other"
    with Display = PretendGpu {} {
  leave_three(open_on(simulator, mossy_garden))
  tab = open_blank_tab()
  (key, third) = (key_of(tab, "Cascade"), saved_as(tab, "Mill race"))
  whole = tab.stored(:local, key) else ""
  damaged = each(whole.replace(`"x":121`, `"x":200`), whole.first_bytes(40), "")
  tab.store(:local, key, damaged)
  tab.visit("/")
  expect shelf_in(tab) == "My garden*, Mill race"
  expect notices_in(tab) == ["“Cascade” couldn't be read, so it was left off the shelf."]
  expect saved_in(tab) == mossy_garden and saved_as(tab, "Mill race") == third
  expect tab.stored(:local, "{key}.unread") == damaged

  tab.reload()
  expect shelf_in(tab) == "My garden*, Mill race" and notices_in(tab) == []
}

test "each garden that has lost moss or pieces is named, whether it's the open one or not"
    with Display = PretendGpu {} {
  leave_three(open_on(simulator, mossy_garden))
  tab = open_blank_tab()
  crowded = Keepsake { fittings: layouts.cascade + layouts.cascade }
  tab.store(:local, key_of(tab, "Mill race"), json.encode(crowded))
  smudged = Keepsake { fittings: layouts.cascade, cover: "?" }
  tab.store(:local, key_of(tab, "Cascade"), json.encode(smudged))
  tab.visit("/")
  expect shelf_in(tab) == "My garden, Cascade*, Mill race"
  expect saved_in(tab) == Keepsake { ..smudged, cover: moss_of(0, 0) }
  expect saved_as(tab, "My garden") == mossy_garden
  expect notices_in(tab) == [
    "Part of “Cascade” couldn't be read, so the moss was lost.",
    "Some pieces of “Mill race” didn't fit on the wall.",
  ]
}

test "a tab that's never seen leaves the damage for the next one to tell of"
    with Display = PretendGpu {} {
  unseen = open_blank_tab()
  unseen.store(:local, "garden", each("junk", json.encode(Keepsake { ..mossy_garden, cover: "?" })))
  unseen.hide()
  unseen.visit("/")
  expect notices_in(unseen) == []
  unseen.close()
  expect open_on(simulator).has_text(css(".toast"), "“My garden” couldn't be read")
}

test "a Cascade that's started after damage doesn't replace the garden that an older tab shows"
    with Display = PretendGpu {} {
  older = open_on(simulator, each(mossy_garden, none))
  wait(1s)
  take_down_a_piece(older)
  (name, mine, is_heard) = (shelf_in(older).replace("*", ""), saved_in(older), each(true, false))
  for key in older.stored_keys(:local) { older.store(:local, key, "junk", is_heard: is_heard) }

  newer = open_on(simulator)
  subject = if name == "My garden" { "“My garden”" } else { "A saved garden" }
  expect shelf_in(newer) == "Cascade*" and saved_in(newer).fittings == layouts.cascade
  expect notices_in(newer) == ["{subject} couldn't be read, so a new one was started."]

  expect shelf_in(older) == "{name}*, Cascade" and shelf_in(newer) == "{name}, Cascade*"
  expect saved_as(older, name) == mine and notices_in(older) == []
}

test "a tab that wakes to a damaged garden says that it has put back its own copy"
    with Display = PretendGpu {} {
  tab = open_on(simulator, mossy_garden)
  choose(tab, "Add Mill race")
  tab.hide()
  tab.store(:local, "garden", "junk", is_heard: false)
  tab.show()
  expect notices_in(tab) == ["“My garden” couldn't be read, so it's as this tab last saw it."]
  expect saved_as(tab, "My garden") == mossy_garden
}

test "a key can't reach the wall after a notice is dismissed over the shelf" {
  set_time_limit(8m)
  tab = open_on(desktop, Keepsake { ..mossy_garden, cover: "?" })
  tab.press("n")
  choose(tab, "Dismiss")
  tab.press("backspace")
  expect tab.is_visible("Close the shelf") and saved_in(tab).fittings == mossy_garden.fittings
}

const refusal_notice = "Your gardens couldn't be saved. Keep this page open."

test "if the browser refuses a save, the page says so and keeps every garden"
    with Display = PretendGpu {} {
  tab = open_on(simulator, mossy_garden)
  tab.set_storage_full(true)
  choose(tab, "Add Mill race")
  take_down_a_piece(tab)
  choose(tab, "Add Bell choir")
  tab.click("Gardens")
  rename(tab, "Mill race", "Weir")
  tab.click("Open My garden")
  tab.click("Try again")
  expect tab.is_visible(refusal_notice) and notices_in(tab).size == 1
  expect shelf_in(tab) == "My garden*, Weir, Bell choir"

  tab.set_storage_full(false)
  choose(tab, "Open Weir")
  expect not tab.is_visible(refusal_notice)
  tab.reload()
  expect shelf_in(tab) == "My garden, Weir*, Bell choir" and saved_in(tab).fittings.size == 11
  expect saved_as(tab, "My garden") == mossy_garden
}

fn refusals_in(tab: BrowserTab) -> Int {
  notices_in(tab).count(notice => notice.starts_with(refusal_notice))
}

test "a dismissed refusal comes back with the next change, but not with time or a click" {
  set_time_limit(8m)
  tab = open_on(desktop)
  tab.set_storage_full(true)
  tab.click("Add a tube")
  tab.click("Dismiss")
  wait(30s)
  click_at(tab, (121.0, 51.0))
  wait(1s)
  expect tab.is_visible(role(:group, "The selected stone")) and refusals_in(tab) == 0

  choose(tab, "Add Mill race")
  expect refusals_in(tab) == 1
  tab.click("Add a bell")
  expect refusals_in(tab) == 1
  tab.click("Dismiss")
  expect refusals_in(tab) == 0
  tab.press("left")
  expect refusals_in(tab) == 1

  tab.set_storage_full(false)
  wait(11s)
  expect refusals_in(tab) == 0
  tab.reload()
  expect saved_as(tab, "Mill race").fittings.size == 13
}

// Each is the buttons and keys that a person presses. Some change nothing, or only at times.
table Deed    | steps: Str {
  hang        | "Add a bell"
  select      | "n"
  move        | "left"
  turn        | "f"
  take_down   | "backspace"
  put_back    | "p"
  hold_leaf   | "l"
  add         | "Gardens,Add Bare wall"
  open_first  | "Gardens,Open My garden"
  rename_weir | "Gardens,Rename Weir,Z,enter,Close the shelf"
  keep_name   | "Gardens,Rename My garden,enter,Close the shelf"
  remove_weir | "Gardens,Remove Weir,Remove,Close the shelf"
}

type Deeds = List<(Deed, Bool)> where it.size <= 6

fn carry_out(tab: BrowserTab, deed: Deed) {
  for step in deed.steps.split(',') {
    if step.size > 1 and step[0] is 'A'..='Z' { tab.click(step) } else { tab.press(step) }
  }
}

// The gardens that a browser holds. No moss grows with a pretend GPU.
fn work_in(tab: BrowserTab) -> List<(Text, Text?)> {
  tab.stored_keys(:local)
    .filter(key => key != "gardens.last_opened")
    .sorted()
    .map(key => (copy key, tab.stored(:local, key)))
}

// The twin's browser refuses nothing, so its saves show which deeds were changes.
test "while saves are refused, one notice shows just if there's been a change since the last" (
  deeds: Deeds,
) with Display = PretendGpu {} {
  set_time_limit(8m)
  weir = named_save(1, "Weir", json.encode(mossy_garden))
  tab = open_on(simulator, mossy_garden, stored: weir)
  twin = open_on(simulator, mossy_garden, stored: weir, browser: "twin")
  tab.set_storage_full(true)
  for one in [tab, twin] { choose(one, "Add Bare wall") }

  var is_owed = true
  for (deed, dismisses) in deeds {
    if dismisses and is_owed {
      tab.click("Dismiss")
      is_owed = false
    }

    before = work_in(twin)
    if deed.steps.contains("Weir") and not before.any(((_, text)) => text == `"Weir"`) { continue }
    for one in [tab, twin] { carry_out(one, deed) }
    is_owed = is_owed or work_in(twin) != before
    expect refusals_in(tab) == if is_owed { 1 } else { 0 }
  }
}

test "another tab's change doesn't bring a refusal back, but a new run of refusals does"
    with Display = PretendGpu {} {
  tab = open_on(simulator, mossy_garden)
  tab.set_storage_full(true)
  choose(tab, "Add Mill race")
  tab.click("Dismiss")
  store_garden(tab, Keepsake { fittings: layouts.cascade })
  choose(tab, "Open My garden")
  expect refusals_in(tab) == 0

  tab.set_storage_full(false)
  choose(tab, "Open Mill race")
  tab.set_storage_full(true)
  choose(tab, "Open My garden")
  expect refusals_in(tab) == 1
}
