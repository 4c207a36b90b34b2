// Taking a piece down and putting it back, whatever happens in between.
import test_tabs { BrowserTab, css, wait }
import ../display { Display }
import ../keepsake { Keepsake }
import ../rules/fitting { Fitting }
import ../rules/layouts { cascade }
import ../rules/moss
import ./helpers {
  PretendGpu, choose, click_at, desktop, drag, open_on, remove, saved_in, selected_in, simulator,
  store_garden, take_down_a_piece, tally_in,
}
import ./pixels { color_of, open_drawn }

with test_tabs

// These are indexes into Cascade.
const stone = 12
const bell = 13

fn without(fittings: [Fitting], index: Size) -> List<Fitting> {
  fittings[..index] + fittings[index + 1..]
}

fn after_p(tab: BrowserTab) -> List<Fitting> {
  tab.press("p")
  saved_in(tab).fittings
}

fn take_down_on(tab: BrowserTab, peg: (F64, F64)) {
  click_at(tab, peg)
  tab.click("Take it down")
}

fn offers_in(tab: BrowserTab) -> List<Text> { tab.texts(css(".put-back button")) }

test "a stone that's been taken down is put back by its button, once, and is saved" {
  set_time_limit(8m)
  tab = open_on(desktop)
  expect offers_in(tab) == [] and after_p(tab) == cascade and selected_in(tab) is none
  take_down_on(tab, (121.0, 51.0))
  expect saved_in(tab).fittings == without(cascade, stone)
  tab.click("Put back the stone")
  expect saved_in(tab).fittings == cascade and selected_in(tab) == "The selected stone"
  tab.press("escape")
  expect offers_in(tab) == [] and after_p(tab) == cascade and selected_in(tab) is none
  tab.reload()
  expect after_p(tab) == cascade
}

test "the button names the last piece, and gives way to a selected one's"
    with Display = PretendGpu {} {
  tab = open_on(simulator)
  for kind in fitting.Kind.all {
    tab.click("Add a {kind.name}")
    expect offers_in(tab) == []
    tab.press("backspace")
    expect offers_in(tab) == ["Put back the {kind.name}"] and tab.count(css(".hint")) == 1
  }
}

test "a piece that's put back is drawn again, behind the one that was in front of it" {
  set_time_limit(8m)
  large = Fitting { kind: :stone, x: 100, y: 50, scale: :large }
  tab = open_drawn(fittings: [large, Fitting { kind: :chute, x: 100, y: 50, notch: 1 }])
  (bare, overlap) = (color_of(tab, 99.0, 46.0), color_of(tab, 100.0, 50.0))
  take_down_a_piece(tab)
  wait(250ms)
  expect bare.r > 175 and color_of(tab, 99.0, 46.0).r < 160
  for key in ["p", "escape"] { tab.press(key) }
  wait(250ms)
  expect color_of(tab, 99.0, 46.0).r > 175
  expect overlap.is_bamboo() and color_of(tab, 100.0, 50.0).is_bamboo()
}

fn select(tab: BrowserTab, index: Size) {
  tab.press("escape")
  for _ in 0..=index { tab.press("n") }
}

fn take_down_at(tab: BrowserTab, index: Size) {
  select(tab, index)
  tab.press("backspace")
}

test "on a full wall the button is disabled, and P does nothing until there's room"
    with Display = PretendGpu {} {
  (tab, other) =
    (open_on(simulator, Keepsake { fittings: cascade + cascade[..12] }), open_on(simulator))
  take_down_at(tab, stone)
  tab.click("Add a bell")
  full = saved_in(tab).fittings
  expect after_p(tab) == full and full.size == 28 and selected_in(tab) == "The selected bell"
  tab.press("escape")
  expect tab.is_disabled("Put back the stone") and after_p(tab) == full

  take_down_at(other, 27)
  tab.click("Put back the stone")
  expect saved_in(tab).fittings == cascade + cascade[..12]
}

fn count_shown(tab: BrowserTab) -> Int {
  tab.click("Gardens")
  count = tab.count(css(".plots .piece"))
  tab.click("Close the shelf")
  count
}

test "another tab follows, but has nothing to put back, and nor has one that's reloaded"
    with Display = PretendGpu {} {
  (tab, other) = (open_on(simulator), open_on(simulator))
  take_down_at(tab, stone)
  expect count_shown(other) == 15 and offers_in(other) == [] and after_p(other).size == 15
  tab.click("Put back the stone")
  select(other, stone)
  expect selected_in(other) == "The selected stone"
  expect count_shown(tab) == 16 and count_shown(other) == 16

  take_down_at(tab, stone)
  tab.reload()
  expect count_shown(tab) == 15 and offers_in(tab) == [] and after_p(tab).size == 15
}

test "a piece comes back as it was set, a minute later, and the moss that grew is kept" {
  set_time_limit(8m)
  spout = Fitting { kind: :spout, x: 20, notch: 5 }
  tube = Fitting { kind: :tube, x: 110, y: 50, facing: :left, scale: :large, notch: 5 }
  tab = open_on(desktop, Keepsake { fittings: [spout, tube] })
  take_down_on(tab, (110.0, 50.0))
  wait(1m)
  tab.press("left")
  before = saved_in(tab)
  expect before.fittings == [spout] and before.moss() != moss.bare()
  expect after_p(tab) == [spout, tube] and saved_in(tab).cover == before.cover
  expect tab.is_visible("Leverage 0 of 408")

  take_down_on(tab, (20.0, 11.0))
  wait(5s)
  expect tally_in(tab)[1] == 0 and after_p(tab) == [spout, tube]
  wait(500ms)
  expect tally_in(tab)[1] == 10 and tally_in(tab).sum() == 4500
}

test "only the last piece comes back, and what's been moved or hung since stays as it is" {
  set_time_limit(8m)
  tab = open_on(desktop)
  for peg in [(108.0, 64.0), (125.0, 95.0)] { take_down_on(tab, peg) }
  drag(tab, (68.0, 98.0), (60.0, 90.0))
  tab.click("Add a chute")
  var expected = without(cascade, bell) + saved_in(tab).fittings[14..]
  expected[9] = Fitting { kind: :stone, x: 60, y: 90 }
  expect expected.size == 16 and selected_in(tab) == "The selected chute"
  for _ in 0..2 {
    expect after_p(tab) == expected and selected_in(tab) == "The selected wheel"
  }
}

test "P does nothing in a dialog or while the GPU is lost, and the piece waits" {
  set_time_limit(8m)
  tab = open_on(desktop)
  take_down_at(tab, stone)
  tab.click("Help")
  expect tab.is_visible("Put back the last piece taken down") and after_p(tab).size == 15
  tab.press("escape")
  choose(tab, "Rename Cascade")
  expect after_p(tab).size == 15 and tab.value("New name") == "p"
  tab.click("Cancel")
  expect after_p(tab).size == 15
  tab.click("Close the shelf")

  tab.lose_gpu(missing_for: 1s)
  wait(500ms)
  expect after_p(tab).size == 15
  wait(2s)
  expect after_p(tab) == cascade
}

test "a piece waits for its own garden, and is never hung in another" with Display = PretendGpu {} {
  (tab, other) = (open_on(simulator), open_on(simulator))
  take_down_at(tab, stone)
  choose(tab, "These pieces on a bare wall")
  expect offers_in(tab) == [] and after_p(tab) == without(cascade, stone)

  // Its garden changes while it's on the shelf.
  take_down_at(other, 0)
  choose(tab, "Open Cascade")
  expect offers_in(tab) == ["Put back the stone"] and after_p(tab) == cascade[1..]
  choose(tab, "Open Cascade 2")
  expect saved_in(tab).fittings == without(cascade, stone)
}

test "a piece is forgotten once one is taken down in another garden" with Display = PretendGpu {} {
  tab = open_on(simulator)
  take_down_at(tab, stone)
  choose(tab, "Add Bare wall")
  take_down_at(tab, 0)
  choose(tab, "Open Cascade")
  expect after_p(tab) == without(cascade, stone)
  choose(tab, "Open Bare wall")
  expect after_p(tab).size == 1
}

test "a piece goes with its garden, whichever tab removes that" with Display = PretendGpu {} {
  (tab, other) = (open_on(simulator), open_on(simulator))
  choose(tab, "Add Cascade")
  take_down_at(tab, stone)
  remove(if each(true, false) { tab } else { other }, "Cascade 2")
  expect after_p(tab) == cascade
  choose(tab, "Add Cascade")
  expect after_p(tab) == cascade
}

test "a piece outlasts hiding the tab, but not leaving the page" {
  set_time_limit(8m)

  // Only a real browser keeps a page to go back to.
  tab = open_on(desktop)
  take_down_at(tab, stone)
  tab.hide()
  tab.show()
  expect after_p(tab) == cascade

  take_down_at(tab, stone)
  tab.visit("/?elsewhere")
  tab.back()
  expect after_p(tab) == without(cascade, stone)
}

test "two tabs each put back their own piece, in its own place" with Display = PretendGpu {} {
  tabs = [open_on(simulator), open_on(simulator)]
  take_down_at(tabs[0], 15)
  take_down_at(tabs[1], 3)
  first = each(0, 1)
  expect after_p(tabs[first]) == without(cascade, if first == 0 { 3 } else { 15 })
  expect after_p(tabs[1 - first]) == cascade and after_p(tabs[first]) == cascade
}

test "a save that a tab hasn't heard of neither loses its piece nor doubles it"
    with Display = PretendGpu {} {
  tab = open_on(simulator, Keepsake { fittings: cascade })
  take_down_at(tab, stone)
  store_garden(tab, Keepsake { fittings: without(cascade, stone)[2..] }, is_heard: false)
  expect after_p(tab) == cascade[2..]

  // This save lets go of the piece before it can be taken down.
  select(tab, 0)
  moved = [Fitting { ..cascade[2], x: 40 }] + cascade[3..]
  store_garden(tab, Keepsake { fittings: moved }, is_heard: false)
  tab.press("backspace")
  expect after_p(tab) == moved

  // This one was made in the same instant, and undoes the taking down.
  take_down_at(tab, 0)
  store_garden(tab, Keepsake { fittings: moved }, is_heard: false)
  expect after_p(tab) == moved
}

test "a piece whose taking down was refused, and then undone by another tab, isn't doubled"
    with Display = PretendGpu {} {
  tab = open_on(simulator, Keepsake { fittings: cascade })
  tab.set_storage_full(true)
  take_down_at(tab, each(stone, 15))
  expect saved_in(tab).fittings == cascade
  tab.set_storage_full(false)
  store_garden(tab, Keepsake { fittings: cascade[1..] }, is_heard: false)
  expect after_p(tab) == cascade[1..]
}

test "a stone that another tab moves before its taking down is saved isn't offered again" {
  set_time_limit(8m)
  (tab, other) = (open_on(desktop), open_on(desktop))
  tab.set_storage_full(true)
  take_down_on(tab, (121.0, 51.0))
  tab.set_storage_full(false)
  drag(other, (121.0, 51.0), (100.0, 40.0))
  moved = saved_in(other).fittings
  expect moved.size == 16 and moved[stone] == Fitting { kind: :stone, x: 100, y: 40 }
  expect offers_in(tab) == [] and after_p(tab) == moved and count_shown(tab) == 16
}

test "a taking down that's refused, and then saved in time, can be undone"
    with Display = PretendGpu {} {
  (tab, other) = (open_on(simulator), open_on(simulator))
  tab.set_storage_full(true)
  take_down_at(tab, stone)
  tab.set_storage_full(false)
  tab.click("Try again")
  expect count_shown(tab) == 15 and count_shown(other) == 15
  expect after_p(tab) == cascade
}

test "a late save that brings back the frontmost piece leaves nothing to put back"
    with Display = PretendGpu {} {
  tab = open_on(simulator, Keepsake { fittings: cascade })
  take_down_at(tab, 15)
  store_garden(tab, Keepsake { fittings: cascade })
  expect offers_in(tab) == [] and after_p(tab) == cascade
}

test "a wheel goes back behind one that another tab has hung elsewhere"
    with Display = PretendGpu {} {
  (tab, other) = (open_on(simulator), open_on(simulator))
  take_down_at(tab, 15)
  other.click("Add a wheel")
  added = saved_in(other).fittings[15]
  expect after_p(tab) == cascade + [added]
}

test "one of two stones that are just alike is still put back after a regular save" {
  set_time_limit(8m)
  twin = Fitting { kind: :stone, x: 80, y: 56 }
  tab = open_on(desktop, Keepsake { fittings: [twin, twin] })
  take_down_on(tab, (80.0, 56.0))
  wait(11s)
  expect saved_in(tab).fittings == [twin] and after_p(tab) == [twin, twin]
}

type Saving = at_once | on_trying_again | refused_throughout
type Change = nothing | move_it | move_another | take_down_another | hang_another

// Each piece is the only one of its kind, so the test knows which is which, though no save says.
const one_of_each: List<Fitting> =
  List.filled_by(4, k => Fitting { kind: fitting.Kind.all[k], x: 30 + k * 30, y: 50 })

test "whichever saves are refused, late or missed, P leaves its piece hanging just once" (
  chosen: u8,
  saving: Saving,
  is_refused_later: Bool,
  is_late: Bool,
  change: Change,
  is_heard: Bool,
) with Display = PretendGpu {} {
  set_time_limit(8m)
  index = chosen % one_of_each.size
  kind = one_of_each[index].kind

  // README.md says that this can't be told from another tab hanging a new piece.
  if is_late and change == :move_it and saving != :refused_throughout { return }

  tab = open_on(simulator, Keepsake { fittings: one_of_each })
  tab.set_storage_full(saving != :at_once)
  take_down_at(tab, index)
  tab.set_storage_full(false)
  if saving == :on_trying_again { tab.click("Try again") }
  if is_refused_later {
    tab.set_storage_full(true)
    for key in ["n", "down"] { tab.press(key) }
    tab.set_storage_full(false)
  }

  var theirs = if is_late { one_of_each } else { saved_in(tab).fittings }
  another = theirs.find_where(one => one.kind != kind) else panic("there are others")
  match change {
    :nothing => {}
    :move_it => if theirs.find(one_of_each[index]) is some(k) { theirs[k].y = 80 }
    :move_another => theirs[another].y = 80
    :take_down_another => _ = theirs.remove(another)
    :hang_another => theirs.push(Fitting { kind: :bell, x: 80 })
  }

  store_garden(tab, Keepsake { fittings: theirs }, is_heard: is_heard)
  expect after_p(tab).count(one => one.kind == kind) == 1
}
