// Saves that the browser refuses, and the notice that tells of them.
import json
import test_tabs { BrowserTab, role, wait }
import ../display { Display }
import ../keepsake { Keepsake }
import ../rules/layouts
import ./helpers {
  PretendGpu, choose, click_at, desktop, mossy_garden, named_save, notices_in, open_on, rename,
  saved_as, saved_in, shelf_in, simulator, store_garden, take_down_a_piece,
}

with test_tabs

const refusal_notice = "Your gardens couldn't be saved. Keep this page open."

test "if the browser refuses a save, the page says so and keeps every garden"
    with Display = PretendGpu {} {
  tab = open_on(simulator, mossy_garden)
  tab.set_storage_full(true)
  choose(tab, "Add Mill race")
  take_down_a_piece(tab)
  choose(tab, "Add Bell choir")
  tab.click("Gardens")
  rename(tab, "Mill race", "Weir")
  tab.click("Open My garden")
  tab.click("Try again")
  expect tab.is_visible(refusal_notice) and notices_in(tab).size == 1
  expect shelf_in(tab) == "My garden*, Weir, Bell choir"

  tab.set_storage_full(false)
  choose(tab, "Open Weir")
  expect not tab.is_visible(refusal_notice)
  tab.reload()
  expect shelf_in(tab) == "My garden, Weir*, Bell choir" and saved_in(tab).fittings.size == 11
  expect saved_as(tab, "My garden") == mossy_garden
}

fn refusals_in(tab: BrowserTab) -> Int {
  notices_in(tab).count(notice => notice.starts_with(refusal_notice))
}

test "a dismissed refusal comes back with the next change, but not with time or a click" {
  set_time_limit(8m)
  tab = open_on(desktop)
  tab.set_storage_full(true)
  tab.click("Add a tube")
  tab.click("Dismiss")
  wait(30s)
  click_at(tab, (121.0, 51.0))
  wait(1s)
  expect tab.is_visible(role(:group, "The selected stone")) and refusals_in(tab) == 0

  choose(tab, "Add Mill race")
  expect refusals_in(tab) == 1
  tab.click("Add a bell")
  expect refusals_in(tab) == 1
  tab.click("Dismiss")
  expect refusals_in(tab) == 0
  tab.press("left")
  expect refusals_in(tab) == 1

  tab.set_storage_full(false)
  wait(11s)
  expect refusals_in(tab) == 0
  tab.reload()
  expect saved_as(tab, "Mill race").fittings.size == 13
}

// Each is the buttons and keys that a person presses. Some change nothing, or only at times.
table Deed    | steps: Str {
  hang        | "Add a bell"
  select      | "n"
  move        | "left"
  turn        | "f"
  take_down   | "backspace"
  put_back    | "p"
  hold_leaf   | "l"
  add         | "Gardens,Add Bare wall"
  open_first  | "Gardens,Open My garden"
  rename_weir | "Gardens,Rename Weir,Z,enter,Close the shelf"
  keep_name   | "Gardens,Rename My garden,enter,Close the shelf"
  remove_weir | "Gardens,Remove Weir,Remove,Close the shelf"
}

type Deeds = List<(Deed, Bool)> where it.size <= 6

fn carry_out(tab: BrowserTab, deed: Deed) {
  for step in deed.steps.split(',') {
    if step.size > 1 and step[0] is 'A'..='Z' { tab.click(step) } else { tab.press(step) }
  }
}

// The gardens that a browser holds. No moss grows with a pretend GPU.
fn work_in(tab: BrowserTab) -> List<(Text, Text?)> {
  tab.stored_keys(:local)
    .filter(key => key != "gardens.last_opened")
    .sorted()
    .map(key => (copy key, tab.stored(:local, key)))
}

// The twin's browser refuses nothing, so its saves show which deeds were changes.
test "while saves are refused, one notice shows just if there's been a change since the last" (
  deeds: Deeds,
) with Display = PretendGpu {} {
  set_time_limit(8m)
  weir = named_save(1, "Weir", json.encode(mossy_garden))
  tab = open_on(simulator, mossy_garden, stored: weir)
  twin = open_on(simulator, mossy_garden, stored: weir, browser: "twin")
  tab.set_storage_full(true)
  for one in [tab, twin] { choose(one, "Add Bare wall") }

  var is_owed = true
  for (deed, dismisses) in deeds {
    if dismisses and is_owed {
      tab.click("Dismiss")
      is_owed = false
    }

    before = work_in(twin)
    if deed.steps.contains("Weir") and not before.any(((_, text)) => text == `"Weir"`) { continue }
    for one in [tab, twin] { carry_out(one, deed) }
    is_owed = is_owed or work_in(twin) != before
    expect refusals_in(tab) == if is_owed { 1 } else { 0 }
  }
}

test "another tab's change doesn't bring a refusal back, but a new run of refusals does"
    with Display = PretendGpu {} {
  tab = open_on(simulator, mossy_garden)
  tab.set_storage_full(true)
  choose(tab, "Add Mill race")
  tab.click("Dismiss")
  store_garden(tab, Keepsake { fittings: layouts.cascade })
  choose(tab, "Open My garden")
  expect refusals_in(tab) == 0

  tab.set_storage_full(false)
  choose(tab, "Open Mill race")
  tab.set_storage_full(true)
  choose(tab, "Open My garden")
  expect refusals_in(tab) == 1
}
