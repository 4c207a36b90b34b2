// Saves that can't be read, and the notices that tell of them.
import json
import test_tabs { BrowserTab, css, open_blank_tab, wait }
import ../display { Display }
import ../keepsake { Keepsake }
import ../rules/fitting { Fitting }
import ../rules/layouts
import ../rules/moss
import ./helpers {
  PretendGpu, choose, desktop, every_kind, key_of, moss_notice, moss_of, mossy_garden, notices_in,
  open_on, saved_as, saved_by_hiding, saved_by_key, saved_in, shelf_in, simulator,
  take_down_a_piece,
}

with test_tabs

const garden_notice = "“My garden” couldn't be read, so a new one was started."

test "an unreadable save is set aside, with a notice that stays until it's dismissed" {
  set_time_limit(8m)
  damaged = `{"fittings":[{"kind":"spout","x":30},{"kind":"tube","x":23},{"kind":"stone","x":200}]}`
  tab = open_on(desktop, stored: [("garden", damaged)])
  expect tab.has_text(css("[aria-live], [role=status], [role=alert]"), garden_notice)
  expect tab.stored(:local, "garden.unread") == damaged

  wait(11s)
  expect saved_in(tab).fittings == layouts.cascade and saved_in(tab).moss() != moss.bare()
  expect tab.is_visible(garden_notice)
  tab.click("Dismiss")
  wait(11s)
  expect not tab.is_visible(garden_notice)
  tab.reload()
  expect not tab.is_visible(garden_notice) and tab.stored(:local, "garden.unread") == damaged
}

test "a person is told once that their moss was lost, and keeps their pieces" {
  tab = open_on(simulator, Keepsake { fittings: every_kind, cover: "?" })
  expect saved_by_hiding(tab) == Keepsake { fittings: every_kind, cover: moss_of(0, 0) }
  expect tab.is_visible(moss_notice)
  tab.reload()
  expect not tab.is_visible(moss_notice)
}

type PieceCount = Int where 0 <= it <= 40
type Damage = unharmed | cut_short(u16) | stray_peg(u8) | moss_cut_short(u16) | moss_smudged(u16)

fn damaged_text(kept: Keepsake, damage: Damage) -> Text {
  (text, cover) = (json.encode(kept), kept.cover)
  match damage {
    :unharmed => text
    :cut_short(at) => text.first_bytes(at % text.size)
    :stray_peg(beyond) => text.replace(`"x":50`, `"x":` + "{153 + Int(beyond)}")
    :moss_cut_short(at) => text.replace(cover, cover.first_bytes(1 + at % (cover.size - 4)))
    :moss_smudged(at) => text.replace(cover, cover.first_bytes(at % cover.size) + "?")
  }
}

test "whatever a save loses on being opened, a notice names it" (
  count: PieceCount,
  damage: Damage,
) {
  set_time_limit(8m)
  fittings = List.filled_by(count, k => Fitting { kind: :stone, x: 50 + k })
  mine = Keepsake { fittings, cover: moss_of(90, 10) }
  tab = open_on(simulator, stored: [("garden", damaged_text(mine, damage))])

  (opened, notice) = (saved_by_hiding(tab), tab.texts(css(".toast")).join(""))
  expect notice.is_empty() == (opened == mine)
  expect notice.contains("a new one was started") == (opened.fittings == layouts.cascade)
  if opened.fittings != layouts.cascade {
    expect notice.contains("moss was lost") == (opened.cover != mine.cover)
    expect notice.contains("pieces") == (opened.fittings != fittings)
  }
}

// Three gardens are saved, and the second was last open. Their page has been left.
fn leave_three(tab: BrowserTab) {
  for target in ["Add Cascade", "Add Mill race", "Open Cascade"] { choose(tab, target) }
  tab.close()
}

test "a garden that can't be read is named, set aside and left off, and costs no other"
    with Display = PretendGpu {} {
  leave_three(open_on(simulator, mossy_garden))
  tab = open_blank_tab()
  (key, third) = (key_of(tab, "Cascade"), saved_as(tab, "Mill race"))
  whole = tab.stored(:local, key) else ""
  damaged = each(whole.replace(`"x":121`, `"x":200`), whole.first_bytes(40), "")
  tab.store(:local, key, damaged)
  tab.visit("/")
  expect shelf_in(tab) == "My garden*, Mill race"
  expect notices_in(tab) == ["“Cascade” couldn't be read, so it was left off the shelf."]
  expect saved_in(tab) == mossy_garden and saved_as(tab, "Mill race") == third
  expect tab.stored(:local, "{key}.unread") == damaged

  tab.reload()
  expect shelf_in(tab) == "My garden*, Mill race" and notices_in(tab) == []
}

test "each garden that has lost moss or pieces is named, whether it's the open one or not"
    with Display = PretendGpu {} {
  leave_three(open_on(simulator, mossy_garden))
  tab = open_blank_tab()
  crowded = Keepsake { fittings: layouts.cascade + layouts.cascade }
  tab.store(:local, key_of(tab, "Mill race"), json.encode(crowded))
  smudged = Keepsake { fittings: layouts.cascade, cover: "?" }
  tab.store(:local, key_of(tab, "Cascade"), json.encode(smudged))
  tab.visit("/")
  expect shelf_in(tab) == "My garden, Cascade*, Mill race"
  expect saved_in(tab) == Keepsake { ..smudged, cover: moss_of(0, 0) }
  expect saved_as(tab, "My garden") == mossy_garden
  expect notices_in(tab) == [
    "Part of “Cascade” couldn't be read, so the moss was lost.",
    "Some pieces of “Mill race” didn't fit on the wall.",
  ]
}

test "a tab that's never seen leaves the damage for the next one to tell of"
    with Display = PretendGpu {} {
  unseen = open_blank_tab()
  unseen.store(:local, "garden", each("junk", json.encode(Keepsake { ..mossy_garden, cover: "?" })))
  unseen.hide()
  unseen.visit("/")
  expect notices_in(unseen) == []
  unseen.close()
  expect open_on(simulator).has_text(css(".toast"), "“My garden” couldn't be read")
}

test "a save that's gone or can't be read costs an open tab nothing" with Display = PretendGpu {} {
  mine = Keepsake { fittings: every_kind, cover: moss_of(90, 10) }
  tab = open_on(simulator, mine)
  expect saved_by_key(tab) == mine
  bad_moss = json.encode(Keepsake { ..mine, cover: "?" })
  tab.store(:local, "garden", each(none, "not a garden", bad_moss))
  take_down_a_piece(tab)
  expect saved_in(tab) == Keepsake { ..mine, fittings: every_kind[1..] }
}

test "there's no notice on a first visit, or in a tab that hears of a damaged save" {
  tab = open_on(simulator)
  for damaged in [`{"fittings":[],"cover":"?"}`, "not a garden"] {
    expect not tab.is_visible("Dismiss")
    tab.store(:local, tab.stored(:local, "gardens.last_opened") else "", damaged)
  }

  expect not tab.is_visible("Dismiss")
}

test "a Cascade that's started after damage doesn't replace the garden that an older tab shows"
    with Display = PretendGpu {} {
  older = open_on(simulator, each(mossy_garden, none))
  wait(1s)
  take_down_a_piece(older)
  (name, mine, is_heard) = (shelf_in(older).replace("*", ""), saved_in(older), each(true, false))
  for key in older.stored_keys(:local) { older.store(:local, key, "junk", is_heard: is_heard) }

  newer = open_on(simulator)
  subject = if name == "My garden" { "“My garden”" } else { "A saved garden" }
  expect shelf_in(newer) == "Cascade*" and saved_in(newer).fittings == layouts.cascade
  expect notices_in(newer) == ["{subject} couldn't be read, so a new one was started."]

  expect shelf_in(older) == "{name}*, Cascade" and shelf_in(newer) == "{name}, Cascade*"
  expect saved_as(older, name) == mine and notices_in(older) == []
}

test "a tab that wakes to a damaged garden says that it has put back its own copy"
    with Display = PretendGpu {} {
  tab = open_on(simulator, mossy_garden)
  choose(tab, "Add Mill race")
  tab.hide()
  tab.store(:local, "garden", "junk", is_heard: false)
  tab.show()
  expect notices_in(tab) == ["“My garden” couldn't be read, so it's as this tab last saw it."]
  expect saved_as(tab, "My garden") == mossy_garden
}
