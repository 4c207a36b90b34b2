// When a garden is saved, and how tabs share its pieces and its moss.
import test_tabs { BrowserTab, wait }
import ../display { Display }
import ../keepsake { Keepsake }
import ../rules/layouts { cascade }
import ../rules/moss
import ./helpers {
  PretendGpu, choose, desktop, every_kind, key_of, moss_of, mossy_garden, open_on, point_at, remove,
  saved_by_hiding, saved_by_key, saved_in, simulator, store_garden, take_down_a_piece,
}
import ./pixels { open_drawn }

with test_tabs

test "the browser holds just these keys, as a garden is added and removed"
    with Display = PretendGpu {} {
  tab = open_on(simulator, mossy_garden)
  choose(tab, "Add Mill race")
  id = key_of(tab, "Mill race")
  expect tab.stored_keys(:local).sorted() == ["garden", id, "{id}.name", "gardens.last_opened"]
  expect id.starts_with("garden/") and tab.stored(:local, "{id}.name") == `"Mill race"`

  remove(tab, "Mill race")
  expect tab.stored_keys(:local).sorted() == ["garden", "{id}.removed", "gardens.last_opened"]
  expect tab.stored(:local, "gardens.last_opened") == "garden"
  expect tab.stored(:local, "{id}.removed") == "true"
}

test "the moss that grew just before a reload is kept" {
  set_time_limit(8m)
  tab = open_drawn()
  tab.set_gpu_drawing(false)
  wait(8s)
  tab.reload()
  expect saved_in(tab).moss().any(thickness => thickness > 0)
}

type Hold = leaf | piece | leaf_by_key

test "the moss that grows during a long hold is still there after letting go" {
  set_time_limit(8m)
  (tab, hold) = (open_on(desktop), each(Hold.all))
  if hold == :leaf_by_key {
    tab.press("l")
  } else {
    point_at(tab, if hold == :piece { 121.0 } else { 100.0 }, 48.0)
    tab.pointer_down()
    point_at(tab, 100.0, 30.0)
  }

  wait(30s)
  expect tab.is_visible("Take it down") == (hold == :piece)
  before = saved_by_hiding(tab).moss()
  if hold == :leaf_by_key { tab.press("escape") } else { tab.pointer_up() }
  after = saved_by_hiding(tab).moss()
  expect before.any(thickness => thickness > 0)
  for patch, thickness in before { expect after[patch] >= thickness }
}

type Leaving = reload | close | go_elsewhere | switch_apps

test "however a tab is left, all of its moss has been saved" with Display = PretendGpu {} {
  tab = open_on(simulator, Keepsake { fittings: every_kind, cover: moss_of(90, 10) })

  // After this, only the tab knows of the thick moss on the upper half.
  theirs = Keepsake { fittings: every_kind, cover: moss_of(20, 70) }
  store_garden(tab, theirs)
  match each(Leaving.all) {
    :reload => tab.reload()
    :close => tab.close()
    :go_elsewhere => tab.visit("/?elsewhere")
    :switch_apps => tab.hide()
  }

  expect saved_in(open_on(simulator)) == Keepsake { ..theirs, cover: moss_of(90, 70) }
}

test "a second tab follows the first, and doesn't save over its changes" {
  set_time_limit(8m)
  (first, second) = (open_drawn(), open_drawn())
  first.set_gpu_drawing(false)
  second.set_gpu_drawing(false)
  first.click("Add a bell")
  first.close()
  wait(11s)
  kept = saved_in(second)
  expect kept.fittings.size == every_kind.size + 1 and kept.moss() != moss.bare()
}

test "another tab's save adds to this one's moss and takes none away, whatever its pieces"
    with Display = PretendGpu {} {
  tab = open_on(simulator, Keepsake { fittings: every_kind, cover: moss_of(90, 10) })
  expect saved_by_key(tab).cover == moss_of(90, 10)
  fittings = each(every_kind, layouts.cascade)
  store_garden(tab, Keepsake { fittings, cover: moss_of(20, 70) })
  expect saved_by_key(tab) == Keepsake { fittings, cover: moss_of(90, 70) }
}

test "a tab that slept through another's save doesn't save over its moss or its pieces"
    with Display = PretendGpu {} {
  tab = open_on(simulator, Keepsake { fittings: every_kind, cover: moss_of(90, 10) })
  theirs = Keepsake { fittings: each(every_kind, layouts.cascade), cover: moss_of(20, 70) }
  store_garden(tab, theirs, is_heard: false)
  expect saved_by_key(tab) == Keepsake { ..theirs, cover: moss_of(90, 70) }
}

// The tab is frozen in the background while another one saves this.
fn miss_a_save(tab: BrowserTab, theirs: Keepsake) {
  tab.hide()
  store_garden(tab, theirs, is_heard: false)
  tab.show()
}

test "the first change that's made in a tab after it wakes is kept" with Display = PretendGpu {} {
  tab = open_on(simulator, Keepsake { fittings: every_kind })
  miss_a_save(tab, Keepsake { fittings: layouts.cascade })
  take_down_a_piece(tab)
  expect saved_in(tab).fittings == layouts.cascade[1..]
}

test "a piece that's hung isn't lost to a save that the tab hadn't heard of"
    with Display = PretendGpu {} {
  tab = open_on(simulator, Keepsake { fittings: cascade })
  store_garden(tab, Keepsake { fittings: cascade[2..] }, is_heard: false)
  tab.click("Add a bell")
  kept = saved_in(tab).fittings
  expect kept.size == 15 and kept[..14] == cascade[2..] and kept[14].kind == :bell
}

type Window = first | second | third
type Deed = take_down_a_piece | save | reload | hear_of_moss(u8, u8) | sleep_through_a_change
type Deeds = List<(Window, Deed)> where it.size <= 8

test "three tabs that take turns lose no moss, and undo none of each other's changes" (deeds: Deeds)
    with Display = PretendGpu {} {
  set_time_limit(8m)
  var upper = u8(90), lower = u8(10)
  var agreed = Keepsake { fittings: every_kind, cover: moss_of(upper, lower) }
  tabs = [open_on(simulator, agreed), open_on(simulator), open_on(simulator)]
  for (window, deed) in deeds {
    tab = tabs[Int(window)]
    match deed {
      :take_down_a_piece => {
        take_down_a_piece(tab)
        agreed.fittings.remove(0)
      }
      :save => expect saved_by_key(tab) == agreed
      :reload => tab.reload()
      :sleep_through_a_change => {
        agreed.fittings.reverse()
        for sleeper in tabs { miss_a_save(sleeper, agreed) }
      }
      :hear_of_moss(above, below) => {
        store_garden(tab, Keepsake { ..agreed, cover: moss_of(above, below) })
        (upper, lower) = (max(upper, above), max(lower, below))
        agreed.cover = moss_of(upper, lower)
        expect saved_by_key(tab) == agreed
      }
    }
  }

  for tab in tabs { expect saved_by_key(tab) == agreed }
}
