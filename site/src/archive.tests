import ./rules/fitting { Fitting }
import ./rules/moss

// A tab, without its page.
data Tab { archive: Archive, seed: u8, ids_made: u8 = 0 }

data Browser { texts: Map<Text, Text> = Map(), is_full: Bool = false }

// Each tab's clock has stopped, at a time of its own.
fn Tab.new_id(edit self) -> GardenId {
  @ids_made +%= 1
  now = Moment.checked_from_ms(Int(@seed)) else panic("that's a moment")
  @archive.new_id(now, List.filled(15, @seed) + [@ids_made])
}

fn Tab.read(edit self, browser: Browser, may_have_slept: Bool = false) {
  id = @new_id()
  @archive.read(browser.texts, id, may_have_slept)
}

fn Tab.write(edit self, edit browser: Browser) -> ignorable Bool {
  @archive.write((key, text) => {
    if text is none { browser.texts.swap_remove(key) }
    if text is some(stored) and not browser.is_full { browser.texts[key] = stored }
    text is none or not browser.is_full
  })
}

fn Tab.save(edit self, edit browser: Browser) -> ignorable Bool {
  @read(browser)
  @write(edit browser)
}

fn open(edit browser: Browser, seed: u8) -> Tab {
  var tab = Tab { archive: Archive(), seed }
  tab.save(edit browser)
  tab
}

fn Tab.add(edit self, name: Name) -> ignorable GardenId {
  id = @new_id()
  _ = @archive.shelf.add(id, name, [Fitting { kind: :stone, x: 50 }])
  id
}

fn Tab.plot(self, id: GardenId) -> Plot { @archive.shelf.plots[id] }
fn Tab.names(self) -> List<Name> { @archive.shelf.ids().map(id => @plot(id).name) }

fn Tab.grow(edit self, id: GardenId, patch: u8) {
  var plot = @plot(id)
  plot.moss[patch] = 200
  @archive.shelf.take_in(id, plot)
}

fn Tab.clear_wall(edit self, id: GardenId) {
  @archive.shelf.take_in(id, Plot { ..@plot(id), fittings: [] })
}

test "a first visit has Cascade, and the save from before the shelf is My garden" {
  var browser = Browser {}
  expect open(edit browser, 1).names() == ["Cascade"]
  browser.texts["garden"] = `{"fittings":[{"kind":"spout","x":50}],"cover":"","wall_number":3}`
  tab = open(edit browser, 2)
  expect tab.names() == ["My garden", "Cascade"] and tab.archive.notices == []

  // A page from before the shelf that's still open would undo a save with a lower number.
  expect keepsake_in(browser.texts, "garden")?.wall_number == 3
}

test "a garden goes last even if it's added by a tab whose clock is behind" {
  var browser = Browser {}
  _ = open(edit browser, 9)
  var late = open(edit browser, 1)
  for name in ["B", "A"] { late.add(name) }
  expect late.names() == ["Cascade", "B", "A"]
}

test "tabs that add and rename at once keep every garden, even past eight or under one name" {
  var browser = Browser {}, one = open(edit browser, 1)
  ids = List.filled_by(6, k => one.add("{k}"))
  one.write(edit browser)
  var other = open(edit browser, 2)
  one.add("Mill race")
  one.archive.shelf.rename(ids[0], "Same")
  other.add("Mill race")
  other.archive.shelf.rename(ids[1], "Same")
  one.write(edit browser)
  other.write(edit browser)
  expect open(edit browser, 3).names()
    == ["Cascade", "Same", "Same", "2", "3", "4", "5", "Mill race", "Mill race"]
}

test "renaming a garden doesn't undo what another tab does to it at that moment" {
  var browser = Browser {}, one = open(edit browser, 1), other = open(edit browser, 2)
  id = one.archive.first_id()
  one.clear_wall(id)
  other.archive.shelf.rename(id, "Fern falls")
  one.write(edit browser)
  other.write(edit browser)
  expect open(edit browser, 3).plot(id)
    == Plot { name: "Fern falls", fittings: [], moss: moss.bare() }
}

test "if two tabs each remove the other's last garden, Cascade starts" {
  var browser = Browser {}, one = open(edit browser, 1)
  ids = [one.archive.first_id(), one.add("Mill race")]
  one.write(edit browser)
  var other = open(edit browser, 2)
  one.archive.shelf.remove(ids[0])
  other.archive.shelf.remove(ids[1])
  one.write(edit browser)
  other.write(edit browser)
  one.save(edit browser)
  other.save(edit browser)
  expect other.names() == ["Cascade"] and other.archive.shelf.ids() == one.archive.shelf.ids()
  expect not ids.has(other.archive.first_id())
}

test "what the browser refused outlasts another tab's save, and is saved once there's room" {
  var browser = Browser {}, one = open(edit browser, 1), other = open(edit browser, 2)
  id = one.archive.first_id()
  browser.is_full = true
  one.clear_wall(id)
  one.archive.shelf.rename(id, "Bare")
  one.add("Mill race")
  expect not one.save(edit browser)

  browser.is_full = false
  other.grow(id, 7)
  expect other.save(edit browser) and one.save(edit browser)
  third = open(edit browser, 3)
  expect third.names() == ["Bare", "Mill race"]
  expect third.plot(id).fittings == [] and third.plot(id).moss[7] == 200
}

test "a garden counts as saved once the browser has it, even while another is refused" {
  var browser = Browser {}, tab = open(edit browser, 1)
  ids = [tab.archive.first_id(), tab.add("Mill race")]
  tab.clear_wall(ids[0])
  expect not ids.any(id => tab.archive.has_saved(id))
  expect not tab.archive.write((key, _) => key == ids[0])
  expect ids.map(id => tab.archive.has_saved(id)) == [true, false]
}

test "text that can't be read stays where it is until it has been set aside" {
  var browser = Browser { texts: Map.of_pairs([("garden", "junk")]), is_full: true }
  var tab = open(edit browser, 1)
  expect tab.archive.take_notices() == ["“My garden” couldn't be read, so a new one was started."]
  expect not tab.save(edit browser) and browser.texts.get("garden") == "junk"
  browser.is_full = false
  tab.save(edit browser)
  expect browser.texts.get("garden.unread") == "junk" and not browser.texts.has("garden")
}

test "a damaged name costs only the name, and a tab that knows it puts it back" {
  var browser = Browser {}, one = open(edit browser, 1)
  id = one.archive.first_id()
  browser.texts["{id}.name"] = each("junk", `""`, json.encode("x".repeat(25)))
  var other = open(edit browser, 2)
  expect other.plot(id) == Plot { ..one.plot(id), name: "My garden" }
  one.save(edit browser)
  other.save(edit browser)
  expect one.names() == ["Cascade"] and other.names() == ["Cascade"]
}

test "a tab puts back a damaged garden, and says so if it may have slept through changes" {
  var browser = Browser {}, one = open(edit browser, 1)
  (id, may_have_slept) = (one.archive.first_id(), each(false, true))
  browser.texts[id] = "junk"
  one.read(browser, may_have_slept: may_have_slept)
  one.write(edit browser)
  expect open(edit browser, 2).plot(id) == one.plot(id) and browser.texts["{id}.unread"] == "junk"
  notice = "“Cascade” couldn't be read, so it's as this tab last saw it."
  expect one.archive.notices.join("") == if may_have_slept { notice } else { "" }
}

type Who = Int where 0 <= it < 3
type Deed = read | write | add | grow(u8, patch: u8) | rename(u8) | remove(u8) | damage(u8) | refuse
type Deeds = List<(Who, Deed)> where it.size <= 24

// A tab here may write long after it last read, which is the worst that can come of having no lock.
test "however three tabs race, each ends with every garden and patch that wasn't removed" (
  deeds: Deeds,
) {
  set_time_limit(2m)
  var browser = Browser {}
  var tabs = List.filled_by(3, k => open(edit browser, u8(k)))
  var seen = Set<GardenId>(), removed = Set<GardenId>(), grown = List<(GardenId, u8)>()
  for (who, deed) in deeds {
    edit tab = tabs[who]
    ids = tab.archive.shelf.ids()
    match deed {
      :read => tab.read(browser)
      :write => tab.write(edit browser)
      :add => tab.add("Mill race")
      :grow(k, patch) => {
        tab.grow(ids[k % ids.size], patch)
        grown.push((ids[k % ids.size], patch))
      }
      :rename(k) => _ = tab.archive.shelf.rename(ids[k % ids.size], "{k % 3}") catch _ {}
      :remove(k) => {
        tab.archive.shelf.remove(ids[k % ids.size])
        if ids.size > 1 { removed.add(ids[k % ids.size]) }
      }
      :damage(k) => browser.texts[browser.texts.key_at(k % browser.texts.size)] = "junk"
      :refuse => browser.is_full = not browser.is_full
    }

    for id in ids + tab.archive.shelf.ids() { seen.add(id) }
  }

  browser.is_full = false
  for _ in 0..2 {
    for edit tab in tabs { expect tab.save(edit browser) }
  }

  shelf = open(edit browser, 3).archive.shelf
  expect tabs.all(tab => tab.archive.shelf.plots == shelf.plots)
  for id in seen { expect shelf.plots.has(id) != removed.has(id) }
  for id, plot in shelf.plots {
    for patch in 0..=255 { expect (plot.moss[patch] > 0) == grown.has((id, u8(patch))) }
  }
}
