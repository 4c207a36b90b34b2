// The shelf as the browser stores it, under the keys in save_keys.stet.
import json
import ./keepsake { Keepsake }
import ./losses { Loss }
import ./names { Name }
import ./rules/layouts { Layout }
import ./rules/moss { keeps_moss }
import ./save_keys { id_in, is_id, key_for }
import ./shelf { Plot, Shelf }
import ./world { GardenId }

const usual_name: Name = "My garden"

// `texts` is what the browser held when this tab last read or wrote it. Whatever the shelf has
// besides is still to be saved. `notices` are for the page to show, and `untold` has the damaged
// gardens that they're about, if this tab had no copy.
pub type Archive {
  pub shelf: Shelf,
  pub last_opened: GardenId = "",
  pub notices: List<Text> = [],
  untold: Set<GardenId> = Set(),
  texts: Map<Text, Text> = Map(),
}

pub fn Archive.new() -> Archive { Archive { shelf: Shelf() } }

// It sorts after every garden on the shelf.
pub fn Archive.new_id(self, now: Moment, random: [u8]) -> GardenId {
  save_keys.id_after(@shelf.ids().last() else "", now, random)
}

pub fn Archive.first_id(self) -> GardenId {
  @shelf.ids().first() else panic("a shelf that's been read has a garden")
}

pub fn Archive.starting_id(self) -> GardenId {
  if @shelf.plots.has(@last_opened) { @last_opened } else { @first_id() }
}

// ## Reading

// Takes in whatever has changed in the browser. If no garden is left, Cascade starts as `new_id`.
pub fn Archive.read(edit self, texts: Map<Text, Text>, new_id: GardenId, may_have_slept: Bool) {
  // Whatever the browser holds, this tab loses no garden and no moss, except by a mark of removal.
  claim every id, was in old @shelf.plots {
    @shelf.removed.has(id) or (@shelf.plots.get(id) is some(now) and keeps_moss(was.moss, now.moss))
  }

  // The mark's key is spelled out here, so that a slip in save_keys.stet can't change this too.
  claim every id in @shelf.removed {
    (old @shelf).removed.has(id) or any key, _ in texts { key.strip_suffix(".removed") == id }
  }

  before = replace(edit @texts, texts)
  @read_removals(texts)
  lost = @read_changes(before, texts, may_have_slept)
  @tell_of(lost)
  if @shelf.plots.is_empty() {
    _ = @shelf.add(new_id, Layout.cascade.title, layouts.cascade)
  }
}

fn Archive.read_removals(edit self, texts: Map<Text, Text>) {
  for key, _ in texts {
    if id_in(key, :removal) is some(id) { @shelf.take_removal(id) }
  }
}

// Takes in each key whose text has changed, and returns what the damaged gardens have lost.
fn Archive.read_changes(
  edit self,
  before: Map<Text, Text>,
  texts: Map<Text, Text>,
  may_have_slept: Bool,
) -> List<(GardenId, Loss)> {
  claim @shelf.removed == old @shelf.removed
  claim every id, was in old @shelf.plots {
    @shelf.plots.get(id) is some(now) and keeps_moss(was.moss, now.moss)
  }

  var lost = List<(GardenId, Loss)>()
  for key, text in texts {
    if before.get(key) == text or @shelf.removed.has(key) { continue }
    if key == save_keys.last_opened {
      @last_opened = text
    } else if id_in(key, :name) is some(id) {
      @read_name(id)
    } else if is_id(key) {
      loss = @read_garden(key, keepsake_in(before, key), may_have_slept) else continue
      lost.push((key, loss))
    }
  }

  lost
}

fn keepsake_in(texts: Map<Text, Text>, id: Str) -> Keepsake? {
  json.try_decode<Keepsake>(try texts.get(id))
}

fn Archive.saved_name(self, id: Str) -> Name? {
  json.try_decode<Name>(try @texts.get(key_for(id, :name)))
}

fn Archive.read_name(edit self, id: Str) {
  mine = @shelf.plots.get(id) else return
  @shelf.take_in(id, Plot { ..mine, name: @saved_name(id) else return })
}

fn Archive.read_garden(edit self, id: Str, before: Keepsake?, may_have_slept: Bool) -> Loss? {
  (saved, has_copy) = (keepsake_in(@texts, id), @shelf.plots.has(id))
  if saved is some(readable) { @take_in(id, readable, before) }
  loss = try losses.in_save(saved, has_copy, may_have_slept)
  if not has_copy { @untold.add(id) }
  loss
}

fn Archive.take_in(edit self, id: Str, saved: Keepsake, before: Keepsake?) {
  var theirs = saved.to_plot(@saved_name(id) else usual_name)

  // A save that only adds moss mustn't undo a change that this tab hasn't been able to save.
  if @shelf.plots.get(id) is some(mine) {
    theirs.name = mine.name
    if before?.fittings == saved.fittings { theirs.fittings = mine.fittings }
  }

  @shelf.take_in(id, theirs)
}

// ## Notices

fn Archive.tell_of(edit self, lost: [(GardenId, Loss)]) {
  for (id, loss) in lost {
    @notices.push(loss.notice(@known_name(id), @shelf.plots.is_empty()))
  }
}

// A garden that's been left off the shelf may still have a name.
fn Archive.known_name(self, id: Str) -> Name? {
  if @shelf.plots.get(id) is some(plot) { return plot.name }
  if id == save_keys.oldest_id and not @texts.has(key_for(id, :name)) { return usual_name }
  @saved_name(id)
}

pub fn Archive.take_notices(edit self) -> List<Text> {
  @untold = Set()
  replace(edit @notices, [])
}

// ## Writing

// Saves whatever the browser lacks, and returns false if any of it was refused. `store` sets a key,
// or with none removes it.
pub fn Archive.write(edit self, store: fn(Str, Str?) -> Bool) -> Bool {
  claim identical(@shelf, old @shelf)

  var is_all_stored = true
  for (key, text) in @wanted() {
    // Damage stays until its notice is shown, since a tab in the background may never be seen.
    if @texts.get(key) == text or @untold.has(key) { continue }

    // Text that can't be read is set aside before it's replaced, unless its garden was removed.
    if is_id(key) and not @shelf.removed.has(key) and not @set_aside(key, store) {
      is_all_stored = false
    } else if not store(key, text) {
      is_all_stored = false
    } else if text is some(stored) {
      @texts[key] = stored
    } else {
      @texts.swap_remove(key)
    }
  }

  is_all_stored
}

// Whether the browser has a garden's pieces and moss. It may, though it refused another's.
pub fn Archive.has_saved(self, id: GardenId) -> Bool {
  plot = @shelf.plots.get(id) else return false
  keepsake_in(@texts, id)?.to_plot(plot.name) == plot
}

fn Archive.set_aside(self, id: Str, store: fn(Str, Str?) -> Bool) -> Bool {
  text = @texts.get(id) else return true
  keepsake_in(@texts, id) is not none or store(key_for(id, :unread), text)
}

// What each key should hold. Removals come first, since they make room for the rest.
fn Archive.wanted(self) -> List<(Text, Text?)> {
  var wanted = List<(Text, Text?)>()
  for id in @shelf.removed {
    wanted.extend([(id, none), (key_for(id, :name), none), (key_for(id, :removal), "true")])
  }

  for key, _ in @texts {
    if is_id(key) and not @shelf.plots.has(key) { wanted.push((key, none)) }
  }

  for id, plot in @shelf.plots {
    // A name that only stands in for a damaged one isn't saved, since another tab may know better.
    if plot.name != (@saved_name(id) else usual_name) {
      wanted.push((key_for(id, :name), json.encode(plot.name)))
    }

    wall_number = keepsake_in(@texts, id)?.wall_number else 0
    wanted.push((id, json.encode(Keepsake.from_plot(plot, wall_number))))
  }

  wanted + [(save_keys.last_opened, @last_opened)]
}
