// The world that the page shows, and the shelf that it came from. No other file can write these
// vars, so whatever a person does goes through `tinker`, or the functions under "The shelf".
import storage
import widgets/toasts
import ./archive { Archive }
import ./names { Name }
import ./rules/garden { Garden }
import ./rules/moss { keeps_moss }
import ./save_keys
import ./shelf { Arrangement }
import ./sound
import ./visitor { Visitor }
import ./world { GardenId, World, steps_a_second }

const steps_between_saves = 10 * steps_a_second

var archive = first_reading()
pub live shelf = @archive.shelf
live other_tabs = storage.watch(save_keys.prefix, on.outside_change: follow_other_tab())

pub var scene = last_visit()
pub live open_id = @scene.id
pub var visitor = Visitor()
pub live selected = @visitor.hand.selected.map(index => @scene.garden.pieces[index])

// The garden can be seen only while this is true. It's none while the page is looking for a GPU.
pub var has_gpu: Bool? = none

var may_have_slept = false
var was_refused = false

// The shelf's count of changes when a refusal's notice was dismissed, if no save has worked since.
var dismissed_at: Size? = none

pub fn set_has_gpu(has_gpu: Bool?) {
  // Whatever is held is let go as the GPU goes, since it can't be afterward.
  claim if old @has_gpu == true and has_gpu != true {
    @visitor.hand.is_empty() and @scene.leaf is none
  }

  if has_gpu != true { deselect() }
  @has_gpu = has_gpu
}

pub fn step() {
  sound.play(@scene.step())
  if @scene.garden.steps % steps_between_saves == 0 { save() }
}

pub fn tinker(change: pure fn(edit Visitor, edit World)) {
  // This is proved of each change that's passed in, so none can put back an earlier world.
  claim @scene.wall == old @scene.wall and @scene.id == old @scene.id

  // Nothing is selected, held or changed in a garden that can't be seen.
  claim if old @has_gpu != true {
    identical(@scene, old @scene) and identical(@visitor, old @visitor)
  }

  if @has_gpu == true { change(edit @visitor, edit @scene) }
}

// For hanging a piece or taking one down. A save that this tab hadn't heard of would otherwise lose
// a new piece, or leave one both hanging and remembered, or neither.
pub fn rearrange(change: pure fn(edit Visitor, edit World)) {
  change_and_save(() => tinker(change))
}

pub fn deselect() {
  tinker((edit visitor, edit scene) => visitor.deselect(edit scene))
}

// ## The shelf

pub fn open(id: GardenId) {
  claim if old @has_gpu != true or id == old @scene.id {
    identical(@scene, old @scene) and identical(@visitor, old @visitor)
  }

  if id == @scene.id { return }
  change_shelf(() => if @archive.shelf.plots.has(id) { show(id) })
}

// Returns false if the shelf refuses, as it does once it's full.
pub fn add(source: Name, fittings: Arrangement) -> Bool {
  claim if old @has_gpu != true {
    identical(@scene, old @scene) and identical(@archive, old @archive)
  }

  var is_added = false
  change_shelf(() => {
    id = new_id(@archive)
    is_added = @archive.shelf.add(id, source, fittings)
    if is_added { show(id) }
  })

  is_added
}

pub fn rename(id: GardenId, typed: Str) {
  claim if old @has_gpu != true {
    identical(@scene, old @scene) and identical(@archive, old @archive)
  }

  change_shelf(() => @archive.shelf.rename(id, typed))
}

pub fn remove(id: GardenId) {
  claim if old @has_gpu != true {
    identical(@scene, old @scene) and identical(@archive, old @archive)
  }

  change_shelf(() => {
    @archive.shelf.remove(id)
    if not @archive.shelf.plots.has(@scene.id) { show(@archive.first_id()) }
  })
}

// Nothing is done to a shelf that can't be seen.
fn change_shelf<E>(change: fn() fails E) {
  if @has_gpu == true { change_and_save(change) }
}

// Once the page is open, this is the only way from one garden to another.
fn show(id: GardenId) {
  spec left = old @scene

  // The garden that's left goes back on the shelf with its pieces and all of its moss.
  claim if (old @archive).shelf.plots.has(left.id) {
    @archive.shelf.plots.get(left.id) is some(plot)
      and left.garden.is_hung_with(plot.fittings)
      and keeps_moss(left.wall.moss, plot.moss)
  }

  // The other opens as it was left, on a dry wall, with nothing selected or held.
  claim if id != left.id and (old @archive).shelf.plots.get(id) is some(plot) {
    @scene.garden.is_hung_with(plot.fittings) and @scene.wall.moss == plot.moss
  }

  claim @scene.id == id
    and @scene.wall.is_dry()
    and @scene.leaf is none
    and @visitor.hand.is_empty()

  // A piece that was taken down can still be put back, whenever its garden is open.
  claim @visitor.gap == old @visitor.gap

  @archive.shelf.keep(@scene)
  @scene = @archive.shelf.world_of(id)
  @visitor.deselect(edit @scene)
  @archive.last_opened = id
}

// ## Saving

fn stored_texts() -> Map<Text, Text> {
  keys = Storage.keys(:local).filter(key => key.starts_with(save_keys.prefix))
  Map.of_pairs(keys.filter_map(key => (copy key, try Storage.get(:local, key))))
}

fn new_id(after: Archive) -> GardenId { after.new_id(Clock.now(), Random.bytes(16)) }

fn first_reading() -> Archive {
  var found = Archive()
  found.read(stored_texts(), new_id(found), false)
  found.last_opened = found.starting_id()
  found
}

// This is only for opening the page. Later, it would lose the moss that's grown since a save.
fn last_visit() -> World { @archive.shelf.world_of(@archive.last_opened) }

pub fn save() {
  // A tab that was frozen hasn't heard what the others saved meanwhile.
  catch_up()
  @archive.shelf.keep(@scene)
  @was_refused = not @archive.write((key, text) => Storage.set(:local, key, text))
  if not @was_refused { @dismissed_at = none }
  @visitor.note_saved(@archive)
}

// This catches up first, or the save would find what the tab hadn't heard of, and undo the change.
fn change_and_save<E>(change: fn() fails E) {
  catch_up()
  change()
  save()
}

// A tab saves as it opens, so that the next one finds its Cascade, and as it's hidden, since a
// phone may then end it without warning. It saves as it's shown too, and so catches up with the
// other tabs before a person can change an old garden.
task save_on_coming_and_going {
  loop {
    save()
    @may_have_slept = not Window.is_visible()
    await Window.wait_for(["visibilitychange", "pagehide"])
  }
}

// A browser may keep a page that's been left, and show it again as it was.
task forget_on_leaving {
  loop {
    await Window.wait_for(["pagehide"])
    @visitor.forget()
  }
}

fn follow_other_tab() {
  shown = copy @scene.id
  catch_up()

  // The garden that has opened in its place may be a new Cascade, which no other tab knows of.
  if @scene.id != shown { save() }
}

// Without this, a tab that was left open would save its old garden over a newer one.
fn catch_up() {
  before = copy @archive.shelf
  mine = before.plots[@scene.id]
  @archive.read(stored_texts(), new_id(@archive), @may_have_slept)
  @visitor.follow(before, @archive.shelf)
  theirs = @archive.shelf.plots.get(@scene.id) else {
    show(@archive.first_id())
    @archive.notices.push(
      "“{mine.name}” was removed in another tab, so the first garden was opened."
    )
    return
  }

  if theirs.fittings != mine.fittings {
    deselect()
    @scene.garden = Garden(theirs.fittings)
  }

  @scene.take_moss(theirs.moss)
}

// ## Notices

// A screen reader announces only what's added after the page has been drawn.
fn wait_until_drawn() {
  for _ in 0..2 { _ = await Window.next_frame() }
}

task show_notices {
  run while not @archive.notices.is_empty()

  loop {
    await wait_until_drawn()
    for notice in @archive.take_notices() { toasts.show(notice, duration: 0s) }
    save()
  }
}

// This notice goes by itself once a save has worked. Dismissing it answers only for the
// changes so far.
task tell_of_refusal {
  run while @was_refused and @dismissed_at != @archive.shelf.changes

  notice = "Your gardens couldn't be saved. Keep this page open."
  loop {
    await wait_until_drawn()
    while await toasts.show_with_button(notice, "Try again", duration: 0s) { save() }
    @dismissed_at = @archive.shelf.changes
  }
}
