// The world that the page shows, and its saves. No other file can write these vars, so whatever a
// person does to the world goes through `tinker` or `start_afresh`.
import storage
import widgets/toasts
import ./hand { Hand }
import ./keepsake { Keepsake, Loss }
import ./rules/garden { Garden }
import ./rules/layouts { Layout }
import ./sound
import ./world { World, steps_a_second }

const steps_between_saves = 10 * steps_a_second

live kept = storage.slot(
  "garden",
  Keepsake { fittings: layouts.cascade },
  on.outside_change: follow_other_tab(),
)

pub var scene = last_visit()
pub var visitor = Hand {}
pub live selected = @visitor.selected.map(index => @scene.garden.pieces[index])

// The garden can be seen only while this is true. It's none while the page is looking for a GPU.
pub var has_gpu: Bool? = none

var saved_fittings = @kept.value.fittings

pub fn set_has_gpu(has_gpu: Bool?) {
  // Whatever is held is let go as the GPU goes, since it can't be afterward.
  claim if old @has_gpu == true and has_gpu != true { @visitor == Hand {} and @scene.leaf is none }

  if has_gpu != true { deselect() }
  @has_gpu = has_gpu
}

pub fn step() {
  sound.play(@scene.step())
  if @scene.garden.steps % steps_between_saves == 0 { save() }
}

pub fn tinker(change: pure fn(edit Hand, edit World)) {
  // This is proved of each change that's passed in, so none can put back an earlier world.
  claim @scene.wall == old @scene.wall and @scene.wall_number == old @scene.wall_number

  // Nothing is selected, held or changed in a garden that can't be seen.
  claim if old @has_gpu != true {
    identical(@scene, old @scene) and identical(@visitor, old @visitor)
  }

  if @has_gpu == true { change(edit @visitor, edit @scene) }
}

pub fn deselect() {
  tinker((edit visitor, edit scene) => visitor.select(edit scene, none))
}

pub fn start_afresh(layout: Layout) {
  claim if old @has_gpu == true { @scene.wall_number > old @scene.wall_number }
  claim if old @has_gpu != true { identical(@scene, old @scene) }

  if @has_gpu != true { return }
  deselect()
  @scene.start_afresh(layout.fittings())
}

// ## Saving

// This is only for opening the page. Later, it would lose the moss that's grown since a save.
fn last_visit() -> World { @kept.value.to_world() }

// This runs only as the page opens. A tab that hears of a damaged save later still has its garden.
task tell_of_loss {
  // The slot would set the text aside too, but not until its first save.
  if @kept.is_unreadable {
    _ = Storage.set(:local, "garden.unread", Storage.get(:local, "garden"))
  }

  loss = if @kept.is_unreadable { Loss.garden } else { @kept.value.loss() else return }

  // A screen reader announces only what's added after the page has been drawn.
  for _ in 0..2 { _ = await Window.next_frame() }
  toasts.show(loss.notice, duration: 0s)
}

pub fn save() {
  // A tab that was frozen hasn't heard what the others saved meanwhile.
  @kept.read_again()
  current = Keepsake.of(@scene)
  @saved_fittings = current.fittings
  @kept.set(current)
}

// A tab saves as it's hidden, since a phone may then end it without warning. It saves as it's shown
// too, and so catches up with the other tabs before a person can change an old garden.
task save_on_coming_and_going {
  loop {
    await Window.wait_for(["visibilitychange", "pagehide"])
    save()
  }
}

// Without this, a tab that was left open would save its old garden over a newer one.
fn follow_other_tab() {
  theirs = @kept.found else return

  // A tab that hasn't heard of a fresh start mustn't undo it.
  if theirs.wall_number < @scene.wall_number { return save() }

  if theirs.wall_number > @scene.wall_number or theirs.fittings != @saved_fittings {
    deselect()
    (@scene.garden, @saved_fittings) = (Garden(theirs.fittings), theirs.fittings)
  }

  @scene.take_moss(theirs.moss(), theirs.wall_number)
}
