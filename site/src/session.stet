// The page's state, and each way that a person or the clock can change it.
import shading { Vec2, vec2 }
import storage
import ./camera
import ./hand { Hand, piece_near }
import ./keepsake { Keepsake }
import ./rules/fitting { Fitting, Kind, Notch, Scale }
import ./rules/garden { Garden }
import ./rules/layouts { Layout }
import ./sound
import ./world { World, steps_a_second }

const steps_between_saves = 10 * steps_a_second

live kept = storage.slot(
  "garden",
  Keepsake { fittings: layouts.cascade },
  on.outside_change: follow_other_tab(),
)

pub var scene = last_visit()
pub var visitor = Hand {}
pub var is_over_piece = false
pub var has_touched = false
pub live selected = @visitor.selected.map(index => @scene.garden.pieces[index])

// Only the latest finger to touch the garden moves anything.
var pointer_id = 0
var saved_fittings = @kept.value.fittings

pub fn step() {
  sound.play(@scene.step())
  if @scene.garden.steps % steps_between_saves == 0 { save() }
}

// ## Saving

// This is only for opening the page. Later, it would lose the moss that's grown since a save.
fn last_visit() -> World { @kept.value.to_world() }

fn save() {
  // A tab that was frozen hasn't heard what the others saved meanwhile.
  @kept.read_again()
  current = Keepsake.of(@scene)
  @saved_fittings = current.fittings
  @kept.set(current)
}

// A tab saves as it's hidden, since a phone may then end it without warning. It saves as it's shown
// too, and so catches up with the other tabs before a person can change an old garden.
task save_on_coming_and_going {
  loop {
    await Window.wait_for(["visibilitychange", "pagehide"])
    save()
  }
}

// Without this, a tab that was left open would save its old garden over a newer one.
fn follow_other_tab() {
  theirs = @kept.found else return

  // A tab that hasn't heard of a fresh start mustn't undo it.
  if theirs.wall_number < @scene.wall_number { return save() }

  if theirs.wall_number > @scene.wall_number or theirs.fittings != @saved_fittings {
    deselect()
    (@scene.garden, @saved_fittings) = (Garden(theirs.fittings), theirs.fittings)
  }

  @scene.take_moss(theirs.moss(), theirs.wall_number)
}

// ## The pointer

fn place_of(event: PointerEvent) -> Vec2 {
  window = vec2(F32(event.width), F32(event.height)).max(vec2(1, 1))
  shown = camera.for_window(window)
  shown.top_left + vec2(F32(event.x), F32(event.y)) / window * shown.size
}

pub fn press(event: PointerEvent) {
  if event.button != 0 { return }
  (@pointer_id, @has_touched) = (event.id, true)
  @visitor.let_go(edit @scene)
  @visitor.press(edit @scene, place_of(event))
}

pub fn move(event: PointerEvent) {
  @is_over_piece = piece_near(@scene.garden.pieces, place_of(event)) is not none
  if event.id == @pointer_id { @visitor.move(edit @scene, place_of(event)) }
}

pub fn release(event: PointerEvent) {
  if event.id != @pointer_id { return }
  @visitor.let_go(edit @scene)
  save()
}

// ## Tinkering

pub fn start_afresh(layout: Layout) {
  deselect()
  @scene.start_afresh(layout.fittings())
  save()
}

pub fn hang(kind: Kind) {
  @visitor.hang(edit @scene, kind)
  save()
}

pub fn take_down() {
  @visitor.take_down(edit @scene)
  save()
}

fn adjust(change: pure fn(Fitting) -> Fitting) {
  @visitor.adjust(edit @scene, change)
  save()
}

pub fn select_next() { @visitor.select_next(edit @scene) }
pub fn deselect() { @visitor.select(edit @scene, none) }
pub fn flip() { adjust(held => held.flipped()) }
pub fn set_scale(scale: Scale) { adjust(held => Fitting { ..held, scale }) }
pub fn set_notch(notch: Notch) { adjust(held => Fitting { ..held, notch }) }
pub fn hold_leaf() { @visitor.hold_leaf(edit @scene, Vec2.zero()) }
pub fn call_koi() { @visitor.call_koi(edit @scene) }

pub fn nudge(x: F32, y: F32) {
  if @scene.leaf is none {
    adjust(held => held.moved_to(held.peg() + vec2(x, y)))
  } else {
    @visitor.hold_leaf(edit @scene, vec2(x, y))
  }
}
