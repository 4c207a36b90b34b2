// The page's state, and each way that a person or the clock can change it.
import shading { Vec2, vec2 }
import ./camera
import ./hand { Hand, piece_near }
import ./rules/fitting { Fitting, Kind, Notch, Scale }
import ./rules/layouts
import ./rules/moss
import ./world { World }

pub var scene = World(layouts.cascade, moss.bare())
pub var visitor = Hand {}
pub var is_over_piece = false
pub live selected = @visitor.selected.map(index => @scene.garden.pieces[index])

// Only the latest finger to touch the garden moves anything.
var pointer_id = 0

pub fn step() { @scene.step() }

// ## The pointer

fn place_of(event: PointerEvent) -> Vec2 {
  window = vec2(F32(event.width), F32(event.height)).max(vec2(1, 1))
  shown = camera.for_window(window)
  shown.top_left + vec2(F32(event.x), F32(event.y)) / window * shown.size
}

pub fn press(event: PointerEvent) {
  if event.button != 0 { return }
  @pointer_id = event.id
  @visitor.let_go(edit @scene)
  @visitor.press(edit @scene, place_of(event))
}

pub fn move(event: PointerEvent) {
  @is_over_piece = piece_near(@scene.garden.pieces, place_of(event)) is not none
  if event.id == @pointer_id { @visitor.move(edit @scene, place_of(event)) }
}

pub fn release(event: PointerEvent) {
  if event.id == @pointer_id { @visitor.let_go(edit @scene) }
}

// ## Tinkering

pub fn hang(kind: Kind) { @visitor.hang(edit @scene, kind) }
pub fn take_down() { @visitor.take_down(edit @scene) }
pub fn select_next() { @visitor.select_next(edit @scene) }
pub fn deselect() { @visitor.select(edit @scene, none) }
pub fn flip() { @visitor.adjust(edit @scene, held => held.flipped()) }

pub fn nudge(x: F32, y: F32) {
  @visitor.adjust(edit @scene, held => held.moved_to(held.peg() + vec2(x, y)))
}

pub fn set_scale(scale: Scale) {
  @visitor.adjust(edit @scene, held => Fitting { ..held, scale })
}

pub fn set_notch(notch: Notch) {
  @visitor.adjust(edit @scene, held => Fitting { ..held, notch })
}
