// What the pointer, the keys and the buttons do to the world.
import shading { Vec2, vec2 }
import ./display
import ./hand { Pointer, piece_near }
import ./rules/fitting { Fitting, Kind, Notch, Scale }
import ./stage { rearrange, save, tinker }

pub var is_over_piece = false
pub var has_touched = false

// Only the latest finger to touch the garden moves anything.
var pointer_id = 0

// ## The pointer

fn tip_of(event: PointerEvent) -> hand.Tip {
  if event.touch { :finger } else if event.pen { :pen } else { :mouse }
}

fn pointer_of(event: PointerEvent) -> Pointer {
  window = vec2(F32(event.width), F32(event.height)).max(vec2(1, 1))
  (shown, pixel) = (display.framing(window), vec2(F32(event.x), F32(event.y)))
  Pointer { tip: tip_of(event), at: shown.top_left + pixel / window * shown.size, pixel }
}

pub fn press(event: PointerEvent) {
  if event.button != 0 { return }
  (@pointer_id, @has_touched) = (event.id, true)
  pointer = pointer_of(event)
  tinker((edit visitor, edit scene) => {
    visitor.hand.let_go(edit scene)
    visitor.hand.press(edit scene, pointer)
  })
}

pub fn move(event: PointerEvent) {
  pointer = pointer_of(event)
  @is_over_piece = piece_near(stage.scene.garden.pieces, pointer.at) is not none
  if event.id == @pointer_id {
    tinker((edit visitor, edit scene) => visitor.hand.move(edit scene, pointer))
  }
}

pub fn release(event: PointerEvent) {
  if event.id != @pointer_id { return }
  tinker((edit visitor, edit scene) => visitor.hand.let_go(edit scene))
  save()
}

// ## The keys and the buttons

pub fn hang(kind: Kind) {
  rearrange((edit visitor, edit scene) => visitor.hand.hang(edit scene, kind))
}

pub fn take_down() {
  rearrange((edit visitor, edit scene) => visitor.take_down(edit scene))
}

pub fn put_back() {
  rearrange((edit visitor, edit scene) => visitor.put_back(edit scene))
}

// Unlike those three, this gains nothing by catching up first. It needs a selected piece, and
// taking in another tab's pieces would only let go of that.
fn adjust(change: pure fn(Fitting) -> Fitting) {
  tinker((edit visitor, edit scene) => visitor.hand.adjust(edit scene, change))
  save()
}

pub fn select_next() {
  tinker((edit visitor, edit scene) => visitor.hand.select_next(edit scene))
}

pub fn flip() { adjust(held => held.flipped()) }
pub fn set_scale(scale: Scale) { adjust(held => Fitting { ..held, scale }) }
pub fn set_notch(notch: Notch) { adjust(held => Fitting { ..held, notch }) }

pub fn call_koi() {
  tinker((edit visitor, edit scene) => visitor.hand.call_koi(edit scene))
}

pub fn hold_leaf(moved_by: Vec2 = Vec2.zero()) {
  tinker((edit visitor, edit scene) => visitor.hand.hold_leaf(edit scene, moved_by))
}

pub fn nudge(x: F32, y: F32) {
  if stage.scene.leaf is none {
    adjust(held => held.moved_to(held.peg() + vec2(x, y)))
  } else {
    hold_leaf(moved_by: vec2(x, y))
  }
}
