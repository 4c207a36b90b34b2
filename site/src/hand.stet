// What a person holds and has selected, and how they change a piece or hang a new one.
import shading { Vec2, vec2 }
import ./picture/edges
import ./room
import ./rules/body { Body, Pose }
import ./rules/fitting { Fitting, Kind, wall_width }
import ./rules/piece { Piece, handled_gently }
import ./world { World }

part hand/pointer, hand/keyboard

// A piece is held at an offset from its peg, so that it doesn't jump to the pointer.
pub type Grip = nothing | tap(offset: Vec2, landed: Pointer) | piece(offset: Vec2) | leaf | pool

// `selected` is an index into the garden's pieces.
pub data Hand { grip: Grip = :nothing, selected: Size? = none }

pub spec fn Hand.is_empty(self) -> Bool { @grip == :nothing and @selected is none }

// The wall is as it was, and so is every piece but `chosen`, which has been handled gently.
spec fn touched_only(before: World, after: World, chosen: Size?) -> Bool {
  (was, now) = (before.garden.pieces, after.garden.pieces)
  after.wall == before.wall and now.size == was.size and every k in 0..now.size {
    if chosen == k { handled_gently(was[k], now[k]) } else { identical(now[k], was[k]) }
  }
}

pub fn Hand.let_go(edit self, edit scene: World) { (@grip, scene.leaf) = (:nothing, none) }

pub fn Hand.select(edit self, edit scene: World, index: Size?) {
  @let_go(edit scene)
  @selected = index
}

pub fn Hand.select_next(edit self, edit scene: World) {
  count = scene.garden.pieces.size
  if count > 0 {
    @select(edit scene, if @selected is some(index) { (index + 1) % count } else { 0 })
  }
}

// Changes the selected piece, if there is one.
pub fn Hand.adjust(self, edit scene: World, change: fn(Fitting) -> Fitting) {
  claim touched_only(old scene, scene, @selected)

  index = @selected else return
  scene.garden.refit(index, change(scene.garden.pieces[index].fitting))
}

pub fn Hand.hang(edit self, edit scene: World, kind: Kind) {
  claim scene.wall == old scene.wall
  claim every k, other in old scene.garden.pieces {
    scene.garden.pieces.get(k) is some(hung) and identical(hung, other)
  }

  if scene.garden.hang(room.in_open_space(kind, scene.garden.pieces)) {
    @select(edit scene, scene.garden.pieces.size - 1)
  }
}

// A leaf that's held up to the water, by the pointer or by a key.
fn leaf_at(at: Vec2) -> Body {
  Body { pose: Pose(at, tilt: 0.12), back: -6, front: 6, radius: 1.6, splashiness: 0.75 }
}
