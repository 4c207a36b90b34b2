// What a person does to the world: picking pieces up, hanging new ones, and playing with the water.
import shading { Vec2, vec2 }
import ./picture/edges
import ./rules/body { Body, Pose }
import ./rules/fitting { Fitting, Kind, wall_width }
import ./rules/piece { Piece, handled_gently }
import ./world { World }

// A press may miss a piece by this many cells, and still pick it up.
const grasp: F32 = 3.5

// Until a pointer is more than `wobble` pixels from where it landed on a piece, it's only tapping.
pub table Tip | wobble: F32 {
  mouse       | 3
  finger      | 8
  pen         | 8
}

// `at` is in the garden's cells, and `pixel` is the same place in the window.
pub data Pointer { tip: Tip, at: Vec2, pixel: Vec2 }

// A piece is held at an offset from its peg, so that it doesn't jump to the pointer.
pub type Grip = nothing | tap(offset: Vec2, landed: Pointer) | piece(offset: Vec2) | leaf | pool

// `selected` is an index into the garden's pieces.
pub data Hand { grip: Grip = :nothing, selected: Size? = none }

pub spec fn Hand.is_empty(self) -> Bool { @grip == :nothing and @selected is none }

// The wall is as it was, and so is every piece but `chosen`, which has been handled gently.
spec fn touched_only(before: World, after: World, chosen: Size?) -> Bool {
  (was, now) = (before.garden.pieces, after.garden.pieces)
  after.wall == before.wall and now.size == was.size and every k in 0..now.size {
    if chosen == k { handled_gently(was[k], now[k]) } else { identical(now[k], was[k]) }
  }
}

pub fn piece_near(pieces: [Piece], at: Vec2) -> Size? {
  // Later pieces are drawn in front, and a press never goes through a piece to one behind it.
  claim every k, hung in pieces {
    if edges.distance_to(hung, at) <= 0 {
      result is some(found) and found >= k and edges.distance_to(pieces[found], at) <= 0
    }
  }

  distances = pieces.map(hung => edges.distance_to(hung, at))
  if distances.find_last_where(distance => distance <= 0) is some(front) { return front }
  least = try distances.min()

  // A body takes in some room where nothing is drawn, such as a tube's open mouth.
  is_near = least <= grasp or pieces.any(hung => hung.body().distance_to(at) <= grasp)
  if is_near { distances.find(least) } else { none }
}

pub fn Hand.press(edit self, edit scene: World, pointer: Pointer) {
  claim touched_only(old scene, scene, @selected)

  @selected = piece_near(scene.garden.pieces, pointer.at)
  if @selected is some(index) {
    @grip = :tap(pointer.at - scene.garden.pieces[index].fitting.peg(), pointer)
  } else {
    @grip = if pointer.at.y < scene.shore() { :leaf } else { :pool }
    @move(edit scene, pointer)
  }
}

pub fn Hand.move(edit self, edit scene: World, pointer: Pointer) {
  claim touched_only(old scene, scene, @selected)

  // Dragging a tube spills none of its water.
  claim scene.garden.air.size == old scene.garden.air.size

  if @grip is :tap(offset, landed) and (pointer.pixel - landed.pixel).length() > landed.tip.wobble {
    @grip = :piece(offset)
  }

  at = pointer.at
  match @grip {
    :nothing | :tap(_, _) => {}
    :piece(offset) => @adjust(edit scene, held => held.moved_to(at - offset))
    :leaf => scene.leaf = leaf_at(at)
    :pool => scene.pond.touch(vec2(at.x, max(at.y - scene.shore(), 0)))
  }
}

// A tap leaves every piece and every drop as it was, however it wobbles near where it landed.
pub spec fn after_a_tap(hand: Hand, before: World, landed: Pointer, wobbles: [Pointer]) -> World {
  require every wobble in wobbles {
    (wobble.pixel - landed.pixel).length() <= if landed.tip == :mouse { 3 } else { 8 }
  }

  claim identical(result.garden, before.garden)

  var visitor = hand, scene = before
  visitor.press(edit scene, landed)
  grip = visitor.grip
  for wobble in wobbles {
    invariant identical(visitor.grip, grip) and identical(scene.garden, before.garden)

    visitor.move(edit scene, wobble)
  }

  visitor.let_go(edit scene)
  scene
}

fn leaf_at(at: Vec2) -> Body {
  Body { pose: Pose(at, tilt: 0.12), back: -6, front: 6, radius: 1.6, splashiness: 0.75 }
}

// A key has no place of its own, so it acts at the leaf, below the selected piece or in the middle.
fn Hand.keyboard_place(self, scene: World) -> Vec2 {
  if scene.leaf is some(solid) { return solid.pose.origin }
  index = @selected else return vec2(wall_width / 2, 44)
  scene.garden.pieces[index].fitting.peg() + vec2(0, 10)
}

pub fn Hand.hold_leaf(edit self, edit scene: World, moved_by: Vec2) {
  claim touched_only(old scene, scene, none)

  at = (@keyboard_place(scene) + moved_by).max(Vec2.zero()).min(vec2(wall_width, scene.shore()))
  @select(edit scene, none)
  scene.leaf = leaf_at(at)
}

pub fn Hand.call_koi(self, edit scene: World) {
  claim touched_only(old scene, scene, none)

  scene.pond.touch(vec2(@keyboard_place(scene).x, 8))
}

pub fn Hand.let_go(edit self, edit scene: World) { (@grip, scene.leaf) = (:nothing, none) }

pub fn Hand.select(edit self, edit scene: World, index: Size?) {
  @let_go(edit scene)
  @selected = index
}

pub fn Hand.select_next(edit self, edit scene: World) {
  count = scene.garden.pieces.size
  if count > 0 {
    @select(edit scene, if @selected is some(index) { (index + 1) % count } else { 0 })
  }
}

// Changes the selected piece, if there is one.
pub fn Hand.adjust(self, edit scene: World, change: fn(Fitting) -> Fitting) {
  claim touched_only(old scene, scene, @selected)

  index = @selected else return
  scene.garden.refit(index, change(scene.garden.pieces[index].fitting))
}

pub fn Hand.hang(edit self, edit scene: World, kind: Kind) {
  claim scene.wall == old scene.wall
  claim every k, other in old scene.garden.pieces {
    scene.garden.pieces.get(k) is some(hung) and identical(hung, other)
  }

  if scene.garden.hang(in_open_space(kind, scene.garden.pieces)) {
    @select(edit scene, scene.garden.pieces.size - 1)
  }
}

// A new piece goes where there's room for it, and otherwise as near the middle as it can.
fn in_open_space(kind: Kind, pieces: [Piece]) -> Fitting {
  middle = Fitting { kind, x: wall_width / 2, y: 44 }
  places =
    List.filled_by(17 * 9, k => middle.moved_to(vec2(F32(16 + k % 17 * 8), F32(28 + k / 17 * 8))))
  places.max_by(place => room_at(place.peg(), pieces) * 20 - (place.peg() - middle.peg()).length())
    else middle
}

fn room_at(at: Vec2, pieces: [Piece]) -> F32 {
  var room: F32 = 18
  for hung in pieces { room = min(room, hung.body().distance_to(at)) }
  room
}
