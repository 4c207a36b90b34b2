// What a mouse, a finger or a pen does.
part of hand

// A press may miss a piece by this many cells, and still pick it up.
const grasp: F32 = 3.5

// Until a pointer is more than `wobble` pixels from where it landed on a piece, it's only tapping.
pub table Tip | wobble: F32 {
  mouse       | 3
  finger      | 8
  pen         | 8
}

// `at` is in the garden's cells, and `pixel` is the same place in the window.
pub data Pointer { tip: Tip, at: Vec2, pixel: Vec2 }

pub fn piece_near(pieces: [Piece], at: Vec2) -> Size? {
  // Later pieces are drawn in front, and a press never goes through a piece to one behind it.
  claim every k, hung in pieces {
    if edges.distance_to(hung, at) <= 0 {
      result is some(found) and found >= k and edges.distance_to(pieces[found], at) <= 0
    }
  }

  distances = pieces.map(hung => edges.distance_to(hung, at))
  if distances.find_last_where(distance => distance <= 0) is some(front) { return front }
  least = try distances.min()

  // A body takes in some room where nothing is drawn, such as a tube's open mouth.
  is_near = least <= grasp or pieces.any(hung => hung.body().distance_to(at) <= grasp)
  if is_near { distances.find(least) } else { none }
}

pub fn Hand.press(edit self, edit scene: World, pointer: Pointer) {
  claim touched_only(old scene, scene, @selected)

  @selected = piece_near(scene.garden.pieces, pointer.at)
  if @selected is some(index) {
    @grip = :tap(pointer.at - scene.garden.pieces[index].fitting.peg(), pointer)
  } else {
    @grip = if pointer.at.y < scene.shore() { :leaf } else { :pool }
    @move(edit scene, pointer)
  }
}

pub fn Hand.move(edit self, edit scene: World, pointer: Pointer) {
  claim touched_only(old scene, scene, @selected)

  // Dragging a tube spills none of its water.
  claim scene.garden.air.size == old scene.garden.air.size

  if @grip is :tap(offset, landed) and (pointer.pixel - landed.pixel).length() > landed.tip.wobble {
    @grip = :piece(offset)
  }

  at = pointer.at
  match @grip {
    :nothing | :tap(_, _) => {}
    :piece(offset) => @adjust(edit scene, held => held.moved_to(at - offset))
    :leaf => scene.leaf = leaf_at(at)
    :pool => scene.pond.touch(vec2(at.x, max(at.y - scene.shore(), 0)))
  }
}

// A tap leaves every piece and every drop as it was, however it wobbles near where it landed.
pub spec fn after_a_tap(hand: Hand, before: World, landed: Pointer, wobbles: [Pointer]) -> World {
  require every wobble in wobbles {
    (wobble.pixel - landed.pixel).length() <= if landed.tip == :mouse { 3 } else { 8 }
  }

  claim identical(result.garden, before.garden)

  var visitor = hand, scene = before
  visitor.press(edit scene, landed)
  grip = visitor.grip
  for wobble in wobbles {
    invariant identical(visitor.grip, grip) and identical(scene.garden, before.garden)

    visitor.move(edit scene, wobble)
  }

  visitor.let_go(edit scene)
  scene
}
