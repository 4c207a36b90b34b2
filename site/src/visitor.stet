// A person in the garden: their hand, and the gap of the last piece that they took down, which may
// have been in another garden.
//
// Only this file changes the gap. The piece is forgotten when:
//
// - it's put back, or another is taken down;
// - its garden is removed, or another tab's pieces may have it hanging, as `follow` finds whenever
//   this tab catches up with the others;
// - the page is left, which calls `forget`.
import ./archive { Archive }
import ./gap { Gap }
import ./hand { Hand }
import ./rules/piece { Piece }
import ./shelf { Shelf }
import ./world { GardenId, World }

pub type Visitor { pub hand: Hand = Hand {}, pub readonly gap: Gap? = none }
  claim every method except [take_down, put_back, note_saved, follow, forget] { @gap == old @gap }

pub fn Visitor.new() -> Visitor { Visitor {} }

pub fn Visitor.deselect(edit self, edit scene: World) { @hand.select(edit scene, none) }

// ## Taking down and putting back

pub fn Visitor.take_down(edit self, edit scene: World) {
  spec was = old scene.garden.pieces
  claim scene.wall == old scene.wall
  claim identical(
    scene.garden.pieces,
    if old @hand.selected is some(index) and index < was.size {
      was[..index] + was[index + 1..]
    } else {
      was
    },
  )

  // Only the last piece is remembered.
  claim if old @hand.selected is some(index) and index < was.size {
    @gap == Gap { garden: scene.id, fitting: was[index].fitting, index }
  } else {
    @gap == old @gap
  }

  index = @hand.selected else return
  @gap = Gap { garden: scene.id, fitting: scene.garden.pieces[index].fitting, index }
  scene.garden.take_down(index)
  @deselect(edit scene)
}

// A piece goes back only into the garden that it came from.
pub fn Visitor.gap_in(self, garden: GardenId) -> Gap? {
  if @gap?.garden == garden { @gap } else { none }
}

pub fn Visitor.put_back(edit self, edit scene: World) {
  spec was = old scene.garden.pieces
  claim scene.wall == old scene.wall
  claim if old @gap is some(left) and left.garden == scene.id and was.size < 28 {
    left.index <= was.size
      and identical(
        scene.garden.pieces,
        was[..left.index] + [Piece(left.fitting)] + was[left.index..],
      )
      and @hand == Hand { grip: :nothing, selected: left.index }
      and @gap is none
      and scene.leaf is none
  } else {
    identical(scene, old scene) and identical(self, old self)
  }

  left = @gap_in(scene.id) else return
  if scene.garden.hang_at(left.index, left.fitting) {
    @hand.select(edit scene, left.index)
    @gap = none
  }
}

// A slip costs nothing: the arrangement is as it was, however often the piece is put back.
pub proof fn putting_back_mends_a_slip(visitor: Visitor, before: World) {
  require visitor.hand.selected is some(index) and index < before.garden.pieces.size
  claim after_a_slip(visitor, before).garden
    .is_hung_with(before.garden.pieces.map(hung => hung.fitting))
  claim after_a_slip(visitor, before).wall == before.wall
}

spec fn after_a_slip(visitor: Visitor, before: World) -> World {
  var slipping = visitor, scene = before
  slipping.take_down(edit scene)
  slipping.put_back(edit scene)
  slipping.put_back(edit scene)
  scene
}

// ## Saves and other tabs

// Each save calls this. Until the browser has the taking down, no other tab can know of it.
pub fn Visitor.note_saved(edit self, archive: Archive) {
  claim @gap == (old @gap).map(left => Gap {
    ..left,
    is_saved: left.is_saved or archive.has_saved(left.garden),
  })

  if edit @gap is some(left) and archive.has_saved(left.garden) { left.is_saved = true }
}

// Keeps the gap in its place, as other tabs' saves turn one shelf into the other.
pub fn Visitor.follow(edit self, before: Shelf, after: Shelf) {
  claim (@gap is not none)
    == (old @gap is some(was)
      and before.plots.get(was.garden) is some(mine)
      and after.plots.get(was.garden) is some(theirs)
      and was.survives(mine.fittings, theirs.fittings))

  claim if @gap is some(now) {
    old @gap is some(was) and now.garden == was.garden and now.fitting == was.fitting
  }

  left = @gap.take() else return
  mine = before.plots.get(left.garden) else return
  theirs = after.plots.get(left.garden) else return
  if left.survives(mine.fittings, theirs.fittings) {
    @gap = left.moved(mine.fittings, theirs.fittings)
  }
}

pub fn Visitor.forget(edit self) { @gap = none }
