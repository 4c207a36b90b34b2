// The gap that a piece leaves when it's taken down, with all that's needed to put it back.
import ./rules/fitting { Fitting }
import ./world { GardenId }

// `index` is how many of the garden's pieces lie behind it. Nothing that's done in this tab changes
// that, since a new piece goes in front, and taking down another leaves a new gap. `once_behind`
// has those that another tab has since taken from behind it, and may yet put back. `is_saved` is
// true once the taking down has been saved, whatever becomes of later saves.
pub data Gap {
  garden: GardenId,
  fitting: Fitting,
  index: Size,
  once_behind: List<Fitting> = [],
  is_saved: Bool = false,
}

// The same gap, once another tab has changed its garden's pieces from `was` to `now`. It's none if
// the piece may be among them, since that tab never knew it was down, or has one more just like it.
pub fn Gap.followed(self, was: [Fitting], now: [Fitting]) -> Gap? {
  require @index <= was.size
  claim (result is not none) == (now == was or (@is_saved and @likes_in(now) <= @likes_in(was)))
  claim if result is some(moved) {
    moved.garden == @garden
      and moved.fitting == @fitting
      and moved.is_saved == @is_saved
      and moved.index <= now.size
  }

  if now == was { return self }
  if not @is_saved or @likes_in(now) > @likes_in(was) { return none }
  (behind, in_front) = (was[..@index], was[@index..])

  // Of the places that fit equally well, the first is kept, so that new pieces are in front.
  var index = 0, best = (0, 0)
  for place in 0..=now.size {
    fit = (
      likeness(behind, now[..place]) + likeness(in_front, now[place..]),
      now[..place].count(one => @once_behind.has(one)),
    )

    if fit > best { (index, best) = (place, fit) }
  }

  Gap { ..self, index, once_behind: (@once_behind + behind).filter(one => not now.has(one)) }
}

fn Gap.likes_in(self, pieces: [Fitting]) -> Size { pieces.count(one => one.is_just_like(@fitting)) }

// A piece that hasn't changed at all counts for more than a whole wall of those that have.
const unchanged = 100

// A save doesn't say which piece is which, and a tab may have slept through many changes. But
// pieces keep their order and their kind, so this pairs them off in order, and scores the best way
// to.
fn likeness(was: [Fitting], now: [Fitting]) -> Int {
  // `best[k]` is the score of the first k of `now`, against as many of `was` as have been seen.
  var best = List.filled(now.size + 1, 0)
  for one in was {
    without_one = copy best
    for k, other in now {
      best[k + 1] = max(max(best[k], without_one[k + 1]), without_one[k] + resemblance(one, other))
    }
  }

  best[now.size]
}

fn resemblance(one: Fitting, other: Fitting) -> Int {
  if one == other { return unchanged }
  if one.kind != other.kind { return 0 }
  is_only_set = one.peg() == other.peg()
  is_only_moved = Fitting { ..one, x: other.x, y: other.y } == other
  if is_only_set or is_only_moved { 2 } else { 1 }
}
