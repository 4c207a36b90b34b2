// The gap that a piece leaves when it's taken down, with all that's needed to put it back.
import ./pairing
import ./rules/fitting { Fitting }
import ./world { GardenId }

// `index` is how many of the garden's pieces lie behind it. Nothing that's done in this tab changes
// that, since a new piece goes in front, and taking down another leaves a new gap. `once_behind`
// has those that another tab has since taken from behind it, and may yet put back. `is_saved` is
// true once the taking down has been saved, whatever becomes of later saves.
pub data Gap {
  garden: GardenId,
  fitting: Fitting,
  index: Size,
  once_behind: List<Fitting> = [],
  is_saved: Bool = false,
}

// Whether the piece can still be put back, once another tab has changed its garden's pieces from
// `was` to `now`. It can't if it may be among them, since that tab never knew it was down, or has
// one more just like it.
pub fn Gap.survives(self, was: [Fitting], now: [Fitting]) -> Bool {
  claim result == (now == was or (@is_saved and @count_just_like(now) <= @count_just_like(was)))

  if now == was { return true }
  @is_saved and @count_just_like(now) <= @count_just_like(was)
}

fn Gap.count_just_like(self, pieces: [Fitting]) -> Size {
  pieces.count(one => one.is_just_like(@fitting))
}

// The same gap among the pieces `now`, as nearly as it can be between the same neighbors.
pub fn Gap.moved(self, was: [Fitting], now: [Fitting]) -> Gap {
  require @index <= was.size
  claim result.garden == @garden and result.fitting == @fitting and result.is_saved == @is_saved
  claim result.index <= now.size

  if now == was { return self }
  (behind, in_front) = (was[..@index], was[@index..])

  // Of the places that fit equally well, the first is kept, so that new pieces are in front.
  var index = 0, best = (0, 0)
  for place in 0..=now.size {
    fit = (
      pairing.best_score(behind, now[..place]) + pairing.best_score(in_front, now[place..]),
      now[..place].count(one => @once_behind.has(one)),
    )

    if fit > best { (index, best) = (place, fit) }
  }

  Gap { ..self, index, once_behind: (@once_behind + behind).filter(one => not now.has(one)) }
}
