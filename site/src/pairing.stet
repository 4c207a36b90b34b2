// A save doesn't say which piece is which, and a tab may have slept through many changes. But
// pieces keep their order and their kind, so two lists of them can be paired off.
import ./rules/fitting { Fitting }

// A piece that hasn't changed at all counts for more than a whole wall of those that have.
const unchanged = 100

// The score of the best way to pair them off in order.
pub fn best_score(was: [Fitting], now: [Fitting]) -> Int {
  // `best[k]` is the score of the first k of `now`, against as many of `was` as have been seen.
  var best = List.filled(now.size + 1, 0)
  for one in was {
    without_one = copy best
    for k, other in now {
      best[k + 1] = max(max(best[k], without_one[k + 1]), without_one[k] + pair_score(one, other))
    }
  }

  best[now.size]
}

fn pair_score(one: Fitting, other: Fitting) -> Int {
  if one == other { return unchanged }
  if one.kind != other.kind { return 0 }
  is_only_set = one.peg() == other.peg()
  is_only_moved = Fitting { ..one, x: other.x, y: other.y } == other
  if is_only_set or is_only_moved { 2 } else { 1 }
}
