import ./rules/fitting { Kind }

fn stone(x: Int) -> Fitting { Fitting { kind: :stone, x } }
fn bell(x: Int) -> Fitting { Fitting { kind: :bell, x } }

fn gap_at(index: Size) -> Gap {
  Gap { garden: "", fitting: stone(99), index, is_saved: true }
}

fn index_after(left: Gap, was: [Fitting], now: [Fitting]) -> Size {
  expect left.survives(was, now)
  left.moved(was, now).index
}

test "a gap keeps its place through many changes that are heard of at once" {
  was = [stone(10), bell(20), stone(30), stone(40), bell(50)]
  expect index_after(gap_at(3), was, [stone(30), stone(40), stone(60), stone(70)]) == 1
  expect index_after(gap_at(3), was, [bell(21), stone(31), stone(41), bell(51), bell(60)]) == 2
  expect index_after(gap_at(3), was, [Fitting { ..stone(30), scale: :large }]) == 1
  expect index_after(gap_at(3), was, [Fitting { ..stone(40), scale: :large }]) == 0
  expect index_after(gap_at(5), was, was[..] + [bell(50)]) == 5
  expect index_after(gap_at(5), was, []) == 0
}

test "a gap closes if a save has one more piece just like its own, wherever that is" {
  was = [stone(10), stone(20)]
  expect not gap_at(1).survives(was, [stone(11), stone(99), stone(20)])
  expect not gap_at(1).survives(was, [stone(10), stone(99)])
  expect not gap_at(each(1, 2)).survives(was, [stone(10), stone(20), stone(99)])
  expect not gap_at(1).survives([stone(99)], [stone(99), stone(99)])
  expect index_after(gap_at(1), [stone(99)], [stone(99), stone(20)]) == 1
}

test "a gap that was never saved closes at any change of the pieces" {
  (left, was) = (Gap { ..gap_at(2), is_saved: false }, [stone(10), stone(20)])
  expect not left.survives(was, [stone(11), stone(20), stone(99)])
  expect not left.survives(was, [stone(10)])
  expect left.survives(was, was) and left.moved(was, was) == left
}

test "a piece is just like another unless its kind, its peg or a setting that it has differs" {
  mine = Fitting { kind: each(Kind.all), x: 96, y: 28 }
  left = Gap { ..gap_at(0), fitting: mine }
  for (theirs, is_alike) in [
    (mine, true),
    (Fitting { ..mine, kind: Kind.all[(Int(mine.kind) + 1) % 6] }, false),
    (Fitting { ..mine, x: 97 }, false),
    (Fitting { ..mine, y: 20 }, mine.kind == :spout),
    (Fitting { ..mine, scale: :large }, false),
    (Fitting { ..mine, notch: 4 }, false),
    (mine.flipped(), mine.kind is :stone | :wheel | :bell | :spout),
  ] {
    expect left.survives([], [theirs]) == not is_alike
  }
}

// The model knows which piece is which, and leaves each in its place while it's down.
data Known { fitting: Fitting, is_hanging: Bool = true }

type Change = hang(Kind) | move(u8) | set(u8) | take_down(u8) | put_back
type Kinds = List<Kind> where 1 <= it.size <= 8
type Changes = List<Change> where it.size <= 20

fn hanging(pieces: [Known]) -> List<Fitting> {
  pieces.filter(one => one.is_hanging).map(one => one.fitting)
}

test "whatever another tab does, a gap stays between the same pieces" (
  kinds: Kinds,
  chosen: u8,
  changes: Changes,
) {
  var pieces =
    List.filled_by(kinds.size, k => Known { fitting: Fitting { kind: kinds[k], x: 10 + k } })
  mine = chosen % pieces.size
  pieces[mine].is_hanging = false
  var left = Gap { ..gap_at(mine), fitting: pieces[mine].fitting }, theirs: Int? = none
  for turn, change in changes {
    (was, x) = (hanging(pieces), 30 + turn)
    match change {
      :hang(kind) => pieces.push(Known { fitting: Fitting { kind, x } })
      :move(k) if pieces[k % pieces.size].is_hanging => pieces[k % pieces.size].fitting.x = x
      :set(k) if pieces[k % pieces.size].is_hanging =>
        pieces[k % pieces.size].fitting.notch = 1 + turn % 5
      :take_down(k) if pieces[k % pieces.size].is_hanging => {
        pieces[k % pieces.size].is_hanging = false
        theirs = k % pieces.size
      }
      :put_back => if theirs.take() is some(k) { pieces[k].is_hanging = true }
      else => {}
    }

    expect left.survives(was, hanging(pieces))
    left = left.moved(was, hanging(pieces))
    expect left.index == hanging(pieces[..mine]).size
  }
}
