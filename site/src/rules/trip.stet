// What may become of a drop in the air during one step. It's only for claims, and never runs.
import shading { Vec2 }
import ./body { Body }
import ./drop { Drop, pushed_out }
import ./fitting { Fitting }
import ./piece { Piece, has_mouth_at }

pub spec type Ending = air | pool | tube(index: Int)

// `start` is the drop as it set out, and `end` is the place that it got to.
pub spec data Trip { start: Drop, is_stuck: Bool, end: Vec2, ending: Ending }

// A piece as a drop meets it, whatever water it holds.
pub spec data Shape { fitting: Fitting, body: Body }

pub spec fn shapes(pieces: [Piece]) -> [Shape] {
  pieces.map(hung => Shape { fitting: hung.fitting, body: hung.body() })
}

// A drop leaves the air only at the waterline, or by a tube's mouth. Whatever else it meets just
// moves it aside.
pub spec fn Trip.is_fair(self, leaf: Body?, pieces: [Shape], waterline: F32) -> Bool {
  fallen = @fallen(leaf)
  has_landed = fallen.y >= waterline
  match @ending {
    :pool => has_landed
    :tube(index) => not has_landed
      and 0 <= index < pieces.size
      and identical(@end, jostled(fallen, @is_stuck, pieces, index))
      and is_in_mouth(@end, pieces[index])
    :air => not has_landed and identical(@end, jostled(fallen, @is_stuck, pieces, pieces.size))
  }
}

// Where the drop is once it has fallen, and met any leaf.
spec fn Trip.fallen(self, leaf: Body?) -> Vec2 {
  at = @start.next_place()
  if leaf is some(solid) { pushed_out(at, solid, @is_stuck) } else { at }
}

// Where a drop is once the first `met` of the pieces have each had their turn to push it.
pub spec fn jostled(from: Vec2, is_stuck: Bool, pieces: [Shape], met: Int) -> Vec2 {
  require 0 <= met <= pieces.size

  if met == 0 { return from }
  (at, hung) = (jostled(from, is_stuck, pieces, met - 1), pieces[met - 1])
  is_in_the_way = hung.fitting.kind != :wheel and hung.body.is_near(at)
  if is_in_the_way { pushed_out(at, hung.body, is_stuck) } else { at }
}

pub spec fn is_in_mouth(at: Vec2, hung: Shape) -> Bool {
  has_mouth_at(hung.fitting, hung.body.pose.to_local(at))
}

pub spec fn count_ending(trips: [Trip], ending: Ending) -> Int {
  trips.count(trip => trip.ending == ending)
}

// The air has just the drops that stayed in it, each at the end of its trip.
pub spec fn are_left_in(air: [Drop], trips: [Trip]) -> Bool {
  identical(
    air.map(falling => falling.at),
    trips.filter(trip => trip.ending == :air).map(trip => trip.end),
  )
}
