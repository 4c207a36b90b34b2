// Where a new piece hangs.
import shading { Vec2, vec2 }
import ./rules/fitting { Fitting, Kind, wall_width }
import ./rules/piece { Piece }

// A new piece goes where there's room for it, and otherwise as near the middle as it can.
pub fn in_open_space(kind: Kind, pieces: [Piece]) -> Fitting {
  middle = Fitting { kind, x: wall_width / 2, y: 44 }
  places =
    List.filled_by(17 * 9, k => middle.moved_to(vec2(F32(16 + k % 17 * 8), F32(28 + k / 17 * 8))))
  places.max_by(place => room_at(place.peg(), pieces) * 20 - (place.peg() - middle.peg()).length())
    else middle
}

fn room_at(at: Vec2, pieces: [Piece]) -> F32 {
  var room: F32 = 18
  for hung in pieces { room = min(room, hung.body().distance_to(at)) }
  room
}
