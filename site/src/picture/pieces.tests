// A press is compared here with the shaders' own paint, which is run on the CPU.
import shading { Camera2d }
import ../hand { piece_near }
import ../rules/drop { Drop }
import ../rules/fitting { Facing, Fitting, Notch, Scale }
import ../rules/tube { fully_tipped }

// How much of a pixel this wide the piece covers. A bell hangs still, and a wheel is the disc that
// it sweeps.
fn cover_of(piece: Piece, at: Vec2, pixel: F32) -> F32 {
  brush = Brush { camera: Camera2d { top_left: vec2(0, 0), size: vec2(1, 1) }, pixel, time: 0 }
  Figure { kind, body, build, notch, .. } = Figure(piece)
  local = body.pose.to_local(at)
  match kind {
    :tube => bamboo.tube_at(brush, local, build, notch).a
    :chute => bamboo.chute_at(brush, local, body.front).a
    :spout => bamboo.spout_at(brush, local, notch).a
    :bell => ornaments.bell_at(brush, local, body.radius, 0).a
    :stone => stone_at(brush, local, body.radius, vec2(0, 0)).a
    :wheel if local.length() < body.radius - 0.5 => 1
    :wheel if local.length() > body.radius + 2 => 0
    :wheel => List
        .filled_by(12, k => ornaments.wheel_at(brush, local, body.radius, F32(k) / 23).a)
        .max()
      else 0
  }
}

// A tube is filled, and has swung for this many steps.
fn swung(hung: Fitting, steps: Int) -> Piece {
  var piece = Piece(hung)
  for _ in 0..steps {
    while piece.take_in(vec2(8, 0)) {}
    var air = List<Drop>()
    piece.pour(edit air, 0)
    _ = piece.swing()
  }

  piece
}

// A square of places that takes in any piece on (80, 56).
fn places(spacing: F32) -> List<Vec2> {
  across = (56 / spacing).to_int_clamped(1, 1000)
  List.filled_by(
    across * across,
    k => vec2(52, 28) + vec2(F32(k % across), F32(k / across)) * spacing,
  )
}

type Steps = Int where 0 <= it <= 90

test "a press picks up a piece wherever it's drawn, and otherwise the one that shows behind it" (
  facing: Facing,
  scale: Scale,
  notch: Notch,
  steps: Steps,
) {
  set_time_limit(2m)
  for kind in Kind.all {
    front = swung(Fitting { kind, x: 80, y: 56, facing, scale, notch }, steps)
    for place in places(0.7) {
      at = place - vec2(80, 56) + front.fitting.peg()
      behind = Piece(Fitting { kind: :wheel, x: 80, scale: :large }.moved_to(at))
      if cover_of(behind, at, 1) < 1 { continue }

      // A pixel that's a cell wide is partly covered within half a cell of an edge.
      cover = cover_of(front, at, 1)
      if cover == 1 {
        expect (kind, at, piece_near([behind, front], at)) == (kind, at, some(1))
      }

      if cover == 0 {
        expect (kind, at, piece_near([behind, front], at)) == (kind, at, some(0))
      }
    }
  }
}

type Shift = Int where -12 <= it <= 12

test "a near miss picks up the piece whose paint is nearest, and a wide one picks up none" (
  one: Fitting,
  other: Fitting,
  across: Shift,
  down: Shift,
  steps: Steps,
) {
  set_time_limit(2m)
  pieces = [
    swung(Fitting { ..one, x: 80, y: 20 }, steps),
    Piece(Fitting { ..other, x: 80 + across, y: 32 + down }),
  ]

  paint = pieces.map(
    piece => places(0.25)
      .map(place => place - vec2(80, 56) + piece.fitting.peg())
      .filter(at => piece.body().is_near(at) and cover_of(piece, at, 0.01) > 0.5)
  )
  for place in places(2.3) {
    at = place - vec2(0, 30)
    misses = paint.map(spots => spots.map(spot => (spot - at).length()).min() else 99)
    (least, found) = (min(misses[0], misses[1]), piece_near(pieces, at))

    // Each edge may be out by half a cell.
    if least < 3 { expect found is some(k) and misses[k] <= least + 1 }
    if least > 7 { expect found is none }
  }
}

test "those tests swing a tube of each size from its rest to its fullest tilt" {
  tube = Fitting { kind: :tube, x: 80, y: 56, scale: each(Scale.all), notch: 1 }
  tilts = List.filled_by(91, steps => swung(tube, steps).tilt())
  expect tilts.min() == at_rest and tilts.max() == fully_tipped
}

test "a press that's just wide of a bell's corner goes to the nearer wheel" {
  bell = Piece(Fitting { kind: :bell, x: 80, y: 50, scale: :large })
  wheel = Piece(Fitting { kind: :wheel, x: 97, y: 56, scale: :small })
  expect piece_near([wheel, bell], vec2(87, 56)) == 0
}

test "a press above a tube's open mouth still picks it up" {
  tube = Piece(Fitting { kind: :tube, x: 80, y: 56, scale: :large })
  at = tube.body().pose.to_garden(vec2(19, -5))
  expect edges.distance_to(tube, at) > 3.5 and piece_near([tube], at) == 0
}
