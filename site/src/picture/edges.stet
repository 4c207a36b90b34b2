// The edges of the pieces as they're drawn. The water meets a plainer shape, which is a piece's
// body.
//
// A press finds what's drawn because `distance_to` and the shaders both use this file. So a number
// that moves a piece's edge belongs here, and those that are left in the shaders are only for
// looks. The exception is a wheel, as `paddle_overhang` explains. pieces.tests checks that a press
// and the paint agree to within half a cell.
//
// Each function gives the distance from a place to an edge, which is negative inside. Places are on
// a piece's own axes.
import shading { Vec2, exp, noise, round, smoothstep, vec2 }
import ../rules/piece { Piece, lip, mouth, tail, tube_radius }
import ../rules/tube { Build, build_of }
import ./brush { distance_to_box }

// A dark line this wide runs round each piece, and a press on it counts.
pub const border: F32 = 0.2

// The line is painted a little wider on a stone, and narrower on a tube's rings. These are only for
// looks. A press goes by `border` there too, which is a twentieth of a cell from either.
pub const stone_border: F32 = 0.25
pub const ring_border: F32 = 0.15

// A press takes a wheel for a whole disc, which reaches this far past its body, to the middle of
// its paddles' tips. It has to follow any change to the paddles in `ornaments.wheel_at`.
const paddle_overhang: F32 = 0.45

// This one takes a place in the garden. A bell counts as hanging still. Shadows and a tube's rest
// are no part of a piece.
pub fn distance_to(hung: Piece, place: Vec2) -> F32 {
  (solid, build, notch) = (hung.body(), build_of(hung.fitting.scale), F32(hung.fitting.notch))
  (at, radius) = (solid.pose.to_local(place), solid.radius)
  match hung.fitting.kind {
    :tube => min(cane(at, build), rings(at, build, notch)) - border
    :chute => chute(at, solid.front) - border
    :spout => spout(at, notch) - border
    :stone => stone(at, radius) - border
    :wheel => at.length() - radius - paddle_overhang
    :bell => {
      to_peg = (at - crown(radius)).length() - crown_peg
      min(bell(at, radius) - border, min(clapper(at, radius, 0), to_peg))
    }
  }
}

// ## A tube

pub fn closed_end(build: Build) -> F32 { -F32(build.behind) - 0.5 }

// How far along the tube a place is from the nearer of its two nodes.
pub fn to_node(at: Vec2, build: Build) -> F32 {
  at.x - if at.x < 0 { closed_end(build) - 0.9 } else { mouth(build) - 1.6 }
}

// The slanting cut at its mouth.
pub fn tube_cut(at: Vec2, build: Build) -> F32 {
  (at.x - lip(build) + (F32(build.bore) / 2 - at.y) * 1.3) * 0.6 - 0.3
}

pub fn cane(at: Vec2, build: Build) -> F32 {
  swell = exp(to_node(at, build).powi(2) * -3) * 0.22
  uncut = distance_to_box(at, tail(build), lip(build) + 1, tube_radius(build) + swell, 0.6)
  max(uncut, tube_cut(at, build))
}

pub fn ring_radius(build: Build) -> F32 { tube_radius(build) + 0.5 }

// The counterweight is a row of rings on the tail.
pub fn rings(at: Vec2, build: Build, count: F32) -> F32 {
  from_first = at - vec2(tail(build) + 1.2, 0)
  nearest = round(from_first.x / 1.15).clamp(0, count - 1) * 1.15
  distance_to_box(from_first, nearest - 0.45, nearest + 0.45, ring_radius(build), 0.4)
}

// ## The other pieces

pub fn chute(at: Vec2, reach: F32) -> F32 {
  distance_to_box(at + vec2(0, 0.4), -reach - 0.6, reach + 0.6, 1.6, 0.7)
}

pub fn spout_radius(flow: F32) -> F32 { 0.9 + flow * 0.16 }
pub fn spout_cut(at: Vec2) -> F32 { (at.y - 2.2 - at.x * 0.5) * 0.9 }

pub fn spout(at: Vec2, flow: F32) -> F32 {
  max(distance_to_box(vec2(at.y, at.x), -2.6, 4, spout_radius(flow), 0.4), spout_cut(at))
}

pub fn stone(at: Vec2, radius: F32) -> F32 {
  at.length() - radius - (noise(at * 0.3 + radius) - 0.5) * 0.9
}

// A bell swings from a peg of this radius, at its crown.
pub const crown_peg: F32 = 0.95
pub fn crown(radius: F32) -> Vec2 { vec2(0, -radius - 0.4) }

// Half of a bell's width at a height, both in units of its radius.
pub fn flare(y: F32) -> F32 { 0.8 + smoothstep(0.1, 1.3, y) * 0.35 }

pub fn bell(at: Vec2, radius: F32) -> F32 {
  on_bell = at / radius
  dome = vec2(on_bell.x, min(on_bell.y + 0.2, 0)).length() - flare(min(on_bell.y, 0.85))
  below = on_bell.y - 0.85
  (if dome > 0 and below > 0 { vec2(dome, below).length() } else { max(dome, below) }) * radius
}

pub fn clapper(at: Vec2, radius: F32, angle: F32) -> F32 {
  ((at / radius - vec2(angle, 0.95)).length() - 0.24) * radius
}
