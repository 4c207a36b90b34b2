// What a person chooses about each piece of the garden: its kind, its place and how it's set.
// Places are counted in cells, and a cell is the room that one drop takes up. y runs down.
import shading { Vec2, vec2 }

pub const wall_width = 160
pub const wall_height = 112

// Pegs keep clear of the wall's edges, the spring and the pool.
const leftmost_peg = 8
const rightmost_peg = wall_width - 8
const highest_peg = 20
const lowest_peg = wall_height - 10

pub type PegX = Int where leftmost_peg <= it <= rightmost_peg
pub type PegY = Int where highest_peg <= it <= lowest_peg

// Spouts hang from the spring at this height, wherever their pegs are.
pub const spout_y = 11

pub type Kind = tube | chute | stone | wheel | bell | spout
pub type Scale = small | medium | large
pub type Facing = left | right

// A tube's counterweight, a chute's slope, a bell's note or a spout's flow.
pub type Notch = Int where 1 <= it <= 5

pub data Fitting {
  kind: Kind,
  x: PegX,
  y: PegY = highest_peg,
  facing: Facing = :right,
  scale: Scale = :medium,
  notch: Notch = 3,
}

pub fn Fitting.peg(self) -> Vec2 {
  vec2(F32(@x), F32(if @kind == :spout { spout_y } else { @y }))
}

pub fn Fitting.can_turn(self) -> Bool { @kind is :tube | :chute }

// A spout's `y` makes no difference to it, and nor does the facing of a piece that can't turn.
pub fn Fitting.is_just_like(self, other: Fitting) -> Bool {
  (@kind, @peg(), @scale, @notch) == (other.kind, other.peg(), other.scale, other.notch)
    and (@facing == other.facing or not @can_turn())
}

// The same fitting, on the nearest peg to this place.
pub fn Fitting.moved_to(self, at: Vec2) -> Fitting {
  x = at.x.round().to_int_clamped(leftmost_peg, rightmost_peg)
  Fitting { ..self, x, y: at.y.round().to_int_clamped(highest_peg, lowest_peg) }
}

pub fn Fitting.flipped(self) -> Fitting {
  Fitting { ..self, facing: if @facing == :left { :right } else { :left } }
}
