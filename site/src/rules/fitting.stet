// What a person chooses about each piece of the garden: its kind, its place and how it's set.
// Places are counted in cells, and a cell is the room that one drop takes up. y runs down.
import shading { Vec2, vec2 }

pub const wall_width = 160
pub const wall_height = 112

// Pegs keep clear of the wall's edges, the spring and the pool.
pub type PegX = Int where 8 <= it <= 152
pub type PegY = Int where 20 <= it <= 102

// Spouts hang from the spring at this height, wherever their pegs are.
pub const spout_y = 11

pub type Kind = tube | chute | stone | spout
pub type Scale = small | medium | large
pub type Facing = left | right

// A tube's counterweight, a chute's slope or a spout's flow.
pub type Notch = Int where 1 <= it <= 5

pub data Fitting {
  kind: Kind,
  x: PegX,
  y: PegY = 20,
  facing: Facing = :right,
  scale: Scale = :medium,
  notch: Notch = 3,
}

pub fn Fitting.peg(self) -> Vec2 {
  vec2(F32(@x), F32(if @kind == :spout { spout_y } else { @y }))
}
