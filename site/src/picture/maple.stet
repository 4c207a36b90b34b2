// A red maple, which leans over the wall's top right corner.
import math { pi }
import shading { Vec2, direction, mix, random, rgb, sqrt, vec2 }
import ./brush { scatter }
import ./leaves { Leaf }

// A limb curves from `from` toward `bend` and on to `to`, and tapers from `girth`.
data Limb { from: Vec2, bend: Vec2, to: Vec2, girth: F32 }

const limbs: List<Limb> = [
  Limb { from: vec2(186, 112), bend: vec2(202, 20), to: vec2(168, -6), girth: 4 },
  Limb { from: vec2(184, 15), bend: vec2(170, -4), to: vec2(143, -7), girth: 1.3 },
  Limb { from: vec2(190, 44), bend: vec2(200, 30), to: vec2(200, 2), girth: 1.7 },
  Limb { from: vec2(190, 42), bend: vec2(186, 24), to: vec2(175, 19), girth: 1.2 },
  Limb { from: vec2(190, 62), bend: vec2(196, 40), to: vec2(212, 33), girth: 1.5 },
  Limb { from: vec2(182, 11), bend: vec2(187, -4), to: vec2(184, -16), girth: 1 },
]

fn Limb.point(self, t: F32) -> Vec2 { @from.mix(@bend, t).mix(@bend.mix(@to, t), t) }

pub fn wood() -> List<Leaf> {
  limbs.flat_map(limb => List.filled_by(24, k => {
    t = F32(k) / 24

    // Each length overlaps the next, so that no gap opens on the outside of a bend.
    span = (limb.point(t + 1.0 / 24) - limb.point(t)) * 1.15
    Leaf {
      shape: :bough,
      root: limb.point(t),
      span,
      width: mix(limb.girth, 0.4, t),
      color: rgb(0.05, 0.028, 0.02),
    }
  }))
}

// Each limb ends in a flat cloud of leaves, whose upper and nearer ones are brighter.
pub fn foliage() -> List<Leaf> {
  List.filled_by(limbs.size * 170, k => {
    luck = scatter(k + 5000)
    offset = direction(luck.x * 2 * pi) * sqrt(luck.y)
    droop = vec2(0, offset.x * offset.x * 5 - 3)
    glow = F32(k / limbs.size) / 170 * (0.6 - offset.y * 0.4) + random(k) * 0.2
    size = 1.9 + random(k + 1) * 0.9
    Leaf {
      shape: :maple,
      root: limbs[k % limbs.size].to + offset * vec2(17, 6) + droop,
      span: direction(0.5 + random(k + 2) * 2.1) * (size * 2),
      width: size,
      color: rgb(0.16 + glow * 0.6, 0.012 + glow * glow * 0.16, 0.012),
      sway: vec2(0.5, 1),
    }
  })
}
