// The plants around the wall. They're only scenery, so they're laid out once.
import math { pi, tau }
import shading { Rgb, Vec2, direction, random, rgb, sqrt, vec2 }
import ../rules/fitting { wall_width }
import ./brush { scatter }
import ./leaves { Leaf }

const ground: F32 = 109
const haze = rgb(0.2, 0.33, 0.28)

// These stand behind the wall, from far to near.
pub fn behind() -> List<Leaf> {
  var parts = List<Leaf>()
  for k in 0..84 {
    out = 2 + shading.fract(F32(k) * 0.309).powi(2) * 150 + F32(k) * 0.1
    add_bamboo(edit parts, beside_wall(k, out), F32(k) / 84, k)
  }

  for k in 0..36 {
    at = vec2(beside_wall(k, 160 - F32(k) * 4.2), ground - 3)
    add_shrub(edit parts, at, 12 + random(k) * 9, k)
  }

  for k, x in [14, 27, 40, 66, 103, 116] {
    add_shrub(edit parts, vec2(F32(x), 5), 10 + random(k + 70) * 5, k + 3)
  }

  parts
}

// Irises hide the corners where the wall goes into the pool.
pub fn in_front() -> List<Leaf> {
  var parts = List<Leaf>()
  for k in 0..90 {
    (luck, root) = (scatter(k), vec2(beside_wall(k, 6 + random(k + 900) * 12), ground))
    span = direction((luck.x - 0.5) * 0.7 - pi / 2) * (11 + luck.y * 13)
    color = rgb(0.03, 0.13, 0.04).mix(rgb(0.2, 0.38, 0.07), F32(k) / 90)
    parts.push(Leaf { root, span, width: 0.75, color, sway: vec2(0, 0.7) })
    if k % 11 == 0 {
      parts.push(Leaf {
        ..leaves.blossom(root + span, 1.7, rgb(0.3, 0.16, 0.75)),
        sway: vec2(0.7, 0.7),
      })
    }
  }

  parts
}

// Even plants stand this far out on the left, and odd ones on the right.
fn beside_wall(plant: Int, out: F32) -> F32 {
  if plant % 2 == 0 { -out } else { wall_width + out }
}

fn add_bamboo(edit parts: List<Leaf>, x: F32, nearness: F32, seed: Int) {
  color = haze.mix(
    rgb(0.04, 0.15, 0.045).mix(rgb(0.14, 0.25, 0.05), random(seed)),
    0.15 + nearness * 0.85,
  )
  lean = (random(seed + 300) - 0.5) * 0.03
  var root = vec2(x, ground + random(seed + 400) * 8)
  joints = 13 + seed % 5
  for joint in 0..joints {
    height = F32(joint)
    span = direction(lean * height - pi / 2) * (8 + nearness * 5)
    sway = vec2(height.powi(2), (height + 1).powi(2)) * 0.012
    width = (0.6 + nearness * 1.2) * (1 - (height / F32(joints)).powi(2) * 0.85)
    parts.push(Leaf { shape: :cane, root, span, width, color, sway })
    root += span
    if joint >= joints - 3 or (joint > 3 and random(seed * 20 + joint) < 0.4) {
      add_spray(
        edit parts,
        Leaf { root, span, width: 0.5 + nearness * 0.5, color, sway },
        seed * 20 + joint,
      )
    }
  }
}

// A fan of leaves that hangs from a joint, each much like `model`.
fn add_spray(edit parts: List<Leaf>, model: Leaf, seed: Int) {
  side: F32 = if seed % 2 == 0 { 1 } else { -1 }
  (twig, sway) = (vec2(side * 6, -3.5), model.sway.y)
  parts.push(Leaf { ..model, shape: :bough, span: twig, width: 0.16, sway: vec2(sway, sway) })
  for k in 0..6 {
    luck = scatter(seed * 6 + k)
    span =
      direction(luck.x * 1.8 - 0.4) * vec2(side, 1) * model.span.length() * (0.5 + luck.y * 0.3)
    root = model.root + twig * (0.5 + F32(k) * 0.1)
    parts.push(Leaf {
      ..model,
      root,
      span,
      color: model.color * (0.85 + luck.y * 0.5),
      sway: vec2(sway, sway + 0.8),
    })
  }
}

// An azalea is a dark dome under many small leaves, and one in three is in flower.
fn add_shrub(edit parts: List<Leaf>, foot: Vec2, radius: F32, seed: Int) {
  (shade, sunlit) = (rgb(0.012, 0.05, 0.022), rgb(0.11 + random(seed) * 0.1, 0.28, 0.05))
  height = vec2(0, radius * 0.78)
  parts.push(Leaf {
    shape: :oval,
    root: foot + height,
    span: height * -2,
    width: radius,
    color: shade,
  })

  for k in 0..230 {
    luck = scatter(seed * 230 + k)
    offset = direction(-luck.x * pi) * sqrt(luck.y)
    root = foot + offset * vec2(0.95, 0.74) * radius
    color = shade.mix(sunlit, (0.2 - offset.y * 0.8) * (0.6 + random(k) * 0.7))
    parts.push(
      if seed % 3 == 0 and k > 195 {
        leaves.blossom(root, 0.95, rgb(0.85, 0.2, 0.36).mix(rgb(0.9, 0.5, 0.6), random(k)))
      } else {
        Leaf {
          root,
          span: direction(random(k + seed) * tau) * 2.6,
          width: 0.8,
          color,
          sway: vec2(0, 0.2),
        }
      }
    )
  }
}
