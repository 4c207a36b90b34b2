// The parts that plants are made of. Each is cut from one quad, and moves in the breeze.
import gpu
import graphics as g
import shading { Quad, Rgb, Rgba, Vec2, cos, fract, rgb, sin, smoothstep, vec2 }
import ../rules/body { Body }
import ./brush { Brush }

pub type Shape = blade | oval | pad | maple | frond | blossom | cane | bough

// A part runs from `root` to `root + span`, and reaches `width` cells to each side. The breeze
// moves its root by up to `sway.x` cells, and its tip by up to `sway.y`.
pub data Leaf {
  shape: Shape = :blade,
  root: Vec2,
  span: Vec2,
  width: F32,
  color: Rgb,
  sway: Vec2 = Vec2.zero(),
}

// The one that a person holds up to the water.
pub fn held(solid: Body) -> Leaf {
  span = solid.pose.along * (solid.front - solid.back + 6)
  Leaf { root: solid.pose.origin - span / 2, span, width: 2.6, color: rgb(0.3, 0.62, 0.08) }
}

pub fn blossom(center: Vec2, radius: F32, color: Rgb) -> Leaf {
  span = shading.direction(center.x * 9) * (radius * 2)
  Leaf { shape: :blossom, root: center - span / 2, span, width: radius, color }
}

// The grove is planted for the widest windows, so most of it is usually out of sight.
pub fn in_view(brush: Brush, all: [Leaf]) -> gpu.Buffer<Leaf> {
  left = brush.camera.top_left.x
  gpu.Buffer.of(all.filter(leaf => left - 22 < leaf.root.x < left + brush.camera.size.x + 22))
}

pub fn draw(edit pass: g.RenderPass, brush: Brush, leaves: gpu.Buffer<Leaf>) {
  pass.draw_quads(
    leaves,
    :alpha,
    leaf => leaf.quad(brush.time),
    (pixel, leaf) => leaf.color_at(brush, pixel.uv.x, pixel.uv.y * 2 - 1),
  )
}

fn breeze(at: Vec2, time: F32) -> Vec2 {
  gust = sin(time * 0.6 - at.x * 0.03) * 0.7 + sin(time * 1.3 + at.x * 0.2) * 0.3
  vec2(gust, sin(time * 1.7 + at.x * 0.5) * 0.2)
}

fn Leaf.quad(self, time: F32) -> Quad {
  root = @root + breeze(@root, time) * @sway.x
  tip = @root + @span + breeze(@root + @span, time) * @sway.y
  down = @span.normalize_or_zero().perpendicular() * @width
  Quad { center: (root + tip) / 2, across: (tip - root) / 2, down }
}

// `along` runs from 0 at the root to 1 at the tip, and `across` from -1 to 1.
fn Leaf.color_at(self, brush: Brush, along: F32, across: F32) -> Rgba {
  (@color * @shade(along, across)).with_alpha(brush.coverage(@outline(along, across) * @width))
}

fn Leaf.outline(self, along: F32, across: F32) -> F32 {
  centered = vec2(along * 2 - 1, across)
  angle = centered.y.atan2(centered.x + 0.0001).abs()
  taper = sin(along * (4.2 - along * 1.06)) * 0.92
  match @shape {
    :blade => across.abs() - taper
    :oval => centered.length() - 0.92
    :pad => max(centered.length() - 0.92, (0.16 - angle) * centered.length())
    :maple => centered.length()
      - (0.42 + (fract(angle * 1.25) - 0.5).abs() * 1.15) * (1 - angle * angle * 0.06)
    :frond =>
      across.abs() - taper * (fract(along * 9 - across.abs() * 0.7) - 0.5).abs() * 1.9 - 0.03
    :blossom => centered.length() - 0.72 - cos(angle * 5) * 0.2
    :cane | :bough => across.abs() - 0.85
  }
}

fn Leaf.shade(self, along: F32, across: F32) -> F32 {
  match @shape {
    :blade | :frond => 0.9 - smoothstep(-0.1, 0.1, across) * 0.22 + along * 0.25
    :oval | :pad | :maple => 0.8 + along * 0.3
    :blossom => 0.45 + smoothstep(0.1, 0.45, vec2(along * 2 - 1, across).length()) * 0.55
    :cane =>
      0.9 - across * 0.2 - smoothstep(0.96, 0.98, along) * 0.35 + smoothstep(0.06, 0, along) * 0.4
    :bough => 1 - across * 0.4
  }
}
