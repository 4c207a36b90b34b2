// Leaves, each cut from one quad.
import gpu
import graphics as g
import shading { Quad, Rgb, Rgba, Vec2, rgb, sin, smoothstep }
import ../rules/body { Body }
import ./brush { Brush }

// A leaf runs from `root` to `root + span`, and reaches `width` cells to each side.
pub data Leaf { root: Vec2, span: Vec2, width: F32, color: Rgb }

// The one that a person holds up to the water.
pub fn held(solid: Body) -> Leaf {
  span = solid.pose.along * (solid.front - solid.back + 6)
  Leaf { root: solid.pose.origin - span / 2, span, width: 2.6, color: rgb(0.3, 0.62, 0.08) }
}

pub fn draw(edit pass: g.RenderPass, brush: Brush, leaves: gpu.Buffer<Leaf>) {
  pass.draw_quads(
    leaves,
    :alpha,
    leaf => leaf.quad(),
    (pixel, leaf) => leaf.color_at(brush, pixel.uv),
  )
}

fn Leaf.quad(self) -> Quad {
  down = @span.normalize_or_zero().perpendicular() * @width
  Quad { center: @root + @span / 2, across: @span / 2, down }
}

fn Leaf.color_at(self, brush: Brush, uv: Vec2) -> Rgba {
  (along, across) = (uv.x, uv.y * 2 - 1)
  outline = across.abs() - sin(along * (4.2 - along * 1.06)) * 0.92
  vein = smoothstep(0.12, 0, across.abs())
  (@color * (0.9 - smoothstep(-0.1, 0.1, across) * 0.25 + vein * 0.3)).with_alpha(
    brush.coverage(outline * @width)
  )
}
