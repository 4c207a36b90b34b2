// The spring: a long bamboo flume along the top of the wall, which the spouts draw on.
import gpu
import graphics as g
import shading { Quad, Rgba, Vec2, black, modulo, rgb, smoothstep, vec2 }
import ../rules/fitting { spout_y, wall_width }
import ./bamboo
import ./brush { Brush, distance_to_box }
import ./cells { Cell }

const length = 150
const center: Vec2 = vec2(wall_width / 2, spout_y - 4)
const radius: F32 = 2.4

// The spring's drops lie in the flume in rows, as a tube's do.
pub fn water(drops: Size) -> List<Cell> {
  List.filled_by(drops, k => Cell {
    at: center + vec2(F32(k % length) + 0.5 - length / 2, 0.6 - F32(k / length)),
    along: vec2(1, 0),
    weight: 0.25,
    is_on_top: k + length >= drops,
  })
}

pub fn draw(edit pass: g.RenderPass, brush: Brush) {
  pass.draw_quads(
    gpu.Buffer.of([center]),
    :premultiplied,
    at => Quad.rectangle(at, vec2(length + 20, 14), 0),
    (pixel, at) => flume_at(brush, pixel.position_2d() - at),
  )
}

fn flume_at(brush: Brush, at: Vec2) -> Rgba {
  reach: F32 = length / 2
  outline = distance_to_box(at, -reach - 4, reach + 4, radius, 0.7)
  shadow = distance_to_box(at - vec2(1, 2.2), -reach - 3, reach + 3, radius, 0.7)
  cane = bamboo.skin(rgb(0.5, 0.42, 0.1), at, radius, modulo(at.x, 22) - 11)

  var color = black.with_alpha(smoothstep(2.2, -1.2, shadow) * 0.6)
  color = brush.paint(color, cane * 0.08, outline - 0.2)
  color = brush.paint(color, cane, outline)
  color = brush.paint(color, cane * 0.2, distance_to_box(at, -reach, reach, 1.2, 0.5))
  bamboo.with_cord(brush, color, vec2(at.x.abs() - reach - 2.8, at.y), radius + 0.3)
}
