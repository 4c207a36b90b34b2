// Water at rest. Each drop is drawn as the cell that it fills.
import gpu
import graphics as g
import shading { Quad, Rgba, Vec2, rgb, saturate, sin, smoothstep, vec2 }
import ../rules/piece { Piece, cell_center }
import ./brush { Brush, distance_to_box }

// `weight` runs from 0 to 1, and makes the cells that have more leverage paler.
pub data Cell { at: Vec2, along: Vec2, weight: F32, is_on_top: Bool }

pub fn in_piece(piece: Piece) -> List<Cell> {
  hung = piece.tube else return []
  (pose, build) = (piece.body().pose, hung.build())
  var cells = List<Cell>()
  for column, depth in hung.depths {
    for row in 0..depth {
      local = cell_center(build, column, row)
      weight = saturate(local.x / F32(build.ahead))
      cells.push(Cell {
        at: pose.to_garden(local),
        along: pose.along,
        weight,
        is_on_top: row == depth - 1,
      })
    }
  }

  cells
}

pub fn draw(edit pass: g.RenderPass, brush: Brush, cells: [Cell]) {
  pass.draw_quads(
    gpu.Buffer.of(cells),
    :alpha,
    cell => Quad { center: cell.at, across: cell.along, down: cell.along.perpendicular() },
    (pixel, cell) => cell.color_at(brush, pixel),
  )
}

fn Cell.color_at(self, brush: Brush, pixel: g.Fragment) -> Rgba {
  outline = distance_to_box(pixel.uv * 2 - 1, -0.56, 0.56, 0.56, 0.3)
  gleam = smoothstep(0.6, 0, (pixel.position_2d() - @at + vec2(0.12, 0.16)).length())
  shimmer =
    0.2 + sin(brush.time * 2.5 - @at.x * 0.7 + @at.y) * 0.07 + (if @is_on_top { 0.3 } else { 0 })
  water = rgb(0.02, 0.24, 0.5).mix(rgb(0.2, 0.72, 0.9), @weight)
  water.mix(rgb(0.7, 0.95, 1), gleam * shimmer).with_alpha(brush.coverage(outline))
}
