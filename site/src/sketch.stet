// A small picture of a garden, for the shelf. It's measured in cells, as the wall is.
import shading { Vec2, vec2 }
import ./rules/fitting { Fitting }
import ./rules/moss { Cover, columns, patch_size, rows }
import ./rules/piece { Piece }
import ./shelf { Plot }

// Moss is drawn in layers, each over the patches that are at least this thick.
const layers: List<u8> = [1, 20, 70, 150]

pub view Sketch(plot: Plot) {
  <svg class="sketch" viewBox="0 0 160 112" aria-hidden="true">
    for least in layers {
      <path class="moss" d={moss_path(plot.moss, least)}/>
    }
    <path class="spring" d="M5 7H155"/>
    <path class="pool" d="M0 112H160"/>
    for k, hung in plot.fittings key k {
      <path class="piece {hung.kind.name}" d={spine(hung)} stroke-width="{girth(hung)}"/>
      if hung.kind == :wheel {
        <path class="hub" d={spine(hung)} stroke-width="{girth(hung) - 4}"/>
      }
    }
  </svg>
}

// A line through each run of such patches in a row.
fn moss_path(cover: Cover, least: u8) -> Text {
  var path = ""
  for row in 0..rows {
    var run = 0
    for column in 0..=columns {
      if column < columns and cover[row * columns + column] >= least {
        run += 1
      } else if run > 0 {
        (x, y) = ((column - run) * patch_size + 1, row * patch_size + 1)
        path.add("M{x} {y}h{(run - 1) * patch_size}")
        run = 0
      }
    }
  }

  path
}

// Every piece is a rod with round ends, so it's drawn as one thick line.
fn spine(hung: Fitting) -> Text {
  solid = Piece(hung).body()
  "M{point(solid.pose.to_garden(vec2(solid.back, 0)))}"
    + "L{point(solid.pose.to_garden(vec2(solid.front, 0)))}"
}

fn point(at: Vec2) -> Text { "{F64(at.x).to_fixed(1)} {F64(at.y).to_fixed(1)}" }

fn girth(hung: Fitting) -> F32 {
  if hung.kind == :spout { 5 } else { Piece(hung).body().radius * 2 + 0.5 }
}
