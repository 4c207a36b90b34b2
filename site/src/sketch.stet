// A small picture of a garden, for the shelf. It's measured in cells, as the wall is.
import codec
import shading { Vec2, vec2 }
import ./rules/fitting { Fitting }
import ./rules/moss { Cover, columns, rows }
import ./rules/piece { Piece }
import ./shelf { Plot }

pub view Sketch(plot: Plot) {
  <svg class="sketch" viewBox="0 0 160 112" aria-hidden="true">
    <image href={moss_picture(plot.moss)} width="160" height="112"/>
    <path class="spring" d="M5 7H155"/>
    <path class="pool" d="M0 112H160"/>
    for k, hung in plot.fittings key k {
      <path class="piece {hung.kind.name}" d={spine(hung)} stroke-width="{stroke_width(hung)}"/>
      if hung.kind == :wheel {
        <path class="hub" d={spine(hung)} stroke-width="{stroke_width(hung) - 4}"/>
      }
    }
  </svg>
}

// A color for each thickness of moss, from bare stone to deep green, as blue, green, red and a 0.
const shades: List<u8> = List.filled_by(256, k => shade(k)).flat_map(color => color)

fn shade(thickness: Int) -> List<u8> {
  green = (F64(min(thickness, 150)) / 150.0).sqrt()
  stone_and_moss = [(113.0, 26.0), (108.0, 118.0), (101.0, 52.0), (0.0, 0.0)]
  stone_and_moss.map(((bare, lush)) => u8((bare + (lush - bare) * green).to_int_clamped(0, 255)))
}

// A BMP file with a pixel for each patch. As shapes, speckled moss would take seconds to draw.
fn moss_picture(cover: Cover) -> Url {
  start = 54 + shades.size
  var file = concat(["BM"])

  // A negative height puts the top row first. 0x80001 is one plane, of eight bits to a pixel.
  for word in [start + cover.size, 0, start, 40, columns, -rows, 0x8_0001, 0, 0, 0, 0, 0, 0] {
    file.put_le32(u32.wrap(word))
  }

  Url.picture("data:image/bmp;base64,{codec.base64(file + shades + cover)}")
    else panic("it's a BMP")
}

// Every piece is a rod with round ends, so it's drawn as one thick line.
fn spine(hung: Fitting) -> Text {
  solid = Piece(hung).body()
  "M{point(solid.pose.to_garden(vec2(solid.back, 0)))}"
    + "L{point(solid.pose.to_garden(vec2(solid.front, 0)))}"
}

fn point(at: Vec2) -> Text { "{F64(at.x).to_fixed(1)} {F64(at.y).to_fixed(1)}" }

fn stroke_width(hung: Fitting) -> F32 {
  if hung.kind == :spout { 5 } else { Piece(hung).body().radius * 2 + 0.5 }
}
