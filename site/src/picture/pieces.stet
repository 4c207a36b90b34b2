// The pieces that hang on the wall, with their shadows and their pegs.
import gpu
import graphics as g
import shading { Quad, Rgba, Vec2, black, rgb, saturate, smoothstep, sqrt, transparent, vec2 }
import ../rules/body { Body, Pose }
import ../rules/fitting { Kind }
import ../rules/piece { Piece }
import ../rules/tube { Build, at_rest, build_of, radian }
import ./bamboo
import ./brush { Brush, mottle }
import ./ornaments
import ./edges
import ./wall

// What the GPU needs to know of a piece. `rest` is the peg that a tube's tail knocks on.
// `echo` runs from 0 to 1 as its last sound dies away.
pub data Figure {
  kind: Kind,
  body: Body,
  build: Build,
  notch: F32,
  rest: Vec2,
  angle: F32,
  echo: F32,
}

pub fn Figure.new(piece: Piece) -> Figure {
  (set, solid) = (piece.fitting, piece.body())
  resting = Pose(set.peg(), set.facing, F32(at_rest) / radian)
  rest = resting.to_garden(vec2(solid.back - solid.radius + 1.3, solid.radius + 1.9))
  Figure {
    kind: set.kind,
    body: solid,
    build: build_of(set.scale),
    notch: F32(set.notch),
    rest,
    angle: piece.rotor.angle,
    echo: saturate(F32(piece.steps_silent) / 36),
  }
}

// A quad with room around the body for a lip or a glow.
pub fn Figure.quad(self) -> Quad {
  (pose, margin) = (@body.pose, @body.radius + 6)
  Quad {
    center: pose.to_garden(vec2((@body.back + @body.front) / 2, 0)),
    across: pose.along * ((@body.front - @body.back) / 2 + margin),
    down: pose.down * margin,
  }
}

pub fn draw(edit pass: g.RenderPass, brush: Brush, figures: gpu.Buffer<Figure>, stains: g.Texture) {
  pass.draw_quads(
    figures,
    :premultiplied,
    figure => Quad.square(figure.body.pose.origin, figure.body.front + figure.body.radius + 8),
    (pixel, figure) => figure.behind(brush, pixel.position_2d()),
  )
  pass.draw_quads(
    figures,
    :premultiplied,
    figure => figure.quad(),
    (pixel, figure) => figure.color_at(brush, pixel.position_2d(), stains),
  )
}

// A tube's pivot goes in front of its water.
pub fn draw_pivots(edit pass: g.RenderPass, brush: Brush, figures: gpu.Buffer<Figure>) {
  pass.draw_quads(
    figures,
    :premultiplied,
    figure => Quad.square(figure.body.pose.origin, if figure.kind == :tube { 2 } else { 0 }),
    (pixel, figure) => bamboo.with_peg(
      brush,
      transparent,
      pixel.position_2d() - figure.body.pose.origin,
      0.95,
    ),
  )
}

fn Figure.behind(self, brush: Brush, at: Vec2) -> Rgba {
  darkness: F32 = if @kind == :wheel { 0.35 } else { 0.6 }
  shadow = black.with_alpha(smoothstep(2.2, -1.2, @body.distance_to(at - vec2(1, 2.2))) * darkness)
  ringed = shadow.mix(rgb(1, 0.9, 0.6).opaque(), @sound_ring_at(at))
  if @kind == :tube { bamboo.with_peg(brush, ringed, at - @rest, 1.4) } else { ringed }
}

// A ring spreads from each knock and chime, so that the rhythm can be seen with the sound off.
fn Figure.sound_ring_at(self, at: Vec2) -> F32 {
  from_source = if @kind == :tube { (at - @rest).length() - 1 } else { @body.distance_to(at) }
  smoothstep(0.5, 0.1, (from_source - sqrt(@echo) * 5.5).abs()) * (1 - @echo).powi(2)
}

fn Figure.color_at(self, brush: Brush, at: Vec2, stains: g.Texture) -> Rgba {
  local = @body.pose.to_local(at)
  match @kind {
    :tube => bamboo.tube_at(brush, local, @build, @notch)
    :chute => bamboo.chute_at(brush, local, @body.front)
    :spout => bamboo.spout_at(brush, local, @notch)
    :wheel => ornaments.wheel_at(brush, local, @body.radius, @angle)
    :bell => ornaments.bell_at(brush, local, @body.radius, @angle)
    :stone => stone_at(brush, local, @body.radius, wall.stain_at(stains, at))
  }
}

// A pale river stone, which grows its moss on top. Water turns it a glossy russet, and not the
// wall's slate, so that it doesn't get lost against it.
fn stone_at(brush: Brush, at: Vec2, radius: F32, stain: Vec2) -> Rgba {
  outline = edges.stone(at, radius)
  if outline > 1 { return transparent }
  slope = at / (radius + 0.5)
  light = 0.3 + sqrt(saturate(1 - slope.length_squared())) * 0.6 - slope.dot(vec2(0.14, 0.3))
  dry = rgb(0.78, 0.6, 0.42) * (max(light, 0.08) * (0.75 + mottle(at * 1.2) * 0.5))
  gloss = smoothstep(0.24, 0.06, (slope + vec2(0.34, 0.42)).length())
  soaked = (dry * rgb(0.48, 0.28, 0.16)).mix(rgb(0.8, 0.8, 0.8), gloss * 0.6)
  color = wall.weathered(
    dry.mix(soaked, smoothstep(0.05, 0.4, sqrt(stain.x))),
    light + 0.4,
    mottle(at * 0.6) * 0.6 - slope.y * 0.3,
    stain * vec2(0, 0.5),
    at,
  )
  brush.paint(brush.paint(transparent, dry * 0.05, outline - edges.stone_border), color, outline)
}

// A line of light around the piece that's selected.
pub fn draw_halo(edit pass: g.RenderPass, brush: Brush, selected: Piece) {
  pass.draw_quads(
    gpu.Buffer.of([Figure(selected)]),
    :alpha,
    figure => figure.quad(),
    (pixel, figure) => {
      to_line = (figure.body.distance_to(pixel.position_2d()) - 2.8).abs()
      glow = smoothstep(1.6, 0, to_line) * 0.14
      rgb(1, 0.9, 0.6).with_alpha(max(brush.coverage(to_line - 0.16) * 0.9, glow))
    },
  )
}
