// What lights the garden at night: three stone lanterns, and fireflies that gather over the moss.
import gpu
import graphics as g
import shading { Quad, Rgb, Rgba, Vec2, black, exp, noise, rgb, sin, smoothstep, transparent, vec2 }
import ../rules/fitting { wall_height, wall_width }
import ./brush { Brush, distance_to_box, mottle, scatter }
import ./wall

const flames: [Vec2; 3] = [vec2(-7, 84), vec2(87, -4), vec2(167, 84)]
const firelight = rgb(1, 0.48, 0.1)

pub const haunts: List<Vec2> =
  List.filled_by(220, k => scatter(k) * vec2(wall_width + 40, wall_height) - vec2(20, 0))

// Their light at a place, when they're fully lit.
pub fn light_on(at: Vec2, time: F32) -> Rgb {
  var total: F32 = 0
  for flame in flames {
    total += flicker(flame, time) * 2.1 / (1 + (at - flame).length_squared() / 1100).powi(2)
  }

  firelight * total
}

fn flicker(flame: Vec2, time: F32) -> F32 {
  0.92 + sin(time * 5 + flame.x) * sin(time * 3.1) * 0.08
}

pub fn draw_stonework(edit pass: g.RenderPass, brush: Brush) {
  pass.draw_quads(
    gpu.Buffer.of(flames),
    :premultiplied,
    flame => Quad.rectangle(flame, vec2(18, 54), 0),
    // The one on top of the wall needs no post to lift it out of the water.
    (pixel, flame) => lantern_at(
      brush,
      pixel.position_2d() - flame,
      if flame.y < 0 { 9 } else { 26 },
    ),
  )
}

fn lantern_at(brush: Brush, at: Vec2, height: F32) -> Rgba {
  out = at.x.abs()
  roof = max(
    max((-3.4 - exp(-out * 0.36) * 4.6 - at.y) * 0.8, at.y + 2.2 + out * out * 0.014),
    out - 6.6,
  )
  knob = (at - vec2(0, -7.7)).length() - 1.15
  firebox = distance_to_box(at, -2.9, 2.9, 2.5, 0.3)
  shelf = distance_to_box(at - vec2(0, 3.1), -4.4, 4.4, 0.85, 0.6)
  post = distance_to_box(vec2(at.y, at.x), 3, height, 1.6 + smoothstep(12, 22, at.y) * 2.2, 0.3)
  granite = rgb(0.085, 0.095, 0.09) * ((0.6 + mottle(at * 0.9) * 0.8) * (1 - at.x * 0.06))

  var color = brush.paint(
    transparent,
    granite * 0.1,
    min(min(roof, knob), min(min(firebox, shelf), post)) - 0.2,
  )
  color = brush.paint(color, granite * 0.6, min(firebox, post))
  color = brush.paint(color, granite, min(min(roof, knob), shelf))
  brush.paint(color, black, window(at))
}

fn window(at: Vec2) -> F32 {
  distance_to_box(at.abs() - vec2(0, 0.85), 0.13, 1.7, 0.72, 0.1)
}

// `strength` runs from 0 by day to 1 at night.
pub fn draw_flames(edit pass: g.RenderPass, brush: Brush, strength: F32) {
  pass.draw_quads(
    gpu.Buffer.of(flames),
    :add,
    flame => Quad.square(flame, 20),
    (pixel, flame) => {
      at = pixel.position_2d() - flame
      halo = smoothstep(20, 0, at.length()).powi(4) * 0.2
      brightness = (brush.coverage(window(at)) * 1.5 + halo) * flicker(flame, brush.time)
      (firelight * brightness).with_alpha(strength)
    },
  )
}

// The two lanterns that stand in the pool lay a broken path of light across it.
pub fn glitter_at(at: Vec2, time: F32) -> Rgb {
  off_path = (at.x - wall_width / 2).abs() - (flames[2].x - wall_width / 2)
  crest = smoothstep(0.5, 0.9, noise(at * vec2(0.22, 1.5) + vec2(time * 0.3, time * -0.9)))
  firelight * (exp(off_path * off_path / -22) * (0.04 + crest * 0.5))
}

// Each firefly keeps near its own haunt.
pub fn firefly_at(haunt: Vec2, time: F32) -> Vec2 {
  haunt + (vec2(noise(haunt + time * 0.15), noise(haunt * 2 - time * 0.13)) - 0.5) * 22
}

// Only those whose haunts are mossy glow.
pub fn draw_fireflies(edit pass: g.RenderPass, brush: Brush, strength: F32, stains: g.Texture) {
  pass.draw_quads(
    gpu.Buffer.of(haunts),
    :add,
    haunt => Quad.square(firefly_at(haunt, brush.time), 2.4),
    (pixel, haunt) => {
      blink = smoothstep(0.1, 0.9, sin(brush.time * 1.1 + haunt.x * 9))
      liking = smoothstep(0.03, 0.2, wall.stain_at(stains, haunt).y)
      from_center = (pixel.uv - 0.5).length()
      glow =
        smoothstep(0.11, 0.04, from_center) * 0.8 + smoothstep(0.5, 0, from_center).powi(2) * 0.2
      rgb(0.9, 1.2, 0.2).with_alpha(glow * blink * liking * strength)
    },
  )
}
