// The pool at the foot of the wall. `shore` is the y of its far edge.
import gpu
import graphics as g
import shading { Quad, Rgb, Vec2, exp, noise, rgb, saturate, smoothstep, sqrt, vec2 }
import ../pond { Ripple }
import ./brush { Brush }
import ./daylight { Daylight }
import ./lanterns

// The pool is seen at a slant, so a circle on it looks this much as high as it's wide.
pub const slant: F32 = 0.3

// The place above the water that's mirrored at this one.
pub fn mirrored(brush: Brush, shore: F32, at: Vec2) -> Vec2 {
  out = at.y - shore
  wobble = (swell(brush, at) - 0.5) * min(0.8 + out * 0.22, 6)
  vec2(at.x + wobble, shore - out * 1.7 + wobble * 0.5)
}

fn swell(brush: Brush, at: Vec2) -> F32 {
  noise(at * vec2(0.07, 0.9) + vec2(brush.time * 0.2, brush.time * -0.5)) * 0.6
    + noise(at * vec2(0.15, 1.6) + vec2(brush.time * -0.3, brush.time * 0.3)) * 0.4
}

pub fn color_at(brush: Brush, light: Daylight, shore: F32, at: Vec2, reflection: Rgb) -> Rgb {
  out = at.y - shore
  deep = rgb(0.02, 0.13, 0.13).mix(rgb(0.004, 0.045, 0.07), saturate(out / 34))
    * light.on(at, brush.time).mix(light.ambient, light.lamps)
  glint = smoothstep(0.7, 0.85, swell(brush, at)) * 0.035 + smoothstep(0.5, 0, out) * 0.12
  deep
    + reflection * rgb(0.6, 0.85, 0.9) * (0.1 + exp(-out / 16) * 0.4)
    + light.horizon * glint
    + lanterns.glitter_at(at, brush.time) * (light.lamps * exp(-out / 22))
}

pub fn draw_ripples(edit pass: g.RenderPass, light: Daylight, shore: F32, ripples: [Ripple]) {
  foam = light.ambient * rgb(0.6, 0.9, 1)
  pass.draw_quads(
    gpu.Buffer.of(ripples),
    :alpha,
    ripple => Quad.rectangle(ripple.at + vec2(0, shore), vec2(2.2, 2.2 * slant) * ripple.reach, 0),
    (pixel, ripple) => {
      ring = smoothstep(0.07, 0, ((pixel.uv - 0.5).length() * 2.2 - sqrt(ripple.age)).abs())
      on_water = smoothstep(0, 0.8, pixel.position_2d().y - shore)
      foam.with_alpha(ring * on_water * (1 - ripple.age).powi(3) * 0.7)
    },
  )
}
