// The koi under the pool's surface, and the lilies on it.
import gpu
import graphics as g
import math { pi }
import shading {
  Quad, Rgb, Rgba, Vec2, direction, fract, noise, rgb, saturate, sin, smoothstep, sqrt, vec2,
}
import ../pond { Koi }
import ./brush { scatter }
import ./leaves { Leaf }
import ./pool { slant }

pub fn draw_koi(edit pass: g.RenderPass, light: Rgb, shore: F32, school: [Koi]) {
  pass.draw_quads(
    gpu.Buffer.of(school),
    :alpha,
    koi => {
      (forward, squash) = (direction(koi.heading) * (6.5 + koi.marking * 2), vec2(1, 0.6))
      Quad {
        center: koi.at + vec2(0, shore),
        across: forward * squash,
        down: forward.perpendicular() * squash,
      }
    },
    (pixel, koi) => koi_at(koi, pixel.uv * 2 - 1) * light.opaque(),
  )
}

// x runs from -1 at the tip of the tail to 1 at the nose.
fn koi_at(koi: Koi, at: Vec2) -> Rgba {
  across = at.y - sin(koi.stroke + at.x * 2.6) * (1.1 - at.x) * 0.1
  girth = sqrt(saturate(0.95 - at.x)) * smoothstep(-1.1, 0.4, at.x) * 0.34 - 0.02
  body = smoothstep(0.02, -0.02, across.abs() - girth)
  tail = smoothstep(
    0.03,
    -0.03,
    max(across.abs() + (at.x + 0.5) * 0.55, -0.85 - across.abs() * 0.5 - at.x),
  )
  fins = smoothstep(
    0.13,
    0.08,
    vec2(at.x - 0.55 + across.abs() * 0.8, (across.abs() - 0.28) * 0.7).length(),
  )
  patch = smoothstep(
    0.4,
    0.5,
    noise(vec2(at.x * 3.2 + koi.marking * 90, across * 4)) + koi.marking * 0.3 - 0.1,
  )
  scales = rgb(0.7, 0.78, 0.72).mix(rgb(0.9, 0.1 + koi.marking * 0.25, 0.02), patch * body)
  (scales * (1 - across.abs() * 1.3)).with_alpha(max(body * 0.85, max(tail, fins) * 0.35))
}

// Lilies float in a drift on each side, clear of the falling water.
pub fn lilies(light: Rgb, shore: F32) -> List<Leaf> {
  var pads = List<Leaf>(), petals = List<Leaf>()
  for k in 0..22 {
    luck = scatter(k + 60)
    center = vec2(F32(k % 2) * 176 - 34 + fract(F32(k) * 0.309) * 54, shore + 6 + F32(k) * 0.95)
    radius = 2.8 + luck.x * 1.8 + F32(k) * 0.07
    (span, color) =
      (vec2(0, radius * slant * 2.3), rgb(0.06, 0.24, 0.06).mix(rgb(0.2, 0.38, 0.07), luck.y))
    pad = Leaf {
      shape: :pad,
      root: center - span / 2,
      span,
      width: radius,
      color: color * light,
      sway: vec2(0.4, 0.4),
    }

    pads.push(pad)
    if k % 5 != 3 { continue }
    for lean in [-3, 3, -2, 2, -1, 1, 0] {
      pink = rgb(1, 0.82, 0.84).mix(rgb(0.85, 0.3, 0.45), F32(lean.abs()) / 3)
      petals.push(Leaf {
        ..pad,
        shape: :blade,
        root: center,
        span: direction(F32(lean) * 0.42 - pi / 2) * 3.6,
        width: 0.85,
        color: pink * light,
      })
    }
  }

  pads + petals
}
