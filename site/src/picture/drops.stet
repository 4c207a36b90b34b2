// Water in the air. Each drop adds a soft blob to a field, and water is drawn wherever the field is
// dense enough. So a lone drop is a bead, and a crowd of them runs together as a stream.
import gpu
import graphics as g
import shading { Quad, Rgba, Vec2, rgb, rgba, saturate, smoothstep, transparent, vec2 }
import ../rules/drop { Drop }
import ./brush { Brush }

const blob_radius: F32 = 1.25

// A fast drop is drawn stretched along its path.
data Streak { head: Vec2, tail: Vec2 }

pub fn field(edit frame: g.Frame, brush: Brush, air: [Drop]) -> g.Texture {
  streaks =
    air.map(one => Streak { head: one.at, tail: one.at - one.velocity * 1.6 - vec2(0, 0.01) })
  frame.render_to_texture(
    frame.width,
    frame.height,
    transparent,
    format: :r16_float,
    (edit pass) => {
      pass.camera = brush.camera
      pass.draw_quads(
        gpu.Buffer.of(streaks),
        :sum,
        streak => Quad.stroke(streak.tail, streak.head, blob_radius),
        (pixel, streak) => rgba(streak.density_at(pixel.position_2d()), 0, 0, 0),
      )
    },
  )
}

fn Streak.density_at(self, at: Vec2) -> F32 {
  along = saturate((at - @tail).dot(@head - @tail) / ((@head - @tail).length_squared() + 0.0001))
  distance = (at - @tail.mix(@head, along)).length() / blob_radius
  saturate(1 - distance * distance).powi(3) * (0.55 + along * 0.45)
}

// This is premultiplied. Water gleams along the edge that faces the sky.
pub fn color_at(brush: Brush, densities: g.Texture, uv: Vec2) -> Rgba {
  density = densities.sample(uv).r
  if density < 0.05 { return transparent }
  skyward = densities.sample(uv - vec2(0.25, 0.4) / brush.camera.size).r
  gleam = smoothstep(0, 0.6, (density - skyward) / (density + 0.1))
  water = rgb(0.16, 0.6, 0.85).mix(rgb(0.85, 1, 1), gleam)
  water.opaque() * (brush.coverage((0.4 - density) * 0.8) * 0.94)
}
