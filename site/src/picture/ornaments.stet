// Wheels and bells. As in bamboo.stet, places are on a piece's own axes and colors premultiplied.
import math { tau }
import shading { Rgba, Vec2, direction, noise, rgb, round, smoothstep, transparent, vec2 }
import ./bamboo { cut_edge, golden_cane, rounded, with_peg, wood }
import ./brush { Brush, distance_to_box }
import ./edges

const paddles = 12

pub fn wheel_at(brush: Brush, at: Vec2, radius: F32, angle: F32) -> Rgba {
  nearest = round((at.y.atan2(at.x + 0.0001) - angle) / tau * paddles) / paddles * tau + angle
  on_spoke = at.rotate(direction(-nearest))
  rims = ((at.length() - radius * 0.8).abs() - radius * 0.17).abs() - 0.32
  frame = min(rims, distance_to_box(on_spoke, 0, radius * 0.65, 0.25, 0))
  on_paddle = (on_spoke - vec2(radius * 0.82, 0)).rotate(direction(0.5))
  paddle = distance_to_box(on_paddle, radius * -0.24, radius * 0.26, 0.5, 0.3)

  var color = brush.paint(transparent, wood * 0.25, min(frame, paddle) - edges.border)
  color = brush.paint(color, golden_cane * 0.75, frame)
  color = brush.paint(color, rounded(cut_edge, (on_paddle.y / 0.5).clamp(-1, 1)), paddle)
  with_peg(brush, color, at, 1.7)
}

// A bronze bell, which swings from a peg at its crown.
pub fn bell_at(brush: Brush, at: Vec2, radius: F32, angle: F32) -> Rgba {
  crown = edges.crown(radius)
  unswung = (at - crown).rotate(direction(-angle)) + crown
  (on_bell, outline) = (unswung / radius, edges.bell(unswung, radius))
  band = smoothstep(0.08, 0.03, (on_bell.y - 0.5).abs())
  bronze = rgb(0.8, 0.46, 0.1).mix(rgb(0.12, 0.4, 0.3), max(band, noise(on_bell * 4) * 0.35))

  var color = brush.paint(transparent, wood, edges.clapper(unswung, radius, angle))
  color = brush.paint(color, wood * 0.25, outline - edges.border)
  color =
    brush.paint(color, rounded(bronze, (on_bell.x / edges.flare(on_bell.y)).clamp(-1, 1)), outline)
  with_peg(brush, color, at - crown, edges.crown_peg)
}
