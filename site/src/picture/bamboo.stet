// Everything that's made of bamboo. Each function takes a place on its piece's own axes, and
// returns a premultiplied color.
import shading { Rgb, Rgba, Vec2, exp, noise, rgb, saturate, smoothstep, transparent, vec2 }
import ../rules/piece { mouth, tube_radius }
import ../rules/tube { Build }
import ./brush { Brush, distance_to_box }
import ./edges

const green_cane = rgb(0.42, 0.5, 0.09)
pub const golden_cane = rgb(0.72, 0.48, 0.14)
pub const cut_edge = rgb(0.9, 0.76, 0.42)
const hollow = rgb(0.16, 0.095, 0.025)
const lacquer = rgb(0.62, 0.07, 0.025)
pub const wood = rgb(0.13, 0.06, 0.025)

// The light on anything round. `across` runs from -1 at its top to 1 at its bottom.
pub fn rounded(color: Rgb, across: F32) -> Rgb {
  sheen = exp((across + 0.55).powi(2) * -22) * 0.12
  color * (0.92 - across * 0.34 - across.powi(4) * 0.26) + sheen
}

// A cane's skin, with its grain, and the ridge of a node that's this far along it.
pub fn skin(color: Rgb, at: Vec2, radius: F32, to_node: F32) -> Rgb {
  across = (at.y / radius).clamp(-1, 1)
  bowed = to_node + across * across * 0.35
  grain = 0.88 + noise(at * vec2(0.12, 3.5)) * 0.24
  node =
    1 - smoothstep(0.3, 0.05, bowed.abs()) * 0.65 + smoothstep(0.4, 0, (bowed - 0.5).abs()) * 0.4
  rounded(color, across) * (grain * node)
}

// A tube is shown cut away, so that its water can be seen.
pub fn tube_at(brush: Brush, at: Vec2, build: Build, rings: F32) -> Rgba {
  (inner, radius, to_node) = (F32(build.bore) / 2, tube_radius(build), edges.to_node(at, build))
  (outline, slant) = (edges.cane(at, build), edges.tube_cut(at, build))
  cane = green_cane.mix(golden_cane, saturate(at.x / 30 + 0.2))

  var color = brush.paint(transparent, hollow * 0.25, outline - edges.border)
  color = brush.paint(color, skin(cane, at, radius, to_node), outline)
  color = brush.paint(color, cut_edge, max(outline, -slant - 0.5))

  // The hollow is dim under the tube's roof, and bright where the mouth lets in water and light.
  opening = mouth(build) - at.x + (at.y + inner) * 0.7
  depth = saturate((at.y + radius) / (radius * 2))
  window = max(distance_to_box(at, edges.closed_end(build), 99, inner, 0.5), slant + 0.45)
  color = brush.paint(color, skin(cane, at, radius, to_node) * (0.16 + depth * 0.3), window)
  scoop = max(max(outline + 0.25, at.y - inner), max(opening, slant + 0.45))
  color = brush.paint(color, cut_edge, max(scoop - 0.3, outline))
  color = brush.paint(color, (cut_edge * 0.6).mix(hollow, depth), scoop)
  with_rings(brush, color, at, build, rings)
}

// The counterweight's rings are lacquered.
fn with_rings(brush: Brush, under: Rgba, at: Vec2, build: Build, count: F32) -> Rgba {
  ring = edges.rings(at, build, count)
  edged = brush.paint(under, lacquer * 0.1, ring - edges.ring_border)
  brush.paint(edged, rounded(lacquer, at.y / edges.ring_radius(build)), ring)
}

// A chute is half a cane. Its far wall shows above the near one, behind the water.
pub fn chute_at(brush: Brush, at: Vec2, reach: F32) -> Rgba {
  outline = edges.chute(at, reach)
  lashed_at = at.x.abs() - reach * 0.55
  var color = brush.paint(transparent, hollow * 0.25, outline - edges.border)
  color = brush.paint(color, (cut_edge * 0.7).mix(hollow, smoothstep(-2.2, -1, at.y)), outline)
  color = brush.paint(color, cut_edge, max(outline, -0.9 - at.y))
  color = brush.paint(color, skin(golden_cane, at, 1.2, at.x - 1), max(outline, -0.6 - at.y))
  with_cord(brush, color, vec2(lashed_at, at.y - 0.15), 1.25)
}

pub fn with_cord(brush: Brush, under: Rgba, at: Vec2, radius: F32) -> Rgba {
  turn = distance_to_box(vec2(at.x.abs(), at.y), 0.03, 0.55, radius, 0.25)
  brush.paint(under, rounded(wood, at.y / radius) * 0.35, turn)
}

// A spout is a short pipe that points down, and is wider for a stronger flow.
pub fn spout_at(brush: Brush, at: Vec2, flow: F32) -> Rgba {
  (turned, radius) = (vec2(at.y, at.x), edges.spout_radius(flow))
  (outline, slant) = (edges.spout(at, flow), edges.spout_cut(at))
  var color = brush.paint(transparent, hollow * 0.25, outline - edges.border)
  color = brush.paint(color, skin(green_cane, turned, radius, 9), outline)
  color = brush.paint(color, cut_edge, max(outline, -slant - 0.4))
  with_cord(brush, color, turned + vec2(1.3, 0), radius + 0.25)
}

// The end of a wooden peg.
pub fn with_peg(brush: Brush, under: Rgba, at: Vec2, radius: F32) -> Rgba {
  rimmed = brush.paint(under, wood * 0.3, at.length() - radius)
  brush.paint(
    rimmed,
    wood * (1.9 - (at.x * 0.4 + at.y) / radius * 0.7),
    at.length() - radius + 0.25,
  )
}
