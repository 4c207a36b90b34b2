// The dry stone wall, and the damp and the moss on it.
import graphics as g
import shading {
  Rgb, Rgba, Vec2, exp, floor, fract, ln, mix, noise, rgb, rgba, saturate, smoothstep, sqrt, vec2,
}
import ../rules/fitting { wall_height, wall_width }
import ../rules/moss { Wall }
import ./brush { Brush, mottle }

const stone_size: Vec2 = vec2(13, 8)

// Two numbers from 0 to 1 that look random, for a point of a grid.
fn jitter(cell: Vec2) -> Vec2 { vec2(noise(cell), noise(cell + vec2(57, 113))) }

// Stones are laid in courses, each half a stone along from the last.
fn stone_center(cell: Vec2) -> Vec2 {
  center = cell + vec2(fract(cell.y / 2) - 0.25, 0) + 0.5 + (jitter(cell) - 0.5) * vec2(0.7, 0.6)

  // One that would be a sliver at the wall's side is moved out, so that its neighbor fills the gap.
  is_outside = distance_to_side(center * stone_size) > 1
  if is_outside { center + vec2(side_of(center * stone_size), 0) } else { center }
}

fn neighbor(cell: Vec2, number: F32) -> Vec2 {
  row = floor((number + 0.5) / 3)
  cell + vec2(number - row * 3 - 1, row - 1)
}

fn nearest_stone(at: Vec2) -> Vec2 {
  var nearest = at, least: F32 = 99
  for number in 0..9 {
    cell = neighbor(at.map(floor), F32(number))
    distance = (stone_center(cell) - at).length()
    if distance < least { (nearest, least) = (cell, distance) }
  }

  nearest
}

// How far a place is inside its stone, and which way the edge lies. Blending the joints with all
// of the neighbors rounds the stone's corners.
fn depth_in_stone(at: Vec2, cell: Vec2) -> (F32, Vec2) {
  center = stone_center(cell)

  // The wall's side cuts a stone as a neighbor would.
  var total = exp(distance_to_side(at * stone_size) / stone_size.x * 18)
  var outward = vec2(side_of(at * stone_size) * total, 0)
  for number in 0..9 {
    if number == 4 { continue }
    other = stone_center(neighbor(cell, F32(number)))
    toward = (other - center).normalize_or_zero()
    weight = exp(((center + other) / 2 - at).dot(toward) * -18)
    total += weight
    outward += toward * weight
  }

  (ln(total) / -18, outward / total)
}

fn side_of(at: Vec2) -> F32 { shading.sign(at.x - wall_width / 2) }

// The wall flares toward its foot, as a castle's does. This is negative inside it.
fn distance_to_side(at: Vec2) -> F32 {
  flare = saturate(at.y / wall_height).powi(2) * 14
  (at.x - wall_width / 2).abs() - wall_width / 2 - 2 - flare
}

// What never changes at a place on the wall, which is worked out once and kept in a texture: its
// brightness, its stone's hue, how well moss takes hold there, and how solid it is.
fn carve(brush: Brush, at: Vec2) -> Rgba {
  if distance_to_side(at) > 2 or not (-8 < at.y < wall_height + 4) { return shading.transparent }
  warped = (at + vec2(noise(at * 0.2), noise(at * 0.2 + 40)) * 1.4 - 0.7) / stone_size
  cell = nearest_stone(warped)
  (depth, outward) = depth_in_stone(warped, cell)
  inset = depth * stone_size.y - 0.16
  is_laid = cell.y >= 0
  stone = if is_laid { brush.coverage(-inset) } else { 0 }

  (character, grain) = (jitter(cell + 200), mottle(at * 0.3 + cell * 7))
  relief = grain - mottle((at - vec2(0.2, 0.4)) * 0.3 + cell * 7)
  bevel = smoothstep(1.7, 0, inset) * (outward.dot(vec2(-0.12, -0.3)) - 0.14)
  face = 0.66 + character.x * 0.24 + grain * 0.2 + relief * 0.4 + noise(at * 3.1) * 0.08 + bevel
  foothold = mottle(at * 0.42 + 9) * 0.8 + smoothstep(1.6, 0, inset) * (0.2 - outward.y * 0.1)
  earth = brush.coverage(max(distance_to_side(at) + 1.5, 4 - at.y))
  rgba(mix(0.3, face, stone), character.y, foothold, max(stone, earth))
}

pub fn stonework(brush: Brush, width: g.Extent, height: g.Extent) -> g.Texture {
  sampler = g.Sampler { repeats: false, mipmaps: false }
  g.create_texture_by_drawing(width, height, shading.transparent, sampler: sampler, (edit pass) => {
    pass.camera = brush.camera
    pass.fill_with_alpha(:replace, pixel => carve(brush, pixel.position_2d()))
  })
}

// A small picture of the wall's patches, with damp in its red and moss in its green.
pub fn stains(wall: Wall) -> g.Texture {
  pixels = List.filled_by(
    moss.patch_count,
    k => u32(wall.damp[k] * 255 / moss.soaked) | (u32(wall.moss[k]) << 8),
  )
  g.create_texture(pixels, moss.columns, sampler: g.Sampler {
    repeats: false,
    srgb: false,
    mipmaps: false,
  })
}

// The damp and the moss at a place, from 0 to 1. They fade out past the wall's sides.
pub fn stain_at(stained: g.Texture, at: Vec2) -> Vec2 {
  beyond = (at.x - wall_width / 2).abs() - wall_width / 2
  stained.sample(at / vec2(wall_width, wall_height)).rg() * smoothstep(4, 0, beyond)
}

pub fn draw(edit pass: g.RenderPass, carved: g.Texture, stained: g.Texture) {
  pass.fill_with_alpha(
    :alpha,
    pixel => color_at(carved.sample(pixel.uv), stained, pixel.position_2d()),
  )
}

fn color_at(carved: Rgba, stained: g.Texture, at: Vec2) -> Rgba {
  if carved.a == 0 { return shading.transparent }
  dry = rgb(0.2, 0.225, 0.245).mix(rgb(0.27, 0.255, 0.225), carved.g) * carved.r
  weathered(dry, carved.r, carved.b, stain_at(stained, at), at).with_alpha(carved.a)
}

// Stone of this color, once it's as damp and as mossy as `stain` says.
pub fn weathered(dry: Rgb, brightness: F32, foothold: F32, stain: Vec2, at: Vec2) -> Rgb {
  if stain.x + stain.y == 0 { return dry }
  streaks = noise(at * vec2(1.1, 0.14)) * 0.6 + foothold * 0.7
  wetness = smoothstep(0.03, 0.3, sqrt(stain.x) * streaks)
  wet = dry.mix(dry * rgb(0.3, 0.37, 0.45) * brightness, wetness)

  // Moss starts in the joints and the hollows, and spreads out from them as cushions.
  tufts = noise(at * 1.3) * 0.55 + noise(at.rotate(vec2(2.9, 2.2))) * 0.45
  thickness = sqrt(stain.y) * (foothold * 1.7 + tufts * 0.3 - 0.28) - 0.24
  green = rgb(0.014, 0.05, 0.02).mix(rgb(0.11, 0.22, 0.03), saturate(thickness * 2.6) * tufts * 1.2)
  wet.mix(green * (0.25 + brightness * 0.85), smoothstep(0, 0.07, thickness))
}
