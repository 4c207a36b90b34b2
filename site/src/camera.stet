// Which part of the garden a window shows.
import shading { Camera2d, Vec2, vec2 }
import ./rules/fitting { wall_width }

// If there's room, a window shows this much: the wall, with some sky above it and the pool below.
const top_left: Vec2 = vec2(-3, -16)
const roomy_size: Vec2 = vec2(wall_width + 6, 152)

// This much of the wall stands out of the pool, and nothing may cover it.
const wall_size: Vec2 = vec2(wall_width, 107)

// The part of the window that the controls leave free, in pixels.
pub data Clearing { top_left: Vec2, size: Vec2 }

// The wall moves as far as it must to be in the clearing, and shrinks only if that isn't enough.
pub fn for_window(size: Vec2, clearing: Clearing) -> Camera2d {
  (pixels, free) = (size.max(vec2(1, 1)), clearing.size.max(vec2(1, 1)))
  needed = (roomy_size / pixels).max(wall_size / free)
  cells_a_pixel = max(needed.x, needed.y)
  shown = pixels * cells_a_pixel

  centered = top_left - (shown - roomy_size) * vec2(0.5, 0.45)
  least = wall_size - (clearing.top_left + free) * cells_a_pixel
  most = clearing.top_left * -cells_a_pixel
  Camera2d { top_left: centered.max(least).min(most), size: shown }
}
