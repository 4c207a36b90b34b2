// Which part of the garden a window shows.
import shading { Camera2d, Vec2, vec2 }
import ./rules/fitting { wall_width }

// Every window shows this much: the wall, with some sky above it and the pool below.
const top_left: Vec2 = vec2(-3, -16)
const least_size: Vec2 = vec2(wall_width + 6, 152)

pub fn for_window(size: Vec2) -> Camera2d {
  pixels = size.max(vec2(1, 1))
  shown = pixels * max(least_size.x / pixels.x, least_size.y / pixels.y)
  Camera2d { top_left: top_left - (shown - least_size) * vec2(0.5, 0.45), size: shown }
}
