// Small tools that the shaders share.
import shading { Camera2d, Rgb, Rgba, Vec2, noise, random, saturate, vec2 }

// What a shader knows of the frame that it's painting. `pixel` is a pixel's width in cells.
pub data Brush { camera: Camera2d, pixel: F32, time: F32 }

// How much of a pixel a shape covers, from the distance to its edge, which is negative inside.
pub fn Brush.coverage(self, distance: F32) -> F32 { saturate(0.5 - distance / @pixel) }

// Paints a shape over a premultiplied color.
pub fn Brush.paint(self, under: Rgba, color: Rgb, distance: F32) -> Rgba {
  under.mix(color.opaque(), @coverage(distance))
}

// Two random numbers from 0 to 1, which are always the same for the same seed.
pub fn scatter(seed: Int) -> Vec2 { vec2(random(seed *% 2), random(seed *% 2 +% 1)) }

// Noise at three scales, each turned so that their grids don't line up.
pub fn mottle(at: Vec2) -> F32 {
  noise(at) * 0.55
    + noise(at.rotate(vec2(1.7, 1.3))) * 0.3
    + noise(at.rotate(vec2(2.1, -4.2))) * 0.15
}

// The distance to a box with rounded corners, which lies along the x axis.
pub fn distance_to_box(at: Vec2, left: F32, right: F32, half_height: F32, corner: F32) -> F32 {
  outside = vec2(max(left - at.x, at.x - right), at.y.abs() - half_height) + corner
  outside.max(Vec2.zero()).length() + min(max(outside.x, outside.y), 0) - corner
}
