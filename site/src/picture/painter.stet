// Draws the world, from far to near.
import browser
import graphics as g
import shading { black, transparent, vec2 }
import ../camera
import ../world { World }
import ./brush { Brush }
import ./wall

// The parts of the picture that never change are drawn once, for a canvas of one size.
pub type Painter { stonework: g.Texture }

fn brush_for(canvas: HTMLCanvasElement, time: F32) -> Brush {
  shown = camera.for_window(vec2(F32(canvas.width), F32(canvas.height)))
  Brush { camera: shown, pixel: shown.size.y / F32(max(canvas.height, 1)), time }
}

fn size_of(canvas: HTMLCanvasElement) -> (g.Extent, g.Extent) {
  (Int(canvas.width).clamp(1, 8192), Int(canvas.height).clamp(1, 8192))
}

pub fn Painter.new(canvas: HTMLCanvasElement) -> Painter {
  (width, height) = size_of(canvas)
  (brush, sampler) = (brush_for(canvas, 0), g.Sampler { repeats: false, mipmaps: false })
  stonework = g.create_texture_by_drawing(
    width,
    height,
    transparent,
    sampler: sampler,
    (edit pass) => {
      pass.camera = brush.camera
      pass.fill_with_alpha(:replace, pixel => wall.carve(brush, pixel.position_2d()))
    },
  )

  Painter { stonework }
}

pub fn Painter.fits(self, canvas: HTMLCanvasElement) -> Bool {
  (@stonework.width, @stonework.height) == size_of(canvas)
}

pub fn Painter.draw(self, canvas: HTMLCanvasElement, world: World) {
  (brush, stains) = (brush_for(canvas, world.seconds()), wall.stains(world.wall))
  g.Frame.new(canvas).render_to_screen(black, (edit pass) => {
    pass.camera = brush.camera
    pass.fill_with_alpha(
      :alpha,
      pixel => wall.color_at(@stonework.sample(pixel.uv), stains, pixel.position_2d()),
    )
  })
}
