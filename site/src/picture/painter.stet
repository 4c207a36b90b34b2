// Draws the world, from far to near.
import browser
import gpu
import graphics as g
import shading { black, transparent, vec2 }
import ../camera
import ../world { World }
import ./brush { Brush }
import ./cells
import ./drops
import ./pieces { Figure }
import ./spring
import ./wall

// The parts of the picture that never change are drawn once, for a canvas of one size.
pub type Painter { stonework: g.Texture }

fn brush_for(canvas: HTMLCanvasElement, time: F32) -> Brush {
  shown = camera.for_window(vec2(F32(canvas.width), F32(canvas.height)))
  Brush { camera: shown, pixel: shown.size.y / F32(max(canvas.height, 1)), time }
}

fn size_of(canvas: HTMLCanvasElement) -> (g.Extent, g.Extent) {
  (Int(canvas.width).clamp(1, 8192), Int(canvas.height).clamp(1, 8192))
}

pub fn Painter.new(canvas: HTMLCanvasElement) -> Painter {
  (width, height) = size_of(canvas)
  (brush, sampler) = (brush_for(canvas, 0), g.Sampler { repeats: false, mipmaps: false })
  stonework = g.create_texture_by_drawing(
    width,
    height,
    transparent,
    sampler: sampler,
    (edit pass) => {
      pass.camera = brush.camera
      pass.fill_with_alpha(:replace, pixel => wall.carve(brush, pixel.position_2d()))
    },
  )

  Painter { stonework }
}

pub fn Painter.fits(self, canvas: HTMLCanvasElement) -> Bool {
  (@stonework.width, @stonework.height) == size_of(canvas)
}

pub fn Painter.draw(self, canvas: HTMLCanvasElement, world: World) {
  (brush, stains) = (brush_for(canvas, world.seconds()), wall.stains(world.wall))
  var frame = g.Frame.new(canvas)
  air = drops.field(edit frame, brush, world.garden.air)
  frame.render_to_screen(black, (edit pass) => {
    pass.camera = brush.camera
    pass.fill_with_alpha(
      :alpha,
      pixel => wall.color_at(@stonework.sample(pixel.uv), stains, pixel.position_2d()),
    )
    figures = gpu.Buffer.of(world.garden.pieces.map(Figure.new))
    pieces.draw(edit pass, brush, figures, stains)
    spring.draw(edit pass, brush)
    cells.draw(
      edit pass,
      brush,
      spring.water(world.garden.spring) + world.garden.pieces.flat_map(cells.in_piece),
    )
    pieces.draw_pivots(edit pass, brush, figures)
    pass.fill_with_alpha(:premultiplied, pixel => drops.color_at(brush, air, pixel.uv))
  })
}
