// Draws the world. Solid things are first drawn in their own colors, from far to near, and that
// picture is then lit, set against the sky and mirrored in the pool.
import browser
import gpu
import graphics as g
import shading { Camera2d, Rgb, Vec2, black, transparent, vec2, white }
import ../world { World }
import ./brush { Brush }
import ./cells
import ./daylight { Daylight }
import ./drops
import ./ferns
import ./grove
import ./lanterns
import ./leaves { Leaf }
import ./maple
import ./pieces { Figure }
import ./pond_life
import ./pool
import ./spring
import ./wall

// The parts of the picture that never change are made once, for one camera and size of canvas.
pub type Painter {
  shown: Camera2d,
  stonework: g.Texture,
  far_plants: gpu.Buffer<Leaf>,
  near_plants: gpu.Buffer<Leaf>,
}

fn brush_for(canvas: HTMLCanvasElement, shown: Camera2d, time: F32) -> Brush {
  Brush { camera: shown, pixel: shown.size.y / F32(max(canvas.height, 1)), time }
}

fn size_of(canvas: HTMLCanvasElement) -> (g.Extent, g.Extent) {
  (Int(canvas.width).clamp(1, 8192), Int(canvas.height).clamp(1, 8192))
}

pub fn Painter.new(canvas: HTMLCanvasElement, shown: Camera2d) -> Painter {
  (width, height) = size_of(canvas)
  brush = brush_for(canvas, shown, 0)
  Painter {
    shown,
    stonework: wall.stonework(brush, width, height),
    far_plants: leaves.in_view(brush, grove.behind() + maple.wood()),
    near_plants: leaves.in_view(brush, grove.in_front() + maple.foliage()),
  }
}

pub fn Painter.fits(self, canvas: HTMLCanvasElement, shown: Camera2d) -> Bool {
  @shown == shown and (@stonework.width, @stonework.height) == size_of(canvas)
}

// What the last pass is put together from.
data Layers { solids: g.Texture, air: g.Texture, stains: g.Texture }

pub fn Painter.draw(self, canvas: HTMLCanvasElement, world: World, selected: Size?) {
  (brush, stains) = (brush_for(canvas, @shown, world.seconds()), wall.stains(world.wall))
  var frame = g.Frame.new(canvas)
  air = drops.field(edit frame, brush, world.garden.air)
  solids = frame.render_to_texture(frame.width, frame.height, transparent, (edit pass) => {
    pass.camera = brush.camera
    @draw_setting(edit pass, brush, world, stains)
    draw_waterworks(edit pass, brush, world, stains)
  })

  frame.render_to_screen(black, (edit pass) => {
    pass.camera = brush.camera
    draw_in_daylight(edit pass, brush, world, Layers { solids, air, stains })
    if selected is some(index) {
      pieces.draw_halo(edit pass, brush, world.garden.pieces[index])
    }
  })
}

fn Painter.draw_setting(
  self,
  edit pass: g.RenderPass,
  brush: Brush,
  world: World,
  stains: g.Texture,
) {
  leaves.draw(edit pass, brush, @far_plants)
  wall.draw(edit pass, @stonework, stains)
  lanterns.draw_stonework(edit pass, brush)
  leaves.draw(edit pass, brush, @near_plants)
  leaves.draw(edit pass, brush, gpu.Buffer.of(ferns.growing_in(world.wall.moss)))
}

fn draw_waterworks(edit pass: g.RenderPass, brush: Brush, world: World, stains: g.Texture) {
  garden = world.garden
  figures = gpu.Buffer.of(garden.pieces.map(Figure.new))
  pieces.draw(edit pass, brush, figures, stains)
  spring.draw(edit pass, brush)
  cells.draw(edit pass, brush, spring.water(garden.spring) + garden.pieces.flat_map(cells.in_piece))
  pieces.draw_pivots(edit pass, brush, figures)
  if world.leaf is some(solid) {
    leaves.draw(edit pass, brush, gpu.Buffer.of([leaves.held(solid)]))
  }
}

fn draw_in_daylight(edit pass: g.RenderPass, brush: Brush, world: World, layers: Layers) {
  (light, shore) = (Daylight(brush.time), world.shore())
  pass.fill(pixel => {
    at = pixel.position_2d()
    source = if at.y < shore { at } else { pool.mirrored(brush, shore, at) }
    seen = lit(brush, light, layers.solids, source)
    if at.y < shore { seen } else { pool.color_at(brush, light, shore, at, seen) }
  })

  pond_life.draw_koi(edit pass, light.ambient, shore, world.pond.school)
  pool.draw_ripples(edit pass, light, shore, world.pond.ripples)
  leaves.draw(edit pass, brush, gpu.Buffer.of(pond_life.lilies(light.ambient, shore)))

  // Falling water catches what light there is, so it can be followed at night.
  sparkle = light.ambient.mix(white, 0.4).opaque()
  pass.fill_with_alpha(
    :premultiplied,
    pixel => drops.color_at(brush, layers.air, pixel.uv) * sparkle,
  )
  lanterns.draw_flames(edit pass, brush, light.lamps)
  lanterns.draw_fireflies(edit pass, brush, light.night, layers.stains)
}

fn lit(brush: Brush, light: Daylight, solids: g.Texture, at: Vec2) -> Rgb {
  solid = solids.sample((at - brush.camera.top_left) / brush.camera.size)
  sky = if solid.a < 0.999 { light.sky_at(brush, at) * (1 - solid.a) } else { black }
  sky + solid.rgb() * light.on(at, brush.time)
}
