// Steps the world 60 times a second, and draws it on each frame. It's a port so that a test which
// draws nothing can pretend to have a GPU, and needn't start a real browser.
import browser
import gpu
import graphics
import shading { Camera2d, Vec2, vec2 }
import ./camera { Clearing }
import ./picture/painter { Painter }
import ./stage
import ./world { steps_a_second }

pub port Display {
  find_gpu() within forever -> found | missing
  wait_for_loss() within forever -> lost
  play(canvas: HTMLCanvasElement) within forever
}

pub data WebGpu {}

pub WebGpu is Display {
  fn find_gpu(self) -> Display.find_gpu {
    if await gpu.start() { :found } else { :missing }
  }

  fn wait_for_loss(self) -> Display.wait_for_loss {
    await gpu.lost()
    :lost
  }

  fn play(self, canvas: HTMLCanvasElement) -> Display.play {
    graphics.resize_to_display(canvas)
    var artist = Painter(canvas, framing(size_of(canvas)))
    var last_frame = await Window.next_frame(), steps_due = 0.25
    loop {
      now = await Window.next_frame()

      // Steps are all the same length. A hidden tab gets no frames, so the gap is limited.
      steps_due += min((now - last_frame) / 1000.0, 0.25) * steps_a_second
      last_frame = now
      while steps_due >= 1.0 {
        stage.step()
        steps_due -= 1.0
      }

      graphics.resize_to_display(canvas)
      shown = framing(size_of(canvas))
      if not artist.fits(canvas, shown) { artist = Painter(canvas, shown) }
      artist.draw(canvas, stage.scene, stage.visitor.hand.selected)
    }
  }
}

fn size_of(canvas: HTMLCanvasElement) -> Vec2 {
  vec2(F32(canvas.client_width), F32(canvas.client_height))
}

// What the window shows now. style.css places the clearing, since it knows the controls' sizes.
pub fn framing(window_size: Vec2) -> Camera2d {
  clearing = document.get_element_by_id("clearing") else panic("the page has no clearing")
  box = clearing.get_bounding_client_rect()
  camera.for_window(window_size, Clearing {
    top_left: vec2(F32(box.x), F32(box.y)),
    size: vec2(F32(box.width), F32(box.height)),
  })
}
