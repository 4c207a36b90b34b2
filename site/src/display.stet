// Steps the world 60 times a second, and draws it on each frame. It's a port so that a test which
// draws nothing can pretend to have a GPU, and needn't start a real browser.
import browser
import gpu
import graphics
import ./picture/painter { Painter }
import ./stage
import ./world { steps_a_second }

pub port Display {
  find_gpu() within forever -> found | missing
  wait_for_loss() within forever -> lost
  play(canvas: HTMLCanvasElement) within forever
}

pub data WebGpu {}

pub WebGpu is Display {
  fn find_gpu(self) -> Display.find_gpu {
    if await gpu.start() { :found } else { :missing }
  }

  fn wait_for_loss(self) -> Display.wait_for_loss {
    await gpu.lost()
    :lost
  }

  fn play(self, canvas: HTMLCanvasElement) -> Display.play {
    graphics.resize_to_display(canvas)
    var artist = Painter(canvas)
    var last_frame = await Window.next_frame(), steps_due = 0.25
    loop {
      now = await Window.next_frame()

      // Steps are all the same length. A hidden tab gets no frames, so the gap is limited.
      steps_due += min((now - last_frame) / 1000.0, 0.25) * steps_a_second
      last_frame = now
      while steps_due >= 1.0 {
        stage.step()
        steps_due -= 1.0
      }

      graphics.resize_to_display(canvas)
      if not artist.fits(canvas) { artist = Painter(canvas) }
      artist.draw(canvas, stage.scene, stage.visitor.selected)
    }
  }
}
