// The page: it runs the garden for as long as there's a GPU to draw it.
import browser
import widgets/dialog { ConfirmDialog }
import widgets/toasts { ToastList }
import widgets/tooltips { Tooltips }
import ./controls { Controls }
import ./display { Display, WebGpu }
import ./keys
import ./rules/garden { Garden }
import ./rules/tube { Tube }
import ./session
import ./stage
import ./world { World }

// No handler can swing a tube, except by letting a step pass.
claim never uses Tube.swing except [Garden.step]

// A world is made only as the page opens, or once a person has agreed to start afresh. Only another
// tab's save brings in moss that didn't grow here.
claim never uses World.new except [stage.last_visit, World.start_afresh]
claim before World.start_afresh(_, _) { dialog.confirm returned true }
claim never uses World.take_moss except [stage.follow_other_tab]

// The water starts over only with a new world, or with another tab's pieces.
claim never uses Garden.new except [World.new, stage.follow_other_tab]

// No handler can make out that the garden is being drawn.
claim never uses stage.set_has_gpu except [find_gpu]

with Display = WebGpu {}

var screen: HTMLCanvasElement? = none

// A browser may take its GPU away, as after a long sleep, and then have none for a while.
task find_gpu {
  loop {
    stage.set_has_gpu(await Display.find_gpu() is :found)
    if stage.has_gpu == true and await Display.wait_for_loss() is :lost { stage.set_has_gpu(none) }

    await sleep(2s)
  }
}

task play {
  run while stage.has_gpu == true and @screen is some(canvas)

  _ = await Display.play(canvas)
}

view Page() {
  <main class="dark" on.keydown={keys.press(event)}>
    <canvas
      role="img"
      aria-label="Bamboo tubes on a stone wall fill from a spring, tip, and empty toward a pool."
      class.can-grab={session.is_over_piece}
      on.mount={@screen = element}
      on.pointerdown={if stage.has_gpu == true { session.press(event) }}
      on.pointermove={session.move(event)}
      on.pointerup={session.release(event)}
      on.pointercancel={session.release(event)}
      // Otherwise a tap goes on to click whichever button has just appeared under the finger.
      on.touchend={event.prevent_default()}
    ></canvas>
    <div id="clearing"></div>
    if stage.has_gpu == true { <Controls/> }
    if stage.has_gpu == false {
      <p class="notice">"This garden needs a browser that has WebGPU."</p>
    }
    <ConfirmDialog/>
    <ToastList/>
    <Tooltips/>
  </main>
}
