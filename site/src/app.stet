// The page: it runs the garden for as long as there's a GPU to draw it.
import browser
import widgets/dialog { ConfirmDialog }
import widgets/toasts { ToastList }
import widgets/tooltips { Tooltips }
import ./archive { Archive }
import ./controls { Controls }
import ./display { Display, WebGpu }
import ./keys
import ./rules/garden { Garden }
import ./rules/tube { Tube }
import ./session
import ./shelf { Shelf }
import ./stage
import ./visitor { Visitor }
import ./world { World }

// No handler can swing a tube, except by letting a step pass.
claim never uses Tube.swing except [Garden.step]

// A world is made only from a garden on the shelf, as the page opens or by `stage.show`, which puts
// the last one back first. Only that garden's saves bring in moss that didn't grow here.
claim never uses World.new except [Shelf.world_of]
claim never uses Shelf.world_of except [stage.last_visit, stage.show]
claim never uses World.take_moss except [stage.catch_up]

// The water starts over only with a new world, or with another tab's pieces.
claim never uses Garden.new except [World.new, stage.catch_up]

// A garden is removed only once a person has agreed, here or in the tab that left its mark.
claim before Shelf.remove(_, _) { dialog.confirm returned true }
claim never uses Shelf.take_removal except [Shelf.remove, Archive.read]

// The page never starts its shelf over, and writes to the browser only to save it.
claim never uses Shelf.new except [stage.first_reading]
claim never uses Storage.set except [stage.save]

// A piece that was taken down isn't forgotten by accident.
claim never uses Visitor.forget except [stage.forget_on_leaving]
claim never uses Visitor.follow except [stage.catch_up]

// Only a save can say that its taking down has been saved.
claim never uses Visitor.note_saved except [stage.save]

// No handler can make out that the garden is being drawn.
claim never uses stage.set_has_gpu except [find_gpu]

with Display = WebGpu {}

var screen: HTMLCanvasElement? = none

// A browser may take its GPU away, as after a long sleep, and then have none for a while.
task find_gpu {
  loop {
    stage.set_has_gpu(await Display.find_gpu() is :found)
    if stage.has_gpu == true and await Display.wait_for_loss() is :lost { stage.set_has_gpu(none) }

    await sleep(2s)
  }
}

task play {
  run while stage.has_gpu == true and @screen is some(canvas)

  _ = await Display.play(canvas)
}

view Page() {
  <main class="dark" on.keydown={keys.press(event)}>
    <canvas
      role="img"
      aria-label="Bamboo tubes on a stone wall fill from a spring, tip, and empty toward a pool."
      class.can-grab={session.is_over_piece}
      on.mount={@screen = element}
      on.pointerdown={if stage.has_gpu == true { session.press(event) }}
      on.pointermove={session.move(event)}
      on.pointerup={session.release(event)}
      on.pointercancel={session.release(event)}
      // Otherwise a tap goes on to click whichever button has just appeared under the finger.
      on.touchend={event.prevent_default()}
    ></canvas>
    <div id="clearing"></div>
    if stage.has_gpu == true { <Controls/> }
    if stage.has_gpu == false {
      <p class="notice">"This garden needs a browser that has WebGPU."</p>
    }
    <ConfirmDialog/>
    <ToastList/>
    <Tooltips/>
  </main>
}
