// The keyboard's way to arrange the garden, and the help that lists it.
import widgets/dialog { Dialog }
import widgets/shortcuts { Command }
import ./session
import ./stage

type Move = next | leaf | left | right | up | down | flip | take_down | put_back | let_go | koi

const commands: List<Command<Move>> = [
  Command { id: :next, label: "Select the next piece", keys: "n" },
  Command { id: :leaf, label: "Hold up a leaf", keys: "l" },
  Command { id: :left, label: "Move it left", keys: "left" },
  Command { id: :right, label: "Move it right", keys: "right" },
  Command { id: :up, label: "Move it up", keys: "up" },
  Command { id: :down, label: "Move it down", keys: "down" },
  Command { id: :flip, label: "Turn it around", keys: "f" },
  Command { id: :take_down, label: "Take it down", keys: "backspace" },
  Command { id: :put_back, label: "Put back the last piece taken down", keys: "p" },
  Command { id: :let_go, label: "Let it go", keys: "escape" },
  Command { id: :koi, label: "Call the koi", keys: "k" },
]

var listener = shortcuts.Listener()

pub fn press(event: KeyEvent) {
  // A dialog keeps its keys to itself only while something in it has the focus.
  if not Window.find("dialog", "class").is_empty() { return }

  move = @listener.press(event, commands) else return
  match move {
    :next => session.select_next()
    :leaf => session.hold_leaf()
    :left => session.nudge(-1, 0)
    :right => session.nudge(1, 0)
    :up => session.nudge(0, -1)
    :down => session.nudge(0, 1)
    :flip => session.flip()
    :take_down => session.take_down()
    :put_back => session.put_back()
    :let_go => stage.deselect()
    :koi => session.call_koi()
  }
}

pub view Help(on.close) {
  <Dialog aria-label="About the garden" on.close={on.close()}>
    <div class="stack">
      // Otherwise the focus would start at the button, and scroll the help to its end.
      <h2 tabindex="-1" autofocus>"Tipping Bamboo Water Garden"</h2>
      <p>
        "Each drop in a tube weighs on it by its distance from the pivot. When their leverage "
        "beats the red rings on its tail, the tube tips. Stone that's often splashed grows moss, "
        "and in time ferns and flowers. The koi come to a touch on the pool."
      </p>
      <shortcuts.Sheet commands={commands}/>
      <button on.click={on.close()}>"Back to the garden"</button>
    </div>
  </Dialog>
}
