// The buttons, their keys, and the help.
import browser
import icons { Icon }
import widgets/dialog
import widgets/shortcuts { Command }
import ./cellar
import ./controls
import ./echoes
import ./session

type Choice = pierce | switch_view | closer | further | save_picture | cellar | new_wheel | help

live commands: List<Command<Choice>> = [
  Command { id: :pierce, label: "Pierce a dead end", keys: "p" },
  Command { id: :switch_view, label: "Pull back, or drift in", keys: "z" },
  Command { id: :closer, label: "Go a little closer", keys: "plus" },
  Command { id: :further, label: "Pull back a little", keys: "-" },
  Command { id: :save_picture, label: "Keep a picture", keys: "k" },
  Command { id: :cellar, label: "Go to the cellar", keys: "c" },
  Command { id: :new_wheel, label: "Start a new wheel", keys: "n" },
  Command { id: :help, label: "Show this help", keys: "?" },
]

const zoom_step = 1.35

var listener = shortcuts.Listener()
var shows_help = false

// Returns whether the key was a shortcut. Some layouts put one in a place that would drift.
pub fn take_shortcut(event: KeyEvent) -> Bool {
  // On most keyboards + needs Shift, which would make it another shortcut.
  pressed = KeyEvent { ..event, shift: event.shift and event.key != "+" }
  choice = @listener.press(pressed, @commands) else return false
  if not event.repeat { choose(choice) }
  true
}

fn choose(choice: Choice) {
  // The canvas takes the focus, so that Space calls the needle and doesn't press a button again.
  // `Window.focus` would wait for the next draw, by when a dialog may be in the way.
  if session.latest.hint != :welcome { document.element("canvas#stage").focus() }
  match choice {
    :pierce => session.ask(:pierce)
    :switch_view => session.ask(:switch_view)
    :closer => controls.zoom(zoom_step)
    :further => controls.zoom(1.0 / zoom_step)
    :save_picture => session.ask_for_picture()
    :cellar => cellar.open()
    :new_wheel => session.go_to(session.new_wheel())
    :help => @shows_help = true
  }
}

pub view Toolbar() {
  <div class="toolbar plaque">
    <button
      class="primary"
      data-tip="Or scroll, or pinch"
      data-tip-keys="Z"
      on.click={
        echoes.note_change_of_view(event)
        choose(:switch_view)
      }
    >
      if session.latest.is_pulled_back {
        <Icon name={icons.wind}/>
        "Drift in"
      } else {
        <Icon name={icons.zoom_out}/>
        "Pull back"
      }
    </button>
    <button
      class="ghost"
      aria-label="Cellar"
      data-tip="Your kept wanders"
      data-tip-keys="C"
      on.click={choose(:cellar)}
    >
      <Icon name={icons.barrel}/><span class="wide-only">"Cellar"</span>
    </button>
    <Tool choice={:save_picture} label="Keep a picture"><Icon name={icons.camera}/></Tool>
    <Tool choice={:new_wheel} label="New wheel"><Icon name={icons.rotate_ccw}/></Tool>
    <Tool choice={:help} label="Help"><Icon name={icons.info}/></Tool>
  </div>
}

view Tool(choice: Choice, label: Str, children: view()) {
  <button class="ghost icon" aria-label={label} data-tip={label} on.click={choose(choice)}>
    children()
  </button>
}

pub view Help() {
  if @shows_help {
    <dialog.Dialog aria-label="How to wander" on.close={@shows_help = false}>
      <h2>"How to wander"</h2>
      <p>
        "You drift toward the pointer or your finger, or by the arrow keys. Blue wakes behind you as sea green, and deepens to cobalt in about a minute. It may creep across a crack, but never through a wall. Linger in a hollow to make it bloom."
      </p>
      <p>
        "Dim chambers are sealed. Drift to a glint of gold at a dead end, and click, tap or press Space. The needle opens that one wall, and its light pales the blue for a moment. If it doesn't come, the nearest glint flares."
      </p>
      <p>
        "Pull back, and click or tap a place in the window to go there. You rush along the cracks, as near to it as you can get, and wait until you steer again. Press the rind or the cave to drift in where you were."
      </p>
      <p>
        "Your wander is kept in the cellar, on this device, and doesn't ripen while it's there. The cellar holds 24, one for each wheel, until you throw them away."
      </p>
      <shortcuts.Sheet commands={@commands}/>
      <footer><button on.click={@shows_help = false}>"Close"</button></footer>
    </dialog.Dialog>
  }
}
