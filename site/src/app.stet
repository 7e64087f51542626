// The words and buttons that lie over the canvas.
import icons { Icon }
import widgets/dialog
import widgets/toasts
import widgets/tooltips
import ./cellar { Cellar }
import ./controls
import ./echoes
import ./keeper
import ./keeping/hold { Hold }
import ./keeping/store
import ./session
import ./stage { Stage }
import ./toolbar { Help, Toolbar }

// The page only moves to another wheel once the wander is safe, or the person has agreed to lose
// it.
claim before session.change_wheel(_) {
  keeper.save_now returned true or dialog.confirm returned true
}

// A save is only removed once the person has agreed to that. Otherwise it's only replaced, by a tab
// that has seen it, and has been allowed to write.
claim before store.remove(_) { dialog.confirm returned true }
claim before store.write(_, _) { Hold.try_for_place returned true }

// Nothing else writes or removes one. `hold_lock` has a claim of its own for that.
claim never uses Storage.set except [store.remove, store.write, store.hold_lock]

view Page() {
  <main
    class="dark"
    on.keydown={if not toolbar.take_shortcut(event) { controls.key_down(event) }}
    on.keyup={controls.key_up(event)}
    on.pointerdown={echoes.note_press(event)}
    on.pointerup={echoes.note_lift(event)}
  >
    <Stage key={session.opening}/>
    if session.latest.hint == :welcome and not keeper.standing.has_stopped {
      <Welcome/>
    } else {
      <Heading/>
      <Toolbar/>
    }
    if keeper.standing.has_stopped {
      <Stopped/>
    } else {
      if keeper.standing != :kept {
        <p class="notice plaque" role="alert">
          "This wander isn't being kept. {keeper.standing.reason}"
        </p>
      }
      <p
        class="hint"
        class.silent={session.latest.hint.words.is_empty()}
        class.aside={session.latest.hint == :pulled_back}
        role="status"
      >
        {session.latest.hint.words}
      </p>
    }
    <Help/>
    if cellar.is_open { <Cellar/> }
    <dialog.ConfirmDialog/>
    <toasts.ToastList/>
    <tooltips.Tooltips/>
  </main>
}

view Welcome() {
  <section class="welcome">
    <h1>"A Window of " <em>"Blue Cheese"</em></h1>
    <p>
      "You are a breath of air inside a wheel of cheese. Wherever you drift, the blue wakes, and your wander ripens into the veins of a rose window."
    </p>
    <button class="primary" autofocus on.click={session.ask(:switch_view)}>
      <Icon name={icons.wind}/>"Drift in"
    </button>
    <button class="ghost" on.click={cellar.open()}><Icon name={icons.barrel}/>"Cellar"</button>
  </section>
}

view Heading() {
  <header class="plaque">
    <h1>"A Window of Blue Cheese"</h1>
    <p>
      "Wheel {session.wheel_number}"
      if session.latest.hint != :fetching {
        " · {session.latest.open_count} of {session.latest.chamber_count} chambers open"
      }
    </p>
  </header>
}

view Stopped() {
  <section class="stopped plaque" role="alert">
    <h2>"This wander has stopped"</h2>
    <p>{keeper.standing.reason}</p>
    <button class="primary" autofocus on.click={session.go_to(session.wheel_number)}>
      if keeper.standing == :thrown_away { "Start it afresh" } else { "Take it back" }
    </button>
  </section>
}
