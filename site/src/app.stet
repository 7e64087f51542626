import ./controls
import ./session
import ./stage { Stage }

view Page() {
  <main class="dark" on.keydown={controls.key_down(event)} on.keyup={controls.key_up(event)}>
    <Stage/>
    <nav>
      <button on.click={session.ask(:switch_view)}>
        if session.latest.is_pulled_back { "Drift in" } else { "Pull back" }
      </button>
    </nav>
  </main>
}
