import ./session
import ./stage { Stage }

view Page() {
  <main class="dark">
    <Stage/>
    <nav>
      <button on.click={session.ask(:switch_view)}>
        if session.latest.is_pulled_back { "Drift in" } else { "Pull back" }
      </button>
    </nav>
  </main>
}
