// What the page says about the game.
import ./game { Game }

pub table Hint | words: Str {
  welcome      | ""
  fetching     | "Bringing your wander up from the cellar…"
  quiet        | ""
  drift        | "Point, and you'll drift that way along the cracks."
  seek         | "Follow a crack to a glint of gold."
  linger       | "Linger in this hollow, and it will bloom."
  pierce       | "A dead end. Click or tap to call the needle."
  short_cut    | "The chamber beyond is open already. Pierce here for a short cut."
  needle       | "Here comes the cheesemaker's needle…"
  missed       | "The needle only comes to a dead end."
  all_open     | "Every chamber is open. Pull back to see your window."
  pulled_back  | "Click or tap a place in the window to go there."
}

pub data Status {
  is_pulled_back: Bool = true,
  open_count: Int = 0,
  chamber_count: Int = 0,
  hint: Hint = :welcome,
}

pub fn status_of(game: Game) -> Status {
  Status {
    is_pulled_back: game.camera.is_pulled_back(),
    open_count: game.cheese.wander.open_chambers.size,
    chamber_count: game.wheel.chambers.size,
    hint: hint_for(game),
  }
}

fn hint_for(game: Game) -> Hint {
  wander = game.cheese.wander
  if not game.has_begun { return :welcome }
  if game.camera.is_pulled_back() { return :pulled_back }
  if game.errand is not :drifting { return :needle }
  if game.trip is :under_way(_) { return :quiet }

  dead_end = game.dead_end_at_hand()
  if dead_end is some(end) and wander.is_sealed_beyond(end) { return :pierce }
  if wander.open_chambers.size == game.wheel.chambers.size { return :all_open }

  // This waits until the breath is still, or it would flicker as the breath went by.
  if dead_end is not none and game.breath.next is none { return :short_cut }
  if game.cues.missed_at is some(time) and game.seconds < time + 3.0 { return :missed }
  if wander.visited.size < 12 { return :drift }
  if wander.spot().is_in_hollow and not game.needles.is_empty() { return :linger }
  if game.needles.is_empty() { :seek } else { :quiet }
}
