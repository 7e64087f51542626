// Keeps the wander that's on the stage.
import browser
import storage
import ./keeping/draft { draft_of }
import ./keeping/hold { Hold }
import ./keeping/save { Save, Stamp }
import ./keeping/shelf { stamp_after }
import ./keeping/store
import ./play/game { Game }
import ./wheel/wheel { WheelNumber }

var hold: Hold? = none
pub live standing = @hold?.standing else :kept

// The wander as of the last frame, once there's anything to keep. A page that's going gets no more
// frames, so this has to be at hand. Its picture is the one from the last regular save.
var draft: Save? = none
var picture = ""

var last_saved: Save? = none
pub var write_count = 0
var least_stamp: Stamp = 0

// Tabs tell each other here which wheel they've opened, which works even while storage is full.
var other_tabs = BroadcastChannel("cellar")

// Takes up a wheel, and returns its save if it has one that can be read.
pub fn take_up(wheel: WheelNumber) -> Save? {
  @other_tabs.post_message("{wheel}")
  @least_stamp = stamp_after(store.niches())
  stored = store.read(wheel)
  @hold = Hold(wheel, stored)
  found = Save.read(try stored)
  if found is none { spoil() }
  found
}

pub fn let_go() { (@hold, @draft, @last_saved) = (none, none, none) }

pub fn spoil() {
  if edit @hold is some(held) { held.spoil() }
}

pub fn note_picture(take address: Text) { @picture = address }

pub fn note(game: Game) { @draft = draft_of(game) }

// A diary stops growing once a resting breath's blue is all ripe, and so the saving stops too.
pub fn has_news() -> Bool { @draft != @last_saved and not @standing.has_stopped }

fn look_at_store() {
  if edit @hold is some(held) { held.compare(store.read(held.wheel)) }
}

// Saves at once, and returns false if leaving now would lose something.
pub fn save(has_turn: Bool = false) -> ignorable Bool {
  look_at_store()
  if not has_news() { return true }
  wander = @draft else return true
  var held = @hold else return true
  if held.try_for_place(store.wheels().size, has_turn: has_turn) {
    saved_at = max(Stamp.of(Clock.now().ms()) else 0, @least_stamp)
    text = Save { ..wander, picture: @picture, saved_at }.text()
    held.note_write(text, store.write(held, text))
  }

  @hold = held
  if held.standing != :kept { return false }
  @last_saved = wander
  @write_count += 1
  true
}

// This is for the saves that can wait, which several tabs may come to at the same moment.
pub fn save_in_turn() {
  look_at_store()
  if has_news() and @hold is some(held) and held.needs_turn(store.wheels().size) {
    take_turn()
  } else {
    save()
  }
}

action take_turn() {
  queue if running

  await store.wait_for_turn()
  save(has_turn: true)
}

// Another tab may have made room. This one may be hidden, with no frames in which to try again.
live outside_changes = storage.watch(
  store.prefix,
  on.outside_change: if @standing == :kept { look_at_store() } else { save_in_turn() },
)

task hear_other_tabs {
  @other_tabs.on_message(event => {
    if edit @hold is some(held) and event.data?.as_text() == "{held.wheel}" { held.hand_over() }
  })

  await until false
}

// A phone may drop a hidden tab with no more warning than that it was hidden.
task save_on_leaving {
  window.on_beforeunload(event => if not save() { event.prevent_default() })
  window.on_pagehide(_ => save())
  document.on_visibilitychange(_ => save())
  await until false
}
