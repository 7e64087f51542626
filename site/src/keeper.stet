// Keeps the wander that's on the stage. When to save is all decided here, and the rest of the page
// only says what's happening:
//
//   note_frame             A frame has been painted. This saves every three seconds.
//   note_call_for_needle   The next frame saves, however soon it is.
//   save_with_new_picture  The cellar or another wheel is about to show. The next frame saves.
//   save_before_leaving    There may be no next frame. This saves now, with the last picture.
//   take_freed_place       A wander has been thrown away in this tab. This saves now too.
import browser
import storage
import ./keeping/draft { draft_of }
import ./keeping/hold { Hold, Precedence }
import ./keeping/save { Save, Stamp }
import ./keeping/shelf { stamp_after }
import ./keeping/store
import ./play/game { Game }
import ./wheel/wheel { WheelNumber }

const ms_between_saves = 3000.0

var hold: Hold? = none
pub live standing = @hold?.standing else :kept

// The wander as of the last frame, once there's anything to keep. A page that's going gets no more
// frames, so this has to be at hand. Its picture is the one from the last regular save.
var draft: Save? = none
var picture = ""

// This is on the frames' clock. A save that's due waits until there's news, but a wish for a new
// picture lasts only one frame.
var due_at = 0.0
var wants_new_picture = false

var last_saved: Save? = none
pub var write_count = 0
var least_stamp: Stamp = 0

// Tabs tell each other here which wheel they've opened, which works even while storage is full.
var other_tabs = BroadcastChannel("cellar")

// Takes up a wheel, and returns its save if it has one that can be read.
pub fn take_up(wheel: WheelNumber) -> Save? {
  @other_tabs.post_message("{wheel}")
  @least_stamp = stamp_after(store.niches())
  stored = store.read(wheel)
  @hold = Hold(wheel, stored)
  found = Save.read(try stored)
  if found is none { spoil() }
  found
}

pub fn let_go() { (@hold, @draft, @last_saved) = (none, none, none) }

pub fn spoil() {
  if edit @hold is some(held) { held.spoil() }
}

pub fn note_first_frame(now: F64, take first_picture: Text) {
  (@picture, @due_at) = (first_picture, now + ms_between_saves)
}

pub fn note_frame(game: Game, now: F64, paint_picture: fn() -> Text) {
  @draft = draft_of(game)
  if (replace(edit @wants_new_picture, false) or now >= @due_at) and has_news() {
    @picture = paint_picture()
    save_unhurried()
    @due_at = now + ms_between_saves
  }
}

// Another tab may be the next to open the wander, and should get the needle too.
pub fn note_call_for_needle() { @due_at = 0.0 }

// Only a frame can paint the picture, so this waits for one.
pub fn save_with_new_picture() {
  @wants_new_picture = true
  _ = await Window.next_frame()
}

// Returns false if leaving now would lose something.
pub fn save_before_leaving() -> ignorable Bool { save_now(:ordinary) }

pub fn take_freed_place() { save_now(:freed_the_place) }

// A diary stops growing once a resting breath's blue is all ripe, and so the saving stops too.
fn has_news() -> Bool { @draft != @last_saved and not @standing.has_stopped }

fn look_at_store() {
  if edit @hold is some(held) { held.compare(store.read(held.wheel)) }
}

// Every save ends up here. It returns false if there's news that it couldn't keep.
fn save_now(precedence: Precedence) -> ignorable Bool {
  look_at_store()
  if not has_news() { return true }
  wander = @draft else return true
  var held = @hold else return true
  if held.try_for_place(store.wheels().size, precedence: precedence) {
    saved_at = max(Stamp.of(Clock.now().ms()) else 0, @least_stamp)
    text = Save { ..wander, picture: @picture, saved_at }.text()
    held.note_write(text, store.write(held, text))
  }

  @hold = held
  if held.standing != :kept { return false }
  @last_saved = wander
  @write_count += 1
  true
}

// This is for the saves that can wait, which several tabs may come to at the same moment.
fn save_unhurried() {
  look_at_store()
  if has_news() and @hold is some(held) and held.needs_turn(store.wheels().size) {
    queue_for_place()
  } else {
    save_now(:ordinary)
  }
}

action queue_for_place() {
  queue if running

  await store.wait_for_turn()
  save_now(:has_turn)
}

// Another tab may have made room. This one may be hidden, with no frames in which to try again.
live outside_changes = storage.watch(
  store.prefix,
  on.outside_change: if @standing == :kept { look_at_store() } else { save_unhurried() },
)

task hear_other_tabs {
  @other_tabs.on_message(event => {
    if edit @hold is some(held) and event.data?.as_text() == "{held.wheel}" { held.hand_over() }
  })

  await until false
}

// A phone may drop a hidden tab with no more warning than that it was hidden.
task save_on_leaving {
  window.on_beforeunload(event => if not save_before_leaving() { event.prevent_default() })
  window.on_pagehide(_ => save_before_leaving())
  document.on_visibilitychange(_ => save_before_leaving())
  await until false
}
