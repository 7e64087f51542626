// One tab's hold on one wheel's save, and when it may write there.
import ../wheel/wheel { WheelNumber }
import ./shelf { most_wanders }

// While there are places for this many, a first save doesn't wait for its turn.
const most_tabs_at_once = 8

// A tab is `behind` if a save arrived just after it had opened the wheel, from the tab that had it
// before or from the browser's repairs after a crash. It then opens the wheel again by itself.
pub table Standing | has_stopped: Bool | reason: Str {
  kept             | false             | ""
  no_place         | false             | "The cellar is full, so throw one away to make room."
  refused          | false             | "The browser has refused to save it."
  spoiled          | false             | "The wheel has a spoiled save, so throw that away in the cellar."
  behind           | true              | "There's a newer save of it."
  taken            | true              | "This wheel has been opened in another tab."
  thrown_away      | true              | "It has been thrown away in another tab."
}

// Why a tab may take a place ahead of others that are waiting for one. The tab that freed the place
// needs no turn, since the others hold back long enough for it to go first.
pub type Precedence = ordinary | has_turn | freed_the_place

pub type Hold {
  pub readonly wheel: WheelNumber,
  // The save as this tab last read or wrote it.
  pub readonly seen: Text?,
  pub readonly standing: Standing = :kept,
  has_tried_to_save: Bool = false,
}
  // A tab that has stopped stays stopped, until it opens the wheel again with another hold.
  claim every method {
    @wheel == old @wheel and (@standing.has_stopped or not old @standing.has_stopped)
  }

pub fn Hold.new(wheel: WheelNumber, take stored: Text?) -> Hold { Hold { wheel, seen: stored } }

pub fn Hold.spoil(edit self) {
  claim @standing == :spoiled or @standing.has_stopped

  if not @standing.has_stopped { @standing = :spoiled }
}

pub fn Hold.hand_over(edit self) {
  claim @standing.has_stopped

  @standing = :taken
}

// Takes in what's in storage now.
pub fn Hold.compare(edit self, stored: Text?) {
  // It never comes to have seen a save that another tab wrote, so it can't replace one.
  claim @seen == old @seen or (@seen is none and stored is none and old @standing == :spoiled)
  claim @seen == stored or @standing.has_stopped
  claim if stored == old @seen { identical(self, old self) }

  if @standing.has_stopped or stored == @seen { return }
  if stored is not none {
    @standing = if @has_tried_to_save { :taken } else { :behind }
  } else if @standing == :spoiled {
    (@seen, @standing) = (none, :kept)
  } else {
    @standing = :thrown_away
  }
}

// Whether there's a place for it that other tabs may be about to take as well.
pub fn Hold.needs_turn(self, save_count: Int) -> Bool {
  @seen is none
    and save_count < most_wanders
    and (@standing == :no_place or save_count + most_tabs_at_once > most_wanders)
}

// Whether to write now, when the cellar has this many saves, spoiled or not. Every tab that has
// been turned away sees a freed place at once, so it may only take one if it has precedence.
pub fn Hold.try_for_place(edit self, save_count: Int, precedence: Precedence = :ordinary) -> Bool {
  spec is_free = not old @standing.has_stopped and old @standing != :spoiled
  spec may_enter = save_count < 24 and (precedence != :ordinary or old @standing != :no_place)
  claim result == (is_free and (@seen is not none or may_enter))
  claim @seen == old @seen and (result or @standing != :kept)

  @has_tried_to_save = true
  if @standing.has_stopped or @standing == :spoiled { return false }
  if @seen is not none { return true }
  if save_count < most_wanders and (precedence != :ordinary or @standing != :no_place) {
    return true
  }

  @standing = :no_place
  false
}

pub fn Hold.note_write(edit self, take text: Text, succeeded: Bool) {
  require not @standing.has_stopped

  if succeeded { @seen = text }
  @standing = if succeeded { :kept } else { :refused }
}
