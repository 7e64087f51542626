// One tab's hold on one wheel's save, and when it may write there.
import ../wheel/wheel { WheelNumber }
import ./shelf { most_wanders }

pub table Standing | words: Str {
  kept             | ""
  no_place         | "This wander isn't being kept. The cellar is full, so throw one away to make room."
  refused          | "This wander isn't being kept. The browser has refused to save it."
  spoiled          | "This wander isn't being kept. The wheel has a spoiled save, so throw that away in the cellar."
}

pub type Hold {
  pub readonly wheel: WheelNumber,
  // The save as this tab last read or wrote it.
  pub readonly seen: Text?,
  pub readonly standing: Standing = :kept,
}

pub fn Hold.new(wheel: WheelNumber, take stored: Text?) -> Hold { Hold { wheel, seen: stored } }

pub fn Hold.spoil(edit self) { @standing = :spoiled }

// Takes in what's in storage now.
pub fn Hold.compare(edit self, stored: Text?) {
  if @standing == :spoiled and stored is none { (@seen, @standing) = (none, :kept) }
}

// Whether to write now, when the cellar has this many saves, spoiled or not.
pub fn Hold.try_for_place(edit self, save_count: Int) -> Bool {
  claim result == (old @standing != :spoiled and (@seen is not none or save_count < most_wanders))
  claim @seen == old @seen and @wheel == old @wheel

  if @standing == :spoiled { return false }
  if @seen is not none or save_count < most_wanders { return true }
  @standing = :no_place
  false
}

pub fn Hold.note_write(edit self, take text: Text, was_taken: Bool) {
  if was_taken { @seen = text }
  @standing = if was_taken { :kept } else { :refused }
}
