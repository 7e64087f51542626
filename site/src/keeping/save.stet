// A wander as it's kept, and the text that it's kept as.
import crc
import json { Json }

// The counts and the picture are for the cellar to show. The cheese comes from the marks alone.
pub data Save {
  marks: List<u8>,
  // A needle has left the rind for the breath's dead end, or the breath is on its way to this one.
  awaits_needle: Bool,
  going_to_pierce: Size? = none,
  open_count: u8,
  chamber_count: u8,
  // A `data:` address.
  picture: Text,
  // Later saves have larger numbers. It's the time in milliseconds, unless the clock has gone back.
  saved_at: Stamp,
}

pub const last_stamp = 1_000_000_000_000_000

pub type Stamp = Int where 0 <= it <= last_stamp

// Damaged marks may well spell some other walk, so they're sealed with a checksum.
data Sealed { save: Save, checksum: u32 }

Sealed is Json { is_saved = true }

fn checksum_of(save: Save) -> u32 {
  crc.crc32(crc.crc32(0, save.marks), [save.open_count, save.chamber_count])
}

pub fn Save.text(self) -> Text {
  claim Save.read(result) == self

  json.encode(Sealed { save: self, checksum: checksum_of(self) })
}

pub fn Save.read(text: Str) -> Save? {
  Sealed { save, checksum } = try json.try_decode<Sealed>(text)
  if checksum == checksum_of(save) { save } else { none }
}

pub fn Save.is_finished(self) -> Bool { @open_count == @chamber_count }

pub fn Save.expects_needle(self) -> Bool { @awaits_needle or @going_to_pierce is not none }
