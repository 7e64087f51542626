// The saves in the browser's storage. Each has a key of its own, so that none can harm another.
//
// A text is written at once, so it can be saved as the page goes, which a file can't. Only the
// `:unsent` area outlasts a browser that's killed.
import browser
import ../wheel/wheel { WheelNumber }
import ./hold { Hold }
import ./save { Save }
import ./shelf { Niche, latest_first }

pub const prefix = "cellar/"

// A tab only sees another's write a little later. This is ample, even for one that's busy painting.
const time_to_hear = 500ms

fn key_of(wheel: WheelNumber) -> Text { "{prefix}{wheel}" }

pub fn read(wheel: WheelNumber) -> Text? { Storage.get(:unsent, key_of(wheel)) }

pub fn wheels() -> List<WheelNumber> {
  Storage.keys(:unsent).filter_map(key => {
    wheel = try WheelNumber.of(try (try key.strip_prefix(prefix)).to_int())
    if key == key_of(wheel) { wheel } else { none }
  })
}

pub fn niches() -> List<Niche> {
  latest_first(wheels().filter_map(wheel => Niche { wheel, save: Save.read(try read(wheel)) }))
}

// This only replaces the save that the hold has seen, and returns whether it did.
pub fn write(hold: Hold, text: Str) -> Bool {
  claim before Storage.set_if_unchanged(_, key, expected, _) {
    key == key_of(hold.wheel) and expected == hold.seen
  }

  claim never uses Storage.set except [Storage.set_if_unchanged]

  Storage.set_if_unchanged(:unsent, key_of(hold.wheel), hold.seen, text)
}

pub fn remove(wheel: WheelNumber) -> Bool { Storage.set(:unsent, key_of(wheel), none) }

// This returns in one tab at a time, once that has had time to see what the one before it wrote,
// and whether the tab that freed a place has filled it.
pub fn wait_for_turn() {
  if not window.is_secure_context { return await wait_without_lock() }
  await hold_lock(time_to_hear) catch _ { await wait_without_lock() }
}

// A lock counts as storage, though it stores nothing. So app.stet's claim has to let this function
// off, and the claim here keeps it from the two calls that change a save.
fn hold_lock(time: Duration) {
  claim Storage.set never called and Storage.set_if_unchanged never called

  _ = await navigator.locks.request(prefix, _ => await sleep(time))
}

// Where the browser gives no lock, tabs can only keep apart by chance.
fn wait_without_lock() { await sleep(time_to_hear + 1ms * Random.below(2000)) }
