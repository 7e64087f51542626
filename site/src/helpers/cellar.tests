// Filling the cellar, and using it on the page.
import test_tabs { BrowserTab, wait }
import ../keeping/save { Save }
import ./saves { stepless_save }

pub const no_place =
  "This wander isn't being kept. The cellar is full, so throw one away to make room."

pub fn open_cellar(tab: BrowserTab) {
  tab.press("c")
  wait(500ms)
}

pub fn throw_away(tab: BrowserTab, wheel: Int, answer: Str = "Throw it away") {
  tab.click("Throw away wheel {wheel}")
  tab.click(answer)
  wait(500ms)
}

// Wheels 101 to 124, of which the last is the latest, and every fifth is finished.
pub fn fill_cellar(tab: BrowserTab) {
  for wheel in 101..=124 {
    save = Save { ..stepless_save(wheel), open_count: if wheel % 5 == 0 { 37 } else { 2 } }
    tab.store(:unsent, "cellar/{wheel}", save.text())
  }
}
