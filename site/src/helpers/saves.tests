// Saves that a test can put in the cellar, without having to wander first.
import ../keeping/save { Save, Stamp }
import ../trials/long_walk { marks_of_an_hour }
import ../wheel/wheel { Wheel }

// These are as rules/diary.stet gives them.
const piercing_mark = 208
const one_tick_mark = 209

pub fn save_at(saved_at: Stamp) -> Save {
  Save {
    marks: [76, 77, 208],
    awaits_needle: false,
    open_count: 2,
    chamber_count: 37,
    picture: "",
    saved_at,
  }
}

// The breath has only rested, so every wheel allows this one.
pub fn stepless_save(saved_at: Stamp = 5) -> Save {
  Save { ..save_at(saved_at), marks: [one_tick_mark] }
}

// An hour's wander in wheel 7 that has opened every chamber.
pub fn finished_save() -> Save {
  Save { ..save_at(1), marks: marks_of_an_hour(Wheel(7).maze, 37, 60) }
}

pub fn without_piercings(save: Save) -> Save {
  Save { ..save, marks: save.marks.filter(mark => mark != piercing_mark) }
}
