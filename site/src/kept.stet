// The week so far, as the browser keeps it.
import json { Json }
import ./evening { Evening }
import ./notebook { Notebook }

// The stamp is new at each save, so other pages notice even one that changes nothing else. It's
// stored in the form that earlier builds read.
pub data Kept { stamp: List<Int>, evening: Evening, notebook: Notebook }

Kept is Json {
  is_saved = true
  stamp as "lineage"
}

pub fn Kept.text(self) -> Text { json.encode(self) }

// Returns none if the text can't be read, or if its evening breaks the game's rules.
pub fn Kept.from_text(text: Str) -> Kept? {
  kept = try json.try_decode<Kept>(text)
  if kept.evening.is_sound() and kept.notebook.is_true_to(kept.evening) { kept } else { none }
}
