// The week so far, as the browser keeps it.
import json { Json }
import ./evening { Evening }
import ./notebook { Notebook }

// The visits to the page that an evening has passed through. The first is the one that last tossed
// in it, started it or went indoors, and each of the others resumed it from the one before.
pub type Lineage = List<Int>

pub data Kept { lineage: Lineage, evening: Evening, notebook: Notebook }
Kept is Json { is_saved = true }

pub fn Kept.text(self) -> Text { json.encode(self) }

// Returns none if the text can't be read, or if its evening breaks the game's rules.
pub fn Kept.from_text(text: Str) -> Kept? {
  kept = try json.try_decode<Kept>(text)
  if kept.evening.is_sound() and kept.notebook.is_true_to(kept.evening) { kept } else { none }
}

// Whether the text was kept by that visit, or by one that has only resumed its evening.
pub fn descends_from(text: Str, lineage: [Int]) -> Bool {
  // This is asked at every save, so it reads no further than the lineage, which is written first.
  rest = text.strip_prefix(`{"lineage":`) else return false
  found = json.try_decode<Lineage>("{rest.cut(']').0}]") else return false
  found.size >= lineage.size and found[..lineage.size] == lineage
}
