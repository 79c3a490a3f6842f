// Keeps the week in the browser. There's room for one, however many pages are open, so a page may
// only replace the copy that it last read or wrote.
import ./evening { Evening }
import ./kept { Kept }
import ./notebook { Notebook }

const storage_key = "evening"

pub type Found = nothing | spoiled | resumable(Kept)

// The copy that this page last read or wrote.
var known = Storage.get(:local, storage_key)

pub fn found() -> Found {
  text = @known else return :nothing
  :resumable(Kept.from_text(text) else return :spoiled)
}

// The kept week, if another page has kept it since this one last looked. This page has to take that
// up in place of its own.
pub fn newer() -> Kept? {
  text = Storage.get(:local, storage_key)
  if text == @known { return none }
  @known = text
  if found() is :resumable(kept) { kept } else { none }
}

// Keeps this evening, unless there's a newer one, which it returns.
pub fn keep(evening: Evening, notebook: Notebook) -> Kept? {
  if newer() is some(kept) { return kept }
  @known = Kept { stamp: [Random.below(1_000_000_000)], evening, notebook }.text()

  // An older copy would give peanuts back, so it mustn't outlast a save that fails.
  if not Storage.set(:local, storage_key, @known) {
    @known = none
    _ = Storage.set(:local, storage_key, none)
  }

  none
}
