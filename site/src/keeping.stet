// Keeps the evening in the browser. There's room for one, however many tabs are open.
import ./evening { Evening }
import ./kept { Kept, Lineage }
import ./notebook { Notebook }

const storage_key = "evening"

pub type Found = nothing | spoiled | resumable(Kept)

var lineage: Lineage = []

pub fn look() -> Found {
  text = Storage.get(:local, storage_key) else return :nothing
  :resumable(Kept.from_text(text) else return :spoiled)
}

// Carries on keeping an evening that has just been resumed.
pub fn inherit(resumed: Kept) {
  @lineage = resumed.lineage + [new_mark()]
  write(resumed.evening, resumed.notebook)
}

// Keeps this evening in place of any other.
pub fn take_over(evening: Evening, notebook: Notebook) {
  @lineage = [new_mark()]
  write(evening, notebook)
}

// Brings the kept evening up to date, unless another tab's has taken its place.
pub fn update(evening: Evening, notebook: Notebook) {
  if Storage.get(:local, storage_key) is some(text) and not kept.descends_from(text, @lineage) {
    return
  }

  write(evening, notebook)
}

fn new_mark() -> Int { Random.below(1_000_000_000) }

fn write(evening: Evening, notebook: Notebook) {
  text = Kept { lineage: @lineage, evening, notebook }.text()

  // An older copy would give peanuts back, so it mustn't outlast a save that fails.
  if not Storage.set(:local, storage_key, text) { _ = Storage.set(:local, storage_key, none) }
}
