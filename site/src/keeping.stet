// Which page has the week. The browser has room for one, however many pages are open.
//
// - The evening runs in the page that last kept it, and stands still in any other.
// - A page keeps it on being opened in view, turned to or pressed in, and then as it's played.
// - A page only replaces the copy that it last read or wrote, or one that can't be resumed. If it
//   finds any other, it takes that up in place of its own.
import widgets/toasts
import ./kept { Kept }
import ./questions
import ./session

const storage_key = "evening"

// How often the evening is kept while nothing is happening to a peanut.
const seconds_between_saves = 3.0

// The copy that this page last read or wrote.
var known = Storage.get(:local, storage_key)
var unsaved_seconds = 0.0

// The week that was kept when this page opened, if it could be resumed. The session starts from
// this, so app.stet has to reach session.stet before this file, or `stet check` objects.
pub var resumed = known_week()

// Whether it's another page that runs the evening.
pub var is_elsewhere = false

fn known_week() -> Kept? { Kept.from_text(try @known) }

task begin {
  was_spoiled = @known is not none and @resumed is none
  if Window.is_visible() { keep() } else { @is_elsewhere = true }
  if was_spoiled {
    toasts.show("The last evening couldn’t be resumed, so this is a new week.", duration: 10s)
  }
}

// The evening comes to whichever page the player has turned to.
task watch_for_return {
  loop {
    await Window.wait_for(["visibilitychange", "pageshow", "focus", "pointerdown", "keydown"])
    if not Window.is_visible() { continue }
    catch_up()
    if @is_elsewhere { keep() }
  }
}

// A page that's in view follows along, and a hidden one can wait until it's returned to.
task watch_other_pages {
  loop {
    await Window.wait_for(["storage"])
    if Window.is_visible() { catch_up() }
  }
}

// Takes up the kept week, if another page has kept it since this one last looked.
fn catch_up() {
  text = Storage.get(:local, storage_key)
  if text == @known { return }
  @known = text
  kept = known_week() else return
  @is_elsewhere = true
  session.take_up(kept)

  // A question was about the evening that this page had until now.
  questions.withdraw()
}

// Keeps this page's week, and so brings the evening here. But if another page has got there first,
// the evening stays there, and whatever was just done to this one's is dropped.
pub fn keep() {
  @is_elsewhere = false
  @unsaved_seconds = 0.0
  catch_up()
  if not @is_elsewhere { write() }
}

// For a frame in which nothing happened that a reload mustn't undo.
pub fn keep_if_due(elapsed: F64) {
  @unsaved_seconds += elapsed
  if @unsaved_seconds >= seconds_between_saves { keep() }
}

fn write() {
  stamp = Random.below(1_000_000_000)
  @known = Kept { stamp: [stamp], evening: session.evening, notebook: session.notebook }.text()

  // An older copy would give peanuts back, so it mustn't outlast a save that fails.
  if not Storage.set(:local, storage_key, @known) {
    @known = none
    _ = Storage.set(:local, storage_key, none)
  }
}
