// The two things that the player is asked before they're done.
import widgets/dialog
import ./session
import ./week

pub live is_open = start_over.running or call_it_a_night.running

pub action start_over() {
  skip if running

  if week.has_had_toss(session.evening) and not week.is_finished(session.evening) {
    is_sure = await dialog.confirm(
      "Start a new week?",
      detail: "It will be Monday again, and the crows will forget all that they’ve learned.",
      accept: "Back to Monday",
      decline: "Keep playing",
    )
    if not is_sure { return }
  }

  session.start_over()
}

pub action call_it_a_night() {
  skip if running

  left = session.evening.peanuts.left()
  is_sure = await dialog.confirm(
    "Call it a night?",
    detail: "{left.with_noun("peanut is", "peanuts are")} still in the bag.",
    accept: "Go indoors",
    decline: "Stay out",
  )
  if is_sure { session.go_indoors() }
}

// Closes any question that's open, with no answer.
pub fn withdraw() {
  start_over.stop()
  call_it_a_night.stop()
}
