// How the evening went, and the week.
import widgets/dialog
import ./days { Day }
import ./flock
import ./notebook_panel { Portrait }
import ./paint/plumage
import ./peanuts { Tally }
import ./session
import ./week
import ./words

pub view Ending() {
  live visitors = session.evening.visitors
  live tally = session.evening.peanuts.tally()

  // This comes up by itself, so a click or a Space that was meant as a toss mustn't answer it.
  <dialog.AlertDialog class="paper light ending" aria-label="Dusk" on.close={session.linger()}>
    if week.is_finished(session.evening) {
      <h2 tabindex="-1" autofocus>"Your week: {presents_so_far()}"</h2>
      <Days/>
      <h3>"Friday evening"</h3>
    } else {
      <h2 tabindex="-1" autofocus>{headline(@visitors.size)}</h2>
    }
    if @visitors.is_empty() { <NearMiss/> } else { <Visitors/> }
    <p class="totals">"Of thirty peanuts: {totals(@tally)}."</p>
    if not week.is_finished(session.evening) {
      <h3>"So far: {presents_so_far()}"</h3>
      <Days/>
    }
    <Best/>
    if session.evening.day.next() is some(day) and day.daylight is some(seconds) {
      <p class="tomorrow">"Tomorrow is {day.title}, with {words.clock(seconds)} of daylight."</p>
    }
    <footer>
      <SlowButton class="ghost" on.press={session.linger()}>"Sit a while"</SlowButton>
      <SlowButton class="primary" on.press={go_on()}>{way_on()}</SlowButton>
    </footer>
  </dialog.AlertDialog>
}

pub fn way_on() -> Str {
  if week.is_finished(session.evening) { "Start a new week" } else { "Come back tomorrow" }
}

pub fn go_on() {
  if week.is_finished(session.evening) {
    session.start_over()
  } else {
    session.come_back_tomorrow()
  }
}

fn totals(tally: Tally) -> Text {
  Tally { in_bag, eaten, hidden, lying } = tally
  if in_bag == 0 {
    return "{eaten} eaten, {hidden} hidden and {lying} left lying"
  }

  "{eaten} eaten, {hidden} hidden, {lying} left lying and {in_bag} still in the bag"
}

// Ignores any press that begins before it has been up for a second, however late that press ends.
view SlowButton(children: view(), on.press, ...button) {
  var is_ready = false
  var was_ready_for_pointer = false

  task get_ready {
    await sleep(1s)
    @is_ready = true
  }

  fn screen_key(event: KeyEvent) {
    if event.key is " " | "Enter" and (event.repeat or not @is_ready) { event.prevent_default() }
  }

  fn click(event: PointerEvent) {
    // A key or a screen reader makes a click that has no count.
    is_timely = if event.click_count == 0 { @is_ready } else { @was_ready_for_pointer }
    if is_timely { on.press() }
  }

  <button
    on.pointerdown={@was_ready_for_pointer = @is_ready}
    on.keydown={screen_key(event)}
    on.click={click(event)}
    ...
  >
    children()
  </button>
}

table headline(visitors: Int) -> Str {
  0    => "Not tonight"
  1    => "You made a friend"
  2    => "Two crows came to you"
  3    => "Three crows came to you"
  4    => "Four crows came to you"
  else => "The whole flock came to you"
}

view NearMiss() {
  boldest = session.notebook.boldest()

  <p class="verdict">
    match boldest.gap {
      some(
        0
      ) => "{boldest.name.title} had the courage for the railing, and needed only a peanut there and an appetite."
      some(
        gap
      ) => "{boldest.name.title} was the boldest, with the courage to come within {words.meters(gap)} of the railing."
      none => "None of them had the courage for any part of the lawn."
    }
  </p>
}

view Visitors() {
  <ul class="visitors">
    for name in session.evening.visitors {
      peanut = session.notebook.entries[Int(name)].came_at else continue
      <li style.color={plumage.look(name).color}>
        <Portrait name={name}/>
        <p>
          <strong>{name.title}</strong>
          " came after {peanut.with_noun("peanut", "peanuts")}, and left {flock.gift(name)}."
        </p>
      </li>
    }
  </ul>
}

fn presents_so_far() -> Text {
  "{week.presents(session.evening).with_noun("present", "presents")} of {week.most_presents}"
}

view Days() {
  <dl class="days">
    for i, outcome in week.outcomes(session.evening) key i {
      <dt>{Day.all[i].title}</dt>
      <dd>
        if outcome.visitors.is_empty() { "Nobody came." } else { {words.list(outcome.visitors)} }
      </dd>
    }
  </dl>
}

view Best() {
  best = session.record.value

  if best.fewest_peanuts is some(fewest) {
    <p class="best">
      "Your best on a Monday: a visit after {fewest} peanuts, and {best.most_visitors.with_noun("crow", "crows")} in one evening."
    </p>
  }
  if best.most_presents is some(presents) {
    <p class="best">"Your best week: {presents.with_noun("present", "presents")}."</p>
  }
}
