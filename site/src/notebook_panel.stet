// The notebook, as it's shown beside the yard.
import ./days { Day }
import ./flock { Name }
import ./notebook { Entry, Note, DayLog }
import ./paint/plumage
import ./peanuts { bag_size }
import ./session
import ./words

table character(name: Name) -> Str {
  :pepper  => "bold and greedy"
  :bramble => "keeps to cover"
  :soot    => "dreads the scarecrow"
  :parson  => "sees through scarecrows"
  :mote    => "young and shy"
}

pub view NotebookPanel() {
  <aside class="notebook light" aria-label="Notebook">
    <header><h2>"Notebook"</h2><p>"Pick a crow to follow it."</p></header>
    <ul>
      for entry in session.notebook.entries key entry.name { <CrowEntry entry={entry}/> }
    </ul>
  </aside>
}

view CrowEntry(entry: Entry) {
  live is_followed = session.followed == entry.name
  live logs = entry.logs()
  live hunger = session.evening.crow(entry.name).mind.hunger

  fn pick() {
    session.follow(entry.name)
    if @is_followed { Window.scroll_into_view("entry-{entry.name.name}") }
  }

  <li
    id="entry-{entry.name.name}"
    class="entry crow-{entry.name.name}"
    class.followed={@is_followed}
    style.color={plumage.look(entry.name).color}
  >
    <Portrait name={entry.name}/>
    <h3>
      <button class="plain" aria-pressed={@is_followed} on.click={pick()}>
        {entry.name.title}
      </button>
      if entry.came_at is none {
        <small>{character(entry.name)}</small>
      } else {
        <small class="gift">"left {flock.gift(entry.name)}"</small>
      }
    </h3>
    <dl>
      <dt>"hunger"</dt>
      <dd class="hunger">
        <span class="bar"><span style.width="{@hunger}%"></span></span>
        <span class="figure">"{@hunger}%"</span>
      </dd>
      <dt>"courage"</dt>
      <dd class="courage">
        <Courage logs={@logs}/>
        <span class="figure gap">{words.gap(entry.gap)}</span>
        <span class="figure share">"dares {entry.share()}% of the lawn"</span>
      </dd>
    </dl>
    if @is_followed and not entry.notes.is_empty() {
      <Notes name={entry.name} logs={@logs}/>
    } else {
      <p class="note">{entry.notes.last()?.text else "Has an eye on your bag."}</p>
    }
  </li>
}

view Notes(name: Name, logs: List<DayLog>) {
  <div
    class="notes"
    role="group"
    tabindex="0"
    on.keydown={event.stop_propagation()}
    aria-label="Notes on {name.title}, newest first"
  >
    for i in reverse 0..logs.size { <DayOfNotes day={Day.all[i]} notes={logs[i].notes}/> }
  </div>
}

view DayOfNotes(day: Day, notes: List<Note>) {
  <section>
    <h4>{day.title}</h4>
    <ol>
      for i, note in notes.reversed() key i {
        <li><small>"{note.peanut}"</small>{note.text}</li>
      }
    </ol>
  </section>
}

const chart_width = 120
const chart_height = 60

// The chart spans no more of the lawn than its line needs, so that a small gain shows.
const least_span = 15

// Each share, after how many peanuts of the week it came. A finished day's line runs on to the end
// of its bag, where the night shows as a step.
fn course_of(logs: [DayLog]) -> List<(Int, Int)> {
  var plotted = List<(Int, Int)>()
  for day, log in logs {
    for peanut, share in log.shares { plotted.push((day * bag_size + peanut, share)) }
    if day < logs.size - 1 and log.shares.last() is some(share) {
      plotted.push(((day + 1) * bag_size, share))
    }
  }

  plotted
}

// The days so far share the width.
view Courage(logs: List<DayLog>) {
  plotted = course_of(logs)
  shares = plotted.map(((_, share)) => share)
  lowest = shares.min() else return
  span = max(least_span, (shares.max() else return) - lowest)
  points = plotted.map(((peanut, share)) => {
    (
      peanut * chart_width / (bag_size * logs.size),
      chart_height - (share - lowest) * chart_height / span,
    )
  })

  (x, y) = points.last() else return

  <svg viewBox="-3 -3 {chart_width + 6} {chart_height + 6}" aria-hidden="true">
    <rect width={chart_width} height={chart_height}/>
    for night in 1..logs.size {
      across = night * chart_width / logs.size
      <line x1={across} x2={across} y2={chart_height}/>
    }
    <polyline points={points.map(((across, down)) => "{across},{down}").join(" ")}/>
    <circle cx={x} cy={y} r="2.6"/>
  </svg>
}

pub view Portrait(name: Name) {
  look = plumage.look(name)

  <svg class="portrait" viewBox="-12 -53 46 46" aria-hidden="true">
    <path d={plumage.body} fill={plumage.black}/>
    <path d={plumage.beak} fill={plumage.horn}/>
    <path d={plumage.head} fill={plumage.black}/>
    <path d={plumage.folded_wing} fill={plumage.sheen}/>
    <path d={look.mark} fill={look.mark_color}/>
    <circle cx="14.5" cy="-35" r="1.1" fill="#0c0b10" stroke="#d9dce6" stroke-width="0.7"/>
  </svg>
}
