// The notebook, as it's shown beside the yard.
import ./courage { Share }
import ./flock { Name }
import ./notebook { Entry }
import ./paint/plumage
import ./peanuts { bag_size }
import ./session
import ./words

table character(name: Name) -> Str {
  :pepper  => "bold and greedy"
  :bramble => "keeps to cover"
  :soot    => "dreads the scarecrow"
  :parson  => "sees through scarecrows"
  :mote    => "young and shy"
}

pub view Pages() {
  <aside class="notebook light" aria-label="Notebook">
    <header><h2>"Notebook"</h2><p>"Pick a crow to follow it."</p></header>
    <ul>
      for entry in session.notebook.entries key entry.name { <CrowEntry entry={entry}/> }
    </ul>
  </aside>
}

view CrowEntry(entry: Entry) {
  live is_followed = session.followed == entry.name
  live hunger = session.evening.crow(entry.name).mind.hunger

  <li
    class="entry crow-{entry.name.name}"
    class.followed={@is_followed}
    style.color={plumage.look(entry.name).color}
  >
    <Portrait name={entry.name}/>
    <h3>
      <button class="plain" aria-pressed={@is_followed} on.click={session.follow(entry.name)}>
        {entry.name.title}
      </button>
      if entry.came_at is none {
        <small>{character(entry.name)}</small>
      } else {
        <small class="gift">"left {flock.gift(entry.name)}"</small>
      }
    </h3>
    <dl>
      <dt>"hunger"</dt>
      <dd class="hunger">
        <span class="bar"><span style.width="{@hunger}%"></span></span>
        <span class="figure">"{@hunger}%"</span>
      </dd>
      <dt>"courage"</dt>
      <dd class="courage">
        <Courage shares={entry.shares}/>
        <span class="figure gap">
          match entry.gap {
            some(0) => "all the way"
            some(gap) => "{words.meters(gap)} to go"
            none => "won’t come"
          }
        </span>
        <span class="figure share">"dares {entry.share()}% of the lawn"</span>
      </dd>
    </dl>
    <Notes entry={entry} shows_all={@is_followed}/>
  </li>
}

view Notes(entry: Entry, shows_all: Bool) {
  if shows_all and not entry.notes.is_empty() {
    <ol
      class="notes"
      tabindex="0"
      on.keydown={event.stop_propagation()}
      aria-label="Notes on {entry.name.title}, newest first"
    >
      for i, note in entry.notes.reversed() key i {
        <li><small>"{note.peanut}"</small>{note.text}</li>
      }
    </ol>
  } else {
    <p class="note">{entry.notes.last()?.text else "Has an eye on your bag."}</p>
  }
}

const chart_width = 120
const chart_height = 60

// The chart spans no more of the lawn than its line needs, so that a small gain shows.
const least_span = 15

view Courage(shares: List<Share>) {
  lowest = shares.min() else return
  span = max(least_span, (shares.max() else return) - lowest)
  points = List.filled_by(shares.size, i => {
    (i * chart_width / bag_size, chart_height - (shares[i] - lowest) * chart_height / span)
  })

  (x, y) = points.last() else return

  <svg viewBox="-3 -3 {chart_width + 6} {chart_height + 6}" aria-hidden="true">
    <rect width={chart_width} height={chart_height}/>
    <polyline points={points.map(((across, down)) => "{across},{down}").join(" ")}/>
    <circle cx={x} cy={y} r="2.6"/>
  </svg>
}

pub view Portrait(name: Name) {
  look = plumage.look(name)

  <svg class="portrait" viewBox="-12 -53 46 46" aria-hidden="true">
    <path d={plumage.body} fill={plumage.black}/>
    <path d={plumage.beak} fill={plumage.horn}/>
    <path d={plumage.head} fill={plumage.black}/>
    <path d={plumage.folded_wing} fill={plumage.sheen}/>
    <path d={look.mark} fill={look.mark_color}/>
    <circle cx="14.5" cy="-35" r="1.1" fill="#0c0b10" stroke="#d9dce6" stroke-width="0.7"/>
  </svg>
}
