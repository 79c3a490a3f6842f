import icons { Icon }
import widgets/dialog
import widgets/toasts
import ./coach
import ./ending { Ending }
import ./help { Help }
import ./keys
import ./pages { Pages }
import ./session
import ./sound
import ./stage { Stage }

view Page() {
  var shows_help = false

  <main class="dark" on.keydown={keys.press(event, is_in_yard: false)}>
    <header>
      <h1>"Peanuts for the Crows"</h1>
      <button class="ghost" on.click={@shows_help = true}>
        <Icon name={icons.book_open}/><span>"How to play"</span>
      </button>
      <button class="ghost" aria-pressed={sound.is_on} on.click={sound.toggle()}>
        <Icon name={if sound.is_on { icons.volume_2 } else { icons.volume_x }}/><span>"Sound"</span>
      </button>
      <button class="ghost" on.click={start_over()}>
        <Icon name={icons.rotate_ccw}/><span>"Start over"</span>
      </button>
    </header>
    <section class="yard" aria-label="The game">
      <Stage/>
      <div class="below"><Advice/><Tally/></div>
    </section>
    <Pages/>
    if session.evening.is_over { <Ending/> }
    if @shows_help { <Help on.close={@shows_help = false}/> }
    <dialog.ConfirmDialog/>
    <toasts.ToastList/>
  </main>
}

action start_over() {
  skip if running

  if session.evening.peanuts.tossed() > 0 and not session.evening.is_over {
    is_sure = await dialog.confirm(
      "Start a new evening?",
      detail: "The crows will forget all that they’ve learned.",
      accept: "Fill the bag",
      decline: "Keep playing",
    )
    if not is_sure { return }
  }

  session.start_over()
}

view Advice() {
  <div class="advice">
    if session.forecast is some(forecast) {
      <p class="forecast outlook-{forecast.verdict.outlook().name}">
        {forecast.verdict.sentence()}
      </p>
    } else if session.evening.peanuts.left() > 0 {
      <p class="forecast">
        <span class="by-mouse">"Point at the lawn to aim, and click to toss."</span>
        <span class="by-touch">"Drag on the lawn to aim, and lift to toss."</span>
      </p>
    }
    <p class="coach" role="status">{coach.advice(session.evening)}</p>
  </div>
}

view Tally() {
  live tally = session.evening.peanuts.tally()

  <dl class="tally">
    <div><dt>"in the bag"</dt><dd>"{@tally.in_bag}"</dd></div>
    <div><dt>"eaten"</dt><dd>"{@tally.eaten}"</dd></div>
    <div><dt>"hidden"</dt><dd>"{@tally.hidden}"</dd></div>
    <div><dt>"lying"</dt><dd>"{@tally.lying}"</dd></div>
  </dl>
}
