import ./pages { Pages }
import ./session
import ./stage { Stage }

view Page() {
  <main class="dark">
    <header><h1>"Peanuts for the Crows"</h1></header>
    <section class="yard" aria-label="The game">
      <Stage/>
      <div class="below"><Advice/><Tally/></div>
    </section>
    <Pages/>
  </main>
}

view Advice() {
  <div class="advice">
    if session.forecast is some(forecast) {
      <p class="forecast outlook-{forecast.verdict.outlook().name}">
        {forecast.verdict.sentence()}
      </p>
    } else {
      <p class="forecast">"Point at the lawn to aim, and click to toss."</p>
    }
  </div>
}

view Tally() {
  live tally = session.evening.peanuts.tally()

  <dl class="tally">
    <div><dt>"in the bag"</dt><dd>"{@tally.in_bag}"</dd></div>
    <div><dt>"eaten"</dt><dd>"{@tally.eaten}"</dd></div>
    <div><dt>"hidden"</dt><dd>"{@tally.hidden}"</dd></div>
    <div><dt>"lying"</dt><dd>"{@tally.lying}"</dd></div>
  </dl>
}
