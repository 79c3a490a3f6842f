import icons { Icon }
import widgets/dialog
import widgets/toasts
import ./coach
import ./ending { Ending }
import ./help { Help }
import ./keeping
import ./keys
import ./notebook_panel { NotebookPanel }
import ./questions
import ./session
import ./sound
import ./stage { Stage }
import ./words

view Page() {
  var shows_help = false
  var is_in_view = Window.is_visible()

  task watch_visibility {
    loop {
      await Window.wait_for(["visibilitychange"])
      @is_in_view = Window.is_visible()
    }
  }

  task play {
    run while @is_in_view and not keeping.is_elsewhere and not @shows_help and not questions.is_open

    await session.keep_time()
  }

  <main class="dark" on.keydown={keys.press(event, is_in_yard: false)}>
    <header>
      <h1>"Peanuts for the Crows"</h1>
      <button class="ghost" on.click={@shows_help = true}>
        <Icon name={icons.book_open}/><span>"How to play"</span>
      </button>
      <button class="ghost" aria-pressed={sound.is_on} on.click={sound.toggle()}>
        <Icon name={if sound.is_on { icons.volume_2 } else { icons.volume_x }}/><span>"Sound"</span>
      </button>
      <button class="ghost" on.click={questions.start_over()}>
        <Icon name={icons.rotate_ccw}/><span>"Start over"</span>
      </button>
    </header>
    <section class="yard" aria-label="The game">
      <Stage/>
      <DayAndTime/>
      <div class="below">
        <Advice/>
        <div class="bag">
          <PeanutCounts/>
          if session.evening.is_in_play() {
            <button on.click={questions.call_it_a_night()}>
              <Icon name={icons.moon}/>"Call it a night"
            </button>
          }
        </div>
      </div>
    </section>
    <NotebookPanel/>
    if session.evening.is_over and not session.is_lingering { <Ending/> }
    if @shows_help { <Help on.close={@shows_help = false}/> }
    <dialog.ConfirmDialog/>
    <toasts.ToastList/>
  </main>
}

view DayAndTime() {
  live time = match session.evening.daylight {
    _ if session.evening.has_sun_set() => "the sun has set"
    _ if session.evening.is_over => "dusk"
    some(left) => "{words.clock(left)} left"
    none => "no time limit"
  }

  <p
    class="clock"
    class.low={session.evening.is_sun_low() and not session.evening.is_over}
    role="timer"
  >
    <strong>{session.evening.day.title}</strong>" "<span>{@time}</span>
  </p>
}

view Advice() {
  <div class="advice">
    if session.forecast is some(forecast) {
      <p class="forecast outlook-{forecast.verdict.outlook().name}">
        {forecast.verdict.sentence()}
      </p>
    } else if session.is_lingering {
      <button class="primary" on.click={ending.go_on()}>{ending.way_on()}</button>
    } else if session.evening.has_tosses_left() {
      <p class="forecast">
        <span class="by-mouse">"Point at the lawn to aim, and click to toss."</span>
        <span class="by-touch">"Drag on the lawn to aim, and lift to toss."</span>
      </p>
    }
    <p class="coach" role="status">
      if keeping.is_elsewhere {
        "The evening has moved to another window. Play here to bring it back."
      } else {
        {coach.advice(session.evening)}
      }
    </p>
  </div>
}

view PeanutCounts() {
  live tally = session.evening.peanuts.tally()

  <dl class="tally">
    <div><dt>"in the bag"</dt><dd>"{@tally.in_bag}"</dd></div>
    <div><dt>"eaten"</dt><dd>"{@tally.eaten}"</dd></div>
    <div><dt>"hidden"</dt><dd>"{@tally.hidden}"</dd></div>
    <div><dt>"lying"</dt><dd>"{@tally.lying}"</dd></div>
  </dl>
}
