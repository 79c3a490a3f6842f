// The yard's few sounds, all made from oscillators.
import browser
import storage
import ./evening { News }
import ./flock { Name }
import ./mind

live muted = storage.slot("muted", false)
pub live is_on = not @muted.value

// A browser allows sound only after a click or a key press, so this is made at the first toss.
var audio: AudioContext? = none

pub fn toggle() {
  @muted.set(@is_on)
  wake()
}

pub fn wake() {
  if @is_on and @audio is none and window.supports("AudioContext") { @audio = AudioContext() }
}

// A tone that slides from one pitch to another as it dies away.
data Tone {
  from: F64,
  to: F64,
  seconds: F64,
  volume: F64,
  delay: F64 = 0.0,
  is_hoarse: Bool = false,
}

table voice(name: Name) -> F64 {
  :pepper  => 470.0
  :bramble => 520.0
  :soot    => 370.0
  :parson  => 420.0
  :mote    => 620.0
}

fn caw(name: Name, delay: F64) -> Tone {
  Tone {
    from: voice(name),
    to: voice(name) * 0.72,
    seconds: 0.3,
    volume: 0.16,
    delay,
    is_hoarse: true,
  }
}

fn chime(pitches: [F64]) -> List<Tone> {
  List.filled_by(pitches.size, i => {
    Tone { from: pitches[i], to: pitches[i], seconds: 1.1, volume: 0.07, delay: F64(i) * 0.13 }
  })
}

fn tones_for(news: News) -> List<Tone> {
  match news {
    :bounced(_) => [Tone { from: 520.0, to: 170.0, seconds: 0.06, volume: 0.1 }]
    :happened(event, _) if event.what is :meal(_) => chime([587.0, 784.0])
    :happened(_, reactions) => reactions
      .filter(reaction => reaction.lesson == mind.Lesson.own_startle)
      .flat_map(reaction => [caw(reaction.name, 0.0), caw(reaction.name, 0.34)])
    :beaten(loser, _) => [caw(loser, 0.0)]
    :first_visit(_) => chime([392.0, 494.0, 587.0, 784.0, 988.0])
    :low_sun => chime([784.0, 587.0, 784.0, 587.0])
    :dusk => chime([587.0, 494.0, 392.0])
    :buried(_) => []
  }
}

pub fn play(news: News) {
  context = @audio else return
  if not @is_on { return }
  for tone in tones_for(news) { play_tone(context, tone) }
}

fn play_tone(context: AudioContext, tone: Tone) {
  start = context.current_time + tone.delay
  end = start + tone.seconds
  source = OscillatorNode(context, type: if tone.is_hoarse { :sawtooth } else { :triangle })
  source.frequency.set_value_at_time(tone.from, start)
  source.frequency.exponential_ramp_to_value_at_time(tone.to, end)
  volume = GainNode(context, gain: 0)
  volume.gain.set_value_at_time(0, start)
  volume.gain.linear_ramp_to_value_at_time(tone.volume, start + min(0.03, tone.seconds / 8.0))
  volume.gain.exponential_ramp_to_value_at_time(0.001, end)
  if tone.is_hoarse {
    roughen(context, source, start, end).connect(volume)
  } else {
    source.connect(volume)
  }

  volume.connect(context.destination)
  source.start(start)
  source.stop(end)
}

// A fast wobble in pitch gives a caw its rasp, and a filter gives it its vowel.
fn roughen(
  context: AudioContext,
  source: OscillatorNode,
  start: F64,
  end: F64,
) -> BiquadFilterNode {
  wobble = OscillatorNode(context, frequency: 73)
  depth = GainNode(context, gain: 110)
  wobble.connect(depth)
  depth.connect(source.frequency)
  wobble.start(start)
  wobble.stop(end)
  throat = BiquadFilterNode(context, type: :bandpass, frequency: 1400, q: 1.6)
  source.connect(throat)
  throat
}
