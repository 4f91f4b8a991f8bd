// The thuds, boings and chimes of a trip.
import browser
import icons { Icon }
import storage
import ./flight { Flight }
import ./obstacles { Surface }
import ./session

// A note slides from one pitch to another, in hertz, as it fades.
data Note { from: F64, to: F64, seconds: F64, volume: F64 = 0.2 }

const whoosh = Note { from: 220.0, to: 620.0, seconds: 0.16, volume: 0.08 }
const slide_whistle = Note { from: 900.0, to: 240.0, seconds: 1.2, volume: 0.1 }

table knock(surface: Surface) -> Note {
  :grass  => Note { from: 150.0, to: 55.0, seconds: 0.13, volume: 0.35 }
  :wood   => Note { from: 420.0, to: 260.0, seconds: 0.08 }
  :mat    => Note { from: 110.0, to: 480.0, seconds: 0.4, volume: 0.3 }
  :leaves => Note { from: 260.0, to: 120.0, seconds: 0.2, volume: 0.1 }
}

live is_muted = storage.slot("is_muted", false)

// A browser allows sound only after a click or a key press, so this is made for the first note.
var audio: AudioContext? = none

task accompany {
  run while not @is_muted.value
  restart on session.beats_begun.size

  deed = session.beats_begun.last()?.deed else return
  match deed {
    :throwing(flown) => await play_flight(flown)
    :keeping => await play_tune([523.0, 659.0, 784.0, 1047.0])
    :recognizing | :sighing => await play_tune([233.0, 175.0])
    :floating_home => play(slide_whistle)
    :fetching | :passing | :catching => {}
  }
}

fn play_flight(flown: Flight) {
  play(whoosh)
  var step = 0
  for bump in flown.bumps {
    await sleep(1s * (bump.step - step) / flight.steps_a_second)
    step = bump.step
    play(knock(bump.surface))
  }
}

fn play_tune(take pitches: List<F64>) {
  for pitch in pitches {
    play(Note { from: pitch, to: pitch, seconds: 0.35 })
    await sleep(120ms)
  }
}

fn play(note: Note) {
  if @audio is none and window.supports("AudioContext") { @audio = AudioContext() }
  context = @audio else return
  (start, end) = (context.current_time, context.current_time + note.seconds)
  tone = OscillatorNode(context, type: :triangle)
  tone.frequency.set_value_at_time(note.from, start)
  tone.frequency.exponential_ramp_to_value_at_time(note.to, end)
  volume = GainNode(context)
  volume.gain.set_value_at_time(note.volume, start)
  volume.gain.exponential_ramp_to_value_at_time(0.001, end)
  tone.connect(volume)
  volume.connect(context.destination)
  tone.start(start)
  tone.stop(end)
}

pub view MuteButton() {
  <button
    class="icon"
    aria-label="Mute"
    title="Mute"
    aria-pressed={@is_muted.value}
    on.click={@is_muted.set(not @is_muted.value)}
  >
    <Icon name={if @is_muted.value { icons.volume_x } else { icons.volume_2 }}/>
  </button>
}
