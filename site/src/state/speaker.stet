// The browser's audio, behind a port so that a test can hear what's played.
import browser

// Times are in seconds. A note slides from one pitch to another, in hertz.
pub data Note { start: F64, length: F64, from: F64, to: F64, is_brass: Bool = true }

pub port Speaker {
  set_up()
  play(notes: [Note])
}

pub data WebAudio {}

pub WebAudio is Speaker {
  fn set_up(self) { set_up() }
  fn play(self, notes: [Note]) { play(notes) }
}

var audio: AudioContext? = none

// A context may begin suspended, or be suspended between one press and the next.
action set_up() {
  restart if running

  if @audio is none and window.supports("AudioContext") { @audio = AudioContext() }
  context = @audio else return
  await context.resume() catch e { Log.line("the game goes on without sound: {e}") }
}

fn play(notes: [Note]) {
  context = @audio else return
  for note in notes {
    start = context.current_time + note.start
    end = start + note.length
    tone = OscillatorNode(context, type: if note.is_brass { :sawtooth } else { :triangle })
    tone.frequency.set_value_at_time(note.from, start)
    tone.frequency.exponential_ramp_to_value_at_time(note.to, end)
    volume = GainNode(context)
    volume.gain.set_value_at_time(0, start)
    volume.gain.linear_ramp_to_value_at_time(if note.is_brass { 0.05 } else { 0.3 }, start + 0.02)
    volume.gain.linear_ramp_to_value_at_time(0, end)
    tone.connect(volume)
    volume.connect(context.destination)
    tone.start(start)
    tone.stop(end)
  }
}
