// The thump of the press, and the chronicler's trumpeter.
import browser
import storage
import ../rules/proclamations { Proclamation }

// Times are in seconds. A note slides from one pitch to another, in hertz.
data Note { start: F64, length: F64, from: F64, to: F64, is_brass: Bool = true }

const thump = [Note { start: 0, length: 0.25, from: 150, to: 40, is_brass: false }]
const honk = [Note { start: 0.4, length: 0.3, from: 110, to: 220 }]

const fanfare = [
  Note { start: 0.8, length: 0.15, from: 392, to: 392 },
  Note { start: 0.95, length: 0.15, from: 523, to: 523 },
  Note { start: 1.1, length: 0.15, from: 659, to: 659 },
  Note { start: 1.25, length: 0.7, from: 784, to: 784 },
]

const lament = [
  Note { start: 0.8, length: 0.35, from: 233, to: 226 },
  Note { start: 1.15, length: 0.35, from: 220, to: 213 },
  Note { start: 1.5, length: 0.9, from: 208, to: 170 },
]

live muted = storage.slot("muted", false)

// A browser allows sound only after a press, so this is made for the first note.
var audio: AudioContext? = none

pub live is_on = not @muted.value

pub fn toggle() { @muted.set(not @muted.value) }

pub fn accompany(news: Proclamation) {
  if not @is_on { return }
  if @audio is none and window.supports("AudioContext") { @audio = AudioContext() }
  play(thump)
  if news.turn is :continues | :returns { play(honk) }
  match news.verdict {
    none => {}
    some(:triumph) => play(fanfare)
    some(_) => play(lament)
  }
}

fn play(notes: [Note]) {
  context = @audio else return
  for note in notes {
    start = context.current_time + note.start
    end = start + note.length
    tone = OscillatorNode(context, type: if note.is_brass { :sawtooth } else { :triangle })
    tone.frequency.set_value_at_time(note.from, start)
    tone.frequency.exponential_ramp_to_value_at_time(note.to, end)
    volume = GainNode(context)
    volume.gain.set_value_at_time(0, start)
    volume.gain.linear_ramp_to_value_at_time(if note.is_brass { 0.05 } else { 0.3 }, start + 0.02)
    volume.gain.linear_ramp_to_value_at_time(0, end)
    tone.connect(volume)
    volume.connect(context.destination)
    tone.start(start)
    tone.stop(end)
  }
}
