// The thump of the press, and the chronicler's trumpeter.
import storage
import ../speech/proclamations { Proclamation }
import ./speaker { Note, Speaker }

const thump = [Note { start: 0, length: 0.25, from: 150, to: 40, is_brass: false }]
const honk = [Note { start: 0.4, length: 0.3, from: 110, to: 220 }]

const fanfare = [
  Note { start: 0.8, length: 0.15, from: 392, to: 392 },
  Note { start: 0.95, length: 0.15, from: 523, to: 523 },
  Note { start: 1.1, length: 0.15, from: 659, to: 659 },
  Note { start: 1.25, length: 0.7, from: 784, to: 784 },
]

const lament = [
  Note { start: 0.8, length: 0.35, from: 233, to: 226 },
  Note { start: 1.15, length: 0.35, from: 220, to: 213 },
  Note { start: 1.5, length: 0.9, from: 208, to: 170 },
]

live muted = storage.slot("muted", false)

pub live is_on = not @muted.value

pub fn toggle() {
  @muted.set(not @muted.value)
  prepare()
}

// Some browsers allow sound only if this is called within the player's press.
pub fn prepare() {
  if @is_on { Speaker.set_up() }
}

pub fn accompany(news: Proclamation) {
  if not @is_on { return }
  Speaker.play(thump)
  if news.turn is :continues | :returns { Speaker.play(honk) }
  match news.verdict {
    none => {}
    some(:triumph) => Speaker.play(fanfare)
    some(_) => Speaker.play(lament)
  }
}
