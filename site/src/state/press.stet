// The run of the press. A pull changes the sheet at once, and the run only unveils it, so the run
// can be cut short at any moment without leaving anything half done.
import ../rules/dynasty { Place }
import ../rules/people { Person }
import ../rules/plan { Generation, generations }
import ../rules/plates { Ink }
import ../rules/sheet { ink_shown_at, shown_at }
import ../rules/tracing { Slot }
import ../speech/proclamations { Proclamation, proclaim }
import ./game
import ./scrolling
import ./sound
import ./topic

// These two match the animations in the tree's style sheets.
const piping_time = 450ms
const inking_time = 850ms

const reading_time = 3200ms

// The ink runs down the pipes to a generation, and then its portraits are inked.
data Progress { piped: Generation, inked: Generation }

var progress: Progress? = none

pub live is_running = @progress is not none
pub live piped: Generation = min(@progress?.piped else game.attempt.printed, game.attempt.printed)
pub live inked: Generation = min(@progress?.inked else @piped, @piped)
pub live is_finished = @inked == generations and not @is_running

pub live disasters = game.chronicle.puzzle.crises.filter(
  crisis => news_of(crisis.generation)?.verdict is some(:disaster | :wrong_child)
)

pub fn is_inking(generation: Generation) -> Bool {
  @progress == Progress { piped: generation, inked: generation }
}

pub fn shown(place: Place) -> Person? { shown_at(game.court, game.arranged, @inked, place) }

pub fn shown_ink(slot: Slot) -> Ink? { ink_shown_at(game.court, game.arranged, @inked, slot) }

pub fn news_of(generation: Generation) -> Proclamation? {
  if generation > @inked { return none }
  proclaim(game.chronicle.puzzle, game.arranged, generation)
}

// If there's nothing new to print, the press runs again from the top.
pub fn pull() {
  before = game.attempt.printed
  topic.clear()
  sound.prepare()
  game.pull()
  run(if before == game.attempt.printed { 1 } else { before })
}

pub fn skip_to_end() {
  halt()
  if @is_finished { scrolling.show_colophon() } else { scrolling.show_generation(@inked) }
}

pub fn halt() {
  run.stop()
  @progress = none
}

action run(from: Generation) {
  restart if running

  for generation in from + 1..=game.attempt.printed {
    @progress = Progress { piped: generation, inked: generation - 1 }
    scrolling.show_generation(generation)

    // The first row may be a long scroll away.
    await sleep(if generation == from + 1 { piping_time * 2 } else { piping_time })
    @progress = Progress { piped: generation, inked: generation }
    if news_of(generation) is some(news) { sound.accompany(news) }
    await sleep(inking_time)
    if game.chronicle.puzzle.crisis_in(generation) is not none { await sleep(reading_time) }
  }

  @progress = none
  if @is_finished { scrolling.show_colophon() }
}
