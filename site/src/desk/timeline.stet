// All that history wants, at a glance, with a way to jump to each generation.
import ../art/portrait { NoseSign }
import ../rules/plan { Generation, generations }
import ../rules/words
import ../state/game
import ../state/press
import ../state/scrolling

pub view Timeline() {
  <nav class="timeline" aria-label="What history wants">
    for generation in 1..=generations { <Stop generation={generation}/> }
  </nav>
}

view Stop(generation: Generation) {
  live crisis = game.chronicle.puzzle.crisis_in(generation)
  live verdict = press.news_of(generation)?.verdict

  <button
    class="stop"
    class.inked={generation <= press.inked}
    aria-label="Go to generation {generation}"
    data-tip={@crisis.map(it => "{it.title}: {words.demand(it.need)}")}
    on.click={scrolling.show_generation(generation)}
  >
    {words.numeral(generation)}
    if @crisis is some(crisis) { <NoseSign need={crisis.need}/> }
    if @verdict is some(verdict) {
      <span class="verdict" class.failed={verdict != :triumph}>
        if verdict == :triumph { "✓" } else { "✗" }
      </span>
    }
  </button>
}
