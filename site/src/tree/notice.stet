// The margin of a generation: its date, and what history wants of it.
import ../art/costumes
import ../art/portrait { NoseSign }
import ../rules/plan { Generation }
import ../rules/words
import ../state/game

pub view Notice(generation: Generation) {
  live crisis = game.chronicle.puzzle.crisis_in(generation)

  <div class="notice">
    <h2>"{words.numeral(generation)} " <small>"{costumes.year(generation)}"</small></h2>
    if @crisis is some(crisis) {
      <div class="crisis">
        <p class="need">
          <NoseSign is_wanted={crisis.need != :no_nose}/>{words.demand(crisis.need)}
        </p>
        <h3>{crisis.title}</h3>
        <p class="story">{crisis.story}</p>
      </div>
    }
  </div>
}
