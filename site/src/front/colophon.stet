// The foot of a finished sheet: all twelve heirs in a row, and history's last word.
import ../art/portrait { Portrait }
import ../rules/dynasty { Place, heir_birth, heirs }
import ../rules/words { numeral }
import ../state/game
import ../state/opening
import ../state/press
import ../state/scrolling
import ../tree/sitters { costume, seed }

pub view Colophon() {
  <section id="colophon" class="colophon" class.won={game.is_won}>
    <h2>
      if game.is_won { "The chronicle is fulfilled" } else { "History is not satisfied" }
    </h2>
    <Gallery/>
    if game.is_won { <Victory/> } else { <Errata/> }
  </section>
}

view Gallery() {
  <ol class="gallery">
    for i, heir in heirs(game.court, game.arranged) key i {
      place = Place { generation: i + 1, role: :born(heir_birth(game.arranged, i + 1)) }
      <li>
        <Portrait
          person={heir}
          costume={costume(game.arranged, place)}
          facing={:right}
          seed={seed(game.arranged, place)}
        />
        {numeral(place.generation)}
      </li>
    }
  </ol>
}

view Victory() {
  live pulls = game.attempt.pulls.with_noun("pull", "pulls")
  live hints = game.attempt.hints.with_noun("hint", "hints")

  <p class="ending">{game.chronicle.ending}</p>
  <p class="score">
    "Printed in {@pulls}, with {@hints}. "
    if game.honor == :flawless {
      "★ A flawless edition!"
    } else {
      "One pull and no hints would earn a star."
    }
  </p>
  if game.book.next() is some(next) {
    <button
      class="primary"
      on.click={
        opening.open(next)
        scrolling.show_top()
      }
    >
      "Next: {next.chronicle().title}"
    </button>
  }
}

view Errata() {
  <p class="ending">"The printer regrets the following:"</p>
  <p class="errata">
    for crisis in press.disasters {
      <button on.click={scrolling.show_generation(crisis.generation)}>
        "{numeral(crisis.generation)}. {crisis.title}"
      </button>
    }
  </p>
}
