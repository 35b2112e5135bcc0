// Names a cousin's forebear, and offers the others that are allowed.
import widgets/menus
import ../art/plate { Plate }
import ../rules/dynasty { passed_over }
import ../rules/people { Suitor }
import ../rules/plan { Generation, Marriage, allowed_forebears }
import ../rules/plates { Ink }
import ../rules/tracing { Slot }
import ../rules/words
import ../state/game
import ../state/planning
import ../state/press

pub view Descent(marriage: Marriage) {
  if game.arranged.spouse(marriage) is some(cousin)
      and game.arranged.forebear(marriage) is some(chosen) {
    <div class="descent">
      <b>"{cousin.title()}'s forebear"</b>
      <menus.Select aria-label="{cousin.title()}'s forebear">
        view label() { <Forebear cousin={cousin} generation={chosen}/> }
        for generation in allowed_forebears(marriage).reversed() {
          <menus.Option
            selected={generation == chosen}
            aria-description={ink_on_offer(cousin, generation).map(it => "gives a {it.name} plate")}
            on.click={planning.choose_forebear(marriage, generation)}
          >
            <Forebear cousin={cousin} generation={generation}/>
          </menus.Option>
        }
      </menus.Select>
    </div>
  }
}

// The plate that this cousin would bring home, or none if it's still in pencil.
fn ink_on_offer(cousin: Suitor, generation: Generation) -> Ink? {
  press.shown_ink(Slot { place: passed_over(game.arranged, generation), side: cousin.side })
}

view Forebear(cousin: Suitor, generation: Generation) {
  <span class="forebear">
    <Plate ink={ink_on_offer(cousin, generation)}/>
    {words.forebear(game.arranged, generation)}
  </span>
}
