// The supply of suitors, with the lords on the left as they stand in a marriage.
import ../art/costumes
import ../art/plate { Plate }
import ../art/portrait { Portrait, Sketch }
import ../rules/dynasty { Place }
import ../rules/people { Person, Suitor }
import ../rules/plan { generations }
import ../rules/plates { Side }
import ../rules/sheet { ink_shown_by }
import ../rules/words
import ../state/carrying
import ../state/game
import ../state/planning
import ../state/press

pub view Suitors() {
  <div class="suitors">
    for side in Side.all {
      <section class="bench">
        <h2>
          if side == :left {
            "Lords " <small>"stand left"</small>
          } else {
            "Ladies " <small>"stand right"</small>
          }
        </h2>
        for suitor in game.court.suitors().filter(it => it.side == side) { <Card suitor={suitor}/> }
      </section>
    }
  </div>
}

// A cousin is in pencil until there's a forebear in ink to take after.
fn shown(suitor: Suitor) -> Person? {
  if not suitor.is_cousin() { return game.court.person(suitor) }
  press.shown(Place { generation: try game.arranged.marriage_of(suitor), role: :spouse })
}

view Card(suitor: Suitor) {
  live plates = shown(suitor).map(it => words.describe(it))
    else "a forebear's plate on the {suitor.side.name}, blank on the {suitor.side.other().name}"
  live marriage = game.arranged.marriage_of(suitor)

  <button
    class="suitor"
    id="card-{suitor.name}"
    class.married={@marriage is not none}
    aria-label={suitor.title()}
    aria-description="{@plates}{@marriage.map(it => ", in marriage {it}") else ""}"
    on.pointerdown={carrying.begin(:card(suitor), event)}
    on.click={carrying.press(:card(suitor), event.click_count)}
  >
    <span class="likeness">
      <Miniature suitor={suitor}/>
    </span>
    {suitor.surname}
    if @marriage is some(marriage) { <span class="wed">{words.numeral(marriage)}</span> }
  </button>
}

pub view Carried() {
  if carrying.held is some(suitor) {
    <div class="carried" style.left="{carrying.pointer.x}px" style.top="{carrying.pointer.y}px">
      <Miniature suitor={suitor}/>
    </div>
  }
}

// Suitors dress for the marriage that's on offer.
view Miniature(suitor: Suitor) {
  live person = shown(suitor)
  live era =
    costumes.era(game.arranged.marriage_of(suitor) else (planning.current else generations))

  if @person is some(person) {
    <Portrait
      person={person}
      costume={costumes.married(@era, suitor.side)}
      facing={suitor.side.other()}
      seed={Int(suitor)}
    />
  } else {
    <Sketch/>
  }
  <span class="dowry">
    for side in Side.all {
      <Plate ink={ink_shown_by(suitor, @person, side)}/>
    }
  </span>
}
