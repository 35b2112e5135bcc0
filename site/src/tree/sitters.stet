// The three places in a generation: two children, and the heir's spouse.
import icons { Icon }
import ../art/costumes { Costume }
import ../art/portrait { Portrait, Sketch }
import ../rules/dynasty { Place, heir_birth }
import ../rules/people { Person }
import ../rules/plan { Generation, Marriage, Plan, generations }
import ../rules/plates { Birth, Side }
import ../rules/tracing { Slot }
import ../rules/words
import ../state/carrying
import ../state/game
import ../state/planning
import ../state/press
import ./holder { Holder }
import ./layout { sheet_width }

pub view Sitters(generation: Generation) {
  live is_fresh = press.is_inking(generation)

  <div class="sitters" class.fresh={@is_fresh}>
    if @is_fresh { <div class="roller"></div> }
    <Sitter place={Place { generation, role: :born(:elder) }}/>
    if generation > 1 {
      <Sitter place={Place { generation, role: :born(:younger) }}/>
    }
    if generation < generations { <Sitter place={Place { generation, role: :spouse }}/> }
  </div>
}

view Sitter(place: Place) {
  live person = press.shown(place)
  live inks = Side.all.map(side => press.shown_ink(Slot { place, side }))
  live across = 100.0 * F64(layout.center(game.arranged, place)) / F64(sheet_width)
  live role = if place.role is :born(birth) { birth.name } else { "spouse" }

  <div
    class="sitter role-{@role}"
    class.pencil={@inks.all(ink => ink is none)}
    style.left="{@across.round_to(2)}%"
  >
    match place.role {
      :spouse => <Seat place={place} person={@person}/>
      :born(_) if place.generation == 1 => {
        <div class="frame">
          <Picture place={place} person={@person}/>
          <span class="plaque">"The Founder"</span>
        </div>
      }
      :born(birth) => <Child place={place} birth={birth} person={@person}/>
    }
    <div class="plates">
      for side in Side.all {
        <Holder slot={Slot { place, side }} ink={@inks[Int(side)]}/>
      }
    </div>
  </div>
}

view Child(place: Place, birth: Birth, person: Person?) {
  live is_heir = heir_birth(game.arranged, place.generation) == birth

  <button
    class="frame"
    class.heir={@is_heir}
    class.spare={not @is_heir}
    aria-pressed={@is_heir}
    aria-label="{words.rank(birth)} is heir {place.generation}"
    aria-description={person.map(it => words.describe(it))}
    on.click={if event.click_count <= 1 { planning.choose_successor(place.generation - 1, birth) }}
  >
    <Picture place={place} person={person}/>
    <span class="tag">
      if @is_heir { "Heir" } else { "Make heir" }
    </span>
    <span class="plaque">
      if person is not none {
        <span class="roomy">"{words.given_name(place.generation, birth)} the "</span>
      }
      {words.rank(birth)}
    </span>
  </button>
}

view Seat(place: Place, person: Person?) {
  live marriage: Marriage = place.generation
  live spouse = game.arranged.spouse(@marriage)
  live is_current = planning.current == @marriage

  <button
    class="frame seat"
    id="seat-{@marriage}"
    aria-label="Marriage {@marriage}"
    aria-pressed={@is_current}
    aria-description={@spouse?.title() else "empty"}
    class.aimed-at={carrying.target == @marriage}
    on.pointerdown={carrying.begin(:seat(@marriage), event)}
    on.click={carrying.press(:seat(@marriage))}
  >
    if @spouse is some(spouse) {
      <Picture key={spouse} place={place} person={person}/>
      if game.arranged.forebear(@marriage) is some(forebear) {
        <span class="tag">"from {words.numeral(forebear)}"</span>
      }
      <span class="plaque">{spouse.title()}</span>
    } else {
      <span class="sketch vacancy">
        <Icon name={icons.heart}/>if @is_current { "Choose a suitor" }
      </span>
      <span class="plaque">"Spouse"</span>
    }
  </button>
  if @spouse is some(spouse) {
    <button
      class="dismiss"
      aria-label="Send away {spouse.title()}"
      on.click={planning.dismiss(@marriage)}
    >
      <Icon name={icons.x}/>
    </button>
  }
}

view Picture(place: Place, person: Person?) {
  if person is some(sitter) {
    <span class="picture">
      <Portrait
        person={sitter}
        costume={costume(game.arranged, place)}
        facing={layout.facing(game.arranged, place)}
        seed={seed(game.arranged, place)}
      />
    </span>
  } else {
    <Sketch/>
  }
}

pub fn costume(plan: Plan, place: Place) -> Costume {
  era = costumes.era(place.generation)
  match place.role {
    :spouse => costumes.married(era, plan.spouse_side(place.generation))
    :born(birth) if birth != heir_birth(plan, place.generation) => costumes.bareheaded(era)
    _ if place.generation == 1 or place.generation == generations => costumes.crowned(era)
    _ if plan.spouse(place.generation) is some(spouse) => costumes.married(era, spouse.side.other())
    else => costumes.bareheaded(era)
  }
}

// A spouse keeps the colors that they wore as a suitor.
pub fn seed(plan: Plan, place: Place) -> Int {
  match place.role {
    :born(birth) => place.generation + Int(birth)
    :spouse => plan.spouse(place.generation).map(suitor => Int(suitor)) else 0
  }
}
