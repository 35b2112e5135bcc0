// The chronicler, who proclaims while the press runs, and otherwise says what to do next.
import ../art/costumes
import ../art/portrait { Figure }
import ../art/shapes { Shapes, disc, shape }
import ../rules/faces { Airs, Face, Looks }
import ../rules/history { Crisis }
import ../rules/plan { Generation }
import ../rules/solver { could_other_child_win }
import ../rules/words { numeral }
import ../speech/remarks
import ../state/game
import ../state/planning
import ../state/press
import ../state/topic { Topic }

const face = Face {
  looks: Looks { hair_color: :white, eye: :spectacled, chin: :receding },
  airs: Airs { hair: :spikes, skin: :tan, mouth: :grin },
}

const scroll = [
  shape(:white, "M80 124 H112 L106 156 H74Z"),
  shape(:line, "M84 134 h20 M83 140 h20 M82 146 h13"),
  disc(:gold, 112, 125, 4),
]

pub view Chronicler() {
  <div class="chronicler" class.proclaiming={press.is_running}>
    <svg viewBox="10 14 110 139" role="img" aria-label="The chronicler">
      <Figure face={face} costume={costumes.married(:tudor, :left)} is_snub={true}/>
      <Shapes shapes={scroll}/>
    </svg>
    <p class="speech" role="status">{speech()}</p>
  </div>
}

fn speech() -> Text {
  if press.is_running { return cry() }
  if topic.current is some(asked) { return answer(asked) }
  if game.is_save_lost {
    return "Alas! Your save couldn't be read, so every chronicle starts afresh."
  }

  if game.is_sheet_lost {
    return "Alas! This chronicle's sheet couldn't be read, so it starts afresh."
  }

  if game.is_won {
    return "Hear ye! The chronicle is fulfilled, in every particular!"
  }

  if press.disasters.first() is some(crisis) {
    return "History is displeased with generation {numeral(crisis.generation)}. {remedy(crisis)}"
  }

  if not game.court.has_cousins
      and blue_lost_in(press.inked) is some(generation)
      and game.chronicle.puzzle.is_nose_wanted_after(generation) {
    return "History still needs that blue! Try the other child in generation {numeral(generation)}."
  }

  next_step()
}

fn next_step() -> Text {
  is_blue_gone = blue_lost_in(press.inked) is not none
  marriage = planning.current else {
    if is_blue_gone { return "All are wed! Choose each heir, and pull the lever." }
    return "All are wed! Follow the blue down the pipes, choose each heir, and pull the lever."
  }

  if game.arranged.spouse(marriage) is some(spouse) {
    return "Choose a suitor to take {spouse.title()}'s place."
  }

  if marriage == 1 {
    return "Hear ye! The Founder requires a spouse. Kindly choose a suitor."
  }

  request = "Pick the heir of generation {numeral(marriage)}, and then a suitor."
  if is_blue_gone { request } else { "Which child gets the blue? {request}" }
}

fn answer(asked: Topic) -> Text {
  match asked {
    :remark(text) => text
    :plate(slot) => remarks.provenance(game.arranged, slot, press.shown_ink(slot))
  }
}

fn cry() -> Text {
  news = press.news_of(press.inked) else return "Hear ye! Stand clear of the press!"
  match news.verdict {
    none => news.text
    some(:triumph) => "Triumph! {news.text}"
    some(_) => "Disaster! {news.text}"
  }
}

fn remedy(crisis: Crisis) -> Text {
  puzzle = game.chronicle.puzzle
  if puzzle.would_other_child_do(game.arranged, crisis)
      or (puzzle.court.has_cousins
        and could_other_child_win(puzzle, game.arranged, crisis.generation - 1)) {
    return "Try the other child in generation {numeral(crisis.generation)}."
  }

  if blue_lost_in(crisis.generation) is some(generation) {
    return "The blue left the line in generation {numeral(generation)}."
  }

  "Change a marriage above it, and pull again."
}

// When the blue last left the line, or none if the heir of `last` holds it.
fn blue_lost_in(last: Generation) -> Generation? {
  for generation in reverse 2..=last {
    turn = (try press.news_of(generation)).turn
    if turn == :loses_blue { return generation }
    if turn != :no_blue { return none }
  }

  none
}
