// What the chronicler says in answer to a move, a hint or a question about a plate.
import ../rules/people { Suitor }
import ../rules/plan { Generation, Marriage, Plan, marriages }
import ../rules/plates { Ink }
import ../rules/solver { Advice }
import ../rules/tracing { Slot, heirloom, is_brought_in, trail }
import ../rules/words { forebear, name, numeral }

pub const no_hint_needed = "I wouldn't change a thing."
pub const changed_elsewhere = "This sheet was changed in another tab. Here it is as it now stands."

pub fn no_place_for(suitor: Suitor) -> Text {
  "Every heir is married. Pick a spouse on the sheet, and {suitor.title()} can take that place."
}

pub fn too_early(cousin: Suitor) -> Text {
  "{cousin.title()} can't marry before generation IV. "
    + "A cousin needs a forebear who was passed over at least two generations above."
}

// `ink` is none for a plate that's still in pencil.
pub fn provenance(plan: Plan, slot: Slot, ink: Ink?) -> Text {
  hands = trail(plan, slot)
  origin = hands[hands.size - 1].place
  if not is_brought_in(plan, hands[hands.size - 1]) {
    vacancy = "generation {numeral(origin.generation - 1)}"
    return "Who brings this plate depends on whether a lord or a lady marries into {vacancy}."
  }

  when = "generation {numeral(origin.generation)}"
  plate = if ink is some(it) { "{it.name} plate" } else { "plate" }
  arrival = "This {plate} came in with {name(plan, origin)} in {when}"
  if hands.size == 1 { return "{arrival}." }
  exiles = hands.reversed().filter_map(it => heirloom(plan, it)).map(it => name(plan, it.place))
  if not exiles.is_empty() {
    return "{arrival}, goes abroad with {exiles.join(" and again with ")}, "
      + "and comes home to {name(plan, slot.place)}."
  }

  "{arrival}, and is handed down {times(hands.size - 1)} to {name(plan, slot.place)}."
}

fn times(count: Int) -> Text {
  match count {
    1 => "once"
    2 => "twice"
    else => "{count} times"
  }
}

pub fn hint(advice: Advice, plan: Plan) -> Text { "Allow me. {explain(advice, plan)}" }

fn explain(advice: Advice, plan: Plan) -> Text {
  (marriage, spouse, arranged) = (advice.marriage, advice.spouse(), advice.arranged)
  if plan.spouse(marriage) == spouse { return amendment(advice, plan) }
  descent = arranged.forebear.map(it => " with {forebear(plan, it)} as forebear") else ""
  wedding = "{spouse.title()} marries into generation {numeral(marriage)}{descent}, "
    + "and their {arranged.successor.name} child carries on."
  former = plan.marriage_of(spouse) else return wedding
  match plan.spouse(marriage) {
    some(displaced) => "{wedding} {displaced.title()} moves to generation {numeral(former)}."
    none => "{wedding} That leaves generation {numeral(former)} unwed."
  }
}

// For a hint that keeps the spouse.
fn amendment(advice: Advice, plan: Plan) -> Text {
  Advice { marriage, arranged } = advice
  var changes = List<Text>()
  if arranged.forebear is some(generation) and plan.forebear(marriage) != generation {
    changes.push("{advice.spouse().title()}'s forebear had better be {forebear(plan, generation)}.")
  }

  if arranged.successor != plan.successor(marriage) {
    heir = "the heir of generation {numeral(marriage + 1)}"
    changes.push("The {arranged.successor.name} child had better be {heir}.")
  }

  changes.join(" ")
}

pub fn closing_up(
  closed: Marriage,
  before: Plan,
  after: Plan,
  with_new_forebears: [Marriage],
) -> Text {
  if after == before { return nothing_to_move(closed) }
  var said = "{movement(closed + 1, marriages, "up")}{farewell(before.spouse(closed))}"
  for marriage in with_new_forebears {
    cousin = after.spouse(marriage) else panic("a cousin is there")
    generation = after.forebear(marriage) else panic("every cousin has a forebear")
    said.add(" {cousin.title()}'s new forebear is {forebear(after, generation)}.")
  }

  said
}

pub fn making_room(marriage: Marriage, before: Plan, after: Plan) -> Text {
  if after == before { return nothing_to_move(marriage) }
  "{movement(marriage, marriages - 1, "down")}{farewell(before.spouse(marriages))}"
}

fn nothing_to_move(marriage: Marriage) -> Text {
  "Nothing changes, since the sheet is blank from marriage {numeral(marriage)} down."
}

// `first` and `last` are the marriages that move, as they were numbered before.
fn movement(first: Generation, last: Marriage, direction: Str) -> Text {
  if first > last {
    return "Marriage XI is struck out, and there's none below it to move."
  }

  if first == last { return "Marriage {numeral(first)} moves {direction}." }

  "Marriages {numeral(first)} to {numeral(last)} move {direction}."
}

fn farewell(spouse: Suitor?) -> Text {
  spouse.map(it => " {it.title()} is back on the desk.") else ""
}
