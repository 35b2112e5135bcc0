// What generations and people are called.
import ./dynasty { Place, heir_birth }
import ./history { Need }
import ./people { Person, Suitor }
import ./plan { Generation, Marriage, Plan, marriages }
import ./plates { Birth, Ink }
import ./solver { Advice }
import ./tracing { Slot, heirloom, is_brought_in, trail }

const numerals: List<Text> = [
  "I", "II", "III", "IV", "V", "VI", "VII", "VIII", "IX", "X", "XI", "XII",
]

// An heir may turn out a lord or a lady, depending on the match, so these names suit either.
const elder_names: List<Text> = [
  "Robin", "Jules", "Ellis", "Darcy", "Noel", "Remy", "Merle", "Rory", "Gale", "Fran", "Alexis",
]

const younger_names: List<Text> = [
  "Kit", "Pip", "Wren", "Lou", "Sid", "Nat", "Ash", "Jo", "Sam", "Lee", "Max",
]

pub fn numeral(generation: Generation) -> Text { numerals[generation - 1] }

pub fn rank(birth: Birth) -> Text {
  if birth == :elder { "Elder" } else { "Younger" }
}

pub fn given_name(generation: Generation, birth: Birth) -> Text {
  require generation > 1

  if birth == :elder { elder_names[generation - 2] } else { younger_names[generation - 2] }
}

pub fn name(plan: Plan, place: Place) -> Text {
  match place.role {
    :spouse => plan.spouse(place.generation)?.title() else "a suitor yet to be chosen"
    :born(_) if place.generation == 1 => "the Founder"
    :born(birth) => "{given_name(place.generation, birth)} the {rank(birth)}"
  }
}

// For someone who can't see the portrait.
pub fn describe(person: Person) -> Text {
  plates = "{person.plates.left.name} on the left, {person.plates.right.name} on the right"
  if person.has_nose() { "{plates}, and has the Nose" } else { plates }
}

pub fn demand(need: Need) -> Text {
  match need {
    :nose => "Nose required"
    :no_nose => "Nose forbidden"
    :nose_on(birth) => "Nose on the {birth.name}"
  }
}

// `ink` is none for a plate that's still in pencil.
pub fn provenance(plan: Plan, slot: Slot, ink: Ink?) -> Text {
  hands = trail(plan, slot)
  origin = hands[hands.size - 1].place
  if not is_brought_in(plan, hands[hands.size - 1]) {
    vacancy = "generation {numeral(origin.generation - 1)}"
    return "Who brings this plate depends on whether a lord or a lady marries into {vacancy}."
  }

  when = "generation {numeral(origin.generation)}"
  plate = if ink is some(it) { "{it.name} plate" } else { "plate" }
  arrival = "This {plate} came in with {name(plan, origin)} in {when}"
  if hands.size == 1 { return "{arrival}." }
  exiles = hands.reversed().filter_map(it => heirloom(plan, it)).map(it => name(plan, it.place))
  if not exiles.is_empty() {
    return "{arrival}, goes abroad with {exiles.join(" and again with ")}, "
      + "and comes home to {name(plan, slot.place)}."
  }

  "{arrival}, and is handed down {times(hands.size - 1)} to {name(plan, slot.place)}."
}

fn times(count: Int) -> Text {
  match count {
    1 => "once"
    2 => "twice"
    else => "{count} times"
  }
}

// Such as "the elder of IV".
pub fn forebear(plan: Plan, generation: Generation) -> Text {
  "the {heir_birth(plan, generation).other().name} of {numeral(generation)}"
}

pub fn explain(advice: Advice, plan: Plan) -> Text {
  if plan.spouse(advice.marriage) == advice.spouse { return amendment(advice, plan) }
  descent = advice.forebear.map(it => " with {forebear(plan, it)} as forebear") else ""
  wedding = "{advice.spouse.title()} marries into generation {numeral(advice.marriage)}{descent}, "
    + "and their {advice.successor.name} child carries on."
  former = plan.marriage_of(advice.spouse) else return wedding
  match plan.spouse(advice.marriage) {
    some(displaced) => "{wedding} {displaced.title()} moves to generation {numeral(former)}."
    none => "{wedding} That leaves generation {numeral(former)} unwed."
  }
}

// For a hint that keeps the spouse.
fn amendment(advice: Advice, plan: Plan) -> Text {
  var changes = List<Text>()
  if advice.forebear is some(generation) and plan.forebear(advice.marriage) != generation {
    changes.push("{advice.spouse.title()}'s forebear had better be {forebear(plan, generation)}.")
  }

  if advice.successor != plan.successor(advice.marriage) {
    heir = "the heir of generation {numeral(advice.marriage + 1)}"
    changes.push("The {advice.successor.name} child had better be {heir}.")
  }

  changes.join(" ")
}

pub fn closing_up(closed: Marriage, before: Plan, after: Plan) -> Text {
  if after == before { return nothing_to_move(closed) }
  var said = "{movement(closed + 1, marriages, "up")}{farewell(before.spouse(closed))}"
  for marriage in closed..marriages {
    cousin = after.spouse(marriage) else continue
    generation = after.forebear(marriage) else continue
    if before.lifted_forebear(marriage + 1, closed) is none {
      said.add(" {cousin.title()}'s new forebear is {forebear(after, generation)}.")
    }
  }

  said
}

pub fn making_room(marriage: Marriage, before: Plan, after: Plan) -> Text {
  if after == before { return nothing_to_move(marriage) }
  "{movement(marriage, marriages - 1, "down")}{farewell(before.spouse(marriages))}"
}

fn nothing_to_move(marriage: Marriage) -> Text {
  "Nothing changes, since the sheet is blank from marriage {numeral(marriage)} down."
}

// `first` and `last` are the marriages that move, as they were numbered before.
fn movement(first: Generation, last: Marriage, direction: Str) -> Text {
  if first > last {
    return "Marriage XI is struck out, and there's none below it to move."
  }

  if first == last { return "Marriage {numeral(first)} moves {direction}." }

  "Marriages {numeral(first)} to {numeral(last)} move {direction}."
}

fn farewell(spouse: Suitor?) -> Text {
  spouse.map(it => " {it.title()} is back on the desk.") else ""
}
