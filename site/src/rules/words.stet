// What generations, people and history's demands are called. Whole sentences are in speech/.
import ./dynasty { Place, heir_birth }
import ./history { Need }
import ./people { Person }
import ./plan { Generation, Plan }
import ./plates { Birth }

const numerals: List<Text> = [
  "I", "II", "III", "IV", "V", "VI", "VII", "VIII", "IX", "X", "XI", "XII",
]

// An heir may turn out a lord or a lady, depending on the match, so these names suit either.
const elder_names: List<Text> = [
  "Robin", "Jules", "Ellis", "Darcy", "Noel", "Remy", "Merle", "Rory", "Gale", "Fran", "Alexis",
]

const younger_names: List<Text> = [
  "Kit", "Pip", "Wren", "Lou", "Sid", "Nat", "Ash", "Jo", "Sam", "Lee", "Max",
]

pub fn numeral(generation: Generation) -> Text { numerals[generation - 1] }

pub fn rank(birth: Birth) -> Text {
  if birth == :elder { "Elder" } else { "Younger" }
}

pub fn given_name(generation: Generation, birth: Birth) -> Text {
  require generation > 1

  if birth == :elder { elder_names[generation - 2] } else { younger_names[generation - 2] }
}

pub fn name(plan: Plan, place: Place) -> Text {
  match place.role {
    :spouse => plan.spouse(place.generation)?.title() else "a suitor yet to be chosen"
    :born(_) if place.generation == 1 => "the Founder"
    :born(birth) => "{given_name(place.generation, birth)} the {rank(birth)}"
  }
}

// For someone who can't see the portrait.
pub fn describe(person: Person) -> Text {
  plates = "{person.plates.left.name} on the left, {person.plates.right.name} on the right"
  if person.has_nose() { "{plates}, and has the Nose" } else { plates }
}

pub fn demand(need: Need) -> Text {
  match need {
    :nose => "Nose required"
    :no_nose => "Nose forbidden"
    :nose_on(birth) => "Nose on the {birth.name}"
  }
}

// Such as "the elder of IV".
pub fn forebear(plan: Plan, generation: Generation) -> Text {
  "the {heir_birth(plan, generation).other().name} of {numeral(generation)}"
}
