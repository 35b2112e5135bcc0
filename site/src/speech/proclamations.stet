// What the chronicler says as each generation is printed.
import ../rules/dynasty { Place, heir_birth, heirs, person_at }
import ../rules/history { Crisis, Puzzle, Verdict }
import ../rules/people { Person }
import ../rules/plan { Generation, Plan }
import ../rules/plates { Birth }
import ../rules/words

// How an heir compares with the one before. The blue is lost when the other child has it.
pub type Turn = continues | vanishes | hides | returns | loses_blue | no_blue

pub data Proclamation { turn: Turn, verdict: Verdict?, text: Text }

// It's none for the founder, and for a generation that the line doesn't reach.
pub fn proclaim(puzzle: Puzzle, plan: Plan, generation: Generation) -> Proclamation? {
  line = heirs(puzzle.court, plan)
  (parent, heir) = (try line.get(generation - 2), try line.get(generation - 1))
  seat = Place { generation: generation - 1, role: :spouse }
  spouse = try person_at(puzzle.court, plan, seat)
  turn = turn_between(parent, spouse, heir)
  birth = heir_birth(plan, generation)

  var cries = List<Text>(), verdict: Verdict? = none
  if spouse.plates.has(:blue) {
    cries.push("The blue comes home with {words.name(plan, seat)}!")
  }

  if puzzle.crisis_in(generation) is some(crisis) {
    verdict = puzzle.verdict(plan, crisis)
    cries.push(outcome(crisis, try verdict, birth))
  }

  if verdict is none or turn == :loses_blue { cries.push(gossip(turn, puzzle, plan, generation)) }
  Proclamation { turn, verdict, text: cries.join(" ") }
}

// What he calls out while the press runs, given the news of the last generation in ink.
pub fn cry(latest: Proclamation?) -> Text {
  news = latest else return "Hear ye! Stand clear of the press!"
  match news.verdict {
    none => news.text
    some(:triumph) => "Triumph! {news.text}"
    some(_) => "Disaster! {news.text}"
  }
}

fn turn_between(parent: Person, spouse: Person, heir: Person) -> Turn {
  claim (result == :loses_blue)
    == ((parent.plates.has(:blue) or spouse.plates.has(:blue)) and not heir.plates.has(:blue))

  if not parent.plates.has(:blue) and not spouse.plates.has(:blue) { return :no_blue }
  if not heir.plates.has(:blue) { return :loses_blue }
  match (parent.has_nose(), heir.has_nose()) {
    (true, true) => :continues
    (true, false) => :vanishes
    (false, false) => :hides
    (false, true) => :returns
  }
}

fn outcome(crisis: Crisis, verdict: Verdict, birth: Birth) -> Text {
  match verdict {
    :triumph => crisis.triumph
    :disaster => crisis.disaster
    :wrong_child => "The right Nose, on the wrong child! History sent for the {birth.other().name}."
  }
}

const pastimes: List<Text> = [
  "takes up the lute",
  "drinks from narrow glasses",
  "keeps bees",
  "reads with the book quite close",
  "sleeps face down",
  "stands near walls",
  "collects spoons",
  "writes a very long poem",
  "learns the waltz",
  "is often taken for someone else",
  "presses ferns",
]

const feats: List<Text> = [
  "has the doors widened",
  "is steered by the wind",
  "can smell next Tuesday",
  "is roosted on",
  "snuffs candles in other rooms",
  "gives shelter in the rain",
  "sneezes, and a windmill turns",
  "is marked on sea charts",
  "bows, and plows a furrow",
  "needs a second railway ticket",
  "is photographed in installments",
]

fn gossip(turn: Turn, puzzle: Puzzle, plan: Plan, generation: Generation) -> Text {
  birth = heir_birth(plan, generation)
  heir = words.given_name(generation, birth)
  spare = words.name(plan, Place { generation, role: :born(birth.other()) })
  match turn {
    :continues => "The Nose continues! {heir} {feats[generation - 2]}."
    :returns => "The Nose returns! {heir} {feats[generation - 2]}."
    :vanishes => "The Nose vanishes. {heir} {pastimes[generation - 2]}."
    :hides => "The blue bides its time. {heir} {pastimes[generation - 2]}."
    :loses_blue if puzzle.court.has_cousins => "The blue goes abroad with {spare}."
    :loses_blue => "The only blue goes abroad with {spare}, never to return."
    :no_blue => "No blue, and no Nose. {heir} {pastimes[generation - 2]}."
  }
}
