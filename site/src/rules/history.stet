// What history demands of a dynasty, and whether it gets it.
import ./dynasty { Place, heir_birth, heirs, person_at }
import ./people { Court, Person }
import ./plan { Generation, Match, Plan, generations }
import ./plates { Birth }

pub type Need = nose | no_nose | nose_on(Birth)
pub type Verdict = triumph | disaster | wrong_child

pub type Scene = fire | posters | crowning

// `story` sets the scene, and the chronicler proclaims either `triumph` or `disaster`.
pub data Crisis {
  key generation: Generation,
  need: Need,
  title: Text = "",
  story: Text = "",
  triumph: Text = "",
  disaster: Text = "",
  picture: Scene? = none,
}

pub data Puzzle { court: Court, crises: List<Crisis> }

// History looks only at the heir, and never at the child who was passed over.
pub fn judge(need: Need, heir: Person, birth: Birth) -> Verdict {
  claim (result == :triumph) == is_met(need, heir, birth)
  claim (result == :wrong_child) == (heir.has_nose() and need == :nose_on(birth.other()))

  match need {
    :no_nose => if heir.has_nose() { :disaster } else { :triumph }
    _ if not heir.has_nose() => :disaster
    :nose_on(wanted) if wanted != birth => :wrong_child
    else => :triumph
  }
}

spec fn is_met(need: Need, heir: Person, birth: Birth) -> Bool {
  is_overprinted = heir.plates.count(:blue) == 1 and heir.plates.count(:pink) == 1
  match need {
    :nose => is_overprinted
    :no_nose => not is_overprinted
    :nose_on(wanted) => is_overprinted and birth == wanted
  }
}

pub fn Puzzle.crisis_in(self, generation: Int) -> Crisis? {
  @crises.first_where(crisis => crisis.generation == generation)
}

// It's none if the line stops short of the crisis.
pub fn Puzzle.verdict(self, plan: Plan, crisis: Crisis) -> Verdict? {
  heir = try heirs(@court, plan).get(crisis.generation - 1)
  judge(crisis.need, heir, heir_birth(plan, crisis.generation))
}

pub fn Puzzle.is_fulfilled_by(self, plan: Plan) -> Bool {
  claim result
    == (plan.reach() == generations and plan.is_drawn_from(@court) and every crisis in @crises {
      is_met(
        crisis.need,
        heirs(@court, plan)[crisis.generation - 1],
        heir_birth(plan, crisis.generation),
      )
    })

  plan.reach() == generations
    and plan.is_drawn_from(@court)
    and @crises.all(crisis => @verdict(plan, crisis) == some(:triumph))
}

pub fn Puzzle.is_nose_wanted_after(self, generation: Generation) -> Bool {
  claim result == any crisis in @crises {
    crisis.generation > generation and crisis.need is :nose | :nose_on(_)
  }

  @crises.any(it => it.generation > generation and it.need != :no_nose)
}

// Where there are no cousins, the chronicler calls a lost blue back just when its loss dooms a
// later crisis, and so never scolds a player who was right to give it away.
pub proof fn blue_is_missed_only_if_needed(puzzle: Puzzle, plan: Plan, lost_in: Generation) {
  require plan.reach() == generations
  require not puzzle.court.has_cousins and plan.is_drawn_from(puzzle.court)
  require not heirs(puzzle.court, plan)[lost_in - 1].plates.has(:blue)
  claim puzzle.is_nose_wanted_after(lost_in) == any crisis in puzzle.crises {
    crisis.generation > lost_in and puzzle.verdict(plan, crisis) != some(:triumph)
  }
}

// Whether the child who was passed over would meet the crisis, and keep a blue that's needed.
pub fn Puzzle.would_other_child_do(self, plan: Plan, crisis: Crisis) -> Bool {
  birth = heir_birth(plan, crisis.generation).other()
  place = Place { generation: crisis.generation, role: :born(birth) }
  other = person_at(@court, plan, place) else return false
  judge(crisis.need, other, birth) == :triumph
    and (other.plates.has(:blue) or not @is_nose_wanted_after(crisis.generation))
}

// The other child is advised just when pressing it brings a triumph, and leaves the blue in the
// line if history still needs it.
pub proof fn other_child_is_good_advice(
  puzzle: Puzzle,
  plan: Plan,
  switched: Plan,
  crisis: Crisis,
) {
  require 1 < crisis.generation <= plan.reach()
  require every i, arranged in plan.matches {
    successor = if i == crisis.generation - 2 {
      arranged.successor.other()
    } else {
      arranged.successor
    }

    switched.matches[i] == Match { ..arranged, successor }
  }

  claim puzzle.would_other_child_do(plan, crisis)
    == (puzzle.verdict(switched, crisis) == some(:triumph)
      and (heirs(puzzle.court, switched)[crisis.generation - 1].plates.has(:blue)
        or not puzzle.is_nose_wanted_after(crisis.generation)))

  dynasty.families_come_from_above(puzzle.court, plan, switched, crisis.generation - 1)
}
