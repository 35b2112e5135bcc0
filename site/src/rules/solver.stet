// Searches for a way to fulfill a chronicle, and for advice that leads a player to one.
import ./dynasty { Family, heir_of, wed }
import ./history { Puzzle, judge }
import ./people { Suitor }
import ./plan {
  Generation, Marriage, Match, Plan, allowed_forebears, generations, is_descent_sound,
  is_forebear_allowed,
}
import ./plates { Birth, Plates }

// How one marriage should be arranged.
pub data Advice { marriage: Marriage, arranged: Match }
  where arranged.spouse is not none
    and is_descent_sound(marriage, arranged.spouse, arranged.forebear)

pub fn Advice.spouse(self) -> Suitor { @arranged.spouse else panic("advice names a spouse") }

pub fn Advice.apply(self, edit plan: Plan) {
  spec is_refused = (old plan).too_early(@marriage, @spouse()) is not none
  claim if is_refused { identical(plan, old plan) } else { is_followed(self, plan) }

  // A hint never takes a suitor from above, so it's never refused.
  claim if not is_married_above(self, old plan) {
    not is_refused and agree_above(@marriage, plan, old plan)
  }

  // It alters no other heir, and no other marriage but the one that its spouse comes from.
  claim is_refused or every i, was in (old plan).matches {
    now = plan.matches[i]
    i == @marriage - 1
      or if was.spouse == @arranged.spouse {
        now.spouse == (old plan).spouse(@marriage) and now.successor == was.successor
      } else {
        now == was
      }
  }

  if plan.too_early(@marriage, @spouse()) is not none { return }
  plan.marry(@marriage, @spouse())
  plan.choose_successor(@marriage, @arranged.successor)
  if @arranged.forebear is some(forebear) { plan.choose_forebear(@marriage, forebear) }
}

spec fn is_followed(advice: Advice, plan: Plan) -> Bool {
  plan.matches[advice.marriage - 1] == advice.arranged
}

spec fn is_married_above(advice: Advice, plan: Plan) -> Bool {
  any i in 0..advice.marriage - 1 { plan.matches[i].spouse == advice.arranged.spouse }
}

spec fn agree_above(marriage: Marriage, a: Plan, b: Plan) -> Bool {
  every i in 0..marriage - 1 { a.matches[i] == b.matches[i] }
}

// Keeps as much as it can of the top of the player's plan. If mending the next marriage and filling
// the gaps is enough to win, it keeps all the rest too.
pub fn solve(puzzle: Puzzle, wishes: Plan) -> Plan? {
  claim if result is some(plan) { puzzle.is_fulfilled_by(plan) }

  winner = try find_win(puzzle, wishes, may_overrule: true)
  flaw = wishes.first_difference(winner) else return winner
  free = puzzle.court.suitors().filter(suitor => (wishes.marriage_of(suitor) else flaw) >= flaw)
  for repair in options(wishes, flaw, free) {
    var mended = copy wishes
    Advice { marriage: flaw, arranged: repair }.apply(edit mended)
    if find_win(puzzle, mended, may_overrule: false) is some(gentler) { return gentler }
  }

  winner
}

fn find_win(puzzle: Puzzle, wishes: Plan, may_overrule: Bool) -> Plan? {
  claim if result is some(plan) { puzzle.is_fulfilled_by(plan) }

  var search = Search { puzzle, wishes, may_overrule }
  if not search.extend() { return none }
  var plan = Plan()
  for i, arranged in search.steps { Advice { marriage: i + 1, arranged }.apply(edit plan) }
  if not puzzle.is_fulfilled_by(plan) { panic("the search meets every crisis on its way") }
  plan
}

// Sets right the first marriage that's empty, or from which there's no way to win.
pub fn advise(puzzle: Puzzle, plan: Plan) -> Advice? {
  // A player is never told that a losing plan needs no change.
  claim (result is none) == puzzle.is_fulfilled_by(plan)

  // A hint changes something, takes nobody from the marriages above it, and is a step toward a win.
  claim if result is some(advice) {
    not is_followed(advice, plan) and not is_married_above(advice, plan)
  }

  claim if result is some(advice) {
    any winner: Plan {
      puzzle.is_fulfilled_by(winner)
        and agree_above(advice.marriage, plan, winner)
        and is_followed(advice, winner)
    }
  }

  if puzzle.is_fulfilled_by(plan) { return none }
  solution = solve(puzzle, plan) else panic("every chronicle can be won")
  marriage = plan.first_difference(solution) else panic("the solution wins, and the plan doesn't")
  Advice { marriage, arranged: solution.matches[marriage - 1] }
}

// Whether some win has the plan's marriages down to this one, but with this one's other child.
pub fn could_other_child_win(puzzle: Puzzle, plan: Plan, marriage: Marriage) -> Bool {
  claim if result {
    any winner: Plan {
      puzzle.is_fulfilled_by(winner)
        and agree_above(marriage, plan, winner)
        and winner.matches[marriage - 1]
          == Match { ..plan.matches[marriage - 1], successor: plan.successor(marriage).other() }
    }
  }

  var switched = copy plan
  switched.choose_successor(marriage, plan.successor(marriage).other())
  winner = find_win(puzzle, switched, may_overrule: true) else return false
  (switched.first_difference(winner) else generations) > marriage
}

// Unless it may overrule the wishes, a search only fills their empty marriages.
type Search {
  puzzle: Puzzle,
  wishes: Plan,
  may_overrule: Bool,
  steps: List<Match> = [],
  families: List<Family> = [],
  dead_ends: Set<Position> = Set(),
}

// All that the marriages so far mean for those to come.
data Position { spent: Int, heir: Plates, for_the_lord: Int, for_the_lady: Int }

// Adds the rest of the marriages, or returns false and leaves the steps as they were.
fn Search.extend(edit self) -> Bool {
  marriage = Marriage.of(@steps.size + 1) else return true
  position = Position {
    spent: @spent(),
    heir: heir_of(@families, marriage).plates,
    for_the_lord: @waiting_abroad(:lord_cousin),
    for_the_lady: @waiting_abroad(:lady_cousin),
  }

  if @dead_ends.has(position) { return false }

  for step in @choices(marriage) {
    family = wed(@puzzle.court, @families, marriage, step)
    if @puzzle.crises.any(
      it => it.generation == marriage + 1
        and judge(it.need, family.heir, step.successor) != :triumph
    ) {
      continue
    }

    @steps.push(step)
    @families.push(family)
    if @extend() { return true }
    _ = @steps.pop()
    _ = @families.pop()
  }

  @dead_ends.add(position)
  false
}

fn Search.choices(self, marriage: Marriage) -> List<Match> {
  wished = @wishes.matches[marriage - 1]
  if not @may_overrule and wished.spouse is not none { return [wished] }
  free = @puzzle.court.suitors().filter(suitor => @steps.all(step => step.spouse != suitor))
  options(@wishes, marriage, free.filter(it => @may_overrule or @wishes.marriage_of(it) is none))
}

// The player's own choice comes first, and then the suitors who aren't wanted elsewhere.
fn options(wishes: Plan, marriage: Marriage, suitors: [Suitor]) -> List<Match> {
  wished = wishes.successor(marriage)
  var found = List<Match>()
  for spouse in suitors.sorted_by(
    suitor => (wishes.spouse(marriage) != suitor, wishes.marriage_of(suitor) is not none)
  ) {
    for successor in [wished, wished.other()] {
      for forebear in forebears_for(wishes, marriage, spouse) {
        found.push(Match { spouse, successor, forebear })
      }
    }
  }

  found
}

// The forebear that a cousin already has comes first, and then the others from the nearest up.
fn forebears_for(wishes: Plan, marriage: Marriage, suitor: Suitor) -> List<Generation?> {
  if not suitor.is_cousin() { return [none] }
  wished = wishes.matches.first_where(it => it.spouse == suitor)?.forebear
  allowed_forebears(marriage).map(it => some(it)).sorted_by(it => it != wished)
}

// Suitors with the same side and plates are interchangeable, so this counts how many of each of
// the eight kinds are married, with a hexadecimal digit for each kind, and one for each cousin.
fn Search.spent(self) -> Int {
  @steps.sum(step => {
    spouse = step.spouse else panic("every step marries someone")
    kind = if spouse.is_cousin() { 4 } else { Int(@puzzle.court.dowries[Int(spouse)]) }
    16.pow(kind * 2 + Int(spouse.side))
  })
}

// Forebears who'd give a cousin the same ink are interchangeable too. This has a bit for each ink
// that the cousin could bring to the next marriage, and three more for each of the two after it.
fn Search.waiting_abroad(self, cousin: Suitor) -> Int {
  if not @puzzle.court.has_cousins or @steps.any(step => step.spouse == cousin) { return 0 }
  wished = @wishes.matches.first_where(it => it.spouse == cousin)?.forebear
  var inks = 0
  for i, family in @families {
    forebear = i + 2
    if not @may_overrule and wished is not none and wished != forebear { continue }
    ink = Int(family.spare.plates.at(cousin.side))
    for wait in 0..3 {
      if is_forebear_allowed(@steps.size + 1 + wait, forebear) { inks |= 1 << (3 * wait + ink) }
    }
  }

  inks
}
