import random
import ../rules/dynasty { Family, child_of, families_of, heirs }
import ../rules/history { Puzzle, judge }
import ../rules/people { Person, Suitor, descendant, founder }
import ../rules/plan { Plan }
import ../rules/plates { Birth, Ink, Plates }
import ../rules/sample_plans { drawn_from }
import ../rules/solver { advise, could_other_child_win }

fn advised_plan(book: Book) -> Plan {
  var plan = Plan()
  for _ in 1..=11 {
    if advise(book.chronicle().puzzle, plan) is some(advice) { advice.apply(edit plan) }
  }

  plan
}

test "the first chronicle is the one in the brief" {
  crises = Book.coronation.chronicle().puzzle.crises
  expect crises.map(it => (it.generation, it.need)) == [(4, :nose), (7, :no_nose), (12, :nose)]
}

test "eleven hints fulfill any chronicle" {
  for book in Book.all {
    expect book.chronicle().puzzle.is_fulfilled_by(advised_plan(book))
  }
}

test "hints rescue any plan for any chronicle" (
  book: Book,
  ranks: [u8; 12],
  successors: [Birth; 11],
) {
  set_time_limit(120s)
  puzzle = book.chronicle().puzzle
  var plan = drawn_from(puzzle.court, ranks, successors)
  for _ in 1..=11 {
    if advise(puzzle, plan) is some(advice) { advice.apply(edit plan) }
  }

  expect puzzle.is_fulfilled_by(plan) and advise(puzzle, plan) is none
}

// `abroad` has the first generation in which each ink was passed over, for each single cousin.
data Position { wed: Int, heir: Plates, abroad: List<Int?> }

// A plain search, which never takes one suitor for another. `wed` has a bit for each who's married,
// and `spares` are the children who were passed over.
fn can_win(
  puzzle: Puzzle,
  heir: Person,
  spares: [Person],
  wed: Int,
  edit known: Map<Position, Bool>,
) -> Bool {
  generation = spares.size + 1
  if generation == 12 { return true }
  single = puzzle.court.suitors().filter(it => (wed & (1 << Int(it))) == 0)
  var position = Position { wed, heir: heir.plates, abroad: [] }
  for cousin in single.filter(it => it.is_cousin()) {
    for ink in Ink.all {
      position.abroad.push(spares.find_where(it => it.plates.at(cousin.side) == ink))
    }
  }

  if known.get(position) is some(answer) { return answer }
  var is_found = false
  for (suitor, family) in next_families(puzzle, heir, spares, wed) {
    is_found = is_found
      or can_win(puzzle, family.heir, spares + [family.spare], wed | (1 << Int(suitor)), edit known)
  }

  known[position] = is_found
  is_found
}

// Each way to arrange the next marriage that brings no disaster.
fn next_families(
  puzzle: Puzzle,
  heir: Person,
  spares: [Person],
  wed: Int,
) -> List<(Suitor, Family)> {
  var found = List<(Suitor, Family)>()
  marriage = spares.size + 1
  if marriage == 12 { return found }
  for suitor in puzzle.court.suitors().filter(it => (wed & (1 << Int(it))) == 0) {
    spouses: List<Person> = if suitor.is_cousin() {
      spares[..max(marriage - 3, 0)].map(it => descendant(it, suitor))
    } else {
      [puzzle.court.person(suitor)]
    }

    for spouse in spouses {
      for birth in Birth.all {
        child = child_of(heir, spouse, suitor.side, birth)
        spare = child_of(heir, spouse, suitor.side, birth.other())
        if puzzle.crises.all(
          it => it.generation != marriage + 1 or judge(it.need, child, birth) == :triumph
        ) {
          found.push((suitor, Family { spouse, heir: child, spare }))
        }
      }
    }
  }

  found
}

fn first_hopeless(puzzle: Puzzle, plan: Plan, edit known: Map<Position, Bool>) -> Int? {
  line = heirs(puzzle.court, plan)
  spares = families_of(puzzle.court, plan).map(it => it.spare)
  var wed = 0
  for marriage in 1..=11 {
    wed += (1 << Int(plan.spouse(marriage) else panic("the plan is full")))
    if puzzle.crisis_in(marriage + 1) is some(it) and puzzle.verdict(plan, it) != some(:triumph) {
      return marriage
    }

    if not can_win(puzzle, line[marriage], spares[..marriage], wed, edit known) { return marriage }
  }

  none
}

test "in each chronicle, a hint is about the first hopeless marriage, however early that is" {
  set_time_limit(120s)
  puzzle = each(Book.all).chronicle().puzzle
  var known = Map<Position, Bool>(), rng = random.new(1), ranks: [u8; 12] = [0; 12]
  for _ in 0..20 {
    for edit rank in ranks { rank = u8(rng.below(256)) }
    var plan = drawn_from(puzzle.court, ranks, [Birth.all[rng.below(2)]; 11])
    while advise(puzzle, plan) is some(advice) {
      expect first_hopeless(puzzle, plan, edit known) == advice.marriage
      advice.apply(edit plan)
    }
  }
}

test "the other child could still win just when a plain search finds a way" {
  set_time_limit(120s)
  puzzle = each(Book.all[5..]).chronicle().puzzle
  var known = Map<Position, Bool>(), rng = random.new(2), ranks: [u8; 12] = [0; 12]
  var answers = Set<Bool>()
  for _ in 0..20 {
    for edit rank in ranks { rank = u8(rng.below(256)) }
    var plan = drawn_from(puzzle.court, ranks, [Birth.all[rng.below(2)]; 11])
    while advise(puzzle, plan) is some(advice) {
      var switched = copy plan
      switched.choose_successor(advice.marriage, plan.successor(advice.marriage).other())
      is_hopeful = (first_hopeless(puzzle, switched, edit known) else 12) > advice.marriage
      expect could_other_child_win(puzzle, plan, advice.marriage) == is_hopeful
      answers.add(is_hopeful)
      advice.apply(edit plan)
    }
  }

  expect answers.size == 2
}

test "hints fill the gaps in a winning plan, and leave its other spouses and forebears alone" (
  book: Book,
  ranks: [u8; 12],
  is_gap: [Bool; 11],
) {
  set_time_limit(120s)
  puzzle = book.chronicle().puzzle
  var winner = drawn_from(puzzle.court, ranks, [Birth.elder; 11])
  while advise(puzzle, winner) is some(advice) { advice.apply(edit winner) }
  var plan = copy winner
  for i in 0..11 {
    if is_gap[i] { plan.dismiss(i + 1) }
  }

  while advise(puzzle, plan) is some(advice) { advice.apply(edit plan) }
  for i in 0..11 { expect is_gap[i] or plan.matches[i] == winner.matches[i] }
}

test "no generation has two crises, since the sheet has room for only one" {
  for book in Book.all {
    crises = book.chronicle().puzzle.crises
    for i in 1..crises.size { expect crises[i - 1].generation < crises[i].generation }
  }
}

test "no chronicle is won by marrying the suitors in order" {
  puzzle = each(Book.all).chronicle().puzzle
  var plan = Plan()
  for marriage in 1..=11 { plan.marry(marriage, puzzle.court.suitors()[marriage - 1]) }
  expect not puzzle.is_fulfilled_by(plan)
}

test "the Revolution ends with the blue abroad, as its ending says" {
  line = heirs(Book.revolution.chronicle().puzzle.court, advised_plan(:revolution))
  expect not line[11].plates.has(:blue)
}

fn supply(book: Book, ink: Ink) -> Int {
  court = book.chronicle().puzzle.court
  court.suitors().filter(it => not it.is_cousin()).sum(it => court.person(it).plates.count(ink))
}

fn bans(book: Book) -> Int {
  book.chronicle().puzzle.crises.count(it => it.need == :no_nose)
}

test "the prefaces tell the truth about what's in short supply" {
  expect supply(:lean_years, :pink) == 4
  expect Book.lean_years.chronicle().puzzle.crises.size - bans(:lean_years) == 4
  expect supply(:revolution, :blank) < bans(:revolution)
}

test "The Exile's suitors bring only pink, and it bans the Nose from V to VIII" {
  expect supply(:exile, :pink) == 20 and supply(:exile, :blank) == 0
  expect Book.exile.chronicle().puzzle.crises.map(it => (it.generation, it.need)) == [
    (3, :nose), (5, :no_nose), (6, :no_nose), (7, :no_nose), (8, :no_nose), (9, :nose_on(:younger)),
    (12, :nose),
  ]
}

test "just the last three chronicles have cousins" {
  for book in Book.all {
    expect book.chronicle().puzzle.court.has_cousins == (Int(book) >= 5)
  }
}

test "The Hand-Me-Downs wants five Noses of four pinks, with the Founder's" {
  expect supply(:hand_me_downs, :pink) + 1 == 4
  expect Book.hand_me_downs.chronicle().puzzle.crises.size - bans(:hand_me_downs) == 5
}

// Walks through every winning plan, and counts them by how often the blue comes home.
type Census { puzzle: Puzzle, wins: [Int; 3] = [0; 3], known: Map<Position, Bool> = Map() }

// It gives up past this many, since the gentler chronicles have millions.
const census_limit = 12_000

fn Census.walk(edit self, heir: Person, spares: [Person], wed: Int, homecomings: Int) {
  if @wins.sum() > census_limit or not can_win(@puzzle, heir, spares, wed, edit @known) { return }
  if spares.size == 11 { @wins[homecomings] += 1 }
  for (suitor, family) in next_families(@puzzle, heir, spares, wed) {
    blues = homecomings + family.spouse.plates.count(:blue)
    @walk(family.heir, spares + [family.spare], wed | (1 << Int(suitor)), blues)
  }
}

fn wins_of(book: Book) -> [Int; 3] {
  var census = Census { puzzle: book.chronicle().puzzle }
  census.walk(founder, [], 0, 0)
  census.wins
}

test "the last chronicle has the fewest wins, and each brings the blue home twice" {
  set_time_limit(300s)
  expect wins_of(:round_trip) == [0, 0, 10_824]
  for book in Book.all[..7] { expect wins_of(book).sum() > census_limit }
}
