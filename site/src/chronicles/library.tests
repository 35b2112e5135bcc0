import random
import ../rules/dynasty { child_of, families_of, heirs }
import ../rules/history { Puzzle, judge }
import ../rules/people { Person, Suitor, descendant }
import ../rules/plan { Plan }
import ../rules/plates { Birth, Ink, Plates }
import ../rules/sample_plans { drawn_from }
import ../rules/solver { advise }

fn advised_plan(book: Book) -> Plan {
  var plan = Plan()
  for _ in 1..=11 {
    if advise(book.chronicle().puzzle, plan) is some(advice) { advice.apply(edit plan) }
  }

  plan
}

test "the first chronicle is the one in the brief" {
  crises = Book.coronation.chronicle().puzzle.crises
  expect crises.map(it => (it.generation, it.need)) == [(4, :nose), (7, :no_nose), (12, :nose)]
}

test "eleven hints fulfill any chronicle" {
  for book in Book.all {
    expect book.chronicle().puzzle.is_fulfilled_by(advised_plan(book))
  }
}

test "hints rescue any plan for any chronicle" (
  book: Book,
  ranks: [u8; 12],
  successors: [Birth; 11],
) {
  set_time_limit(120s)
  puzzle = book.chronicle().puzzle
  var plan = drawn_from(puzzle.court, ranks, successors)
  for _ in 1..=11 {
    if advise(puzzle, plan) is some(advice) { advice.apply(edit plan) }
  }

  expect puzzle.is_fulfilled_by(plan) and advise(puzzle, plan) is none
}

// `abroad` has the first generation in which each ink was passed over, for each single cousin.
data Position { wed: Int, heir: Plates, abroad: List<Int?> }

// A plain search, which never takes one suitor for another. `wed` has a bit for each who's married,
// and `spares` are the children who were passed over.
fn can_win(
  puzzle: Puzzle,
  heir: Person,
  spares: [Person],
  wed: Int,
  edit known: Map<Position, Bool>,
) -> Bool {
  generation = spares.size + 1
  if generation == 12 { return true }
  single = puzzle.court.suitors().filter(it => (wed & (1 << Int(it))) == 0)
  var position = Position { wed, heir: heir.plates, abroad: [] }
  for cousin in single.filter(it => it.is_cousin()) {
    for ink in Ink.all {
      position.abroad.push(spares.find_where(it => it.plates.at(cousin.side) == ink))
    }
  }

  if known.get(position) is some(answer) { return answer }
  var is_found = false
  for suitor in single {
    spouses: List<Person> = if suitor.is_cousin() {
      spares[..max(generation - 3, 0)].map(it => descendant(it, suitor))
    } else {
      [puzzle.court.person(suitor)]
    }

    for spouse in spouses {
      for birth in Birth.all {
        if is_found { break }
        child = child_of(heir, spouse, suitor.side, birth)
        spare = child_of(heir, spouse, suitor.side, birth.other())
        is_found = puzzle.crises.all(
          it => it.generation != generation + 1 or judge(it.need, child, birth) == :triumph
        ) and can_win(puzzle, child, spares + [spare], wed | (1 << Int(suitor)), edit known)
      }
    }
  }

  known[position] = is_found
  is_found
}

fn first_hopeless(puzzle: Puzzle, plan: Plan, edit known: Map<Position, Bool>) -> Int? {
  line = heirs(puzzle.court, plan)
  spares = families_of(puzzle.court, plan).map(it => it.spare)
  var wed = 0
  for marriage in 1..=11 {
    wed += (1 << Int(plan.spouse(marriage) else panic("the plan is full")))
    if puzzle.crisis_in(marriage + 1) is some(it) and puzzle.verdict(plan, it) != some(:triumph) {
      return marriage
    }

    if not can_win(puzzle, line[marriage], spares[..marriage], wed, edit known) { return marriage }
  }

  none
}

test "in each chronicle, a hint is about the first hopeless marriage, however early that is" {
  set_time_limit(120s)
  puzzle = each(Book.all).chronicle().puzzle
  var known = Map<Position, Bool>(), rng = random.new(1), ranks: [u8; 12] = [0; 12]
  for _ in 0..20 {
    for edit rank in ranks { rank = u8(rng.below(256)) }
    var plan = drawn_from(puzzle.court, ranks, [Birth.all[rng.below(2)]; 11])
    while advise(puzzle, plan) is some(advice) {
      expect first_hopeless(puzzle, plan, edit known) == advice.marriage
      advice.apply(edit plan)
    }
  }
}

test "no generation has two crises, since the sheet has room for only one" {
  for book in Book.all {
    crises = book.chronicle().puzzle.crises
    for i in 1..crises.size { expect crises[i - 1].generation < crises[i].generation }
  }
}

test "no chronicle is won by marrying the suitors in order" {
  puzzle = each(Book.all).chronicle().puzzle
  var plan = Plan()
  for marriage in 1..=11 { plan.marry(marriage, puzzle.court.suitors()[marriage - 1]) }
  expect not puzzle.is_fulfilled_by(plan)
}

test "the Revolution ends with the blue abroad, as its ending says" {
  line = heirs(Book.revolution.chronicle().puzzle.court, advised_plan(:revolution))
  expect not line[11].plates.has(:blue)
}

fn supply(book: Book, ink: Ink) -> Int {
  court = book.chronicle().puzzle.court
  court.suitors().filter(it => not it.is_cousin()).sum(it => court.person(it).plates.count(ink))
}

fn bans(book: Book) -> Int {
  book.chronicle().puzzle.crises.count(it => it.need == :no_nose)
}

test "the prefaces tell the truth about what's in short supply" {
  expect supply(:lean_years, :pink) == 4
  expect Book.lean_years.chronicle().puzzle.crises.size - bans(:lean_years) == 4
  expect supply(:revolution, :blank) < bans(:revolution)
}
