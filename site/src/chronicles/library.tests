import ../rules/dynasty { heirs }
import ../rules/people { Suitor }
import ../rules/plan { Plan }
import ../rules/plates { Birth, Ink }
import ../rules/sample_plans { shuffled_plan }
import ../rules/solver { advise }

fn advised_plan(book: Book) -> Plan {
  var plan = Plan()
  for _ in 1..=11 {
    if advise(book.chronicle().puzzle, plan) is some(advice) { advice.apply(edit plan) }
  }

  plan
}

test "the first chronicle is the one in the brief" {
  crises = Book.coronation.chronicle().puzzle.crises
  expect crises.map(it => (it.generation, it.need)) == [(4, :nose), (7, :no_nose), (12, :nose)]
}

test "eleven hints fulfill any chronicle" {
  for book in Book.all {
    expect book.chronicle().puzzle.is_fulfilled_by(advised_plan(book))
  }
}

test "hints rescue any plan for any chronicle" (
  book: Book,
  ranks: [u8; 12],
  successors: [Birth; 11],
) {
  set_time_limit(120s)
  puzzle = book.chronicle().puzzle
  var plan = shuffled_plan(ranks, successors)
  for _ in 1..=11 {
    if advise(puzzle, plan) is some(advice) { advice.apply(edit plan) }
  }

  expect puzzle.is_fulfilled_by(plan) and advise(puzzle, plan) is none
}

test "no generation has two crises, since the sheet has room for only one" {
  for book in Book.all {
    crises = book.chronicle().puzzle.crises
    for i in 1..crises.size { expect crises[i - 1].generation < crises[i].generation }
  }
}

test "no chronicle is won by marrying the suitors in order" {
  var plan = Plan()
  for marriage in 1..=11 { plan.marry(marriage, Suitor.all[marriage - 1]) }
  expect not Book.all.any(book => book.chronicle().puzzle.is_fulfilled_by(plan))
}

test "the Revolution ends with the blue abroad, as its ending says" {
  line = heirs(Book.revolution.chronicle().puzzle.court, advised_plan(:revolution))
  expect not line[11].plates.has(:blue)
}

fn supply(book: Book, ink: Ink) -> Int {
  Suitor.all.sum(suitor => book.chronicle().puzzle.court.person(suitor).plates.count(ink))
}

fn bans(book: Book) -> Int {
  book.chronicle().puzzle.crises.count(it => it.need == :no_nose)
}

test "the prefaces tell the truth about what's in short supply" {
  expect supply(:lean_years, :pink) == 4
  expect Book.lean_years.chronicle().puzzle.crises.size - bans(:lean_years) == 4
  expect supply(:revolution, :blank) < bans(:revolution)
}
