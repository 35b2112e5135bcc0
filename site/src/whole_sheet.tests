// Reads back the whole tree, and compares it with a plain model of README.md's rules. The model
// calls none of the code that works out or judges a dynasty.
import random
import test_tabs { BrowserTab, css }
import ./chronicles/library { Book }
import ./playing { open_printed }
import ./rules/dynasty { Place, Role }
import ./rules/history { Need }
import ./rules/plain_model { Held, deal, held_by }
import ./rules/plan { Marriage, Plan }
import ./rules/plates { Birth }
import ./rules/sample_plans { drawn_from, following_the_blue, shuffled_plan }
import ./rules/words { numeral }

with test_tabs

fn is_overprinted(inks: [Text]) -> Bool { inks.has("blue") and inks.has("pink") }

fn is_satisfied(need: Need, inks: [Text], birth: Birth) -> Bool {
  match need {
    :nose => is_overprinted(inks)
    :no_nose => not is_overprinted(inks)
    :nose_on(wanted) => is_overprinted(inks) and birth == wanted
  }
}

fn inks_at(tree: Map<Place, List<Held>>, generation: Int, role: Role) -> List<Text> {
  held_by(tree, generation, role).map(it => it.ink)
}

fn expect_sitter(tab: BrowserTab, generation: Int, role: Str, inks: [Text]) {
  sitter = "#generation-{generation} .role-{role}"
  expect playing.plates(tab, sitter) == inks.join(" ")
  expect tab.count(css("{sitter} .wash.ink-{inks[0]} + .wash.ink-{inks[1]}")) == 1
  noses = (tab.count(css("{sitter} .nose")), tab.count(css("{sitter} .snub")))
  expect noses == if is_overprinted(inks) { (1, 0) } else { (0, 1) }
}

// Reading a sheet takes seconds, so each chronicle gets one plan. The first loses the blue in
// generation IX, the next in X, and so on, and from the fifth on they keep it.
fn plan_for(book: Book) -> Plan {
  var rng = random.new(Int(book)), ranks: [u8; 12] = [0; 12]
  for edit rank in ranks { rank = u8(rng.below(256)) }
  var plan = following_the_blue(drawn_from(book.chronicle().puzzle.court, ranks, [Birth.elder; 11]))
  if Marriage.of(8 + Int(book)) is some(slip) {
    plan.choose_successor(slip, plan.successor(slip).other())
  }

  plan
}

test "a shuffled plan for each chronicle is drawn and judged as the rules say" {
  set_time_limit(300s)
  book = each(Book.all)
  plan = plan_for(book)
  puzzle = book.chronicle().puzzle
  tab = open_printed(book, plan)
  tree = deal(puzzle.court, plan)
  for i, arranged in plan.matches {
    (above, below) = (i + 1, i + 2)
    expect_sitter(tab, above, "spouse", inks_at(tree, above, :spouse))
    (elder, younger) = (inks_at(tree, below, :born(:elder)), inks_at(tree, below, :born(:younger)))
    expect_sitter(tab, below, "elder", elder)
    expect_sitter(tab, below, "younger", younger)
    for n, ink in elder + younger {
      expect tab.count(css("#generation-{above} .bends .ink-{ink}:nth-child({n + 1})")) == 1
    }

    heir = if arranged.successor == :elder { elder } else { younger }
    stamps = puzzle.crises
      .filter(it => it.generation == below)
      .map(it => if is_satisfied(it.need, heir, arranged.successor) {
        "Triumph!"
      } else {
        "Disaster!"
      })

    expect tab.texts(css("#generation-{below} .stamp")).join(" ") == stamps.join(" ")
  }

  outline = tab.attribute(css("#generation-1 .nose-blue"), "d") else panic("it isn't drawn")
  for ink in ["blue", "pink"] {
    expect tab.count(css(".nose-{ink}[d=\"{outline}\"]")) == tab.count(css(".nose"))
  }
}

// What the chronicler's advice depends on. The first two are about the child who was passed over.
data Plight { would_do: Bool, holds_blue: Bool, is_nose_needed_later: Bool, is_blue_lost: Bool }

// The plight at a plan's first disaster, and what he should say of it.
fn first_disaster(book: Book, plan: Plan) -> (Plight, Text)? {
  puzzle = book.chronicle().puzzle
  tree = deal(puzzle.court, plan)
  var remedy = "Change a marriage above it, and pull again."
  for i, arranged in plan.matches {
    here = "generation {numeral(i + 2)}"
    heir = inks_at(tree, i + 2, :born(arranged.successor))
    other = inks_at(tree, i + 2, :born(arranged.successor.other()))
    if other.has("blue") { remedy = "The blue left the line in {here}." }
    crisis = puzzle.crises.first_where(it => it.generation == i + 2) else continue
    if is_satisfied(crisis.need, heir, arranged.successor) { continue }
    plight = Plight {
      would_do: is_satisfied(crisis.need, other, arranged.successor.other()),
      holds_blue: other.has("blue"),
      is_nose_needed_later: puzzle.crises.any(it => it.generation > i + 2 and it.need != :no_nose),
      is_blue_lost: not heir.has("blue"),
    }

    if plight.would_do and (plight.holds_blue or not plight.is_nose_needed_later) {
      remedy = "Try the other child in {here}."
    }

    return (plight, "History is displeased with {here}. {remedy}")
  }

  none
}

test "the chronicler's advice suits each kind of disaster" {
  set_time_limit(120s)
  var rng = random.new(1), ranks: [u8; 12] = [0; 12], seen = Set<Plight>()
  for _ in 0..20_000 {
    for edit rank in ranks { rank = u8(rng.below(256)) }
    var plan = following_the_blue(shuffled_plan(ranks, [Birth.elder; 11]))
    plan.choose_successor(1 + rng.below(11), Birth.all[rng.below(2)])
    book = Book.all[rng.below(5)]
    (plight, advice) = first_disaster(book, plan) else continue
    if seen.has(plight) { continue }
    seen.add(plight)
    tab = open_printed(book, plan)
    expect playing.speech(tab) == advice
    tab.close()
  }

  // The other six of the sixteen would need two blues, or a Nose with none.
  expect seen.size == 10
}
