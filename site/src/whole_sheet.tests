// Reads back the whole tree, and compares it with a plain model of README.md's rules. The model
// calls none of the code that works out or judges a dynasty.
import random
import test_tabs { BrowserTab, css }
import ./chronicles/library { Book }
import ./playing
import ./rules/history { Need }
import ./rules/people { Dowry }
import ./rules/plan { Marriage, Plan }
import ./rules/plates { Birth }
import ./rules/sample_plans { following_the_blue, shuffled_plan }
import ./rules/sheet { Sheet }

with test_tabs

table inks_of(dowry: Dowry) -> List<Text> {
  :both    => ["pink", "pink"]
  :left    => ["pink", "blank"]
  :right   => ["blank", "pink"]
  :neither => ["blank", "blank"]
}

fn is_overprinted(inks: [Text]) -> Bool { inks.has("blue") and inks.has("pink") }

fn is_satisfied(need: Need, inks: [Text], birth: Birth) -> Bool {
  match need {
    :nose => is_overprinted(inks)
    :no_nose => not is_overprinted(inks)
    :nose_on(wanted) => is_overprinted(inks) and birth == wanted
  }
}

fn open_printed(book: Book, plan: Plan) -> BrowserTab {
  var sheet = Sheet()
  sheet.revise(plan)
  sheet.pull()
  playing.open_sheet(book, sheet)
}

fn expect_sitter(tab: BrowserTab, generation: Int, role: Str, inks: [Text]) {
  sitter = "#generation-{generation} .role-{role}"
  expect playing.plates(tab, sitter) == inks.join(" ")
  expect tab.count(css("{sitter} .wash.ink-{inks[0]} + .wash.ink-{inks[1]}")) == 1
  noses = (tab.count(css("{sitter} .nose")), tab.count(css("{sitter} .snub")))
  expect noses == if is_overprinted(inks) { (1, 0) } else { (0, 1) }
}

// Reading a sheet takes seconds, so each chronicle gets one plan. The first loses the blue in
// generation IX, the next in X, and so on, and the last keeps it.
fn plan_for(book: Book) -> Plan {
  var rng = random.new(Int(book)), ranks: [u8; 12] = [0; 12]
  for edit rank in ranks { rank = u8(rng.below(256)) }
  var plan = following_the_blue(shuffled_plan(ranks, [Birth.elder; 11]))
  if Marriage.of(8 + Int(book)) is some(slip) {
    plan.choose_successor(slip, plan.successor(slip).other())
  }

  plan
}

test "a shuffled plan for each chronicle is drawn and judged as the rules say" {
  set_time_limit(300s)
  book = each(Book.all)
  plan = plan_for(book)
  puzzle = book.chronicle().puzzle
  tab = open_printed(book, plan)
  var heir: List<Text> = ["blue", "pink"]
  for i, arranged in plan.matches {
    (above, below) = (i + 1, i + 2)
    suitor = arranged.spouse else panic("the plan is full")
    spouse = inks_of(puzzle.court.dowries[Int(suitor)])
    expect_sitter(tab, above, "spouse", spouse)

    (lord, lady) = if suitor.title().starts_with("Lord") { (spouse, heir) } else { (heir, spouse) }
    elder: List<Text> = [lord[0], lady[0]]
    younger: List<Text> = [lord[1], lady[1]]
    expect_sitter(tab, below, "elder", elder)
    expect_sitter(tab, below, "younger", younger)
    for n, ink in elder + younger {
      expect tab.count(css("#generation-{above} .bends .ink-{ink}:nth-child({n + 1})")) == 1
    }

    heir = if arranged.successor == :elder { elder } else { younger }
    stamps = puzzle.crises
      .filter(it => it.generation == below)
      .map(it => if is_satisfied(it.need, heir, arranged.successor) {
        "Triumph!"
      } else {
        "Disaster!"
      })

    expect tab.texts(css("#generation-{below} .stamp")).join(" ") == stamps.join(" ")
  }

  outline = tab.attribute(css("#generation-1 .nose-blue"), "d") else panic("it isn't drawn")
  for ink in ["blue", "pink"] {
    expect tab.count(css(".nose-{ink}[d=\"{outline}\"]")) == tab.count(css(".nose"))
  }
}
