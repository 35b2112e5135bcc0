// Tries each way to press or drag, with drawn suitors and marriages, and compares the sheet after
// each one with a plain model of README.md's rules.
import random
import test_tabs { BrowserTab, css, wait }
import ./chronicles/library { Book }
import ./playing { highlighted, open_phone, printed_save, saved_plan, saved_shelf }
import ./rules/people { Suitor }
import ./rules/plan { Marriage, Plan }
import ./rules/sample_plans { coronation_winner, exile_winner }

with test_tabs

type Hand = mouse | finger
type Spot = card(Suitor) | seat(Marriage) | timeline

// A gesture goes to each spot of its `route` in turn, so one with no route is a press.
data Gesture { from: Spot, route: List<Spot> = [], rest: Duration = 400ms, slip: F64 = 0.0 }

fn Spot.target(self) -> Text {
  match self {
    :card(suitor) => suitor.title()
    :seat(marriage) => "Marriage {marriage}"
    :timeline => "Go to generation 3"
  }
}

fn Gesture.begin(self, tab: BrowserTab, hand: Hand) {
  match hand {
    :mouse => {
      tab.point_at(@from.target(), 12, 12)
      tab.pointer_down()
    }
    :finger => tab.finger_down(@from.target(), 12, 12)
  }

  wait(@rest)
}

fn Gesture.move(self, tab: BrowserTab, hand: Hand) {
  for (spot, y) in [(@from, 12.0 + @slip)] + @route.map(it => (it, 12.0)) {
    match hand {
      :mouse => tab.point_at(spot.target(), 12, y)
      :finger => tab.finger_move(spot.target(), 12, y)
    }
  }
}

fn let_go(tab: BrowserTab, hand: Hand) {
  if hand == :mouse { tab.pointer_up() } else { tab.finger_up() }
}

fn Gesture.outcome(self, take plan: Plan, current: Marriage?) -> Plan {
  match (@from, @route.last()) {
    (:card(suitor), none) => if current is some(marriage) { plan.marry(marriage, suitor) }
    (:card(suitor), some(:seat(to))) => plan.marry(to, suitor)
    (:seat(from), some(:seat(to))) => plan.marry(to, plan.spouse(from) else panic("it's full"))
    (:seat(from), some(:card(_))) => plan.dismiss(from)
    else => {}
  }

  plan
}

// V to VIII are in sight.
fn draw_marriage(edit rng: random.Rng) -> Marriage { 5 + rng.below(4) }

fn draw_gestures(edit rng: random.Rng, book: Book) -> List<Gesture> {
  var suitors = book.chronicle().puzzle.court.suitors(), found = List<Gesture>()
  for is_from_desk in [true, false] {
    for shape in 0..8 {
      rng.shuffle(edit suitors)
      (card, seat) = (Spot.card(suitors[1]), Spot.seat(draw_marriage(edit rng)))
      from = if is_from_desk { Spot.card(suitors[0]) } else { Spot.seat(draw_marriage(edit rng)) }
      found.push(match shape {
        0 => Gesture { from, rest: 1200ms }
        1 => Gesture { from, rest: 0ms, slip: 6 }
        2 => Gesture { from, rest: 0ms, slip: 30 }
        3 => Gesture { from, slip: 30 }
        4 => Gesture { from, route: [if rng.below(2) == 0 { card } else { seat }, from] }
        5 => Gesture { from, route: [card] }
        6 => Gesture { from, route: [seat] }
        else => Gesture { from, route: [seat, :timeline] }
      })
    }
  }

  found
}

fn open_tall(book: Book) -> BrowserTab {
  plan = if book == :exile { exile_winner() } else { coronation_winner() }
  open_phone(printed_save(book, plan), width: 420, height: 2000)
}

fn show_the_middle(tab: BrowserTab) {
  for generation in [8, 5] { tab.click("Go to generation {generation}") }
}

test "a press or a drag makes just the change that it should, and one Undo takes that back" {
  set_time_limit(300s)
  (book, hand) = (each(Book.coronation, Book.exile), each(Hand.all))
  var rng = random.new(2 * Int(book) + Int(hand))
  tab = open_tall(book)
  before = saved_shelf(tab).folio(book.name)
  for gesture in draw_gestures(edit rng, book) {
    if rng.below(4) > 0 { tab.click("Marriage {draw_marriage(edit rng)}") }
    expected = gesture.outcome(before.sheet.plan, highlighted(tab).first())
    show_the_middle(tab)
    gesture.begin(tab, hand)
    gesture.move(tab, hand)
    let_go(tab, hand)
    expect saved_plan(tab, book) == expected
    if gesture is Gesture { from: :seat(marriage), route: [], .. } and gesture.rest > 0ms {
      expect highlighted(tab) == [marriage]
    }

    if expected != before.sheet.plan { tab.click("Undo") }
    expect saved_shelf(tab).folio(book.name) == before and tab.is_disabled("Undo")
    expect tab.count(css(".carried, .aimed-at")) == 0
  }
}

test "Escape calls off any press or drag, before it moves or after" {
  set_time_limit(300s)
  (book, hand) = each((Book.coronation, Hand.mouse), (Book.exile, Hand.finger))
  var rng = random.new(Int(hand))
  tab = open_tall(book)
  before = saved_shelf(tab)
  tab.click("Marriage 4")
  for gesture in draw_gestures(edit rng, book) {
    is_early = rng.below(3) == 0
    show_the_middle(tab)
    gesture.begin(tab, hand)
    if is_early { tab.press("escape") }
    gesture.move(tab, hand)
    if not is_early { tab.press("escape") }
    expect tab.count(css(".carried, .aimed-at")) == 0
    let_go(tab, hand)
    expect saved_shelf(tab) == before and highlighted(tab) == [4] and tab.is_disabled("Undo")
  }
}

test "so does opening another chronicle, even if the first is opened again" {
  set_time_limit(300s)
  (book, hand) = each((Book.exile, Hand.mouse), (Book.coronation, Hand.finger))
  var rng = random.new(Int(hand))
  tab = open_tall(book)
  before = saved_shelf(tab).folios
  spine = css("[role=tab]", showing: book.chronicle().title)
  for gesture in draw_gestures(edit rng, book) {
    show_the_middle(tab)
    gesture.begin(tab, hand)
    gesture.move(tab, hand)
    tab.press_in("The Lean Years", "enter")
    if rng.below(3) == 0 { tab.press_in(spine, "enter") }
    let_go(tab, hand)
    expect saved_shelf(tab).folios == before and tab.count(css(".carried, .aimed-at")) == 0
    tab.click(spine)
  }
}
