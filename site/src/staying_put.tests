// A control on the sheet stays under the pointer that presses it.
import random
import test_tabs { BrowserTab, css, wait }
import ./chronicles/library { Book }
import ./playing { choose_forebear, forebears, inked, open_printed, seats, speech }
import ./rules/sample_plans { coronation_winner, exile_winner }

with test_tabs

fn scroll_to(tab: BrowserTab, target: Str, top: F64) {
  tab.scroll_by(css(".timeline"), 0, tab.bounding_box(target).y - top)
}

// Scrolls the control to `top`, or as near as the page allows, and presses it. Returns how far that
// moves the landmark, which is the control itself unless a press removes it.
fn jump_of(tab: BrowserTab, control: Str, top: F64, landmark: Str) -> F64 {
  scroll_to(tab, control, top)
  tab.hover(control)
  before = tab.bounding_box(landmark)
  tab.pointer_down()
  tab.pointer_up()
  wait(1s)
  (tab.bounding_box(landmark).y - before.y).abs()
}

test "XI's controls stay where they were, though the foot of a printed sheet goes" {
  set_time_limit(120s)
  (width, height, top) = each((1920, 1080, 250.0), (390, 844, 82.0))
  control = each("Close up generation 11", "Make room in generation 11")
  tab = open_printed(:coronation, coronation_winner())
  tab.resize(width, height)
  expect jump_of(tab, control, top, control) <= 2
  expect (tab.bounding_box(control).y - top).abs() <= 2
  expect speech(tab).ends_with("Lord Gannet is back on the desk.")
}

test "any control that changes the plan stays put, anywhere on the sheet and while the press runs" {
  set_time_limit(300s)
  (book, width, height) = each((Book.coronation, 1920, 1080), (Book.exile, 390, 844))
  is_running = each(false, true)
  var rng = random.new(width)
  tab = open_printed(book, if book == :exile { exile_winner() } else { coronation_winner() })
  tab.resize(width, height)
  tab.set_reduced_motion(true)
  for marriage in [4 + rng.below(3), 7 + rng.below(3), 10, 11] {
    (child, seat) = (css("#generation-{marriage + 1} .spare"), "Marriage {marriage}")
    for (control, landmark) in [
      ("Close up generation {marriage}", "Close up generation {marriage}"),
      ("Make room in generation {marriage}", "Make room in generation {marriage}"),
      (child, child),
      (css("#generation-{marriage} .dismiss"), seat),
    ] {
      if is_running { tab.click("Pull the lever") }
      expect jump_of(tab, control, F64(100 + rng.below(height / 3)), landmark) <= 2
      tab.click("Undo")
    }
  }
}

test "a list of forebears stays where it was, though a new one takes the foot of the sheet away" {
  set_time_limit(120s)
  tab = open_printed(:exile, exile_winner())
  tab.resize(1920, 1080)
  list = "Lord Cousin's forebear"
  scroll_to(tab, list, 250)
  expect (tab.bounding_box(list).y - 250).abs() <= 1
  choose_forebear(tab, "Lord Cousin", "the elder of IV")
  wait(1s)
  expect forebears(tab)[1] == "the elder of IV" and inked(tab) == 10
  expect (tab.bounding_box(list).y - 250).abs() <= 2
}

test "so does a marriage that a suitor is dropped on" {
  set_time_limit(120s)
  tab = open_printed(:coronation, coronation_winner())
  tab.resize(1920, 1080)
  scroll_to(tab, "Marriage 11", 250)
  expect (tab.bounding_box("Marriage 11").y - 250).abs() <= 1
  tab.drag("Lord Huff", "Marriage 11")
  wait(1s)
  expect seats(tab).ends_with("Fopp Rue Huff") and inked(tab) == 11
  expect (tab.bounding_box("Marriage 11").y - 250).abs() <= 2
}
