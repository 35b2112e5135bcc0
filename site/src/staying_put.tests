// A control on the sheet stays under the pointer that presses it.
import test_tabs { BrowserTab, css, wait }
import ./playing { open_printed, speech }
import ./rules/sample_plans { coronation_winner }

with test_tabs

// Scrolls the control to `top`, or as near as the page allows, and says how far a press moves it.
fn jump_of(tab: BrowserTab, control: Str, top: F64) -> F64 {
  tab.scroll_by(css(".timeline"), 0, tab.bounding_box(control).y - top)
  before = tab.bounding_box(control)
  tab.point_at(control, before.width / 2, before.height / 2)
  tab.pointer_down()
  tab.pointer_up()
  wait(1s)
  (tab.bounding_box(control).y - before.y).abs()
}

test "XI's controls stay where they were, though the foot of a printed sheet goes" {
  set_time_limit(120s)
  (width, height, top) = each((1920, 1080, 250.0), (390, 844, 82.0))
  control = each("Close up generation 11", "Make room in generation 11")
  tab = open_printed(:coronation, coronation_winner())
  tab.resize(width, height)
  expect jump_of(tab, control, top) <= 2
  expect (tab.bounding_box(control).y - top).abs() <= 2
  expect speech(tab).ends_with("Lord Gannet is back on the desk.")
}
