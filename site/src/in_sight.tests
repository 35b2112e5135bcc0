// What the player needs to see isn't behind a bar, or off the screen.
import test_tabs { css, open_tab, wait }

with test_tabs

test "in a narrow window, Tab doesn't take the focus behind the desk" {
  set_time_limit(120s)
  tab = open_tab("/")
  tab.resize(800, 1000)
  tab.press_in("Marriage 2", "tab")
  tab.press("tab")
  wait(1s)
  expect tab.is_focused("Trace Jules the Elder's left plate")
  expect not tab.bounding_box(css(":focus")).overlaps(tab.bounding_box(css("#desk")))
}
