import test_tabs { css, open_tab, wait }
import ./playing { noses, open_phone }

with test_tabs

test "on a phone, the page fits and can be played by touch" {
  set_time_limit(120s)
  tab = open_phone(is_motion_reduced: false)
  tab.tap("Lady Rue")
  tab.tap("Pull the lever")
  wait(3s)
  expect noses(tab) == "NN.........."
  expect not tab.overflows_horizontally(css("html"))
  expect not tab.overflows_horizontally(css("#desk"))
}

test "pressing things at random breaks nothing" {
  set_time_limit(120s)
  open_tab("/").run_random_steps(80)
}

test "a pipe runs from the parent's plate to the child's, at any width" {
  set_time_limit(120s)
  tab = open_tab("/")
  for width in [390, 800, 1600] {
    tab.resize(width, 900)
    wait(1s)
    from = tab.bounding_box("Trace the Founder's right plate")
    to = tab.bounding_box("Trace Kit the Younger's left plate")
    pipe = tab.bounding_box(css("#generation-1 .bends .ink-pink"))
    expect (pipe.x - (from.x + from.width / 2)).abs() <= 1
    expect (pipe.x + pipe.width - (to.x + to.width / 2)).abs() <= 1
  }
}
