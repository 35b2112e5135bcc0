// The foot of a finished sheet.
import test_tabs { css, open_tab, wait }
import ./chronicles/whole_truth
import ./playing { arrange_the_coronation, choose, enter, print_at_once, speech, spouses }
import ./rules/plan { Plan }
import ./rules/sample_plans { round_trip_winner }
import ./rules/solver { solve }

with test_tabs

test "a win ends in a gallery of the heirs, and leads on to the next chronicle" {
  set_time_limit(120s)
  tab = open_tab("/")
  arrange_the_coronation(tab)
  tab.click("Pull the lever")
  expect not tab.is_visible("The chronicle is fulfilled")
  wait(30s)
  expect tab.is_visible("The chronicle is fulfilled")
  expect tab.texts(css(".gallery li:has(.nose)")) == ["I", "IV", "V", "VIII", "X", "XII"]
  tab.click("Next: The Lean Years")
  expect spouses(tab).is_empty() and tab.is_visible("The Truffle Famine")
}

test "The Whole Truth's ending leads on to The Exile" {
  set_time_limit(120s)
  winner = solve(whole_truth.tale.puzzle, Plan()) else panic("it can be won")
  tab = playing.open_printed(:whole_truth, winner)
  expect tab.has_text(css(".ending"), "but History has been asking after the family abroad.")
  expect tab.is_visible("Next: The Exile")
}

test "the last chronicle leads on to no other, and its blue is traced abroad twice" {
  set_time_limit(120s)
  tab = open_tab("/")
  tab.click("There and Back Twice")
  enter(tab, round_trip_winner())
  print_at_once(tab)
  expect tab.texts(css(".seal")) == ["★"] and tab.is_visible("The chronicle is fulfilled")
  expect tab.count(css(".colophon button")) == 0
  expect tab.texts(css(".lever small")) == ["Prints it all again, for free"]
  tab.click("Trace Max the Younger's right plate")
  expect speech(tab)
    == "This blue plate came in with the Founder in generation I, goes abroad with Darcy the Elder "
      + "and again with Rory the Elder, and comes home to Max the Younger."
}

test "a failed dynasty lists just the crises that went wrong" {
  tab = open_tab("/")
  arrange_the_coronation(tab)

  // Lord Huff's pink meets the blue in the seventh generation, and the wrong child is crowned.
  choose(tab, ["Marriage 6", "Lord Huff", "Younger is heir 12"])
  print_at_once(tab)
  expect tab.is_visible("History is not satisfied") and tab.count(css(".seal")) == 0
  expect tab.texts(css(".errata button")) == ["VII. The Wanted Posters", "XII. The Coronation"]
  expect tab.texts(css(".stamp")) == ["Triumph!", "Disaster!", "Disaster!"]
}
