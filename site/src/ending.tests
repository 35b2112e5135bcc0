import test_tabs { css, open_tab, wait }
import ./chronicles/whole_truth
import ./playing { arrange_the_coronation, choose, noses, print_at_once, speech, spouses }
import ./rules/plan { Plan }
import ./rules/solver { solve }

with test_tabs

test "a win ends in a gallery of the heirs, and leads on to the next chronicle" {
  set_time_limit(120s)
  tab = open_tab("/")
  arrange_the_coronation(tab)
  tab.click("Pull the lever")
  expect not tab.is_visible("The chronicle is fulfilled")
  wait(30s)
  expect tab.is_visible("The chronicle is fulfilled")
  expect tab.texts(css(".gallery li:has(.nose)")) == ["I", "IV", "V", "VIII", "X", "XII"]
  tab.click("Next: The Lean Years")
  expect spouses(tab).is_empty() and tab.is_visible("The Truffle Famine")
}

test "The Whole Truth's ending leads on to The Exile" {
  set_time_limit(120s)
  winner = solve(whole_truth.tale.puzzle, Plan()) else panic("it can be won")
  tab = playing.open_printed(:whole_truth, winner)
  expect tab.has_text(css(".ending"), "but History has been asking after the family abroad.")
  expect tab.is_visible("Next: The Exile")
}

test "the score counts pulls and hints, but not a reprint or a hint on a won sheet" {
  tab = open_tab("/")
  arrange_the_coronation(tab)
  print_at_once(tab)
  tab.click("Hint")
  print_at_once(tab)
  expect tab.texts(css(".score")) == ["Printed in 1 pull, with 0 hints. ★ A flawless edition!"]
  choose(tab, ["Elder is heir 4", "Hint"])
  print_at_once(tab)
  expect tab.has_text(css(".score"), "Printed in 2 pulls, with 1 hint. One pull")
}

test "a hint that confirms a winning plan costs the star, and is free once the sheet is won" {
  set_time_limit(120s)
  tab = open_tab("/")
  arrange_the_coronation(tab)
  arranged = spouses(tab)
  tab.click("Hint")
  expect spouses(tab) == arranged and noses(tab) == "N..........."
  print_at_once(tab)
  expect tab.has_text(css(".score"), "Printed in 1 pull, with 1 hint. One pull")
  tab.click("Hint")
  expect speech(tab) == "I wouldn't change a thing."
  expect tab.has_text(css(".score"), "Printed in 1 pull, with 1 hint. One pull")
  choose(tab, ["Start over", "Tear it up"])
  expect tab.texts(css(".seal")) == ["✓"]
  arrange_the_coronation(tab)
  print_at_once(tab)
  expect tab.texts(css(".seal")) == ["★"]
}

test "a failed dynasty lists just the crises that went wrong" {
  tab = open_tab("/")
  arrange_the_coronation(tab)

  // Lord Huff's pink meets the blue in the seventh generation, and the wrong child is crowned.
  choose(tab, ["Marriage 6", "Lord Huff", "Younger is heir 12"])
  print_at_once(tab)
  expect tab.is_visible("History is not satisfied") and tab.count(css(".seal")) == 0
  expect tab.texts(css(".errata button")) == ["VII. The Wanted Posters", "XII. The Coronation"]
  expect tab.texts(css(".stamp")) == ["Triumph!", "Disaster!", "Disaster!"]
}

test "the Nose on the wrong child is a disaster of its own" {
  tab = open_tab("/")
  choose(tab, ["The Whole Truth", "Lady Lark", "Lord Bunting"])
  print_at_once(tab)
  expect tab.texts(css("#generation-3 .need")) == ["Nose on the younger"]
  expect tab.has_text(
    css("#generation-3 .news"),
    "on the wrong child! History sent for the younger.",
  )
  expect tab.texts(css(".verdict")) == ["✓", "✗"]
}

test "a second pull costs the star, even with no hints" {
  tab = open_tab("/")
  arrange_the_coronation(tab)
  tab.click("Elder is heir 11")
  print_at_once(tab)
  tab.click("Younger is heir 11")
  print_at_once(tab)
  expect tab.has_text(css(".score"), "Printed in 2 pulls, with 0 hints. One pull")
  expect tab.texts(css(".seal")) == ["✓"]
}

test "a hint that crowns the other child needs a second pull too" {
  tab = open_tab("/")
  arrange_the_coronation(tab)
  tab.click("Younger is heir 12")
  print_at_once(tab)
  tab.click("Hint")
  expect noses(tab) == "NssNNssNsNs." and tab.count(css(".seal")) == 0
  print_at_once(tab)
  expect tab.has_text(css(".score"), "Printed in 2 pulls, with 1 hint. One pull")
  expect tab.texts(css(".seal")) == ["✓"]
}

test "Undo takes back a hint's change, but neither the hint nor a pull comes off the score" {
  tab = open_tab("/")
  choose(tab, ["Hint", "Pull the lever", "Undo"])
  expect spouses(tab).is_empty()
  arrange_the_coronation(tab)
  print_at_once(tab)
  expect tab.has_text(css(".score"), "Printed in 2 pulls, with 1 hint. One pull")
}

test "crowning the other child after a disaster takes a second pull, and earns no star" {
  tab = open_tab("/")
  arrange_the_coronation(tab)
  tab.click("Younger is heir 12")
  print_at_once(tab)
  expect tab.texts(css("#generation-12 .stamp")) == ["Disaster!"]
  expect speech(tab).ends_with("Try the other child in generation XII.")
  tab.click("Elder is heir 12")
  expect noses(tab) == "NssNNssNsNs." and tab.count(css(".seal, .colophon")) == 0
  tab.click("Pull the lever")
  wait(2s)
  expect speech(tab).starts_with("Triumph! The crown descends")
  tab.click("Skip ahead")
  expect tab.has_text(css(".score"), "Printed in 2 pulls, with 0 hints. One pull")
  expect tab.texts(css(".seal")) == ["✓"]
}

test "Undo doesn't turn a printed disaster into a star" {
  tab = open_tab("/")
  arrange_the_coronation(tab)
  choose(tab, ["Younger is heir 12", "Pull the lever", "Undo"])
  expect tab.attribute("Elder is heir 12", "aria-pressed") == "true"
  expect noses(tab) == "NssNNssNsNs." and tab.count(css(".seal, .colophon")) == 0
  print_at_once(tab)
  expect noses(tab) == "NssNNssNsNsN" and tab.texts(css(".seal")) == ["✓"]
}
