// What a sheet has cost in pulls and hints, and the honor that it earns.
import test_tabs { css, open_tab, wait }
import ./playing {
  arrange_the_coronation, choose, noses, open_arranged, open_printed, print_at_once, saved_shelf,
  speech, spouses,
}
import ./rules/sample_plans { coronation_winner }

with test_tabs

test "one pull with no hints earns a star, which waits for the press and outlasts starting over" {
  tab = open_tab("/")
  arrange_the_coronation(tab)
  tab.click("Pull the lever")
  expect tab.count(css(".seal")) == 0
  choose(tab, ["Skip ahead", "Start over", "Tear it up"])
  expect tab.texts(css(".seal")) == ["★"]
}

test "a win with hints earns only a tick" {
  tab = open_tab("/")
  tab.click("The Whole Truth")
  for _ in 1..=11 { tab.click("Hint") }
  expect tab.count(css(".seal")) == 0
  print_at_once(tab)
  expect noses(tab) == "NsNNsNssNNsN" and tab.texts(css(".seal")) == ["✓"]
}

test "the score counts pulls and hints, but not a reprint or a hint on a won sheet" {
  tab = open_tab("/")
  arrange_the_coronation(tab)
  print_at_once(tab)
  tab.click("Hint")
  print_at_once(tab)
  expect tab.texts(css(".score")) == ["Printed in 1 pull, with 0 hints. ★ A flawless edition!"]
  choose(tab, ["Elder is heir 4", "Hint"])
  print_at_once(tab)
  expect tab.has_text(css(".score"), "Printed in 2 pulls, with 1 hint. One pull")
}

test "a hint that confirms a winning plan costs the star, and is free once the sheet is won" {
  set_time_limit(120s)
  tab = open_tab("/")
  arrange_the_coronation(tab)
  arranged = spouses(tab)
  tab.click("Hint")
  expect spouses(tab) == arranged and noses(tab) == "N..........."
  print_at_once(tab)
  expect tab.has_text(css(".score"), "Printed in 1 pull, with 1 hint. One pull")
  tab.click("Hint")
  expect speech(tab) == "I wouldn't change a thing."
  expect tab.has_text(css(".score"), "Printed in 1 pull, with 1 hint. One pull")
  choose(tab, ["Start over", "Tear it up"])
  expect tab.texts(css(".seal")) == ["✓"]
  arrange_the_coronation(tab)
  print_at_once(tab)
  expect tab.texts(css(".seal")) == ["★"]
}

test "a second pull costs the star, even with no hints" {
  tab = open_tab("/")
  arrange_the_coronation(tab)
  tab.click("Elder is heir 11")
  print_at_once(tab)
  tab.click("Younger is heir 11")
  print_at_once(tab)
  expect tab.has_text(css(".score"), "Printed in 2 pulls, with 0 hints. One pull")
  expect tab.texts(css(".seal")) == ["✓"]
}

test "a hint that crowns the other child needs a second pull too" {
  tab = open_tab("/")
  arrange_the_coronation(tab)
  tab.click("Younger is heir 12")
  print_at_once(tab)
  tab.click("Hint")
  expect noses(tab) == "NssNNssNsNs." and tab.count(css(".seal")) == 0
  print_at_once(tab)
  expect tab.has_text(css(".score"), "Printed in 2 pulls, with 1 hint. One pull")
  expect tab.texts(css(".seal")) == ["✓"]
}

test "Undo takes back a hint's change, but neither the hint nor a pull comes off the score" {
  tab = open_tab("/")
  choose(tab, ["Hint", "Pull the lever", "Undo"])
  expect spouses(tab).is_empty()
  arrange_the_coronation(tab)
  print_at_once(tab)
  expect tab.has_text(css(".score"), "Printed in 2 pulls, with 1 hint. One pull")
}

test "crowning the other child after a disaster takes a second pull, and earns no star" {
  tab = open_tab("/")
  arrange_the_coronation(tab)
  tab.click("Younger is heir 12")
  print_at_once(tab)
  expect tab.texts(css("#generation-12 .stamp")) == ["Disaster!"]
  expect speech(tab).ends_with("Try the other child in generation XII.")
  tab.click("Elder is heir 12")
  expect noses(tab) == "NssNNssNsNs." and tab.count(css(".seal, .colophon")) == 0
  tab.click("Pull the lever")
  wait(2s)
  expect speech(tab).starts_with("Triumph! The crown descends")
  tab.click("Skip ahead")
  expect tab.has_text(css(".score"), "Printed in 2 pulls, with 0 hints. One pull")
  expect tab.texts(css(".seal")) == ["✓"]
}

test "Undo doesn't turn a printed disaster into a star" {
  tab = open_tab("/")
  arrange_the_coronation(tab)
  choose(tab, ["Younger is heir 12", "Pull the lever", "Undo"])
  expect tab.attribute("Elder is heir 12", "aria-pressed") == "true"
  expect noses(tab) == "NssNNssNsNs." and tab.count(css(".seal, .colophon")) == 0
  print_at_once(tab)
  expect noses(tab) == "NssNNssNsNsN" and tab.texts(css(".seal")) == ["✓"]
}

test "starting over clears both counts, so that a tick can still become a star" {
  set_time_limit(120s)
  tab = open_tab("/")
  arrange_the_coronation(tab)
  choose(tab, ["Elder is heir 4", "Hint"])
  print_at_once(tab)
  choose(tab, ["Start over", "Tear it up"])
  expect tab.texts(css(".seal")) == ["✓"]
  arrange_the_coronation(tab)
  print_at_once(tab)
  expect tab.texts(css(".seal")) == ["★"]
}

type Draft = winning | unfinished | losing

test "every hint is counted, except on a sheet that's already won" {
  set_time_limit(120s)
  (draft, is_printed) = (each(Draft.all), each(false, true))
  var plan = coronation_winner()
  if draft == :unfinished { plan.dismiss(11) }
  if draft == :losing { plan.choose_successor(11, :younger) }
  tab = if is_printed { open_printed(:coronation, plan) } else { open_arranged(:coronation, plan) }
  before = saved_shelf(tab).folio("coronation").sheet
  choose(tab, ["Hint", "Hint"])
  after = saved_shelf(tab).folio("coronation").sheet
  expect after.hints == if draft == :winning and is_printed { 0 } else { 2 }
  expect after.pulls == before.pulls

  // A hint that finds nothing to change is no step for Undo.
  if draft == :winning {
    expect (after.plan, after.printed) == (plan, before.printed)
  } else {
    tab.click("Undo")
  }

  expect tab.is_disabled("Undo")
}
