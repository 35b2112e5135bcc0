// What the chronicler advises where there are no cousins. blue_abroad.tests has the rest.
import test_tabs { css, open_tab }
import ./playing { arrange_the_coronation, choose, print_at_once, speech }

with test_tabs

test "the chronicler warns of a lost blue before any crisis has come" {
  tab = open_tab("/")
  choose(tab, ["Lady Rue", "Younger is heir 2"])
  expect speech(tab).starts_with("Which child gets the blue?")
  print_at_once(tab)
  expect speech(tab) == "History still needs that blue! Try the other child in generation II."
}

test "the chronicler lets the blue go once history has only bans left" {
  tab = open_tab("/")
  tab.click("The Revolution")
  for _ in 1..=9 { tab.click("Hint") }
  print_at_once(tab)
  expect tab.texts(css(".news.alarming")).size == 1
  expect speech(tab) == "Pick the heir of generation X, and then a suitor."
  choose(tab, ["Hint", "Hint"])
  tab.press("escape")
  expect speech(tab) == "All are wed! Choose each heir, and pull the lever."
}

test "the chronicler doesn't blame a disaster on a blue that was lost after it" {
  tab = open_tab("/")
  choose(tab, ["The Whole Truth", "Lady Rue", "Lady Lark", "Younger is heir 3"])
  print_at_once(tab)
  expect tab.count(css("#generation-3 .alarming")) == 1
  expect speech(tab)
    == "History is displeased with generation II. Change a marriage above it, and pull again."
}

test "the chronicler points to the other child when no marriage is wrong" {
  tab = open_tab("/")
  tab.click("The Revolution")
  for _ in 1..=11 { tab.click("Hint") }
  print_at_once(tab)
  tab.click("Younger is heir 9")
  expect speech(tab)
    == "History is displeased with generation IX. Try the other child in generation IX."
}

test "the chronicler doesn't point to a child who lacks the blue that's needed later" {
  tab = open_tab("/")
  arrange_the_coronation(tab)
  choose(tab, ["Marriage 6", "Lord Huff"])
  print_at_once(tab)
  expect speech(tab)
    == "History is displeased with generation VII. Change a marriage above it, and pull again."
}
