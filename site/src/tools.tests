import test_tabs { css, open_tab }
import ./playing { arrange_the_coronation, choose, noses, print_at_once, speech, spouses }

with test_tabs

test "Undo takes back one change at a time, and skips presses that changed nothing" {
  tab = open_tab("/")
  choose(tab, ["Lord Fopp", "Younger is heir 2", "Younger is heir 2", "Lady Rue", "Undo"])
  expect spouses(tab) == ["Lord Fopp"] and tab.attribute("Marriage 2", "aria-pressed") == "true"
  tab.press("ctrl+z")
  expect tab.texts(css("#generation-2 .heir .plaque")) == ["Elder"]
  tab.click("Undo")
  expect spouses(tab).is_empty() and tab.is_disabled("Undo")
}

test "Undo puts back the ink that a stray press took, even after another pull" {
  set_time_limit(120s)
  tab = open_tab("/")
  arrange_the_coronation(tab)
  print_at_once(tab)
  choose(tab, ["Younger is heir 2", "Undo"])
  expect noses(tab) == "NssNNssNsNsN"
  expect tab.texts(css(".score")) == ["Printed in 1 pull, with 0 hints. ★ A flawless edition!"]
  choose(tab, ["Younger is heir 2", "Pull the lever", "Undo"])
  expect noses(tab) == "NssNNssNsNsN" and tab.texts(css(".seal")) == ["★"]
  expect tab.has_text(css(".score"), "Printed in 2 pulls, with 0 hints. One pull")
}

test "Undo's shortcut doesn't stop the press when there's nothing to undo" {
  tab = open_tab("/")
  tab.click("Hint")
  tab.reload()
  tab.click("Pull the lever")
  tab.press("ctrl+z")
  expect tab.is_disabled("Undo") and tab.is_visible("Skip ahead")
}

test "a hint mends the first mistake, and leaves a sound plan alone" {
  tab = open_tab("/")
  arrange_the_coronation(tab)
  arranged = spouses(tab)
  choose(tab, ["Elder is heir 8", "Hint"])
  expect speech(tab) == "Allow me. The younger child had better be the heir of generation VIII."
  tab.click("Hint")
  expect speech(tab) == "I wouldn't change a thing." and spouses(tab) == arranged
  print_at_once(tab)
  expect noses(tab) == "NssNNssNsNsN"
}

test "a hint fills an empty place, and says with whom" {
  tab = open_tab("/")
  tab.click("Hint")
  expect speech(tab)
    == "Allow me. Lord Bunting marries into generation I, and their elder child carries on."
  expect spouses(tab) == ["Lord Bunting"]
}

test "a hint fills the one gap in a winning plan with someone who wins it" {
  set_time_limit(120s)
  tab = open_tab("/")
  arrange_the_coronation(tab)
  choose(tab, ["Send away Lady Nettle", "Hint"])
  print_at_once(tab)
  expect tab.texts(css(".verdict")) == ["✓", "✓", "✓"]
}

test "starting over asks first, and stops a press that's running" {
  tab = open_tab("/")
  choose(tab, ["Lord Fopp", "Lady Rue", "Start over", "Cancel"])
  expect spouses(tab) == ["Lord Fopp", "Lady Rue"]
  choose(tab, ["Pull the lever", "Start over", "Tear it up"])
  expect spouses(tab).is_empty() and noses(tab) == "N..........."
  expect tab.is_disabled("Undo") and tab.is_disabled("Pull the lever")
}

test "the sound stays off after a reload" {
  tab = open_tab("/")
  expect tab.attribute("Sound", "aria-pressed") == "true"
  tab.click("Sound")
  tab.reload()
  expect tab.attribute("Sound", "aria-pressed") == "false"
}
