// What the browser keeps of each chronicle.
import test_tabs { css, open_tab }
import ./playing { choose, inked, noses, open_printed, plates, saved_plan, seats, spouses, turn_to }
import ./rules/sample_plans { coronation_winner }

with test_tabs

test "each chronicle has its own plates and its own sheet, which outlast a reload" {
  tab = open_tab("/")
  choose(tab, ["Lord Gannet", "Pull the lever", "The Lean Years"])
  expect spouses(tab).is_empty() and tab.is_disabled("Undo") and tab.is_disabled("Pull the lever")
  expect plates(tab, `[aria-label="Lord Gannet"]`) == "blank pink"
  tab.click("Lady Rue")
  tab.reload()
  expect spouses(tab) == ["Lady Rue"]
  tab.click("The Coronation")
  expect spouses(tab) == ["Lord Gannet"] and noses(tab) == "NN.........."
}

test "the game goes on when the browser can't save" {
  tab = open_tab("/")
  tab.set_storage_full(true)
  choose(tab, ["Lord Fopp", "Lady Rue"])
  expect spouses(tab) == ["Lord Fopp", "Lady Rue"]
}

test "opening another chronicle or reloading clears Undo, and puts back no ink" {
  set_time_limit(120s)
  tab = open_printed(:coronation, coronation_winner())
  choose(tab, ["Send away Lord Crumb", "The Lean Years"])
  turn_to(tab, :coronation)
  expect seats(tab).starts_with("Nettle - Lark") and inked(tab) == 2 and tab.is_disabled("Undo")
  expect tab.texts(css("[aria-selected=true] .seal")) == ["★"]
  tab.click("Lord Crumb")
  expect tab.is_enabled("Undo")
  tab.reload()
  expect saved_plan(tab, :coronation) == coronation_winner()
  expect seats(tab).starts_with("Nettle Crumb Lark") and inked(tab) == 2 and tab.is_disabled("Undo")
}
