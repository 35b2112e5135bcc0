// What the browser keeps of each chronicle.
import test_tabs { open_tab }
import ./playing { choose, noses, plates, spouses }

with test_tabs

test "each chronicle has its own plates and its own sheet, which outlast a reload" {
  tab = open_tab("/")
  choose(tab, ["Lord Gannet", "Pull the lever", "The Lean Years"])
  expect spouses(tab).is_empty() and tab.is_disabled("Undo") and tab.is_disabled("Pull the lever")
  expect plates(tab, `[aria-label="Lord Gannet"]`) == "blank pink"
  tab.click("Lady Rue")
  tab.reload()
  expect spouses(tab) == ["Lady Rue"]
  tab.click("The Coronation")
  expect spouses(tab) == ["Lord Gannet"] and noses(tab) == "NN.........."
}

test "the game goes on when the browser can't save" {
  tab = open_tab("/")
  tab.set_storage_full(true)
  choose(tab, ["Lord Fopp", "Lady Rue"])
  expect spouses(tab) == ["Lord Fopp", "Lady Rue"]
}
