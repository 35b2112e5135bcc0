import test_tabs { css, open_tab, wait }
import ./playing { arrange_the_coronation, choose, noses, plates, print_at_once, spouses }

with test_tabs

test "each chronicle has its own plates and its own sheet, which outlast a reload" {
  tab = open_tab("/")
  choose(tab, ["Lord Gannet", "Pull the lever", "The Lean Years"])
  expect spouses(tab).is_empty() and tab.is_disabled("Undo") and tab.is_disabled("Pull the lever")
  expect plates(tab, `[aria-label="Lord Gannet"]`) == "blank pink"
  tab.click("Lady Rue")
  tab.reload()
  expect spouses(tab) == ["Lady Rue"]
  tab.click("The Coronation")
  expect spouses(tab) == ["Lord Gannet"] and noses(tab) == "NN.........."
}

test "one pull with no hints earns a star, which waits for the press and outlasts starting over" {
  tab = open_tab("/")
  arrange_the_coronation(tab)
  tab.click("Pull the lever")
  expect tab.count(css(".seal")) == 0
  choose(tab, ["Skip ahead", "Start over", "Tear it up"])
  expect tab.texts(css(".seal")) == ["★"]
}

test "a win with hints earns only a tick" {
  tab = open_tab("/")
  tab.click("The Whole Truth")
  for _ in 1..=11 { tab.click("Hint") }
  expect tab.count(css(".seal")) == 0
  print_at_once(tab)
  expect noses(tab) == "NsNNsNssNNsN" and tab.texts(css(".seal")) == ["✓"]
}

test "Undo can't erase what another tab has done, even in the middle of a run" {
  (first, second) = (open_tab("/"), open_tab("/"))
  choose(first, ["Lord Fopp", "Lady Rue", "Lord Huff", "Pull the lever"])
  wait(1s)
  second.click("Send away Lady Rue")
  wait(10s)
  expect spouses(first) == ["Lord Fopp", "Lord Huff"] and first.is_disabled("Undo")
  expect noses(first) == "NN.........."
}

test "a saved sheet with a bigamist in it is set aside" {
  tab = open_tab("/")
  choose(tab, ["Lord Fopp", "Lord Huff"])
  text = tab.stored(:local, "shelf") else panic("nothing was saved")
  tab.store(:local, "shelf", text.replace("huff", "fopp"))
  tab.reload()
  tab.click("Lady Rue")
  expect spouses(tab) == ["Lady Rue"]
}

test "a saved sheet that's printed past its marriages is set aside" {
  tab = open_tab("/")
  tab.click("Lord Fopp")
  text = tab.stored(:local, "shelf") else panic("nothing was saved")
  tab.store(:local, "shelf", text.replace(`"printed":1`, `"printed":12`))
  tab.reload()
  expect spouses(tab).is_empty() and noses(tab) == "N..........."
}

test "the game goes on when the browser can't save" {
  tab = open_tab("/")
  tab.set_storage_full(true)
  choose(tab, ["Lord Fopp", "Lady Rue"])
  expect spouses(tab) == ["Lord Fopp", "Lady Rue"]
}

test "starting over clears both counts, so that a tick can still become a star" {
  set_time_limit(120s)
  tab = open_tab("/")
  arrange_the_coronation(tab)
  choose(tab, ["Elder is heir 4", "Hint"])
  print_at_once(tab)
  choose(tab, ["Start over", "Tear it up"])
  expect tab.texts(css(".seal")) == ["✓"]
  arrange_the_coronation(tab)
  print_at_once(tab)
  expect tab.texts(css(".seal")) == ["★"]
}
