// What one tab does about another's work.
import test_tabs { BrowserTab, open_tab, wait }
import ./playing { choose, noses, speech, spouses }

with test_tabs

// A tab that's frozen, or in the back/forward cache, doesn't hear what another saves.
fn miss_the_work_of(tab: BrowserTab, other: BrowserTab) {
  tab.store(:local, "shelf", other.stored(:local, "shelf"), is_heard: false)
}

test "a tab that slept through another's marriages doesn't wipe them out" {
  (sleeper, other) = (open_tab("/"), open_tab("/", browser: "other"))
  choose(other, ["Lord Fopp", "Lady Rue", "Lord Huff"])
  miss_the_work_of(sleeper, other)
  sleeper.click("Younger is heir 9")
  sleeper.reload()
  expect spouses(sleeper) == ["Lord Fopp", "Lady Rue", "Lord Huff"]
}

test "no control writes over a sheet that its tab hasn't seen" {
  set_time_limit(120s)
  (sleeper, other) = (open_tab("/"), open_tab("/", browser: "other"))
  for presses in [
    "Lady Rue",
    "Send away Lord Bunting",
    "Younger is heir 9",
    "Hint",
    "Undo",
    "Pull the lever",
    "Start over,Tear it up",
  ] {
    // A change of its own gives the sleeper something to undo.
    sleeper.click("Hint")
    choose(other, ["Hint", "Pull the lever"])
    miss_the_work_of(sleeper, other)
    choose(sleeper, presses.split(',').list())
    expect sleeper.stored(:local, "shelf") == other.stored(:local, "shelf")
    expect spouses(sleeper) == spouses(other) and sleeper.is_disabled("Undo")
    expect speech(sleeper).contains("another tab")
  }
}

test "a tab that slept through another's marriages neither closes up nor makes room" {
  set_time_limit(120s)
  (sleeper, other) = (open_tab("/"), open_tab("/", browser: "other"))
  sleeper.click("Lady Lark")
  choose(other, ["Lord Fopp", "Lady Rue"])
  miss_the_work_of(sleeper, other)
  sleeper.click(each("Close up generation 1", "Make room in generation 1"))
  expect sleeper.stored(:local, "shelf") == other.stored(:local, "shelf")
  expect speech(sleeper).contains("another tab") and sleeper.is_disabled("Undo")
}

test "opening a chronicle in one tab doesn't take Undo away from another" {
  (first, second) = (open_tab("/"), open_tab("/"))
  first.click("Hint")
  second.click("The Lean Years")
  expect first.is_enabled("Undo")
}

test "the press stops when another tab tears up its sheet" {
  (first, second) = (open_tab("/"), open_tab("/"))
  choose(first, ["Hint", "Hint", "Hint", "Pull the lever"])
  choose(second, ["Start over", "Tear it up"])
  wait(1s)
  expect first.is_visible("First, marry off the Founder")
}

test "a tab is interrupted, and told why, just when another changes the sheet that it has open" {
  set_time_limit(120s)
  (presses, is_change) = each(
    ("Hint", true),
    ("Younger is heir 12", true),
    ("Start over,Tear it up", true),
    ("Pull the lever", false),
    ("The Lean Years,Hint,Pull the lever,The Coronation", false),
  )
  (first, second) = (open_tab("/"), open_tab("/"))
  choose(first, ["Hint", "Hint", "Pull the lever"])
  choose(second, presses.split(',').list())
  expect first.is_disabled("Undo") == is_change
  expect first.is_visible("Skip ahead") != is_change
  expect speech(first).contains("another tab") == is_change
}

test "a tab that slept through work on another chronicle keeps that work, and its own" {
  (sleeper, other) = (open_tab("/"), open_tab("/", browser: "other"))
  choose(other, ["The Lean Years", "Lady Rue"])
  miss_the_work_of(sleeper, other)
  sleeper.click("Lord Fopp")
  expect spouses(sleeper) == ["Lord Fopp"] and sleeper.is_enabled("Undo")
  sleeper.click("The Lean Years")
  expect spouses(sleeper) == ["Lady Rue"] and not speech(sleeper).contains("another tab")
}

test "a sleeping tab starts afresh if its save was erased, and carries on if it was garbled" {
  (text, married) = each((none, 1), (some("garbled"), 4))
  tab = open_tab("/")
  choose(tab, ["Hint", "Hint"])
  tab.store(:local, "shelf", text, is_heard: false)
  choose(tab, ["Hint", "Hint"])
  tab.reload()
  expect spouses(tab).size == married
}

test "Undo can't erase what another tab has done, even in the middle of a run" {
  (first, second) = (open_tab("/"), open_tab("/"))
  choose(first, ["Lord Fopp", "Lady Rue", "Lord Huff", "Pull the lever"])
  wait(1s)
  second.click("Send away Lady Rue")
  wait(10s)
  expect spouses(first) == ["Lord Fopp", "Lord Huff"] and first.is_disabled("Undo")
  expect noses(first) == "NN.........."
}
