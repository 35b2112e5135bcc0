import test_tabs { css, open_tab }
import ./playing { arrange_the_coronation, choose, plates, speech, spouses }

with test_tabs

test "at first only the founder is printed, with the only blue" {
  tab = open_tab("/")
  expect tab.count(css(".generation .portrait")) == 1
  expect tab.count(css("#generation-1 .nose")) == 1
  expect plates(tab, "#generation-1 .role-elder") == "blue pink"
  expect tab.count(css(".suitor")) == 12 and tab.count(css(".suitor .ink-blue")) == 0
  expect tab.texts(css(".need")) == ["Nose required", "Nose forbidden", "Nose required"]
  expect tab.texts(css("#generation-7 h3")) == ["The Wanted Posters"]
}

test "suitors fill the marriages in turn, with the plates that their cards show" {
  tab = open_tab("/")
  expect plates(tab, `[aria-label="Lady Lark"]`) == "blank pink"
  choose(tab, ["Lord Fopp", "Lady Lark"])
  expect spouses(tab) == ["Lord Fopp", "Lady Lark"]
  expect plates(tab, "#generation-2 .role-spouse") == "blank pink"
  expect plates(tab, "#generation-2 .role-elder") == "unknown unknown"
  expect tab.texts(css(".wed")) == ["I", "II"]
  expect tab.attribute("Marriage 3", "aria-pressed") == "true"
}

test "lords stand on the left, and ladies on the right" {
  tab = open_tab("/")
  choose(tab, ["Lord Fopp", "Lady Lark"])
  expect tab.count(css(`#generation-1 .role-spouse[style*="36.58%"]`)) == 1
  expect tab.count(css(`#generation-1 .role-elder[style*="63.42%"]`)) == 1
  expect tab.count(css(`#generation-2 .role-spouse[style*="63.42%"]`)) == 1
}

test "a married suitor changes places, and one who's sent away leaves a gap to fill" {
  tab = open_tab("/")
  choose(tab, ["Lord Fopp", "Lady Lark", "Lady Rue", "Marriage 1", "Lady Rue"])
  expect spouses(tab) == ["Lady Rue", "Lady Lark", "Lord Fopp"]
  tab.click("Send away Lady Lark")
  expect tab.is_focused("Marriage 2")
  tab.click("Lord Huff")
  expect spouses(tab) == ["Lady Rue", "Lord Huff", "Lord Fopp"]
}

test "a double click marries a suitor once" {
  tab = open_tab("/")
  tab.double_click("Lord Fopp")
  expect tab.texts(css(".wed")) == ["I"]
}

test "either child can be made the heir" {
  tab = open_tab("/")
  expect tab.texts(css("#generation-3 .heir .plaque")) == ["Elder"]
  tab.click("Younger is heir 3")
  expect tab.texts(css("#generation-3 .heir .plaque")) == ["Younger"]
}

test "the suitor who's left over replaces nobody until a place is picked" {
  tab = open_tab("/")
  arrange_the_coronation(tab)
  tab.click("Lord Huff")
  expect not spouses(tab).has("Lord Huff") and speech(tab).starts_with("Every heir is married.")
  choose(tab, ["Marriage 5", "Lord Huff"])
  expect spouses(tab)[4] == "Lord Huff"
}

test "the timeline and the notices show where the Nose is wanted, and where it's banned" {
  tab = open_tab("/")
  tab.click("The Pink Season")
  expect tab.texts(css(".stop:has(.nose)")) == ["VI", "XII"]
  expect tab.texts(css(".stop:has(.strike)")) == ["III", "IV", "VIII", "IX"]
  expect tab.texts(css(".need:has(.nose)")) == ["Nose on the younger", "Nose on the elder"]
}

test "the timeline has one sign for the elder, one for the younger and one for either" {
  set_time_limit(120s)
  tab = open_tab("/")
  tab.click("The Whole Truth")
  expect tab.texts(css(".stop:has(.initial.elder)")) == ["VI", "XII"]
  expect tab.texts(css(".stop:has(.initial.younger)")) == ["III", "IX"]
  expect tab.texts(css(".stop:has(.nose):has(.figure)")) == ["IV", "X"]

  // Even the busiest timeline has room for them on a phone.
  tab.resize(360, 740)
  expect tab.bounding_boxes(css(".stop .initial")).count(it => it.height >= 14) == 4
}

test "each of The Coronation's crises has its picture" {
  tab = open_tab("/")
  for (generation, subject) in [(4, "flames"), (7, "poster"), (12, "crown")] {
    expect tab.name_of(css("#generation-{generation} .crisis .vignette")).contains(subject)
  }

  tab.click("The Lean Years")
  expect tab.count(css(".vignette")) == 0
}
