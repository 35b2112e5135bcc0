// What's kept of a save that's damaged, and what the player is told.
import test_tabs { css, open_tab }
import ./playing {
  arrange_the_coronation, choose, noses, print_at_once, saved_text, speech, spouses,
}

with test_tabs

test "a damaged sheet starts afresh, and the other chronicles keep everything" {
  set_time_limit(120s)
  tab = open_tab("/")
  arrange_the_coronation(tab)
  print_at_once(tab)
  choose(tab, ["The Lean Years", "Lord Huff"])
  tab.store(:local, "shelf", saved_text(tab).replace("huff", "nobody"))
  tab.reload()
  expect tab.texts(css(".seal")) == ["★"]
  expect tab.is_visible("The Truffle Famine") and spouses(tab).is_empty()
  expect speech(tab).contains("sheet couldn't be read")
  tab.click("Lady Rue")
  tab.reload()
  expect spouses(tab) == ["Lady Rue"] and not speech(tab).contains("be read")
  tab.click(css("[role=tab]", showing: "The Coronation"))
  expect noses(tab) == "NssNNssNsNsN" and tab.texts(css(".seal")) == ["★"]
}
