// Marrying cousins, and choosing their forebears.
import test_tabs { BrowserTab, css, open_tab, role }
import ./playing {
  choose, choose_forebear, forebears, marry_off_the_exile, noses, open_arranged, open_exile,
  open_phone, open_printed, plates, print_at_once, saved_plan, saved_text, speech, spouses,
}
import ./rules/sample_plans { exile_winner }

with test_tabs

const lady = "#generation-8 .role-spouse"
const lord = "#generation-10 .role-spouse"

// Such as "inked blank blue".
fn state_of(tab: BrowserTab, sitter: Str) -> Text {
  face = "inked".repeat(tab.count(css("{sitter} .portrait")))
    + "pencil".repeat(tab.count(css("{sitter} .sketch")))
  "{face} {plates(tab, sitter)}"
}

// Everyone who has a plate on the trail, from the top down.
fn hands(tab: BrowserTab) -> Text {
  var found = List<Text>()
  for generation in 1..=12 {
    for place in ["elder", "younger", "spouse"] {
      if tab.count(css("#generation-{generation} .role-{place} .traced")) > 0 {
        found.push("{place} {generation}")
      }
    }
  }

  found.join(", ")
}

test "cousins are in pencil until their forebears are printed, and then bring the blue home" {
  set_time_limit(120s)
  tab = open_exile()
  card = `.suitor[aria-label="Lady Cousin"]`
  expect state_of(tab, card) == "pencil blank unknown"
  marry_off_the_exile(tab)
  choose_forebear(tab, "Lady Cousin", "the elder of IV")
  expect [lady, card].all(it => state_of(tab, it) == "pencil blank unknown")
  expect state_of(tab, lord) == "pencil unknown blank"
  expect tab.count(css("#generation-8 .ink-blue")) == 0
  expect tab.attribute(css(card), "aria-description")
    == "a forebear's plate on the right, blank on the left, in marriage 8"
  tab.click("Trace Lady Cousin's right plate")
  expect speech(tab).starts_with("This plate came in with the Founder")
  print_at_once(tab)
  expect [lady, card].all(it => state_of(tab, it) == "inked blank blue")
  expect state_of(tab, lord) == "inked pink blank"
  expect noses(tab) == "NNNsssssNNNN" and tab.texts(css(".seal")) == ["★"]
}

test "a cousin's plate is traced through the forebear, and a cousin's blank to the cousin" {
  tab = open_printed(:exile, exile_winner())
  tab.click("Trace Max the Younger's left plate")
  expect hands(tab)
    == "elder 1, elder 2, elder 3, elder 4, spouse 8, younger 9, younger 10, elder 11, younger 12"
  expect speech(tab)
    == "This blue plate came in with the Founder in generation I, goes abroad with Ellis the Elder, and comes home to Max the Younger."
  tab.click("Trace Lord Cousin's left plate")
  expect hands(tab) == "spouse 7, younger 8, spouse 10"
  expect speech(tab).starts_with("This pink plate came in with Lord Fopp in generation VII,")
  tab.click("Trace Lee the Younger's left plate")
  expect speech(tab).starts_with("This blank plate came in with Lord Cousin in generation X,")
}

test "a hint changes only the forebear that's wrong, and says so" {
  set_time_limit(120s)
  tab = open_exile()
  marry_off_the_exile(tab)
  expect forebears(tab) == ["the younger of VI", "the younger of VIII"]
  print_at_once(tab)
  tab.click("Trace Lady Cousin's right plate")
  expect speech(tab).starts_with("This pink plate came in with Lady Nettle")
  expect tab.texts(css(".errata button")) == ["IX. The Pardon", "XII. The Jubilee"]
  tab.click("Hint")
  expect speech(tab) == "Allow me. Lady Cousin's forebear had better be the elder of IV."
  expect saved_plan(tab, :exile) == exile_winner()
  expect noses(tab) == "NNNsssss...."
  print_at_once(tab)
  expect tab.has_text(css(".score"), "Printed in 2 pulls, with 1 hint.")
}

test "a new forebear is like a new spouse, for ink, Undo and saving" {
  set_time_limit(120s)
  tab = open_printed(:exile, exile_winner())
  choose_forebear(tab, "Lord Cousin", "the elder of IV")
  expect noses(tab) == "NNNsssssNN.." and tab.texts(css(".seat .tag")) == ["from IV", "from IV"]
  tab.click("Trace Lord Cousin's left plate")
  expect speech(tab).starts_with("This pink plate came in with Lord Bunting")
  tab.click("Undo")
  tab.reload()
  expect forebears(tab) == ["the elder of IV", "the younger of VIII"]
  expect noses(tab) == "NNNsssssNNNN"
}

test "a forebear is whichever child is passed over" {
  set_time_limit(120s)
  tab = open_printed(:exile, exile_winner())
  choose(tab, ["Elder is heir 4", "Trace Lady Cousin's right plate"])
  expect forebears(tab)[0] == "the younger of IV" and state_of(tab, lady) == "inked blank pink"
  expect speech(tab).starts_with("This pink plate came in with Lady Mallow")
  expect state_of(tab, lord) == "pencil unknown blank"
  print_at_once(tab)
  expect tab.texts(css(".errata button")) == ["IX. The Pardon", "XII. The Jubilee"]
}

test "a cousin can't marry the Founder, and the chronicler says why" {
  tab = open_exile()
  tab.click("Lord Cousin")
  expect spouses(tab).is_empty() and tab.is_disabled("Undo")
  expect speech(tab).starts_with("Lord Cousin can't marry before generation IV.")
  choose(tab, ["Lady Lark", "Pull the lever", "Lady Cousin"])
  expect spouses(tab) == ["Lady Lark"] and speech(tab).starts_with("Lady Cousin can't marry")
}

test "a cousin isn't swapped into an early marriage, and keeps a forebear that's still allowed" {
  set_time_limit(120s)
  tab = open_arranged(:exile, exile_winner())
  tab.set_reduced_motion(true)
  before = saved_text(tab)
  tab.drag("Lady Lark", "Marriage 8")
  expect saved_text(tab) == before and tab.is_disabled("Undo")
  expect speech(tab).starts_with("Lady Cousin can't marry before generation IV.")
  tab.drag("Lady Cousin", "Marriage 6")
  expect spouses(tab)[5..8] == ["Lady Cousin", "Lord Fopp", "Lord Dimsey"]
  expect forebears(tab)[0] == "the elder of IV"
  tab.drag("Lady Cousin", "Marriage 5")
  expect spouses(tab)[4..6] == ["Lady Cousin", "Lord Crumb"]
  expect forebears(tab)[0] == "the younger of III"
}

test "a forebear is chosen by the keyboard, from just those that are allowed" {
  set_time_limit(120s)
  tab = open_arranged(:exile, exile_winner())
  tab.press_in("Lady Cousin's forebear", "enter")
  expect tab.texts(role(:option)).join(", ")
    == "the younger of II, the younger of III, the elder of IV, the younger of V, the younger of VI"
  for key in ["down", "enter"] { tab.press(key) }
  expect forebears(tab)[0] == "the younger of V" and tab.is_focused("Lady Cousin's forebear")
}

test "each forebear on offer has the plate that would come home, for a screen reader too" {
  set_time_limit(120s)
  tab = open_printed(:exile, exile_winner())
  choose(tab, ["Send away Lord Crumb", "Lady Cousin's forebear"])
  expect [1, 2, 3, 4, 5].map(n => playing.ink_of(tab, "[role=option]:nth-child({n}) .plate"))
    == ["pink", "pink", "blue", "pink", "unknown"]
  expect tab.attribute(role(:option, "the elder of IV"), "aria-description") == "gives a blue plate"
  expect tab.attribute(role(:option, "the younger of VI"), "aria-description") is none
}

test "a forebear is chosen by a finger, on a phone" {
  set_time_limit(120s)
  tab = open_phone()
  for control in ["The Exile", "Marriage 11", "Lord Cousin", "Lord Cousin's forebear"] {
    tab.tap(control)
  }

  tab.tap(role(:option, "the younger of II"))
  expect forebears(tab) == ["the younger of II"] and not tab.overflows_horizontally(css("html"))
}

test "cousins replace Huff and Rue, and are explained, just where they're offered" {
  tab = open_tab("/")
  expect tab.count(css(".cousin-rules")) == 0 and not tab.screen().contains("Cousin")
  tab.click("The Exile")
  expect tab.texts(css(".suitor")).join(" ")
    == "Bunting Crumb Dimsey Fopp Gannet Cousin Lark Mallow Nettle Pippin Quince Cousin"
  expect tab.has_text(css(".cousin-rules"), "Lord Cousin has the forebear's left plate")
}

test "a cousin is drawn with the forebear's features" {
  tab = open_printed(:exile, exile_winner())
  for (cousin, forebear, parts) in [
    (lady, "#generation-4 .spare", [".hair", ".mouth"]),
    (lord, "#generation-8 .spare", [".eye", ".chin"]),
  ] {
    for part in parts {
      path =
        tab.attribute(css("{forebear} {part} > :first-child"), "d") else panic("it isn't drawn")
      expect tab.attribute(css("{cousin} {part} > :first-child"), "d") == path
    }
  }
}

test "pressing things at random breaks nothing where there are cousins" {
  set_time_limit(120s)
  open_printed(:exile, exile_winner()).run_random_steps(80)
}
