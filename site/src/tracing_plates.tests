import test_tabs { css, open_tab }
import ./playing { arrange_the_coronation, choose, print_at_once, speech }

with test_tabs

test "the last blue is traced through twelve hands to the founder" {
  tab = open_tab("/")
  arrange_the_coronation(tab)
  print_at_once(tab)
  tab.click("Trace Alexis the Elder's right plate")
  expect speech(tab)
    == "This blue plate came in with the Founder in generation I, and is handed down 11 times to Alexis the Elder."
  expect tab.count(css(".holder.traced")) == 12 and tab.count(css(".holder.traced .ink-blue")) == 12
  expect tab.count(css(".bends .traced")) == 11 and tab.count(css(".bends .traced.ink-blue")) == 11
  tab.press("escape")
  expect tab.count(css(".traced")) == 0
}

test "a plate that's in pencil is traced without giving away its ink" {
  tab = open_tab("/")
  choose(tab, ["Lord Gannet", "Lady Lark", "Trace Jules the Elder's left plate"])
  expect speech(tab)
    == "This plate came in with Lord Gannet in generation I, and is handed down twice to Jules the Elder."
  tab.click("Trace Lady Lark's right plate")
  expect speech(tab) == "This pink plate came in with Lady Lark in generation II."
  tab.click("Trace Ellis the Elder's right plate")
  expect speech(tab)
    == "Who brings this plate depends on whether a lord or a lady marries into generation III."
}

test "a trail is put away by a second press, or by a change to the plan" {
  tab = open_tab("/")
  plate = "Trace Robin the Elder's left plate"
  choose(tab, [plate, plate])
  expect tab.count(css(".traced")) == 0
  choose(tab, [plate, "Lord Huff"])
  expect tab.count(css(".traced")) == 0
}

test "the Founder's blue isn't put down to a spouse who has yet to be chosen" {
  tab = open_tab("/")
  plate = "Trace Robin the Elder's right plate"
  tab.click(plate)
  expect speech(tab).ends_with("depends on whether a lord or a lady marries into generation I.")
  expect tab.count(css(".traced")) == 1
  choose(tab, ["Lord Fopp", plate])
  expect speech(tab).starts_with("This plate came in with the Founder")
}

test "an empty place's plates aren't announced as a suitor's, until one marries there" {
  tab = open_tab("/")
  expect not tab.screen().contains("chosen's")
  choose(tab, ["Lady Nettle", "Trace Lady Nettle's left plate"])
  expect speech(tab) == "This blank plate came in with Lady Nettle in generation I."
  expect tab.screen().contains("Trace Lady Nettle's right plate")
}

test "each plate has a name of its own, which says whose it is or where it's empty" {
  tab = open_tab("/")
  choose(tab, ["Lady Nettle", "Lord Huff", "Lady Rue", "Send away Lord Huff"])
  var names = Set<Text>()
  for generation in 1..=12 {
    for role in ["elder", "younger", "spouse"] {
      for i, side in ["left", "right"] {
        holder = css("#generation-{generation} .role-{role} .holder:nth-child({i + 1})")
        if tab.count(holder) == 0 { continue }
        name = tab.name_of(holder)
        names.add(name)
        if role == "spouse" and generation != 1 and generation != 3 {
          expect name == "Empty place in generation {generation}, {side} plate"
        } else {
          expect name.starts_with("Trace ") and name.ends_with("'s {side} plate")
        }
      }
    }
  }

  expect names.size == tab.count(css(".holder"))
}
