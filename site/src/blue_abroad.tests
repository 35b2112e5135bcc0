// What the chronicler says of the blue, where a cousin can bring it home.
import test_tabs { becomes_true, css }
import ./playing { choose, open_arranged, open_exile, open_printed, print_at_once, speech }
import ./rules/sample_plans { exile_winner }

with test_tabs

test "he says who takes the blue abroad, and proclaims its return" {
  set_time_limit(120s)
  tab = open_arranged(:exile, exile_winner())
  tab.click("Pull the lever")
  expect becomes_true(30s, () => speech(tab) == "The blue goes abroad with Ellis the Elder.")
  expect becomes_true(30s, () => speech(tab).contains("The blue comes home with Lady Cousin!"))
  tab.click("Skip ahead")
  news = tab.texts(css(".news"))
  expect news.count(it => it.contains("comes home")) == 1
  expect not news.any(it => it.contains("never to return")) and tab.count(css(".alarming")) == 0
}

test "he advises the child from whom it could still be won, and doesn't warn of the blue" {
  tab = open_exile()
  choose(tab, ["Lady Lark", "Lady Mallow", "Lady Nettle", "Lord Bunting"])
  print_at_once(tab)
  expect speech(tab)
    == "History is displeased with generation V. Try the other child in generation V."
  tab.click("Younger is heir 5")
  expect speech(tab) == "Pick the heir of generation V, and then a suitor."
}

test "he doesn't advise a child from whom it can't be won" {
  tab = open_exile()

  // The blue would go abroad on the left, and Lord Cousin could only give it to the elder of IX.
  choose(tab, ["Lady Lark", "Lady Mallow", "Lady Nettle", "Lady Pippin"])
  print_at_once(tab)
  expect speech(tab).ends_with("generation V. Change a marriage above it, and pull again.")
}

test "he blames the blue's going while it's still abroad" {
  var plan = exile_winner()
  plan.choose_forebear(8, 6)
  expect speech(open_printed(:exile, plan))
    .ends_with("IX. The blue left the line in generation IV.")
}

test "he doesn't blame its going once it's home" {
  var plan = exile_winner()

  // Lord Cousin's own blank then meets the blue in XII.
  plan.marry(11, :lord_cousin)
  plan.marry(10, :gannet)
  tab = open_printed(:exile, plan)
  expect playing.plates(tab, "#generation-12 .role-younger") == "blank blue"
  expect speech(tab).ends_with("generation XII. Change a marriage above it, and pull again.")
}

test "if the blue leaves again, he blames its latest going" {
  var plan = exile_winner()
  plan.choose_successor(9, :elder)
  expect speech(open_printed(:exile, plan))
    .ends_with("XII. The blue left the line in generation X.")
}

test "he tells of a blue that comes home, and goes straight off with the other child" {
  var plan = exile_winner()
  plan.choose_successor(8, :elder)
  news = open_printed(:exile, plan).texts(css("#generation-9 .news")).join("")
  expect news.starts_with("Disaster! The blue comes home with Lady Cousin!")
  expect news.ends_with("The blue goes abroad with Jo the Younger.")
}
