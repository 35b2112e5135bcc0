import test_tabs { BrowserTab, css, open_tab, wait }
import ./playing { arrange_the_coronation, choose, ink_of, noses, plates, print_at_once, speech }

with test_tabs

fn drawing(tab: BrowserTab, selector: Str) -> Text {
  tab.attribute(css("{selector} > path:first-child"), "d") else panic("it isn't drawn")
}

fn hat(tab: BrowserTab, generation: Int, role: Str) -> Text {
  drawing(tab, "#generation-{generation} .role-{role} .figure > :last-child")
}

test "the lever does nothing until the founder is married" {
  tab = open_tab("/")
  choose(tab, ["Marriage 2", "Lady Rue"])
  expect tab.is_disabled("Pull the lever")
  choose(tab, ["Marriage 1", "Lord Huff"])
  expect tab.texts(css(".lever small")) == ["Prints down to generation III"]
}

test "the dynasty prints downward, and the Nose comes and goes as history requires" {
  tab = open_tab("/")
  arrange_the_coronation(tab)
  expect noses(tab) == "N..........."
  expect speech(tab).starts_with("All are wed! Follow the blue")
  tab.click("Pull the lever")
  wait(3s)
  expect noses(tab) == "Nss........." and tab.count(css(".stamp, .verdict")) == 0
  wait(1s)
  expect speech(tab).starts_with("Triumph! Smoke, smelled through nine floors")
  wait(30s)
  expect noses(tab) == "NssNNssNsNsN"
  expect tab.texts(css(".verdict")) == ["✓", "✓", "✓"]
  expect tab.texts(css("#generation-5 .news")) == ["The Nose continues! Darcy is roosted on."]
  expect tab.texts(css("#generation-6 .news")) == ["The Nose vanishes. Noel sleeps face down."]
  expect tab.has_text(css("#generation-3 .news"), "The blue bides its time.")
  expect tab.has_text(css("#generation-8 .news"), "The Nose returns!")
  expect speech(tab).contains("fulfilled")
  expect drawing(tab, "#generation-12 .sitter .nose") == drawing(tab, "#generation-1 .nose")
}

test "children are drawn with the plates and the features of both parents" {
  tab = open_tab("/")
  tab.click("Lord Dimsey")
  print_at_once(tab)
  (father, mother) = ("#generation-1 .role-spouse", "#generation-1 .role-elder")
  (elder, younger) = ("#generation-2 .role-elder", "#generation-2 .role-younger")
  expect plates(tab, elder) == "blank blue" and plates(tab, younger) == "pink pink"
  expect [1, 2, 3, 4].map(n => ink_of(tab, "#generation-1 .bends .printed:nth-child({n})"))
    == ["blank", "blue", "pink", "pink"]
  for part in [".eye", ".chin"] {
    expect drawing(tab, "{elder} {part}") == drawing(tab, "{father} {part}")
    expect drawing(tab, "{younger} {part}") == drawing(tab, "{mother} {part}")
    expect drawing(tab, "{younger} {part}") != drawing(tab, "{father} {part}")
  }

  for part in [".hair", ".mouth"] {
    expect drawing(tab, "{elder} {part}") == drawing(tab, "{mother} {part}")
    expect drawing(tab, "{younger} {part}") == drawing(tab, "{father} {part}")
    expect drawing(tab, "{younger} {part}") != drawing(tab, "{mother} {part}")
  }
}

test "a portrait has the sitter's own coloring, in front of the inks of their own plates" {
  tab = open_tab("/")
  tab.click("Lady Pippin")
  print_at_once(tab)
  expect tab.count(css("#generation-2 .role-elder .hair-ginger.skin-brown")) == 1
  expect tab.count(css("#generation-2 .role-younger .hair-black.skin-pale")) == 1
  expect tab.count(css("#generation-2 .role-elder .wash.ink-blue + .wash.ink-blank")) == 1
}

test "passing over the child with the blue is a disaster, and the chronicler says where" {
  tab = open_tab("/")
  choose(tab, ["Lord Crumb", "Lady Lark", "Lord Gannet"])
  print_at_once(tab)
  expect noses(tab) == "Nsss........" and tab.count(css("#generation-3 .spare .nose")) == 1
  expect tab.texts(css("#generation-3 .news"))
    == ["The only blue goes abroad with Pip the Younger, never to return."]
  expect tab.has_text(css("#generation-4 .news"), "The palace is now a meadow.")
  expect tab.texts(css(".verdict")) == ["✗"]
  expect speech(tab)
    == "History is displeased with generation IV. The blue left the line in generation III."
  tab.click("Younger is heir 3")
  expect noses(tab) == "NsN........." and tab.count(css(".stamp")) == 0
  print_at_once(tab)
  expect noses(tab) == "NsNN........"
}

test "changing a marriage stops the press, and nothing stale is printed afterward" {
  tab = open_tab("/")
  arrange_the_coronation(tab)
  tab.click("Pull the lever")
  wait(4s)
  tab.click("Send away Lord Crumb")
  expect tab.is_visible("Pull the lever")
  wait(30s)
  expect noses(tab) == "Ns.........."
}

test "the press runs on through whatever neither changes the plan nor asks a question" {
  tab = open_tab("/")
  tab.click("Hint")
  tab.reload()
  tab.click("Pull the lever")
  for control in [
    "The Coronation", "Elder is heir 2", "Marriage 1", "Lord Bunting", "Go to generation 5",
    "Sound",
  ] {
    for key in ["enter", "escape", "ctrl+z"] {
      tab.press_in(control, key)
      expect tab.is_visible("Skip ahead")
    }
  }
}

test "a double click on the lever doesn't skip the show" {
  tab = open_tab("/")
  tab.click("Lady Rue")
  tab.double_click(css(".lever"))
  expect tab.is_visible("Skip ahead")
}

test "the chronicler proclaims a disaster as it's printed" {
  tab = open_tab("/")
  choose(tab, ["The Whole Truth", "Lady Rue", "Pull the lever"])
  expect speech(tab) == "Hear ye! Stand clear of the press!"
  wait(2s)
  expect speech(tab) == "Disaster! The heir denies everything, through a door that won't close."
}

test "an heir is dressed as the lord beside a lady, and as the lady beside a lord" {
  tab = open_tab("/")
  choose(tab, ["Lord Fopp", "Lady Rue"])
  print_at_once(tab)
  (lords_hat, ladys_hat) = (hat(tab, 1, "spouse"), hat(tab, 2, "spouse"))
  expect lords_hat != ladys_hat and hat(tab, 2, "elder") == lords_hat
  choose(tab, ["Marriage 2", "Lord Huff"])
  expect hat(tab, 2, "elder") == ladys_hat
}

test "the colors miss their outlines, but only slightly" {
  tab = open_tab("/")
  for (color, outline) in [
    (".hair > :nth-child(1)", ".hair > :nth-child(2)"),
    (".nose-blue", ".nose .outline:first-child"),
    (".nose-pink", ".nose .outline:first-child"),
  ] {
    inked = tab.bounding_box(css("#generation-1 {color}"))
    drawn = tab.bounding_box(css("#generation-1 {outline}"))
    expect 0.5 < (inked.x + inked.width / 2 - (drawn.x + drawn.width / 2)).abs() < 4
  }
}

test "the Nose on the wrong child is a disaster of its own" {
  tab = open_tab("/")
  choose(tab, ["The Whole Truth", "Lady Lark", "Lord Bunting"])
  print_at_once(tab)
  expect tab.texts(css("#generation-3 .need")) == ["Nose on the younger"]
  expect tab.has_text(
    css("#generation-3 .news"),
    "on the wrong child! History sent for the younger.",
  )
  expect tab.texts(css(".verdict")) == ["✓", "✗"]
}
