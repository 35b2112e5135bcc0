import test_tabs { BrowserTab, css, open_tab, wait }
import ./playing {
  arranged_save, choose, forebears, highlighted, inked, open_phone, open_printed, print_at_once,
  saved_plan, saved_text, seats, speech, spouses,
}
import ./rules/sample_plans { coronation_winner, exile_winner }

with test_tabs

fn carry(tab: BrowserTab, from: Str, to: Str) {
  tab.point_at(from, 30, 30)
  tab.pointer_down()
  tab.point_at(from, 45, 45)
  tab.point_at(to, 30, 30)
}

fn rest_a_finger(tab: BrowserTab, target: Str, time: Duration) {
  tab.finger_down(target, 15, 15)
  wait(time)
  tab.finger_up()
}

test "a suitor is dragged into a marriage, on to another, and back to the desk" {
  set_time_limit(120s)
  tab = open_tab("/")
  carry(tab, "Lady Rue", "Marriage 2")
  expect tab.count(css(".carried")) == 1 and tab.count(css("#seat-2.aimed-at")) == 1
  tab.pointer_up()
  expect tab.texts(css(".wed")) == ["II"]
  tab.drag("Lord Fopp", "Marriage 1")
  tab.drag("Marriage 2", "Marriage 1")
  expect spouses(tab) == ["Lady Rue", "Lord Fopp"]
  tab.drag("Marriage 1", "Lord Huff")
  expect spouses(tab) == ["Lord Fopp"] and tab.count(css(".carried")) == 0
}

test "a drag that's called off, or dropped on nothing, marries nobody" {
  set_time_limit(120s)
  tab = open_tab("/")
  carry(tab, "Lady Rue", "Marriage 1")
  tab.press("escape")
  tab.pointer_up()
  expect spouses(tab).is_empty()
  carry(tab, "Lady Rue", "The Lean Years")
  tab.pointer_up()
  expect spouses(tab).is_empty()
  carry(tab, "Lady Rue", "Marriage 1")
  tab.point_at("Lady Rue", 30, 30)
  tab.pointer_up()
  expect spouses(tab).is_empty() and tab.count(css(".carried, .aimed-at")) == 0
  tab.click("Lady Rue")
  expect spouses(tab) == ["Lady Rue"]
}

test "a suitor who's let go outside the window marries nobody" {
  set_time_limit(120s)
  tab = open_tab("/")
  carry(tab, "Lady Rue", "Marriage 2")

  // A test's pointer can't leave the window, so the window leaves it.
  tab.resize(1280, 560)
  expect tab.count(css(".carried")) == 1
  tab.pointer_up()
  expect spouses(tab).is_empty() and tab.count(css(".carried")) == 0
}

test "a suitor who's dropped on the timeline doesn't marry into the row behind it" {
  set_time_limit(120s)
  tab = open_tab("/")
  tab.click("Go to generation 8")
  wait(1s)
  carry(tab, "Lady Rue", "Go to generation 5")
  tab.pointer_up()
  expect spouses(tab).is_empty()
}

test "a finger that rests on a suitor drags it, and doesn't scroll the sheet" {
  set_time_limit(120s)
  tab = open_phone(is_motion_reduced: false)
  tab.tap("Go to generation 2")
  wait(1s)
  seat = tab.bounding_box("Marriage 2")
  tab.finger_down("Lady Rue", 10, 10)
  wait(1s)
  tab.finger_move("Marriage 2", 20, 20)
  expect tab.count(css("#seat-2.aimed-at")) == 1 and tab.bounding_box("Marriage 2") == seat
  tab.finger_up()
  expect tab.texts(css(".wed")) == ["II"] and tab.count(css(".carried")) == 0
  tab.finger_down("Marriage 2", 20, 40)
  wait(1s)
  tab.finger_move("Marriage 3", 20, 40)
  tab.finger_up()
  expect tab.texts(css(".wed")) == ["III"] and tab.bounding_box("Marriage 2") == seat
}

test "a slow tap on a cousin's card leaves her forebear alone" {
  set_time_limit(120s)
  tab = open_phone(arranged_save(:exile, exile_winner()))
  rest_a_finger(tab, "Lady Cousin", 350ms)
  expect speech(tab).starts_with("Every heir is married.")
    and forebears(tab)[0] == "the elder of IV"
  print_at_once(tab)
  expect tab.texts(css(".seal")) == ["★"]
}

test "a slow tap on a spouse's card takes no ink, and a click that slips swaps as any click does" {
  set_time_limit(120s)
  tab = open_printed(:coronation, coronation_winner())
  before = saved_text(tab)
  rest_a_finger(tab, "Lord Crumb", 1s)
  expect inked(tab) == 12
  tab.click("Marriage 5")
  tab.point_at("Lord Crumb", 30, 30)
  tab.pointer_down()
  tab.point_at("Lord Crumb", 35, 30)
  tab.pointer_up()
  expect seats(tab).starts_with("Nettle Dimsey Lark Mallow Crumb") and inked(tab) == 2
  tab.click("Undo")
  expect saved_text(tab) == before and inked(tab) == 12
}

test "a suitor who's dragged back to her card doesn't marry, but a slow tap marries her" {
  set_time_limit(120s)
  tab = open_tab("/")
  carry(tab, "Lady Rue", "Marriage 1")
  tab.point_at("Lady Rue", 30, 30)
  tab.pointer_up()
  expect spouses(tab).is_empty() and tab.is_disabled("Undo")
  rest_a_finger(tab, "Lady Rue", 1s)
  expect seats(tab) == "Rue - - - - - - - - - -"
}

test "a spouse is sent away by a drag from the sheet to the desk, and not by one across the desk" {
  set_time_limit(120s)
  tab = open_printed(:coronation, coronation_winner())
  before = saved_text(tab)
  tab.drag("Lord Crumb", "Lord Huff")
  expect saved_text(tab) == before and tab.is_disabled("Undo")
  tab.drag("Marriage 2", "Lord Crumb")
  expect seats(tab).starts_with("Nettle - Lark")
  tab.click("Undo")
  expect saved_text(tab) == before and inked(tab) == 12
}

test "a finger that sweeps off a card at once scrolls the sheet, and marries nobody" {
  set_time_limit(120s)
  tab = open_phone()
  top = tab.bounding_box("Marriage 1").y
  tab.finger_down("Lady Rue", 15, 15)
  tab.finger_move("Lady Rue", 15, -150)
  if each(true, false) {
    tab.finger_move("Lady Rue", 15, 15)
  } else {
    expect tab.bounding_box("Marriage 1").y < top - 50
  }

  tab.finger_up()
  expect spouses(tab).is_empty()
}

test "a slow tap on a spouse moves nobody, even if the press scrolls the sheet under the finger" {
  set_time_limit(120s)
  tab = open_phone(arranged_save(:coronation, coronation_winner()))
  tab.tap("Pull the lever")
  before = saved_text(tab)
  rest_a_finger(tab, "Marriage 2", 4s)
  expect saved_text(tab) == before and highlighted(tab) == [2]
}

test "after Escape, letting go changes nothing, and the next drag works" {
  set_time_limit(120s)
  tab = open_printed(:coronation, coronation_winner())
  before = saved_text(tab)
  for (from, to) in [("Lord Huff", "Marriage 1"), ("Marriage 1", "Lord Huff")] {
    carry(tab, from, to)
    tab.press("escape")
    expect tab.count(css(".carried, .aimed-at")) == 0
    tab.pointer_up()
    expect saved_text(tab) == before and inked(tab) == 12
  }

  tab.drag("Lord Huff", "Marriage 1")
  expect seats(tab).starts_with("Huff Crumb")
}

test "opening another chronicle calls off a drag, and costs neither chronicle its sheet" {
  set_time_limit(120s)
  tab = open_printed(:exile, exile_winner())
  tab.resize(1280, 1200)
  choose(tab, ["The Coronation", "Lord Huff"])
  exile = css("[role=tab]", showing: "The Exile")
  carry(tab, "Marriage 1", "Marriage 2")
  expect tab.count(css(".carried")) == 1
  tab.press_in(exile, "enter")
  tab.point_at(each("Marriage 1", css("#generation-1")), 30, 30)
  tab.pointer_up()
  for _ in 0..2 {
    expect seats(tab) == "Lark Mallow Bunting Nettle Crumb Dimsey Fopp Cousin Pippin Cousin Quince"
    expect inked(tab) == 12
    tab.click("The Coronation")
    expect seats(tab) == "Huff - - - - - - - - - -"
    tab.click(exile)
    tab.reload()
  }
}

test "Undo in the middle of a drag doesn't call it off, and the drop is a change of its own" {
  set_time_limit(120s)
  tab = open_printed(:coronation, coronation_winner())
  tab.click("Send away Lord Crumb")
  carry(tab, "Lord Huff", "Marriage 2")
  tab.press("ctrl+z")
  expect saved_plan(tab, :coronation) == coronation_winner() and inked(tab) == 12
  tab.pointer_up()
  expect seats(tab).starts_with("Nettle Huff Lark") and inked(tab) == 2
  tab.click("Undo")
  expect saved_plan(tab, :coronation) == coronation_winner() and inked(tab) == 12
  expect tab.is_disabled("Undo")
}

test "a slow tap on a cousin who can't marry yet is refused, as a quick one is" {
  set_time_limit(120s)
  tab = open_phone()
  tab.tap("The Exile")
  rest_a_finger(tab, "Lord Cousin", 1s)
  expect seats(tab) == "- - - - - - - - - - -" and tab.is_disabled("Undo")
  expect speech(tab).starts_with("Lord Cousin can't marry before generation IV.")
}
