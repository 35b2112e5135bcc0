// Closing up a marriage, and making room for one.
import test_tabs { BrowserTab, css, open_tab, wait }
import ./chronicles/library { Book }
import ./playing {
  choose, forebears, highlighted, inked, open_phone, open_printed, plates, print_at_once,
  printed_save, rows_with, saved_plan, saved_text, seats, speech,
}
import ./rules/plan { Plan }
import ./rules/sample_plans { exile_winner, late_nose }

with test_tabs

fn younger_heirs(tab: BrowserTab) -> List<Int> { rows_with(tab, ".role-younger .heir") }

fn disasters(tab: BrowserTab) -> List<Int> { rows_with(tab, ".stamp.failed") }

test "closing up moves the marriages up, and costs no pull or hint" {
  set_time_limit(120s)
  tab = open_printed(:coronation, late_nose())
  expect disasters(tab) == [4]
  tab.click("Close up generation 2")
  expect speech(tab) == "Marriages III to XI move up. Lady Quince is back on the desk."
  expect seats(tab) == "Nettle Crumb Lark Mallow Dimsey Bunting Pippin Rue Fopp Gannet -"
  expect highlighted(tab) == [11] and younger_heirs(tab) == [4, 7, 8, 11] and inked(tab) == 2
  choose(tab, ["Lord Huff", "Younger is heir 12"])
  print_at_once(tab)
  expect tab.is_visible("The chronicle is fulfilled")
  expect tab.has_text(css(".score"), "Printed in 2 pulls, with 0 hints.")
}

test "making room moves the marriages down, and one Undo puts back the plan and its ink" {
  set_time_limit(120s)
  tab = open_printed(:coronation, late_nose())
  before = saved_text(tab)
  tab.click("Make room in generation 5")
  expect speech(tab) == "Marriages V to X move down. Lord Gannet is back on the desk."
  expect seats(tab) == "Nettle Quince Crumb Lark - Mallow Dimsey Bunting Pippin Rue Fopp"
  expect highlighted(tab) == [5] and younger_heirs(tab) == [5, 9, 10] and inked(tab) == 5
  tab.click("Undo")
  expect tab.is_disabled("Undo")
  tab.reload()
  expect saved_text(tab) == before and inked(tab) == 12
}

test "room is made by a finger on a phone, and each forebear moves with the parents" {
  set_time_limit(120s)
  tab = open_phone(printed_save(:exile, exile_winner()))
  tab.tap("Make room in generation 3")
  expect seats(tab) == "Lark Mallow - Bunting Nettle Crumb Dimsey Fopp Cousin Pippin Cousin"
  expect tab.texts(css(".descent b")) == ["Lady Cousin's forebear", "Lord Cousin's forebear"]
  expect forebears(tab) == ["the elder of V", "the younger of IX"]
  expect speech(tab).ends_with("Lady Quince is back on the desk.") and inked(tab) == 3
  expect rows_with(tab, ".seat .portrait") == [1, 2, 4, 5, 6, 7, 8, 10]
}

test "the room that's made is highlighted even below a gap, and a double click makes it once" {
  set_time_limit(120s)
  tab = open_printed(:coronation, late_nose())
  tab.click("Send away Lady Quince")
  tab.double_click("Make room in generation 9")
  expect highlighted(tab) == [9]
  tab.click("Lord Huff")
  expect seats(tab) == "Nettle - Crumb Lark Mallow Dimsey Bunting Pippin Huff Rue Fopp"
}

test "a gap is closed up by the keyboard, and nobody goes back to the desk" {
  set_time_limit(120s)
  tab = open_tab("/")
  choose(tab, ["Lady Nettle", "Marriage 3", "Lord Crumb"])
  tab.press_in("Close up generation 2", each("enter", "space"))
  expect seats(tab) == "Nettle Crumb - - - - - - - - -" and highlighted(tab) == [3]
  expect speech(tab) == "Marriages III to XI move up."
  expect tab.is_focused("Close up generation 2")
  for key in ["tab", "enter"] { tab.press(key) }
  expect seats(tab) == "Nettle - Crumb - - - - - - - -" and highlighted(tab) == [2]
}

test "on a new sheet, neither control changes the plan or leaves anything to undo" {
  set_time_limit(120s)
  tab = open_tab("/")
  tab.click("Close up generation 5")
  expect speech(tab) == "Nothing changes, since the sheet is blank from marriage V down."
  tab.click("Make room in generation 1")
  expect speech(tab) == "Nothing changes, since the sheet is blank from marriage I down."
  expect tab.is_disabled("Undo") and tab.is_disabled("Start over") and highlighted(tab) == [1]
}

test "a forebear above the room that's made stays in ink, and closing up mends the plan" {
  set_time_limit(120s)
  tab = open_printed(:exile, exile_winner())
  tab.click("Make room in generation 4")
  expect tab.texts(css("#generation-9 .seat:has(.portrait) .plaque")) == ["Lady Cousin"]
  expect forebears(tab)[0] == "the elder of IV"
  expect plates(tab, "#generation-9 .role-spouse") == "blank blue"
  tab.click("Lord Gannet")
  print_at_once(tab)
  expect disasters(tab) == [9]
  choose(tab, ["Close up generation 4", "Lady Quince", "Younger is heir 12"])
  expect saved_plan(tab, :exile) == exile_winner()
}

test "cousins who move up with their forebears bring the same plates home" {
  set_time_limit(120s)
  tab = open_printed(:exile, exile_winner())
  tab.click("Close up generation 1")
  print_at_once(tab)
  expect forebears(tab) == ["the elder of III", "the younger of VII"]
  expect plates(tab, "#generation-7 .role-spouse") == "blank blue"
  expect plates(tab, "#generation-9 .role-spouse") == "pink blank"
  tab.click("Trace Lord Cousin's left plate")
  expect speech(tab).starts_with("This pink plate came in with Lord Fopp")
  expect inked(tab) == 11 and disasters(tab) == [3, 8]
}

test "a cousin whose forebear is struck out, or would be too near, takes the nearest" {
  set_time_limit(120s)
  (closed, said, now) = each(
    (3, "Lady Cousin's new forebear is the younger of V.", "the younger of V, the younger of VII"),
    (9, "Lord Cousin's new forebear is the younger of VII.", "the elder of IV, the younger of VII"),
  )
  tab = open_printed(:exile, exile_winner())
  before = saved_text(tab)
  tab.double_click("Close up generation {closed}")
  expect speech(tab).ends_with("back on the desk. {said}")
  expect forebears(tab).join(", ") == now
  tab.click("Undo")
  expect saved_text(tab) == before and inked(tab) == 12
}

test "closing up doesn't lift a cousin into III, and the chronicler says why" {
  set_time_limit(120s)
  tab = playing.open_exile()
  choose(tab, ["Lady Lark", "Marriage 4", "Lord Cousin", "Pull the lever"])
  before = saved_text(tab)
  for marriage in 1..=3 {
    tab.click("Close up generation {marriage}")
    expect saved_text(tab) == before and highlighted(tab) == [5]
    expect speech(tab).starts_with("Lord Cousin can't marry before generation IV.")
  }

  tab.click("Close up generation 4")
  expect speech(tab).ends_with("Lord Cousin is back on the desk.") and highlighted(tab) == [2]
}

test "either control stops the press, and Undo puts back all that it was printing" {
  set_time_limit(120s)
  tab = playing.open_arranged(:coronation, late_nose())
  choose(tab, ["Pull the lever", each("Close up generation 9", "Make room in generation 9")])
  expect speech(tab).ends_with("is back on the desk.") and inked(tab) == 9
  tab.click("Undo")
  expect inked(tab) == 12 and saved_plan(tab, :coronation) == late_nose()
}

test "every marriage of every chronicle has both controls, named with its generation" {
  set_time_limit(120s)
  tab = open_tab("/")
  for book in Book.all {
    choose(tab, [book.chronicle().title, "Lady Lark", "Make room in generation 1"])
    expect seats(tab).starts_with("- Lark -")
    tab.click("Close up generation 1")
    expect seats(tab).starts_with("Lark - -") and tab.count(css(".shift")) == 22
  }

  for marriage in 1..=11 {
    expect [1, 2].map(n => tab.name_of(css("#generation-{marriage} .shift:nth-child({n})")))
      == ["Close up generation {marriage}", "Make room in generation {marriage}"]
  }
}

test "the controls cover no face, plate or word, and are big enough to press" {
  set_time_limit(300s)
  (book, plan) =
    each((Book.coronation, Plan()), (Book.whole_truth, late_nose()), (Book.exile, exile_winner()))
  tab = open_printed(book, plan)
  for width in [320, 390, 600, 900, 1280] {
    tab.resize(width, 900)
    wait(1s)
    controls = tab.bounding_boxes(css(".shift"))
    obstacles = tab.bounding_boxes(
      css(
        ".generation :is(.frame, .nose, .plate, .plaque, .tag, .dismiss, .stamp, .notice > :not(.shifts))"
      )
    )
    expect controls.size == 22 and not tab.overflows_horizontally(css("html"))
    for control in controls {
      expect not obstacles.any(it => it.overlaps(control))
      expect controls.count(it => it.overlaps(control)) == 1
      expect control.x >= 0 and control.x + control.width <= F64(width)
      expect control.width >= 44 and control.height >= 24
    }
  }
}

test "on a phone, each control shows its own generation and takes a finger" {
  set_time_limit(120s)
  tab = open_phone(printed_save(:exile, exile_winner()))
  expect tab.texts(css("#generation-9 .shift small")) == ["marriage IX", "in IX"]
  tab.tap("Close up generation 9")
  expect speech(tab).ends_with("Lord Cousin's new forebear is the younger of VII.")
}
