// Closing up a marriage, and making room for one.
import test_tabs { BrowserTab, css, open_blank_tab }
import ./playing { forebears, open_printed, plates, saved_shelf, saved_text, speech }
import ./rules/sample_plans { exile_winner, late_nose }

with test_tabs

fn open_phone() -> BrowserTab {
  tab = open_blank_tab()
  tab.resize(390, 800)
  tab.add_touch_screen()
  tab.set_reduced_motion(true)
  tab.visit("/")
  tab
}

// The spouses from I down, with a dash for an empty marriage.
fn seats(tab: BrowserTab) -> Text {
  tab.texts(css(".seat .plaque"))
    .map(it => it.replace("Spouse", "-").replace("Lord ", "").replace("Lady ", ""))
    .join(" ")
}

fn rows_with(tab: BrowserTab, selector: Str) -> List<Int> {
  List.filled_by(12, i => i + 1).filter(it => tab.count(css("#generation-{it} {selector}")) > 0)
}

fn younger_heirs(tab: BrowserTab) -> List<Int> { rows_with(tab, ".role-younger .heir") }

fn highlighted(tab: BrowserTab) -> List<Int> { rows_with(tab, ".seat[aria-pressed=true]") }

// How many generations are in ink.
fn inked(tab: BrowserTab) -> Int { tab.count(css(".role-elder .portrait")) }

test "making room moves the marriages down, and one Undo puts back the plan and its ink" {
  set_time_limit(120s)
  tab = open_printed(:coronation, late_nose())
  before = saved_text(tab)
  tab.click("Make room in generation 5")
  expect speech(tab) == "Marriages V to X move down a generation. Lord Gannet is back on the desk."
  expect seats(tab) == "Nettle Quince Crumb Lark - Mallow Dimsey Bunting Pippin Rue Fopp"
  expect highlighted(tab) == [5] and younger_heirs(tab) == [5, 9, 10] and inked(tab) == 5
  tab.click("Undo")
  expect tab.is_disabled("Undo")
  tab.reload()
  expect saved_text(tab) == before and inked(tab) == 12
}

test "room is made by a finger on a phone, and each forebear moves with the parents" {
  set_time_limit(120s)
  open_printed(:exile, exile_winner()).close()
  tab = open_phone()
  tab.tap("Make room in generation 3")
  expect seats(tab) == "Lark Mallow - Bunting Nettle Crumb Dimsey Fopp Cousin Pippin Cousin"
  expect tab.texts(css(".descent b")) == ["Lady Cousin's forebear", "Lord Cousin's forebear"]
  expect forebears(tab) == ["the elder of V", "the younger of IX"]
  expect speech(tab).ends_with("Lady Quince is back on the desk.") and inked(tab) == 3
  expect rows_with(tab, ".seat .portrait") == [1, 2, 4, 5, 6, 7, 8, 10]
}

test "the room that's made is highlighted even below a gap, and a double click makes it once" {
  set_time_limit(120s)
  tab = open_printed(:coronation, late_nose())
  tab.click("Send away Lady Quince")
  tab.double_click("Make room in generation 9")
  expect highlighted(tab) == [9]
  tab.click("Lord Huff")
  expect seats(tab) == "Nettle - Crumb Lark Mallow Dimsey Bunting Pippin Huff Rue Fopp"
}
