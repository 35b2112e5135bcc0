// Steps and readings that the page tests share.
import json
import test_tabs { BrowserTab, css, open_blank_tab, open_tab, role }
import ./chronicles/library { Book }
import ./rules/plan { Plan }
import ./rules/sample_plans { coronation_winner, exile_winner }
import ./rules/sheet { Sheet }
import ./rules/shelf { Shelf }

pub fn open_saved(text: Str) -> BrowserTab {
  tab = open_blank_tab()
  tab.store(:local, "shelf", text)
  tab.visit("/")
  tab
}

// The text of a save in which this chronicle is open, and has this plan in pencil.
pub fn arranged_save(book: Book, plan: Plan) -> Text { save_of(book, plan, is_printed: false) }

pub fn printed_save(book: Book, plan: Plan) -> Text { save_of(book, plan, is_printed: true) }

fn save_of(book: Book, plan: Plan, is_printed: Bool) -> Text {
  var shelf = Shelf { last_opened: book.name }, sheet = Sheet()
  sheet.revise(plan)
  if is_printed { sheet.pull() }
  expect shelf.file(book.name, Sheet(), sheet, book.chronicle().puzzle)
  json.encode(shelf)
}

pub fn open_arranged(book: Book, plan: Plan) -> BrowserTab { open_saved(arranged_save(book, plan)) }

pub fn open_printed(book: Book, plan: Plan) -> BrowserTab { open_saved(printed_save(book, plan)) }

// A touch screen has to be added before the page loads. With reduced motion, the page scrolls at
// once, so that there's nothing to wait for.
pub fn open_phone(
  save: Text? = none,
  width: Int = 390,
  height: Int = 800,
  is_motion_reduced: Bool = true,
) -> BrowserTab {
  tab = open_blank_tab()
  tab.resize(width, height)
  tab.add_touch_screen()
  tab.set_reduced_motion(is_motion_reduced)
  tab.store(:local, "shelf", save)
  tab.visit("/")
  tab
}

pub fn saved_text(tab: BrowserTab) -> Text {
  tab.stored(:local, "shelf") else panic("nothing was saved")
}

pub fn saved_shelf(tab: BrowserTab) -> Shelf { json.decode<Shelf>(saved_text(tab)) }

pub fn saved_plan(tab: BrowserTab, book: Book) -> Plan {
  saved_shelf(tab).folio(book.name).sheet.plan
}

// A chronicle's label has its seal in it.
pub fn turn_to(tab: BrowserTab, book: Book) {
  tab.click(css("[role=tab]", showing: book.chronicle().title))
}

pub fn choose(tab: BrowserTab, suitors: [Str]) {
  for suitor in suitors { tab.click(suitor) }
}

pub fn spouses(tab: BrowserTab) -> List<Text> {
  tab.texts(css(".role-spouse:not(.pencil) .plaque"))
}

// The spouses from I down, with a dash for an empty marriage.
pub fn seats(tab: BrowserTab) -> Text {
  tab.texts(css(".seat .plaque"))
    .map(it => it.replace("Spouse", "-").replace("Lord ", "").replace("Lady ", ""))
    .join(" ")
}

pub fn rows_with(tab: BrowserTab, selector: Str) -> List<Int> {
  List.filled_by(12, i => i + 1).filter(it => tab.count(css("#generation-{it} {selector}")) > 0)
}

pub fn highlighted(tab: BrowserTab) -> List<Int> { rows_with(tab, ".seat[aria-pressed=true]") }

// How many generations are in ink.
pub fn inked(tab: BrowserTab) -> Int { tab.count(css(".role-elder .portrait")) }

// The inks of the two plates inside an element, such as "blue pink".
pub fn plates(tab: BrowserTab, holder: Str) -> Text {
  [1, 2]
    .map(n => ink_of(tab, "{holder} :is(.holder:nth-child({n}) .plate, .dowry > :nth-child({n}))"))
    .join(" ")
}

pub fn ink_of(tab: BrowserTab, selector: Str) -> Text {
  ["blue", "pink", "blank", "unknown"]
    .filter(ink => tab.count(css("{selector}.ink-{ink}")) > 0)
    .join("+")
}

// Presses a full plan's suitors and heirs on an empty sheet. It chooses no forebear.
pub fn enter(tab: BrowserTab, plan: Plan) {
  for marriage in 1..=11 {
    tab.click(plan.spouse(marriage)?.title() else panic("the plan is full"))
  }

  for marriage in 1..=11 {
    if plan.successor(marriage) == :younger { tab.click("Younger is heir {marriage + 1}") }
  }
}

pub fn arrange_the_coronation(tab: BrowserTab) { enter(tab, coronation_winner()) }

// It doesn't win yet, since Lady Cousin still has the nearest forebear.
pub fn marry_off_the_exile(tab: BrowserTab) { enter(tab, exile_winner()) }

pub fn open_exile() -> BrowserTab {
  tab = open_tab("/")
  tab.click("The Exile")
  tab
}

pub fn choose_forebear(tab: BrowserTab, cousin: Str, forebear: Str) {
  tab.click("{cousin}'s forebear")
  tab.click(role(:option, forebear))
}

pub fn forebears(tab: BrowserTab) -> List<Text> { tab.texts(css(".descent [aria-haspopup]")) }

pub fn print_at_once(tab: BrowserTab) {
  tab.click("Pull the lever")
  tab.click("Skip ahead")
}

// A letter for each heir's portrait: N for the Nose, s for a snub, and a dot for pencil.
pub fn noses(tab: BrowserTab) -> Text {
  var line = ""
  for generation in 1..=12 {
    heir = "#generation-{generation} .frame:not(.spare, .seat)"
    line.add("N".repeat(tab.count(css("{heir} .nose"))))
    line.add("s".repeat(tab.count(css("{heir} .snub"))))
    line.add(".".repeat(tab.count(css("{heir} .sketch"))))
  }

  line
}

pub fn speech(tab: BrowserTab) -> Text { tab.texts(css(".speech")).join("") }
