// The chronicle that's open, and the player's sheet for it.
import storage
import extra/undo { History }
import ../chronicles/library { Book }
import ../rules/plan { Plan }
import ../rules/salvage { read_shelf }
import ../rules/sheet { Sheet }
import ../rules/shelf { Honor, Shelf, honor_for }
import ../rules/solver { Advice }

const courts = Map.of(Book.all, it => (Text(it.name), it.chronicle().puzzle.court))

live saved = storage.slot("shelf", Shelf {}, from_text: read_shelf(_, courts))

pub var book = Book.from_name(@saved.value.last_opened) else Book.coronation
var earlier_sheets = History<Sheet>.new()

// The open sheet as this tab last left it, which is where the earlier sheets lead up to.
var expected = @saved.value.folio(@book.name).sheet

pub live chronicle = @book.chronicle()
pub live court = @chronicle.puzzle.court
pub live attempt = @saved.value.folio(@book.name).sheet
pub live arranged = @attempt.plan
pub live honor = honor_for(@attempt, @chronicle.puzzle)
pub live is_won = @honor != :unearned
pub live can_undo = @earlier_sheets.can_undo()
pub live is_changed_elsewhere = @attempt != @expected
pub live is_sheet_lost = @saved.value.folio(@book.name).is_sheet_lost

// A tab that has work of its own carries on with that, whatever is saved.
pub live is_save_lost = @saved.is_unreadable and @saved.value == Shelf {}

pub fn best_honor(of: Book) -> Honor { @saved.value.folio(of.name).best }

pub fn open(chosen: Book) {
  @book = chosen
  @saved.change(it => it.last_opened = chosen.name)
  catch_up()
}

// Takes the saved sheet as it is. Going back to an earlier plan would now erase other work.
pub fn catch_up() {
  @earlier_sheets.clear()
  @expected = @attempt
}

pub fn revise(plan: Plan) {
  @earlier_sheets.record(@attempt)
  change(sheet => sheet.revise(plan))
}

pub fn take_back() {
  var earlier = copy @attempt
  if @earlier_sheets.undo(edit earlier) { change(sheet => sheet.go_back_to(earlier)) }
}

pub fn start_over() {
  @earlier_sheets.clear()
  save(Sheet())
}

pub fn take_hint(advice: Advice) {
  var plan = copy @arranged
  advice.apply(edit plan)
  @earlier_sheets.record(@attempt)
  change(sheet => sheet.take_hint(plan))
}

// To be told that a plan wins is a hint too, unless the press has already said so.
pub fn confirm_plan() {
  if not @is_won { change(sheet => sheet.take_hint(@arranged)) }
}

pub fn pull() { change(sheet => sheet.pull()) }

fn change(make_change: fn(edit Sheet)) {
  var sheet = copy @attempt
  make_change(edit sheet)
  save(sheet)
}

fn save(sheet: Sheet) {
  opened = @book
  seen = copy @attempt

  // allow(slow-guard): it looks at eleven marriages, once for each move.
  is_filed = @saved.change(it => it.file(opened.name, seen, sheet, opened.chronicle().puzzle))
  if is_filed { @expected = sheet }
}
