// The chronicle that's open, and the player's sheet for it.
import ../chronicles/library { Book }
import ../rules/plan { Plan, generations }
import ../rules/sheet { Sheet }

pub var book = Book.coronation
pub var attempt = Sheet()

pub live chronicle = @book.chronicle()
pub live court = @chronicle.puzzle.court
pub live arranged = @attempt.plan
pub live is_won = @attempt.printed == generations and @chronicle.puzzle.is_fulfilled_by(@arranged)

pub fn revise(plan: Plan) { @attempt.revise(plan) }

pub fn pull() { @attempt.pull() }
