// The chronicle that's open, and the player's sheet for it.
import extra/undo { History }
import ../chronicles/library { Book }
import ../rules/plan { Plan, generations }
import ../rules/sheet { Sheet }

pub var book = Book.coronation
pub var attempt = Sheet()
var earlier_plans = History<Plan>.new()

pub live can_undo = @earlier_plans.can_undo()
pub live chronicle = @book.chronicle()
pub live court = @chronicle.puzzle.court
pub live arranged = @attempt.plan
pub live is_won = @attempt.printed == generations and @chronicle.puzzle.is_fulfilled_by(@arranged)

pub fn revise(plan: Plan) {
  @earlier_plans.record(@arranged)
  @attempt.revise(plan)
}

pub fn take_back() {
  var plan = copy @arranged
  if @earlier_plans.undo(edit plan) { @attempt.revise(plan) }
}

pub fn start_over() {
  @earlier_plans.clear()
  @attempt = Sheet()
}

pub fn count_hint() { @attempt.count_hint() }

pub fn pull() { @attempt.pull() }
