// Which thing the chronicler speaks of just now. His words are in speech/.
import ../speech/counsel
import ../speech/proclamations
import ../speech/remarks
import ./game
import ./planning
import ./press
import ./topic

// The most pressing subject comes first.
pub fn speech() -> Text {
  if press.is_running { return proclamations.cry(press.news_of(press.inked)) }
  match topic.current {
    some(:remark(text)) => text
    some(:plate(slot)) => remarks.provenance(game.arranged, slot, press.shown_ink(slot))
    none => unasked()
  }
}

fn unasked() -> Text {
  if game.is_save_lost { return counsel.save_lost }
  if game.is_sheet_lost { return counsel.sheet_lost }
  if game.is_won { return counsel.fulfilled }
  puzzle = game.chronicle.puzzle
  counsel.complaint(puzzle, game.arranged, press.inked, press.disasters.first())
    else counsel.next_step(puzzle, game.arranged, press.inked, planning.current)
}
