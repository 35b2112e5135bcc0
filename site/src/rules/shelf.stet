// All that the browser keeps: each chronicle's sheet, and the best honor that it has earned.
import json { Json }
import ./history { Puzzle }
import ./plan { generations }
import ./sheet { Sheet }

pub type Honor = unearned | fulfilled | flawless
pub Honor is Json

// Filing compares honors by their order.
claim Int(Honor.unearned) < Int(Honor.fulfilled) < Int(Honor.flawless)

// `is_sheet_lost` says that the sheet is a fresh one, in place of one that couldn't be read. That's
// saved until the chronicle's next move, since the player may not open it for a while.
pub data Folio { sheet: Sheet = Sheet(), best: Honor = :unearned, is_sheet_lost: Bool = false }
pub Folio is Json

// Chronicles are filed by name, so that more can be added in any order.
pub data Shelf { last_opened: Text = "", folios: Map<Text, Folio> = Map() }

// A damaged one is read by salvage.stet, which has to know each field of a Shelf and a Folio.
pub Shelf is Json { is_saved = true }

pub fn honor_for(sheet: Sheet, puzzle: Puzzle) -> Honor {
  spec is_won = sheet.printed == 12 and puzzle.is_fulfilled_by(sheet.plan)
  claim (result != :unearned) == is_won
  claim (result == :flawless) == (is_won and sheet.pulls == 1 and sheet.hints == 0)

  // No sheet is honored with a disaster stamped on it, and a finished one is never refused unless
  // there's a crisis to blame.
  claim if sheet.printed == 12 and sheet.plan.is_drawn_from(puzzle.court) {
    (result == :unearned) == any crisis in puzzle.crises {
      puzzle.verdict(sheet.plan, crisis) is some(:disaster | :wrong_child)
    }
  }

  if sheet.printed < generations or not puzzle.is_fulfilled_by(sheet.plan) { return :unearned }
  if sheet.pulls == 1 and sheet.hints == 0 { :flawless } else { :fulfilled }
}

pub fn Shelf.folio(self, name: Str) -> Folio {
  claim if @folios.get(name) is some(filed) { result == filed } else { result.best == :unearned }

  @folios.get(name) else Folio {}
}

// `seen` is the sheet that the player was looking at. Returns false if another tab has changed it.
pub fn Shelf.file(edit self, name: Str, seen: Sheet, sheet: Sheet, puzzle: Puzzle) -> Bool {
  // A sheet with a spouse whom its chronicle doesn't offer would be read back as damaged.
  require sheet.plan.is_drawn_from(puzzle.court)

  // Work that the player hasn't seen is never written over.
  claim result == ((old @folio(name)).sheet == seen)
  claim if result { @folio(name).sheet == sheet } else { identical(self, old self) }

  // An honor is never taken away, and the other chronicles are left alone.
  claim if result {
    Int(@folio(name).best) == max(Int(honor_for(sheet, puzzle)), Int((old @folio(name)).best))
  }

  claim every other, folio in old @folios { other == name or @folios.get(other) == folio }
  claim every other, _ in @folios { other == name or (old @folios).has(other) }

  if @folio(name).sheet != seen { return false }
  (earned, best) = (honor_for(sheet, puzzle), @folio(name).best)
  @folios[name] = Folio { sheet, best: if Int(earned) > Int(best) { earned } else { best } }
  true
}
