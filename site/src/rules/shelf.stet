// All that the browser keeps: each chronicle's sheet, and the best honor that it has earned.
import json { Json }
import ./history { Puzzle }
import ./plan { generations }
import ./sheet { Sheet }

pub type Honor = unearned | fulfilled | flawless

pub data Folio { sheet: Sheet = Sheet(), best: Honor = :unearned }

// Chronicles are filed by name, so that more can be added in any order.
pub data Shelf { last_opened: Text = "", folios: Map<Text, Folio> = Map() }

pub Shelf is Json

pub fn honor_for(sheet: Sheet, puzzle: Puzzle) -> Honor {
  if sheet.printed < generations or not puzzle.is_fulfilled_by(sheet.plan) { return :unearned }
  if sheet.pulls == 1 and sheet.hints == 0 { :flawless } else { :fulfilled }
}

pub fn Shelf.folio(self, name: Str) -> Folio { @folios.get(name) else Folio {} }

pub fn Shelf.file(edit self, name: Str, sheet: Sheet, earned: Honor) {
  claim @folio(name).sheet == sheet

  // An honor is never taken away, and the other chronicles are left alone.
  claim Int(@folio(name).best) == max(Int(earned), Int((old @folio(name)).best))
  claim every other, folio in old @folios { other == name or @folios.get(other) == folio }

  best = @folio(name).best
  @folios[name] = Folio { sheet, best: if Int(earned) > Int(best) { earned } else { best } }
}
