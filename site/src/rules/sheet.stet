// One attempt at a chronicle: the plan, how much of it is in ink, and what that has cost.
import json { Json }
import ./dynasty { Place, heir_birth, person_at }
import ./people { Court, Person, Suitor }
import ./plan { Generation, Marriage, Plan, marriages }
import ./plates { Birth, Ink, Side }
import ./tracing { Slot }

pub type Sheet {
  pub readonly plan: Plan,
  pub readonly printed: Generation,
  pub readonly pulls: Size,
  pub readonly hints: Size,
}
  // Nobody is printed without both parents.
  claim @printed <= @plan.reach()
  // Nothing takes back a pull or a hint.
  claim every method { @pulls >= old @pulls and @hints >= old @hints }
  // Nobody gets into ink without a pull being counted. Undo only puts back ink that was there.
  claim every method except [go_back_to] { @printed <= old @printed or @pulls > old @pulls }
  // Nor does a whole plan, so a printed loss can't be edited into a win.
  claim every method except [go_back_to] {
    @printed < 12 or @plan == old @plan or @pulls > old @pulls
  }

pub Sheet is Json

pub fn Sheet.new() -> Sheet {
  claim result.plan == Plan() and result.pulls == 0 and result.hints == 0

  Sheet { plan: Plan(), printed: 1, pulls: 0, hints: 0 }
}

// Prints as far as the marriages go. A pull that has nothing new to print isn't counted.
pub fn Sheet.pull(edit self) {
  claim @printed == @plan.reach() and @plan == old @plan and @hints == old @hints
  claim @pulls == (old @pulls) + (if @printed > old @printed { 1 } else { 0 })

  if @plan.reach() > @printed { @pulls += 1 }
  @printed = @plan.reach()
}

// A hint's plan never arrives without its cost.
pub fn Sheet.take_hint(edit self, advised: Plan) {
  claim @plan == advised and @hints == (old @hints) + 1 and @pulls == old @pulls
  claim every court: Court { has_same_children(court, old @plan, advised, @printed) }

  @revise(advised)
  @hints += 1
}

// Takes a new plan, and puts back into pencil whoever now has a different ancestor. The last
// generation has no descendants to reprint, so a new heir puts it into pencil itself.
pub fn Sheet.revise(edit self, plan: Plan) {
  claim @plan == plan and @pulls == old @pulls and @hints == old @hints
  claim @printed <= old @printed
  claim every marriage in 1..@printed { is_same_couple(old @plan, plan, marriage) }
  claim @printed == old @printed
    or not is_same_couple(old @plan, plan, @printed)
    or (@printed == 11 and heir_birth(old @plan, 12) != heir_birth(plan, 12))

  // No child stays in ink with plates or a face that the new plan wouldn't give it.
  claim every court: Court { has_same_children(court, old @plan, plan, @printed) }

  var kept: Generation = 1
  while kept < @printed and is_same_couple(@plan, plan, kept) { kept += 1 }
  if plan.successor(marriages) != @plan.successor(marriages) { kept = min(kept, marriages) }
  prove every court: Court { has_same_children(court, @plan, plan, kept) } by {
    same_couples_have_same_children(court, @plan, plan, kept)
  }

  @printed = kept
  @plan = plan
}

// Undo brings back an earlier sheet's plan and all its ink, but not its counts.
pub fn Sheet.go_back_to(edit self, earlier: Sheet) {
  claim @plan == earlier.plan and @pulls == old @pulls and @hints == old @hints
  claim @printed >= earlier.printed

  // Any further ink was on the sheet just now, and is true of the earlier plan.
  claim if @printed > earlier.printed {
    @printed <= old @printed
      and every court: Court { has_same_children(court, old @plan, @plan, @printed) }
  }

  // The last generation is in ink only if it was printed with this very plan.
  claim @printed < 12 or earlier.printed == 12 or (old @printed == 12 and @plan == old @plan)

  @revise(earlier.plan)
  @printed = max(@printed, earlier.printed)
}

// However much a change moves, one Undo leaves the sheet just as it was.
pub proof fn undo_takes_back_any_change(sheet: Sheet, plan: Plan) {
  claim revised_and_undone(sheet, plan) == sheet
}

spec fn revised_and_undone(sheet: Sheet, plan: Plan) -> Sheet {
  var changed = sheet
  changed.revise(plan)
  changed.go_back_to(sheet)
  changed
}

fn is_same_couple(a: Plan, b: Plan, marriage: Marriage) -> Bool {
  a.spouse(marriage) == b.spouse(marriage)
    and a.forebear(marriage) == b.forebear(marriage)
    and heir_birth(a, marriage) == heir_birth(b, marriage)
}

spec fn has_same_children(court: Court, a: Plan, b: Plan, last: Generation) -> Bool {
  every generation in 1..=last {
    every birth: Birth {
      place = Place { generation, role: :born(birth) }
      person_at(court, a, place) == person_at(court, b, place)
    }
  }
}

proof fn same_couples_have_same_children(court: Court, a: Plan, b: Plan, last: Generation) {
  require last <= a.reach() and every marriage in 1..last { is_same_couple(a, b, marriage) }
  claim has_same_children(court, a, b, last)

  if last > 1 {
    prove is_same_couple(a, b, last - 1)
    dynasty.families_come_from_above(court, a, b, last - 1)
  }
}

// A child can be seen only once printed, and a cousin once the forebear is. Any other spouse can
// be seen at once.
pub fn shown_at(court: Court, plan: Plan, printed: Generation, place: Place) -> Person? {
  claim result is none or result == person_at(court, plan, place)
  claim if place.role == :spouse
      and place.generation < 12
      and plan.matches[place.generation - 1].forebear is some(forebear)
      and printed <= plan.reach() {
    (result is none) == (forebear > printed)
  }

  awaited = match place.role {
    :born(_) => place.generation
    :spouse => plan.forebear(try Marriage.of(place.generation)) else 1
  }

  if awaited > printed { none } else { person_at(court, plan, place) }
}

pub fn ink_shown_at(court: Court, plan: Plan, printed: Generation, slot: Slot) -> Ink? {
  claim if result is some(ink) and tracing.ink_at(court, plan, slot) is some(held) { ink == held }

  shown = shown_at(court, plan, printed, slot.place)
  if slot.place.role != :spouse { return shown?.plates.at(slot.side) }
  ink_shown_by(try plan.spouse(try Marriage.of(slot.place.generation)), shown, slot.side)
}

// A suitor's plate, on the sheet or on the desk. `shown` is none for a cousin who's in pencil, but
// the blank that the cousin brings in can be seen all the same.
pub fn ink_shown_by(suitor: Suitor, shown: Person?, side: Side) -> Ink? {
  if suitor.is_cousin() and side != suitor.side { some(:blank) } else { shown?.plates.at(side) }
}
