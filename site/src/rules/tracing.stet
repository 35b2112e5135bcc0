// Follows a plate up the family tree. This reads only the plan's wiring and never an ink, so it
// works on a part of the tree that hasn't been printed yet.
import ./dynasty { Place, heir_birth, passed_over, person_at }
import ./people { Court }
import ./plan { Marriage, Match, Plan, marriages }
import ./plates { Ink, Side }

// One plate in one person's hands.
pub data Slot { place: Place, side: Side }

// The forebear's plate that a cousin holds here, or none if this is any other plate.
pub fn heirloom(plan: Plan, slot: Slot) -> Slot? {
  marriage = try Marriage.of(slot.place.generation)
  if slot.place.role != :spouse or slot.side != plan.spouse_side(marriage) { return none }
  Slot { place: passed_over(plan, try plan.forebear(marriage)), side: slot.side }
}

pub fn is_brought_in(plan: Plan, slot: Slot) -> Bool {
  not is_child(slot.place) and heirloom(plan, slot) is none
}

fn is_child(place: Place) -> Bool { place.role != :spouse and place.generation > 1 }

// Which parent gives a child which plate isn't known until a lord or a lady fills the marriage.
fn is_undecided(plan: Plan, place: Place) -> Bool {
  is_child(place) and plan.spouse(place.generation - 1) is none
}

// Where the plate's pipe or road starts, or none if its holder brought it in.
pub fn source(plan: Plan, slot: Slot) -> Slot? {
  claim (result is none) == is_brought_in(plan, slot)

  :born(birth) = slot.place.role else return heirloom(plan, slot)
  if slot.place.generation == 1 { return none }
  generation = slot.place.generation - 1
  role: dynasty.Role = if slot.side == plan.spouse_side(generation) {
    :spouse
  } else {
    :born(heir_birth(plan, generation))
  }

  Slot { place: Place { generation, role }, side: birth.share() }
}

// Every hand that the plate has passed through, from this one back to whoever brought it in, or
// else to a child of an empty marriage.
pub fn trail(plan: Plan, slot: Slot) -> List<Slot> {
  claim result.size >= 1 and result[0] == slot
  claim if result.last() is some(end) {
    is_brought_in(plan, end)
      or (end.place.role != :spouse and plan.matches[end.place.generation - 2].spouse is none)
  }

  claim every i in 1..result.size { source(plan, result[i - 1]) == result[i] }
  claim every i in 0..result.size - 1 { not is_undecided(plan, result[i].place) }
  claim result.size <= slot.place.generation
  claim terminates

  var hands: List<Slot> = [slot]
  while source(plan, hands[hands.size - 1]) is some(earlier) {
    invariant hands.size + hands[hands.size - 1].place.generation <= slot.place.generation + 1
    decreases hands[hands.size - 1].place.generation

    if is_undecided(plan, hands[hands.size - 1].place) { break }
    hands.push(earlier)
  }

  hands
}

pub fn ink_at(court: Court, plan: Plan, slot: Slot) -> Ink? {
  (try person_at(court, plan, slot.place)).plates.at(slot.side)
}

proof fn source_held_the_plate(court: Court, plan: Plan, slot: Slot) {
  claim if ink_at(court, plan, slot) is some(ink) and source(plan, slot) is some(earlier) {
    ink_at(court, plan, earlier) == ink
  }
}

// No plate is copied, since each goes on to one place at most. So none comes home twice from one
// forebear, and a cousin never takes one that's still in the line.
pub proof fn no_plate_is_copied(plan: Plan, a: Slot, b: Slot) {
  require a != b and source(plan, a) is not none
  claim source(plan, a) != source(plan, b)
}

// The wiring and the inks are worked out separately, and agree: everyone on a plate's trail held
// that ink, it ends at whoever brought it in, and for a blue that's the founder.
pub proof fn trail_is_true(court: Court, plan: Plan, slot: Slot, step: Int) {
  require 0 <= step < trail(plan, slot).size and ink_at(court, plan, slot) is not none
  claim ink_at(court, plan, trail(plan, slot)[step]) == ink_at(court, plan, slot)
  claim if step == trail(plan, slot).size - 1 { is_brought_in(plan, trail(plan, slot)[step]) }
  claim if step == trail(plan, slot).size - 1 and ink_at(court, plan, slot) == some(:blue) {
    trail(plan, slot)[step].place == Place { generation: 1, role: :born(:elder) }
  }

  if step > 0 {
    trail_is_true(court, plan, slot, step - 1)
    source_held_the_plate(court, plan, trail(plan, slot)[step - 1])
  }
}

// A trail that's shown on an unfinished plan stays true, whoever fills the empty places.
pub proof fn trail_is_no_guess(plan: Plan, filled: Plan, slot: Slot, step: Int) {
  require every i in 0..marriages {
    plan.matches[i] == filled.matches[i]
      or plan.matches[i] == Match { ..filled.matches[i], spouse: none, forebear: none }
  }

  require 0 <= step < trail(plan, slot).size
  claim trail(filled, slot).get(step) == trail(plan, slot)[step]

  if step > 0 { trail_is_no_guess(plan, filled, slot, step - 1) }
}
