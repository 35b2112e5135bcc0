// What the chronicler says unasked: how the sheet stands, and what to do next.
import ../rules/history { Crisis, Puzzle }
import ../rules/plan { Generation, Marriage, Plan }
import ../rules/solver { could_other_child_win }
import ../rules/words { numeral }
import ./proclamations { proclaim }

pub const save_lost = "Alas! Your save couldn't be read, so every chronicle starts afresh."
pub const sheet_lost = "Alas! This chronicle's sheet couldn't be read, so it starts afresh."
pub const fulfilled = "Hear ye! The chronicle is fulfilled, in every particular!"

// What's amiss down to `inked`, if anything. `disaster` is the first crisis that has failed there.
pub fn complaint(puzzle: Puzzle, plan: Plan, inked: Generation, disaster: Crisis?) -> Text? {
  if puzzle.court.has_cousins {
    complaint_with_cousins(puzzle, plan, disaster)
  } else {
    complaint_without_cousins(puzzle, plan, inked, disaster)
  }
}

// A blue that leaves is gone for good. So he warns of its going before any disaster has come of it.
fn complaint_without_cousins(
  puzzle: Puzzle,
  plan: Plan,
  inked: Generation,
  disaster: Crisis?,
) -> Text? {
  if disaster is some(crisis) {
    return displeasure(puzzle, plan, crisis, puzzle.would_other_child_do(plan, crisis))
  }

  lost_in = try blue_lost_in(puzzle, plan, inked)
  if not puzzle.is_nose_wanted_after(lost_in) { return none }
  "History still needs that blue! {try_the_other_child(lost_in)}"
}

// A blue that leaves can come home. So he doesn't warn of its going, and may advise a child who
// lacks it.
fn complaint_with_cousins(puzzle: Puzzle, plan: Plan, disaster: Crisis?) -> Text? {
  crisis = try disaster
  is_other_child_better = puzzle.would_other_child_do(plan, crisis)
    or could_other_child_win(puzzle, plan, crisis.generation - 1)
  displeasure(puzzle, plan, crisis, is_other_child_better)
}

fn displeasure(puzzle: Puzzle, plan: Plan, crisis: Crisis, is_other_child_better: Bool) -> Text {
  remedy = if is_other_child_better {
    try_the_other_child(crisis.generation)
  } else if blue_lost_in(puzzle, plan, crisis.generation) is some(generation) {
    "The blue left the line in generation {numeral(generation)}."
  } else {
    "Change a marriage above it, and pull again."
  }

  "History is displeased with generation {numeral(crisis.generation)}. {remedy}"
}

fn try_the_other_child(generation: Generation) -> Text {
  "Try the other child in generation {numeral(generation)}."
}

// For when there's nothing to complain of.
pub fn next_step(puzzle: Puzzle, plan: Plan, inked: Generation, highlighted: Marriage?) -> Text {
  is_blue_gone = blue_lost_in(puzzle, plan, inked) is not none
  marriage = highlighted else {
    if is_blue_gone { return "All are wed! Choose each heir, and pull the lever." }
    return "All are wed! Follow the blue down the pipes, choose each heir, and pull the lever."
  }

  if plan.spouse(marriage) is some(spouse) {
    return "Choose a suitor to take {spouse.title()}'s place."
  }

  if marriage == 1 {
    return "Hear ye! The Founder requires a spouse. Kindly choose a suitor."
  }

  request = "Pick the heir of generation {numeral(marriage)}, and then a suitor."
  if is_blue_gone { request } else { "Which child gets the blue? {request}" }
}

// When the blue last left the line, or none if the heir of `last` holds it.
fn blue_lost_in(puzzle: Puzzle, plan: Plan, last: Generation) -> Generation? {
  for generation in reverse 2..=last {
    turn = (try proclaim(puzzle, plan, generation)).turn
    if turn == :loses_blue { return generation }
    if turn != :no_blue { return none }
  }

  none
}
