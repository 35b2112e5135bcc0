import ./dynasty { heir_birth, heirs }
import ./history { Crisis }
import ./people { Court, Dowry }
import ./sample_plans { shuffled_plan }

// Demands of the chosen generations just what this plan gives them, so it has a solution.
fn puzzle_around(court: Court, plan: Plan, is_demanded: [Bool; 11]) -> Puzzle {
  line = heirs(court, plan)
  var crises = List<Crisis>()
  for generation in 2..=12 {
    if not is_demanded[generation - 2] { continue }
    has_nose = line[generation - 1].has_nose()
    crises.push(Crisis {
      generation,
      need: if has_nose { :nose_on(heir_birth(plan, generation)) } else { :no_nose },
    })
  }

  Puzzle { court, crises }
}

test "advice works down any plan, and ends in a win" (
  court: Court,
  ranks: [[u8; 12]; 2],
  successors: [[Birth; 11]; 2],
  is_demanded: [Bool; 11],
) {
  set_time_limit(120s)
  puzzle = puzzle_around(court, shuffled_plan(ranks[0], successors[0]), is_demanded)
  var plan = shuffled_plan(ranks[1], successors[1]), settled = 0
  while advise(puzzle, plan) is some(advice) {
    expect advice.marriage > settled
    settled = advice.marriage
    advice.apply(edit plan)
  }

  expect puzzle.is_fulfilled_by(plan)
}

test "advice leaves alone the marriages that could still win" (
  court: Court,
  ranks: [u8; 12],
  successors: [Birth; 11],
  gap: Marriage,
) {
  var plan = shuffled_plan(ranks, successors)
  puzzle = puzzle_around(court, plan, [true; 11])
  expect advise(puzzle, plan) is none
  plan.dismiss(gap)
  expect advise(puzzle, plan)?.marriage == gap
}

test "there's no solution if history wants the Nose and nobody has pink" {
  court = Court { dowries: [Dowry.neither; 12] }
  expect solve(Puzzle { court, crises: [Crisis { generation: 12, need: :nose }] }, Plan()) is none
}
