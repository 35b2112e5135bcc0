import ./dynasty { heir_birth, heirs }
import ./history { Crisis }
import ./people { Court, Dowry }
import ./sample_plans { drawn_from, following_the_blue }

// Demands of the chosen generations just what this plan gives them, so it has a solution.
fn puzzle_around(court: Court, plan: Plan, is_demanded: [Bool; 11]) -> Puzzle {
  line = heirs(court, plan)
  var crises = List<Crisis>()
  for generation in 2..=12 {
    if not is_demanded[generation - 2] { continue }
    has_nose = line[generation - 1].has_nose()
    crises.push(Crisis {
      generation,
      need: if has_nose { :nose_on(heir_birth(plan, generation)) } else { :no_nose },
    })
  }

  Puzzle { court, crises }
}

test "advice works down any plan, and ends in a win" (
  court: Court,
  ranks: [[u8; 12]; 2],
  successors: [[Birth; 11]; 2],
  is_demanded: [Bool; 11],
) {
  set_time_limit(120s)
  puzzle = puzzle_around(court, drawn_from(court, ranks[0], successors[0]), is_demanded)
  var plan = drawn_from(court, ranks[1], successors[1]), settled = 0
  while advise(puzzle, plan) is some(advice) {
    expect advice.marriage > settled
    settled = advice.marriage
    advice.apply(edit plan)
  }

  expect puzzle.is_fulfilled_by(plan)
}

test "advice leaves alone the marriages that could still win" (
  court: Court,
  ranks: [u8; 12],
  successors: [Birth; 11],
  gap: Marriage,
) {
  var plan = drawn_from(court, ranks, successors)
  puzzle = puzzle_around(court, plan, [true; 11])
  expect advise(puzzle, plan) is none
  plan.dismiss(gap)
  expect advise(puzzle, plan)?.marriage == gap
}

test "if filling a plan's gaps can win, advice changes nothing else" (
  court: Court,
  ranks: [u8; 12],
  is_demanded: [Bool; 11],
  is_gap: [Bool; 11],
) {
  set_time_limit(120s)
  winner = following_the_blue(drawn_from(court, ranks, [Birth.elder; 11]))
  puzzle = puzzle_around(court, winner, is_demanded)
  var plan = copy winner
  for i in 0..11 {
    if is_gap[i] { plan.dismiss(i + 1) }
  }

  for _ in 0..is_gap.count(it => it) {
    if advise(puzzle, plan) is some(advice) { advice.apply(edit plan) }
  }

  expect puzzle.is_fulfilled_by(plan)
  for i in 0..11 { expect is_gap[i] or plan.matches[i] == winner.matches[i] }
}

test "if some way of mending its marriage wins at once, so does the advice" (
  court: Court,
  ranks: [u8; 12],
  is_demanded: [Bool; 11],
  slip: Advice,
) {
  set_time_limit(120s)
  var plan = following_the_blue(drawn_from(court, ranks, [Birth.elder; 11]))
  puzzle = puzzle_around(court, plan, is_demanded)

  // The page offers no other suitor, and refuses to marry a cousin early.
  if not court.offers(slip.spouse()) or plan.too_early(slip.marriage, slip.spouse()) is not none {
    return
  }

  slip.apply(edit plan)
  advice = advise(puzzle, plan) else return
  is_one_step_away =
    every_move(court, plan, advice.marriage).any(it => wins_at_once(puzzle, plan, it))
  expect wins_at_once(puzzle, plan, advice) == is_one_step_away
}

// Each way to arrange this marriage that leaves those above it alone.
fn every_move(court: Court, plan: Plan, marriage: Marriage) -> List<Advice> {
  var moves = List<Advice>()
  for spouse in court.suitors().filter(it => (plan.marriage_of(it) else marriage) >= marriage) {
    for successor in Birth.all {
      if spouse.is_cousin() {
        for forebear in 2..=marriage - 2 {
          moves.push(Advice { marriage, arranged: Match { spouse, successor, forebear } })
        }
      } else {
        moves.push(Advice { marriage, arranged: Match { spouse, successor } })
      }
    }
  }

  moves
}

fn wins_at_once(puzzle: Puzzle, take plan: Plan, advice: Advice) -> Bool {
  advice.apply(edit plan)
  puzzle.is_fulfilled_by(plan)
}

// Tries every way to finish a plan from this marriage down, and remembers nothing.
fn can_be_finished(puzzle: Puzzle, plan: Plan, from: Int) -> Bool {
  is_sound =
    puzzle.crises.all(it => it.generation > from or puzzle.verdict(plan, it) == some(:triumph))
  if not is_sound or from == 12 { return is_sound }
  for move in every_move(puzzle.court, plan, from) {
    var tried = copy plan
    move.apply(edit tried)
    if can_be_finished(puzzle, tried, from + 1) { return true }
  }

  false
}

// Trying every way is quick only near the foot of the sheet.
type LateMarriage = Int where 7 <= it <= 11

test "advice begins at the very first marriage from which there's no way to win" (
  court: Court,
  ranks: [u8; 12],
  is_demanded: [Bool; 11],
  slip: LateMarriage,
  swapped: LateMarriage,
  birth: Birth,
) {
  set_time_limit(120s)
  var plan = following_the_blue(drawn_from(court, ranks, [Birth.elder; 11]))
  puzzle = puzzle_around(court, plan, is_demanded)
  plan.marry(slip, plan.spouse(swapped) else panic("the plan is full"))
  plan.choose_successor(slip, birth)
  hopeless = [7, 8, 9, 10, 11].first_where(it => not can_be_finished(puzzle, plan, it + 1))
  expect advise(puzzle, plan)?.marriage == hopeless
}

test "the search finds a win that needs the blue to the very end" (court: Court, ranks: [u8; 12]) {
  winner = following_the_blue(drawn_from(court, ranks, [Birth.elder; 11]))
  expect heirs(court, winner)[11].plates.has(:blue)
  expect solve(puzzle_around(court, winner, [true; 11]), Plan()) is not none
}

test "there's no solution if history wants the Nose and nobody has pink" {
  court = Court { dowries: [Dowry.neither; 12] }
  expect solve(Puzzle { court, crises: [Crisis { generation: 12, need: :nose }] }, Plan()) is none
}
