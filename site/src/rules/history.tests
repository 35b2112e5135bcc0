import ./people { Dowry, Suitor, founder }

const court = Court { dowries: [Dowry.both; 12] }

test "the Nose on the wrong child is told apart from no Nose at all" {
  expect judge(:nose_on(:younger), founder, :younger) == :triumph
  expect judge(:nose_on(:younger), founder, :elder) == :wrong_child
  expect judge(:nose_on(:younger), court.person(:rue), :elder) == :disaster
}

test "a line that meets every demand still has to reach the twelfth generation" {
  puzzle = Puzzle { court, crises: [Crisis { generation: 2, need: :nose }] }
  var plan = Plan()
  expect puzzle.verdict(plan, puzzle.crises[0]) is none
  for marriage in 1..=10 { plan.marry(marriage, Suitor.all[marriage]) }
  expect puzzle.verdict(plan, puzzle.crises[0]) == some(:triumph)
  expect not puzzle.is_fulfilled_by(plan)
  plan.marry(11, :rue)
  expect puzzle.is_fulfilled_by(plan)
}
