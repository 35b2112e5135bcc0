import ./plates { Birth }
import ./sample_plans { drawn_from, exile_winner, shuffled_plan }

fn printed_sheet(plan: Plan) -> Sheet {
  var sheet = Sheet()
  sheet.revise(plan)
  sheet.pull()
  sheet
}

test "a new spouse erases their children, but a new heir stays in ink" {
  var plan = shuffled_plan([0; 12], [Birth.elder; 11])
  var sheet = printed_sheet(plan)
  plan.choose_successor(5, :younger)
  sheet.revise(plan)
  expect sheet.printed == 6
  plan.marry(5, :bunting)
  sheet.revise(plan)
  expect sheet.printed == 5
}

test "a new heir stays in ink in every generation but the last" {
  marriage = each(1..=11)
  var plan = shuffled_plan([0; 12], [Birth.elder; 11])
  var sheet = printed_sheet(plan)
  plan.choose_successor(marriage, :younger)
  sheet.revise(plan)
  expect sheet.printed == if marriage == 11 { 11 } else { marriage + 1 }
}

test "a change never alters a child who stays in ink" (
  court: Court,
  ranks: [u8; 12],
  successors: [Birth; 11],
  changed: [Marriage; 2],
  suitor: Suitor,
  birth: Birth,
) {
  first = drawn_from(court, ranks, successors)
  var sheet = printed_sheet(first), second = copy first
  second.marry(changed[0], suitor)
  second.choose_successor(changed[1], birth)
  sheet.revise(second)
  for generation in 1..=sheet.printed {
    for child in Birth.all {
      place = Place { generation, role: :born(child) }
      expect person_at(court, first, place) == person_at(court, second, place)
    }
  }
}

test "a new forebear erases the cousin's children, as a new spouse would" {
  var plan = exile_winner()
  var sheet = printed_sheet(plan)
  plan.choose_forebear(10, 4)
  sheet.revise(plan)
  expect sheet.printed == 10
}
