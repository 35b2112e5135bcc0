import ../rules/plan { Match }
import ../rules/plates { Birth }
import ../rules/sample_plans { exile_winner, late_nose, shuffled_plan }

test "a hint that calls off a later marriage says which" {
  var plan = Plan()
  plan.marry(9, :fopp)
  advice = Advice { marriage: 3, arranged: Match { spouse: :fopp, successor: :elder } }
  expect explain(advice, plan).contains("generation IX")
}

test "a hint that brings in a spouse names just the generations whose spouse it changes" (
  ranks: [u8; 12],
  is_gap: [Bool; 11],
  advice: Advice,
) {
  var before = shuffled_plan(ranks, [Birth.elder; 11])
  for i in 0..11 {
    if is_gap[i] { before.dismiss(i + 1) }
  }

  if before.spouse(advice.marriage) == advice.spouse() { return }
  var after = copy before
  advice.apply(edit after)
  said = explain(advice, before).replace(",", " ").replace(".", " ")
  for marriage in 1..=11 {
    is_changed = after.spouse(marriage) != before.spouse(marriage)
    expect said.contains("generation {numeral(marriage)} ") == is_changed
  }
}

fn for_lady_cousin(marriage: Marriage, successor: Birth, from: Generation) -> Advice {
  Advice { marriage, arranged: Match { spouse: :lady_cousin, successor, forebear: from } }
}

test "a hint says which forebear it chooses, and names nothing that it leaves alone" {
  plan = exile_winner()
  forebear_changes = "Lady Cousin's forebear had better be the younger of V."
  heir_changes = "The elder child had better be the heir of generation IX."
  expect explain(for_lady_cousin(8, :younger, from: 5), plan) == forebear_changes
  expect explain(for_lady_cousin(8, :elder, from: 5), plan) == "{forebear_changes} {heir_changes}"
  expect explain(for_lady_cousin(8, :elder, from: 4), plan) == heir_changes
  expect explain(for_lady_cousin(6, :younger, from: 4), plan)
    == "Lady Cousin marries into generation VI with the elder of IV as forebear, "
      + "and their younger child carries on. Lord Dimsey moves to generation VIII."
}

fn said_on_making_room(before: Plan, marriage: Marriage) -> Text {
  var after = copy before
  after.make_room(marriage)
  making_room(marriage, before, after)
}

test "making room is told by what moved, and by who went back to the desk" {
  var plan = late_nose()
  expect said_on_making_room(plan, 10) == "Marriage X moves down. Lord Gannet is back on the desk."
  expect said_on_making_room(plan, 11)
    == "Marriage XI is struck out, and there's none below it to move. Lord Gannet is back on the desk."
  plan.dismiss(11)
  expect said_on_making_room(plan, 1) == "Marriages I to X move down."
  expect said_on_making_room(Plan(), 3)
    == "Nothing changes, since the sheet is blank from marriage III down."
}

fn said_on_closing_up(before: Plan, marriage: Marriage) -> Text {
  var after = copy before
  with_new_forebears = after.close_up(marriage)
  closing_up(marriage, before, after, with_new_forebears)
}

test "closing up is told likewise, and names a forebear only if it's a new one" {
  var plan = exile_winner()
  expect said_on_closing_up(plan, 2)
    == "Marriages III to XI move up. Lady Mallow is back on the desk."
  expect said_on_closing_up(plan, 10) == "Marriage XI moves up. Lord Cousin is back on the desk."
  expect said_on_closing_up(plan, 11)
    == "Marriage XI is struck out, and there's none below it to move. Lady Quince is back on the desk."

  // Both forebears are born of the marriage that's struck out.
  plan.choose_forebear(10, 4)
  plan.dismiss(3)
  expect said_on_closing_up(plan, 3)
    == "Marriages IV to XI move up. Lady Cousin's new forebear is the younger of V. "
      + "Lord Cousin's new forebear is the younger of VII."
}
