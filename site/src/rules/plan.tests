test "a suitor who marries again changes places with whoever was there" {
  var plan = Plan()
  plan.marry(1, :fopp)
  plan.marry(2, :rue)
  plan.marry(2, :fopp)
  expect (plan.spouse(1), plan.spouse(2)) == (some(:rue), some(:fopp))
  plan.marry(11, :rue)
  expect plan.spouse(1) is none and plan.marriage_of(:rue) == 11
}

test "a newcomer sends the former spouse back to the suitors" {
  var plan = Plan()
  plan.marry(1, :fopp)
  plan.marry(1, :rue)
  expect plan.marriage_of(:fopp) is none
}

test "the line stops at the first empty place" {
  var plan = Plan()
  expect plan.reach() == 1
  for marriage in 1..=marriages { plan.marry(marriage, Suitor.all[marriage]) }
  expect plan.reach() == 12 and plan.next_vacancy(1) is none
  plan.dismiss(3)
  plan.dismiss(8)
  expect plan.reach() == 3
  expect plan.next_vacancy(4) == 8 and plan.next_vacancy(9) == 3
}
