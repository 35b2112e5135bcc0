test "a suitor who marries again changes places with whoever was there" {
  var plan = Plan()
  plan.marry(1, :fopp)
  plan.marry(2, :rue)
  plan.marry(2, :fopp)
  expect (plan.spouse(1), plan.spouse(2)) == (some(:rue), some(:fopp))
  plan.marry(11, :rue)
  expect plan.spouse(1) is none and plan.marriage_of(:rue) == 11
}

test "a newcomer sends the former spouse back to the suitors" {
  var plan = Plan()
  plan.marry(1, :fopp)
  plan.marry(1, :rue)
  expect plan.marriage_of(:fopp) is none
}

test "the line stops at the first empty place" {
  var plan = Plan()
  expect plan.reach() == 1
  for marriage in 1..=marriages { plan.marry(marriage, Suitor.all[marriage]) }
  expect plan.reach() == 12 and plan.next_vacancy(1) is none
  plan.dismiss(3)
  plan.dismiss(8)
  expect plan.reach() == 3
  expect plan.next_vacancy(4) == 8 and plan.next_vacancy(9) == 3
}

test "no move or swap marries a cousin in the first three generations" {
  (cousin, early) = (each(Suitor.lord_cousin, Suitor.lady_cousin), each(1..=3))
  var plan = Plan()
  plan.marry(early, cousin)
  expect plan == Plan() and plan.too_early(early, cousin) == cousin
  plan.marry(early, :lark)
  plan.marry(4, cousin)
  before = copy plan
  expect plan.forebear(4) == 2 and plan.too_early(4, :lark) == cousin
  plan.marry(4, :lark)
  plan.marry(early, cousin)
  expect plan == before
}

test "a cousin who's moved keeps the forebear if it's still allowed, or else takes the nearest" {
  var plan = Plan()
  plan.marry(7, :lady_cousin)
  plan.marry(11, :lord_cousin)
  expect plan.forebear(7) == 5 and plan.forebear(11) == 9
  plan.choose_forebear(7, 3)
  plan.marry(7, :lord_cousin)
  expect plan.spouse(11) == some(:lady_cousin) and plan.forebear(11) == 3 and plan.forebear(7) == 5
  plan.marry(5, :lady_cousin)
  expect plan.forebear(5) == 3 and plan.matches[10] == Match {}
}

test "a cousin who goes back among the suitors forgets the forebear" {
  var plan = Plan()
  plan.marry(8, :lady_cousin)
  plan.choose_forebear(8, 2)
  if each(true, false) { plan.dismiss(8) } else { plan.marry(8, :fopp) }
  expect plan.forebear(8) is none
  plan.marry(8, :lady_cousin)
  expect plan.forebear(8) == 6
}

expect allowed_forebears(3).is_empty() and allowed_forebears(6) == [4, 3, 2]
