import ./faces { likeness }
import ./people { Dowry }
import ./plates { Ink, Plates }
import ./sample_plans { drawn_from, exile_winner }

// Every suitor has pink on the left and a blank on the right.
const sample_court = Court { dowries: [Dowry.left; 12] }

fn sample_plan() -> Plan {
  var plan = Plan()
  plan.marry(1, :fopp)
  plan.marry(2, :rue)
  plan.choose_successor(2, :younger)
  plan.marry(3, :lark)
  plan
}

test "a lord moves the blue to the right, and the Nose vanishes and returns" {
  line = heirs(sample_court, sample_plan())
  expect line.map(heir => "{heir.plates.left.name} {heir.plates.right.name}")
    == ["blue pink", "pink blue", "blue blank", "blue pink"]
  expect line.map(heir => heir.has_nose()) == [true, true, false, true]
}

test "nobody is born below an empty place" {
  plan = sample_plan()
  expect person_at(sample_court, plan, Place { generation: 4, role: :born(:younger) }) is not none
  expect person_at(sample_court, plan, Place { generation: 4, role: :spouse }) is none
  expect person_at(sample_court, plan, Place { generation: 5, role: :born(:elder) }) is none
}

test "every child is like both parents, and the double of neither" (
  ranks: [u8; 12],
  successors: [Birth; 11],
) {
  plan = drawn_from(Court { ..sample_court, has_cousins: each(false, true) }, ranks, successors)
  line = heirs(sample_court, plan)
  for marriage in 1..=11 {
    spouse = person_at(sample_court, plan, Place { generation: marriage, role: :spouse })
      else panic("the plan is full")
    for birth in Birth.all {
      place = Place { generation: marriage + 1, role: :born(birth) }
      born = person_at(sample_court, plan, place) else panic("the plan is full")
      expect 3 <= likeness(born.face, line[marriage - 1].face) <= 4
      expect 3 <= likeness(born.face, spouse.face) <= 4
    }
  }
}

fn sitter(court: Court, plan: Plan, generation: Generation, role: Role) -> Person {
  person_at(court, plan, Place { generation, role }) else panic("the plan is full")
}

test "a cousin brings home the blue that went abroad" {
  (court, plan) = (Court { dowries: [Dowry.both; 12], has_cousins: true }, exile_winner())
  expect sitter(court, plan, 8, :spouse).plates == Plates { left: :blank, right: :blue }
  expect sitter(court, plan, 10, :spouse).plates == Plates { left: :pink, right: :blank }
  expect heirs(court, plan).map(it => if it.has_nose() { "N" } else { "s" }).join("")
    == "NNNsssssNNNN"
}

test "two cousins divide one forebear's plates, and both take after that forebear" (
  dowries: [Dowry; 12],
) {
  (court, generation) = (Court { dowries, has_cousins: true }, each(2..=6))
  var plan = exile_winner()
  for marriage in [8, 10] { plan.choose_forebear(marriage, generation) }
  forebear = sitter(court, plan, generation, :born(if generation == 4 { :elder } else { :younger }))
  (lady, lord) = (sitter(court, plan, 8, :spouse), sitter(court, plan, 10, :spouse))
  expect lord.plates == Plates { left: forebear.plates.left, right: :blank }
  expect lady.plates == Plates { left: :blank, right: forebear.plates.right }
  for cousin in [lady, lord] { expect 3 <= likeness(cousin.face, forebear.face) <= 4 }
}
