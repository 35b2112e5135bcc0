import ./plain_model { deal }
import ./plates { Birth }
import ./sample_plans { drawn_from }

fn held(generation: Int, role: dynasty.Role, side: Side) -> Slot {
  Slot { place: Place { generation, role }, side }
}

fn lord_then_lady() -> Plan {
  var plan = Plan()
  plan.marry(1, :fopp)
  plan.marry(2, :rue)
  plan
}

test "the blue is traced through each heir to the founder" {
  expect trail(lord_then_lady(), held(3, :born(:younger), :left)) == [
    held(3, :born(:younger), :left), held(2, :born(:elder), :right), held(1, :born(:elder), :left),
  ]
}

test "a grandfather's plate is traced to him, and no further" {
  expect trail(lord_then_lady(), held(3, :born(:elder), :left))
    == [held(3, :born(:elder), :left), held(2, :born(:elder), :left), held(1, :spouse, :left)]
}

test "a trail takes a cousin's road over an empty marriage, but stops at a forebear below one" {
  var plan = lord_then_lady()
  plan.marry(7, :lady_cousin)
  plate = held(7, :spouse, :right)
  expect trail(plan, plate) == [plate, held(5, :born(:younger), :right)]
  plan.choose_forebear(7, 3)
  expect trail(plan, plate) == [plate, held(3, :born(:younger), :right), held(2, :spouse, :right)]
  expect trail(plan, held(7, :spouse, :left)).size == 1
}

test "every plate has the ink and the trail that a plain model gives it" (
  court: Court,
  ranks: [u8; 12],
  successors: [Birth; 11],
) {
  plan = drawn_from(court, ranks, successors)
  for _, pair in deal(court, plan) {
    for plate in pair {
      expect ink_at(court, plan, plate.hands[0])?.name == plate.ink
      expect trail(plan, plate.hands[0]) == plate.hands
    }
  }
}
