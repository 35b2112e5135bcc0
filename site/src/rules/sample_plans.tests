import ./people { Suitor }
import ./plan { Plan }
import ./plates { Birth }

// A full plan, made from generated values.
pub fn shuffled_plan(ranks: [u8; 12], successors: [Birth; 11]) -> Plan {
  order = Suitor.all.sorted_by(suitor => ranks[Int(suitor)])
  var plan = Plan()
  for marriage in 1..=11 {
    plan.marry(marriage, order[marriage])
    plan.choose_successor(marriage, successors[marriage - 1])
  }

  plan
}

// Heirs who are chosen at random soon lose the blue, so this picks the ones who hold it.
pub fn following_the_blue(take plan: Plan) -> Plan {
  plan.choose_successor(1, :elder)
  for marriage in 2..=11 {
    is_after_a_lord = plan.spouse_side(marriage - 1) == :left
    plan.choose_successor(marriage, if is_after_a_lord { :younger } else { :elder })
  }

  plan
}

// The plan that `playing.arrange_the_coronation` enters.
pub fn coronation_winner() -> Plan {
  spouses: List<Suitor> = [
    :nettle, :crumb, :lark, :mallow, :dimsey, :bunting, :pippin, :quince, :fopp, :rue, :gannet,
  ]
  var plan = Plan()
  for i, spouse in spouses { plan.marry(i + 1, spouse) }
  following_the_blue(plan)
}
