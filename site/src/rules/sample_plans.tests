import ./people { Suitor }
import ./plan { Plan }
import ./plates { Birth }

// A full plan, made from generated values.
pub fn shuffled_plan(ranks: [u8; 12], successors: [Birth; 11]) -> Plan {
  order = Suitor.all.sorted_by(suitor => ranks[Int(suitor)])
  var plan = Plan()
  for marriage in 1..=11 {
    plan.marry(marriage, order[marriage])
    plan.choose_successor(marriage, successors[marriage - 1])
  }

  plan
}
