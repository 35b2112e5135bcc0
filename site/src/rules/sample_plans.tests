import ./people { Court, Dowry, Suitor }
import ./plan { Plan }
import ./plates { Birth }

// A full plan with no cousins, made from generated values.
pub fn shuffled_plan(ranks: [u8; 12], successors: [Birth; 11]) -> Plan {
  drawn_from(Court { dowries: [Dowry.neither; 12] }, ranks, successors)
}

// The first in rank stays single. A cousin waits until IV, and has a forebear that goes by rank.
pub fn drawn_from(court: Court, ranks: [u8; 12], successors: [Birth; 11]) -> Plan {
  suitors = court.suitors()
  var waiting = List.filled_by(12, i => i).sorted_by(i => ranks[i]), plan = Plan()
  _ = waiting.remove(0)
  for marriage in 1..=11 {
    turn = waiting.find_where(i => marriage > 3 or not suitors[i].is_cousin())
    next = waiting.remove(turn else panic("there are suitors enough"))
    plan.marry(marriage, suitors[next])
    plan.choose_successor(marriage, successors[marriage - 1])
    if suitors[next].is_cousin() {
      plan.choose_forebear(marriage, 2 + Int(ranks[next]) % (marriage - 3))
    }
  }

  plan
}

// Heirs who are chosen at random soon lose the blue, so this picks the ones who hold it.
pub fn following_the_blue(take plan: Plan) -> Plan {
  plan.choose_successor(1, :elder)
  for marriage in 2..=11 {
    is_after_a_lord = plan.spouse_side(marriage - 1) == :left
    plan.choose_successor(marriage, if is_after_a_lord { :younger } else { :elder })
  }

  plan
}

// The plan that `playing.arrange_the_coronation` enters.
pub fn coronation_winner() -> Plan {
  spouses: List<Suitor> = [
    :nettle, :crumb, :lark, :mallow, :dimsey, :bunting, :pippin, :quince, :fopp, :rue, :gannet,
  ]
  var plan = Plan()
  for i, spouse in spouses { plan.marry(i + 1, spouse) }
  following_the_blue(plan)
}

// Plan L of the ticket, whose Nose comes to The Coronation's fire a generation late.
pub fn late_nose() -> Plan {
  spouses: List<Suitor> = [
    :nettle, :quince, :crumb, :lark, :mallow, :dimsey, :bunting, :pippin, :rue, :fopp, :gannet,
  ]
  var plan = Plan()
  for i, spouse in spouses { plan.marry(i + 1, spouse) }
  for generation in [5, 8, 9, 12] { plan.choose_successor(generation - 1, :younger) }
  plan
}

// Plan X of the ticket, which wins The Exile.
pub fn exile_winner() -> Plan {
  spouses: List<Suitor> = [
    :lark, :mallow, :bunting, :nettle, :crumb, :dimsey, :fopp, :lady_cousin, :pippin, :lord_cousin,
    :quince,
  ]
  var plan = Plan()
  for i, spouse in spouses { plan.marry(i + 1, spouse) }
  for generation in [4, 9, 10, 12] { plan.choose_successor(generation - 1, :younger) }
  plan.choose_forebear(8, 4)
  plan
}
