import ./people { Court, Dowry, Suitor }
import ./plan { Generation, Plan }
import ./plates { Birth }

// A full plan with no cousins, made from generated values.
pub fn shuffled_plan(ranks: [u8; 12], successors: [Birth; 11]) -> Plan {
  drawn_from(Court { dowries: [Dowry.neither; 12] }, ranks, successors)
}

// The first in rank stays single. A cousin waits until IV, and has a forebear that goes by rank.
pub fn drawn_from(court: Court, ranks: [u8; 12], successors: [Birth; 11]) -> Plan {
  suitors = court.suitors()
  var waiting = List.filled_by(12, i => i).sorted_by(i => ranks[i]), plan = Plan()
  _ = waiting.remove(0)
  for marriage in 1..=11 {
    turn = waiting.find_where(i => marriage > 3 or not suitors[i].is_cousin())
    next = waiting.remove(turn else panic("there are suitors enough"))
    plan.marry(marriage, suitors[next])
    plan.choose_successor(marriage, successors[marriage - 1])
    if suitors[next].is_cousin() {
      plan.choose_forebear(marriage, 2 + Int(ranks[next]) % (marriage - 3))
    }
  }

  plan
}

// Heirs who are chosen at random soon lose the blue, so this picks the ones who hold it.
pub fn following_the_blue(take plan: Plan) -> Plan {
  plan.choose_successor(1, :elder)
  for marriage in 2..=11 {
    is_after_a_lord = plan.spouse_side(marriage - 1) == :left
    plan.choose_successor(marriage, if is_after_a_lord { :younger } else { :elder })
  }

  plan
}

// `younger_in` has the generations whose heir is the younger. A cousin has the nearest forebear.
fn plan_of(spouses: [Suitor], younger_in: [Generation]) -> Plan {
  var plan = Plan()
  for i, spouse in spouses { plan.marry(i + 1, spouse) }
  for generation in younger_in { plan.choose_successor(generation - 1, :younger) }
  plan
}

// README.md's example, which was worked out by hand. The blue goes to the younger child two
// generations after each lord marries in.
pub fn coronation_winner() -> Plan {
  plan_of(
    [:nettle, :crumb, :lark, :mallow, :dimsey, :bunting, :pippin, :quince, :fopp, :rue, :gannet],
    younger_in: [4, 7, 8, 11],
  )
}

// Its Nose comes to The Coronation's fire a generation late.
pub fn late_nose() -> Plan {
  plan_of(
    [:nettle, :quince, :crumb, :lark, :mallow, :dimsey, :bunting, :pippin, :rue, :fopp, :gannet],
    younger_in: [5, 8, 9, 12],
  )
}

// The blue goes abroad with the elder of IV, and Lady Cousin brings it home.
pub fn exile_winner() -> Plan {
  spouses: List<Suitor> = [
    :lark, :mallow, :bunting, :nettle, :crumb, :dimsey, :fopp, :lady_cousin, :pippin, :lord_cousin,
    :quince,
  ]
  var plan = plan_of(spouses, younger_in: [4, 9, 10, 12])
  plan.choose_forebear(8, 4)
  plan
}

// Each cousin brings the blue home, from the nearest forebear.
pub fn round_trip_winner() -> Plan {
  spouses: List<Suitor> = [
    :fopp, :crumb, :nettle, :lark, :bunting, :dimsey, :lord_cousin, :gannet, :mallow, :pippin,
    :lady_cousin,
  ]
  plan_of(spouses, younger_in: [3, 4, 5, 9, 11, 12])
}
