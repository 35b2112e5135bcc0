// What the player arranges: who marries into each generation, and which child carries on.
import json { Json }
import ./people { Suitor }
import ./plates { Birth, Side }

pub const generations = 12
pub const marriages = 11

// The founder is the first generation. Each but the last has a marriage, which has its number.
pub type Generation = Int where 1 <= it <= generations
pub type Marriage = Int where 1 <= it <= marriages

pub data Match { spouse: Suitor? = none, successor: Birth = :elder }

pub type Plan { pub readonly matches: [Match; marriages] }
  // Nobody marries twice.
  claim every i in 0..marriages {
    every j in 0..marriages {
      i == j or @matches[i].spouse is none or @matches[i].spouse != @matches[j].spouse
    }
  }

pub Plan is Json

pub fn Plan.new() -> Plan {
  claim every it in result.matches { it.spouse is none }

  Plan { matches: [Match {}; marriages] }
}

pub fn Plan.spouse(self, marriage: Marriage) -> Suitor? { @matches[marriage - 1].spouse }

// Which child of this marriage carries on the line.
pub fn Plan.successor(self, marriage: Marriage) -> Birth { @matches[marriage - 1].successor }

// An empty place is kept on the heir's right.
pub fn Plan.spouse_side(self, marriage: Marriage) -> Side { @spouse(marriage)?.side else :right }

pub fn Plan.marriage_of(self, suitor: Suitor) -> Marriage? {
  claim if result is some(marriage) { @spouse(marriage) == suitor }
  claim if result is none {
    every it in @matches { it.spouse != suitor }
  }

  (try @matches.find_where(it => it.spouse == suitor)) + 1
}

// How many generations can be printed, since the line stops at the first heir who has no spouse.
pub fn Plan.reach(self) -> Generation {
  claim every i in 0..result - 1 { @matches[i].spouse is not none }
  claim result == generations or @matches[result - 1].spouse is none

  (@matches.find_where(it => it.spouse is none) else marriages) + 1
}

// The first empty place from this marriage on, or else the first one above it.
pub fn Plan.next_vacancy(self, from: Marriage) -> Marriage? {
  // A suitor who's sent there displaces nobody, and "all are wed" is never said too soon.
  claim if result is some(marriage) { @spouse(marriage) is none } else { @reach() == generations }

  for marriage in from..=marriages {
    if @spouse(marriage) is none { return marriage }
  }

  Marriage.of(@reach())
}

pub fn Plan.first_difference(self, other: Plan) -> Marriage? {
  claim every i in 0..(result else generations) - 1 { @matches[i] == other.matches[i] }
  claim if result is some(marriage) { @matches[marriage - 1] != other.matches[marriage - 1] }

  for i in 0..marriages {
    if @matches[i] != other.matches[i] { return i + 1 }
  }

  none
}

// A suitor who is already married changes places with whoever was here.
pub fn Plan.marry(edit self, marriage: Marriage, suitor: Suitor) {
  claim @spouse(marriage) == suitor
  claim every i in 0..marriages { @matches[i].successor == (old @matches)[i].successor }
  claim every i in 0..marriages {
    was = (old @matches)[i].spouse
    i == marriage - 1
      or @matches[i].spouse == if was == suitor { old @spouse(marriage) } else { was }
  }

  if @marriage_of(suitor) is some(former) { @matches[former - 1].spouse = @spouse(marriage) }
  @matches[marriage - 1].spouse = suitor
}

pub fn Plan.dismiss(edit self, marriage: Marriage) {
  claim @spouse(marriage) is none and @successor(marriage) == old @successor(marriage)
  claim differ_only_in(marriage, self, old self)

  @matches[marriage - 1].spouse = none
}

pub fn Plan.choose_successor(edit self, marriage: Marriage, birth: Birth) {
  claim @successor(marriage) == birth and @spouse(marriage) == old @spouse(marriage)
  claim differ_only_in(marriage, self, old self)

  @matches[marriage - 1].successor = birth
}

spec fn differ_only_in(marriage: Marriage, a: Plan, b: Plan) -> Bool {
  every i in 0..marriages { i == marriage - 1 or a.matches[i] == b.matches[i] }
}
