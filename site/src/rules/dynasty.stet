// Works a plan through, from the founder down.
import ./faces { are_unalike, likeness }
import ./people { Court, Person, Suitor, child, face_of, founder }
import ./plan { Generation, Marriage, Match, Plan }
import ./plates { Birth }

// Each generation has three places. The founder is an only child, and so counts as an elder.
pub type Role = born(Birth) | spouse
pub data Place { generation: Generation, role: Role }

pub fn heir_birth(plan: Plan, generation: Generation) -> Birth {
  if generation == 1 { :elder } else { plan.successor(generation - 1) }
}

pub fn child_of(heir: Person, court: Court, spouse: Suitor, birth: Birth) -> Person {
  claim result.plates.at(spouse.side) == court.person(spouse).plates.at(birth.share())
  claim result.plates.at(spouse.side.other()) == heir.plates.at(birth.share())
  claim likeness(result.face, heir.face) >= 3 and likeness(result.face, face_of(spouse)) >= 3

  match spouse.side {
    :left => child(court.person(spouse), heir, birth)
    :right => child(heir, court.person(spouse), birth)
  }
}

// Those who carry on the line, from the founder to the first who isn't married.
pub fn heirs(court: Court, plan: Plan) -> List<Person> {
  claim result.size == plan.reach() and result[0] == founder
  claim every i in 1..result.size {
    follows(court, plan.matches[i - 1], result[i - 1], result[i])
  }

  // There's never a second blue, and once the blue has left the line, the Nose is gone for good.
  claim every heir in result { heir.plates.count(:blue) <= 1 }
  claim every later in 0..result.size {
    every earlier in 0..later {
      result[earlier].plates.has(:blue) or not result[later].has_nose()
    }
  }

  var line: List<Person> = [founder]
  for marriage in 1..plan.reach() {
    spouse = plan.spouse(marriage) else panic("every heir within reach is married")
    line.push(child_of(line[marriage - 1], court, spouse, plan.successor(marriage)))
  }

  line
}

spec fn follows(court: Court, arranged: Match, parent: Person, heir: Person) -> Bool {
  arranged.spouse is some(spouse) and heir == child_of(parent, court, spouse, arranged.successor)
}

// It's none for a place that's empty, or that the line doesn't reach.
pub fn person_at(court: Court, plan: Plan, place: Place) -> Person? {
  match place.role {
    :spouse => court.person(try plan.spouse(try Marriage.of(place.generation)))
    :born(birth) if place.generation == 1 => if birth == :elder { founder } else { none }
    :born(birth) => {
      marriage = place.generation - 1
      parent = try heirs(court, plan).get(marriage - 1)
      child_of(parent, court, try plan.spouse(marriage), birth)
    }
  }
}

// The heir who's given a portrait is the same one that history judges.
pub proof fn portrait_is_of_the_heir(court: Court, plan: Plan, generation: Generation) {
  require generation <= plan.reach()
  claim person_at(court, plan, Place { generation, role: :born(heir_birth(plan, generation)) })
    == heirs(court, plan)[generation - 1]
}

// Every child on the sheet, heir or not, comes of the couple who are drawn just above it.
pub proof fn child_is_of_the_couple_above(
  court: Court,
  plan: Plan,
  marriage: Marriage,
  birth: Birth,
) {
  spec born = person_at(court, plan, Place { generation: marriage + 1, role: :born(birth) })
  claim (born is none) == (marriage >= plan.reach())
  claim if born is some(person) {
    plan.spouse(marriage) is some(spouse)
      and person_at(court, plan, Place { generation: marriage, role: :spouse })
        == court.person(spouse)
      and person == child_of(heirs(court, plan)[marriage - 1], court, spouse, birth)
  }
}

// An heir depends on nothing further down the plan.
pub proof fn heir_comes_from_above(court: Court, a: Plan, b: Plan, generation: Generation) {
  require generation <= a.reach() and generation <= b.reach()
  require every i in 0..generation - 1 { a.matches[i] == b.matches[i] }
  claim heirs(court, a)[generation - 1] == heirs(court, b)[generation - 1]

  if generation > 1 { heir_comes_from_above(court, a, b, generation - 1) }
}

// Each half of an heir's face is the founder's, or that of someone who married in above.
proof fn face_comes_from_above(court: Court, plan: Plan, generation: Generation, stranger: Suitor) {
  require generation <= plan.reach()
  require every i in 0..generation - 1 { plan.matches[i].spouse != stranger }
  claim are_unalike(heirs(court, plan)[generation - 1].face, face_of(stranger))

  if generation > 1 { face_comes_from_above(court, plan, generation - 1, stranger) }
}

// A child differs from each parent in at least two features.
pub proof fn child_is_nobodys_double(
  court: Court,
  plan: Plan,
  marriage: Marriage,
  spouse: Suitor,
  birth: Birth,
) {
  require marriage < plan.reach() and plan.spouse(marriage) == spouse

  spec heir = heirs(court, plan)[marriage - 1]
  spec face = child_of(heir, court, spouse, birth).face
  claim likeness(face, heir.face) <= 4 and likeness(face, face_of(spouse)) <= 4

  face_comes_from_above(court, plan, marriage, spouse)
}
