// Works a plan through, from the founder down.
import ./faces { are_unalike, likeness }
import ./people { Court, Person, Suitor, child, descendant, face_of, founder }
import ./plan { Generation, Marriage, Match, Plan }
import ./plates { Birth, Side }

// Each generation has three places. The founder is an only child, and so counts as an elder.
pub type Role = born(Birth) | spouse
pub data Place { generation: Generation, role: Role }

pub fn heir_birth(plan: Plan, generation: Generation) -> Birth {
  if generation == 1 { :elder } else { plan.successor(generation - 1) }
}

// The place of the child who doesn't carry on the line.
pub fn passed_over(plan: Plan, generation: Generation) -> Place {
  Place { generation, role: :born(heir_birth(plan, generation).other()) }
}

// `side` is where the spouse stands.
pub fn child_of(heir: Person, spouse: Person, side: Side, birth: Birth) -> Person {
  claim result.plates.at(side) == spouse.plates.at(birth.share())
  claim result.plates.at(side.other()) == heir.plates.at(birth.share())
  claim likeness(result.face, heir.face) >= 3 and likeness(result.face, spouse.face) >= 3

  match side {
    :left => child(spouse, heir, birth)
    :right => child(heir, spouse, birth)
  }
}

// Those whom one marriage adds to the tree. The `spare` is the child who's passed over.
pub data Family { spouse: Person, heir: Person, spare: Person }

pub fn heir_of(families: [Family], generation: Generation) -> Person {
  if generation == 1 { founder } else { families[generation - 2].heir }
}

// `families` has one for each marriage above this one, and any more aren't read.
pub fn wed(court: Court, families: [Family], marriage: Marriage, arranged: Match) -> Family {
  suitor = arranged.spouse else panic("every heir within reach is married")
  spouse = match arranged.forebear {
    some(generation) => descendant(families[generation - 2].spare, suitor)
    none => court.person(suitor)
  }

  parent = heir_of(families, marriage)
  Family {
    spouse,
    heir: child_of(parent, spouse, suitor.side, arranged.successor),
    spare: child_of(parent, spouse, suitor.side, arranged.successor.other()),
  }
}

// There's one for each marriage, down to the first that's empty.
pub fn families_of(court: Court, plan: Plan) -> List<Family> {
  claim result.size == plan.reach() - 1
  claim every i in 0..result.size { result[i] == wed(court, result, i + 1, plan.matches[i]) }

  var families = List<Family>()
  for marriage in 1..plan.reach() {
    families.push(wed(court, families, marriage, plan.matches[marriage - 1]))
  }

  families
}

// Those who carry on the line, from the founder to the first who isn't married.
pub fn heirs(court: Court, plan: Plan) -> List<Person> {
  claim result.size == plan.reach() and result[0] == founder
  claim every i in 1..result.size { result[i] == families_of(court, plan)[i - 1].heir }

  // There's never a second blue, and once the blue has left the line, only a cousin can bring the
  // Nose back.
  claim every heir in result { heir.plates.count(:blue) <= 1 }
  claim every later in 0..result.size {
    every earlier in 0..later {
      result[earlier].plates.has(:blue)
        or not result[later].has_nose()
        or any i in earlier..later { plan.matches[i].forebear is not none }
    }
  }

  [founder] + families_of(court, plan).map(family => family.heir)
}

// It's none for a place that's empty, a child whom the line doesn't reach, or a cousin whose
// forebear it doesn't reach.
pub fn person_at(court: Court, plan: Plan, place: Place) -> Person? {
  match place.role {
    :spouse => spouse_in(court, plan, try Marriage.of(place.generation))
    :born(birth) if place.generation == 1 => if birth == :elder { founder } else { none }
    :born(birth) => {
      family = try families_of(court, plan).get(place.generation - 2)
      if birth == heir_birth(plan, place.generation) { family.heir } else { family.spare }
    }
  }
}

fn spouse_in(court: Court, plan: Plan, marriage: Marriage) -> Person? {
  suitor = try plan.spouse(marriage)
  generation = plan.forebear(marriage) else return court.person(suitor)
  descendant((try families_of(court, plan).get(generation - 2)).spare, suitor)
}

// The heir who's given a portrait is the same one that history judges.
pub proof fn portrait_is_of_the_heir(court: Court, plan: Plan, generation: Generation) {
  require generation <= plan.reach()
  claim person_at(court, plan, Place { generation, role: :born(heir_birth(plan, generation)) })
    == heirs(court, plan)[generation - 1]
}

// Every child on the sheet, heir or not, comes of the couple who are drawn just above it.
pub proof fn child_is_of_the_couple_above(
  court: Court,
  plan: Plan,
  marriage: Marriage,
  birth: Birth,
) {
  spec born = person_at(court, plan, Place { generation: marriage + 1, role: :born(birth) })
  claim (born is none) == (marriage >= plan.reach())
  claim if born is some(person) {
    plan.spouse(marriage) is some(suitor)
      and person_at(court, plan, Place { generation: marriage, role: :spouse }) is some(spouse)
      and (suitor.is_cousin() or spouse == court.person(suitor))
      and person == child_of(heirs(court, plan)[marriage - 1], spouse, suitor.side, birth)
  }
}

// An heir depends on nothing further down the plan.
pub proof fn heir_comes_from_above(court: Court, a: Plan, b: Plan, generation: Generation) {
  require generation <= a.reach() and generation <= b.reach()
  require every i in 0..generation - 1 { a.matches[i] == b.matches[i] }
  claim heirs(court, a)[generation - 1] == heirs(court, b)[generation - 1]

  if generation > 1 { heir_comes_from_above(court, a, b, generation - 1) }
}

// Each half of an heir's face is the founder's, or that of someone who married in above.
proof fn face_comes_from_above(court: Court, plan: Plan, generation: Generation, stranger: Suitor) {
  require generation <= plan.reach()
  require every i in 0..generation - 1 { plan.matches[i].spouse != stranger }
  claim are_unalike(heirs(court, plan)[generation - 1].face, face_of(stranger))

  if generation > 1 { face_comes_from_above(court, plan, generation - 1, stranger) }
}

// A child differs from each parent in at least two features.
pub proof fn child_is_nobodys_double(
  court: Court,
  plan: Plan,
  marriage: Marriage,
  spouse: Suitor,
  birth: Birth,
) {
  require marriage < plan.reach() and plan.spouse(marriage) == spouse

  spec heir = heirs(court, plan)[marriage - 1]
  spec partner = families_of(court, plan)[marriage - 1].spouse
  spec face = child_of(heir, partner, spouse.side, birth).face
  claim likeness(face, heir.face) <= 4 and likeness(face, partner.face) <= 4

  face_comes_from_above(court, plan, marriage, spouse)
}
