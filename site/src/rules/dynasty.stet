// Works a plan through, from the founder down.
import ./faces { Face, are_unalike, likeness }
import ./people { Court, Person, Suitor, child, descendant, face_of, founder }
import ./plan { Generation, Marriage, Match, Plan }
import ./plates { Birth, Plates, Side }

// Each generation has three places. The founder is an only child, and so counts as an elder.
pub type Role = born(Birth) | spouse
pub data Place { generation: Generation, role: Role }

pub fn heir_birth(plan: Plan, generation: Generation) -> Birth {
  if generation == 1 { :elder } else { plan.successor(generation - 1) }
}

// The place of the child who doesn't carry on the line.
pub fn passed_over(plan: Plan, generation: Generation) -> Place {
  Place { generation, role: :born(heir_birth(plan, generation).other()) }
}

// `side` is where the spouse stands.
pub fn child_of(heir: Person, spouse: Person, side: Side, birth: Birth) -> Person {
  claim result.plates.at(side) == spouse.plates.at(birth.share())
  claim result.plates.at(side.other()) == heir.plates.at(birth.share())
  claim likeness(result.face, heir.face) >= 3 and likeness(result.face, spouse.face) >= 3

  match side {
    :left => child(spouse, heir, birth)
    :right => child(heir, spouse, birth)
  }
}

// Those whom one marriage adds to the tree. The `spare` is the child who's passed over.
pub data Family { spouse: Person, heir: Person, spare: Person }

pub fn heir_of(families: [Family], generation: Generation) -> Person {
  if generation == 1 { founder } else { families[generation - 2].heir }
}

// `families` has one for each marriage above this one, and any more aren't read.
pub fn wed(court: Court, families: [Family], marriage: Marriage, arranged: Match) -> Family {
  suitor = arranged.spouse else panic("every heir within reach is married")
  spouse = match arranged.forebear {
    some(generation) => descendant(families[generation - 2].spare, suitor)
    none => court.person(suitor)
  }

  parent = heir_of(families, marriage)
  Family {
    spouse,
    heir: child_of(parent, spouse, suitor.side, arranged.successor),
    spare: child_of(parent, spouse, suitor.side, arranged.successor.other()),
  }
}

// There's one for each marriage, down to the first that's empty.
pub fn families_of(court: Court, plan: Plan) -> List<Family> {
  claim result.size == plan.reach() - 1
  claim every i in 0..result.size { result[i] == wed(court, result, i + 1, plan.matches[i]) }

  var families = List<Family>()
  for marriage in 1..plan.reach() {
    families.push(wed(court, families, marriage, plan.matches[marriage - 1]))
  }

  families
}

// Those who carry on the line, from the founder to the first who isn't married.
pub fn heirs(court: Court, plan: Plan) -> List<Person> {
  claim result.size == plan.reach() and result[0] == founder
  claim every i in 1..result.size { result[i] == families_of(court, plan)[i - 1].heir }

  // There's never a second blue, and once the blue has left the line, only a cousin can bring the
  // Nose back.
  claim every heir in result { heir.plates.count(:blue) <= 1 }
  claim every later in 0..result.size {
    every earlier in 0..later {
      result[earlier].plates.has(:blue)
        or not result[later].has_nose()
        or any i in earlier..later { plan.matches[i].forebear is not none }
    }
  }

  prove every generation in 1..=plan.reach() {
    heir_of(families_of(court, plan), generation).plates.count(:blue) <= 1
  } by {
    blue_is_in_one_place(court, plan, generation)
  }

  prove every later in 0..plan.reach() {
    every earlier in 0..later { is_back_only_by_a_cousin(court, plan, earlier, later) }
  } by {
    blue_needs_a_cousin(court, plan, earlier, later)
  }

  [founder] + families_of(court, plan).map(family => family.heir)
}

// It's none for a place that's empty, a child whom the line doesn't reach, or a cousin whose
// forebear it doesn't reach.
pub fn person_at(court: Court, plan: Plan, place: Place) -> Person? {
  match place.role {
    :spouse => spouse_in(court, plan, try Marriage.of(place.generation))
    :born(birth) if place.generation == 1 => if birth == :elder { founder } else { none }
    :born(birth) => {
      family = try families_of(court, plan).get(place.generation - 2)
      if birth == heir_birth(plan, place.generation) { family.heir } else { family.spare }
    }
  }
}

fn spouse_in(court: Court, plan: Plan, marriage: Marriage) -> Person? {
  suitor = try plan.spouse(marriage)
  generation = plan.forebear(marriage) else return court.person(suitor)
  descendant((try families_of(court, plan).get(generation - 2)).spare, suitor)
}

// The heir who's given a portrait is the same one that history judges.
pub proof fn portrait_is_of_the_heir(court: Court, plan: Plan, generation: Generation) {
  require generation <= plan.reach()
  claim person_at(court, plan, Place { generation, role: :born(heir_birth(plan, generation)) })
    == heirs(court, plan)[generation - 1]
}

// Every child on the sheet, heir or not, comes of the couple who are drawn just above it.
pub proof fn child_is_of_the_couple_above(
  court: Court,
  plan: Plan,
  marriage: Marriage,
  birth: Birth,
) {
  spec born = person_at(court, plan, Place { generation: marriage + 1, role: :born(birth) })
  claim (born is none) == (marriage >= plan.reach())
  claim if born is some(person) {
    plan.spouse(marriage) is some(suitor)
      and person_at(court, plan, Place { generation: marriage, role: :spouse }) is some(spouse)
      and (suitor.is_cousin() or spouse == court.person(suitor))
      and person == child_of(heirs(court, plan)[marriage - 1], spouse, suitor.side, birth)
  }
}

// A cousin has one plate of the child who was passed over, on the same side, and a blank. They have
// at least half their features in common.
pub proof fn cousin_takes_after_the_forebear(court: Court, plan: Plan, marriage: Marriage) {
  require plan.spouse(marriage) is some(:lord_cousin | :lady_cousin)
  claim if person_at(court, plan, Place { generation: marriage, role: :spouse }) is some(cousin) {
    plan.forebear(marriage) is some(generation)
      and 2 <= generation <= marriage - 2
      and person_at(court, plan, passed_over(plan, generation)) is some(forebear)
      and likeness(cousin.face, forebear.face) >= 3
      and cousin.plates
        == if plan.spouse(marriage) == some(:lord_cousin) {
          Plates { left: forebear.plates.left, right: :blank }
        } else {
          Plates { left: :blank, right: forebear.plates.right }
        }
  }
}

// A family depends on nothing further down the plan.
pub proof fn families_come_from_above(court: Court, a: Plan, b: Plan, generation: Generation) {
  require generation <= a.reach() and generation <= b.reach()
  require every i in 0..generation - 1 { a.matches[i] == b.matches[i] }
  claim every i in 0..generation - 1 { families_of(court, a)[i] == families_of(court, b)[i] }

  if generation > 1 { families_come_from_above(court, a, b, generation - 1) }
}

spec fn is_single_in(plan: Plan, generation: Generation, suitor: Suitor) -> Bool {
  every i in 0..generation - 1 { plan.matches[i].spouse != suitor }
}

// It's 1 if this cousin is still single, and there's a blue abroad on the cousin's side.
spec fn blues_to_fetch(court: Court, plan: Plan, generation: Generation, cousin: Suitor) -> Int {
  is_abroad = any i in 0..generation - 1 {
    families_of(court, plan)[i].spare.plates.at(cousin.side) == :blue
  }

  if is_abroad and is_single_in(plan, generation, cousin) { 1 } else { 0 }
}

proof fn blue_is_in_one_place(court: Court, plan: Plan, generation: Generation) {
  require generation <= plan.reach()
  claim heir_of(families_of(court, plan), generation).plates.count(:blue)
      + blues_to_fetch(court, plan, generation, :lord_cousin)
      + blues_to_fetch(court, plan, generation, :lady_cousin)
    <= 1

  if generation > 1 { blue_is_in_one_place(court, plan, generation - 1) }
}

pub proof fn no_couple_holds_two_blues(court: Court, plan: Plan, marriage: Marriage) {
  require marriage < plan.reach()
  claim person_at(court, plan, Place { generation: marriage, role: :spouse }) is some(spouse)
    and spouse.plates.count(:blue) + heirs(court, plan)[marriage - 1].plates.count(:blue) <= 1

  blue_is_in_one_place(court, plan, marriage)
}

// `earlier` and `later` count the marriages above two heirs.
spec fn is_back_only_by_a_cousin(court: Court, plan: Plan, earlier: Int, later: Int) -> Bool {
  heir_of(families_of(court, plan), earlier + 1).plates.has(:blue)
    or not heir_of(families_of(court, plan), later + 1).plates.has(:blue)
    or any i in earlier..later { plan.matches[i].forebear is not none }
}

proof fn blue_needs_a_cousin(court: Court, plan: Plan, earlier: Int, later: Int) {
  require 0 <= earlier <= later < plan.reach()
  claim is_back_only_by_a_cousin(court, plan, earlier, later)

  if later > earlier { blue_needs_a_cousin(court, plan, earlier, later - 1) }
}

// Each half of a child's face is the founder's, or that of someone who married in above.
proof fn face_comes_from_above(court: Court, plan: Plan, generation: Generation, stranger: Suitor) {
  require generation <= plan.reach() and is_single_in(plan, generation, stranger)

  spec families = families_of(court, plan)
  claim are_unalike(heir_of(families, generation).face, face_of(stranger))
  claim every i in 0..generation - 1 { are_unalike(families[i].spare.face, face_of(stranger)) }

  if generation > 1 {
    face_comes_from_above(court, plan, generation - 1, stranger)
    prove are_unalike(families[generation - 2].spouse.face, face_of(stranger))
    prove are_unalike(families[generation - 2].spare.face, face_of(stranger))
  }
}

// They share at most one feature in the half of the face that this cousin inherits.
spec fn differ_for(cousin: Suitor, a: Face, b: Face) -> Bool {
  if cousin == :lord_cousin {
    faces.looks_differ(a.looks, b.looks)
  } else {
    faces.airs_differ(a.airs, b.airs)
  }
}

// Like a plate, half a face leaves the line with the child who's passed over, until it's fetched.
proof fn face_goes_abroad(
  court: Court,
  plan: Plan,
  forebear: Generation,
  generation: Generation,
  cousin: Suitor,
) {
  require 2 <= forebear <= generation <= plan.reach()
  require cousin.is_cousin() and is_single_in(plan, generation, cousin)

  spec families = families_of(court, plan)
  claim differ_for(cousin, families[generation - 2].heir.face, families[forebear - 2].spare.face)

  if generation > forebear {
    face_goes_abroad(court, plan, forebear, generation - 1, cousin)
  }

  if plan.spouse(generation - 1) is some(spouse) {
    spec parent = heir_of(families, generation - 1).face
    spec partner = families[generation - 2].spouse.face
    face_comes_from_above(court, plan, generation - 1, spouse)

    // The spouse brought this half in, even if the spouse is the other cousin.
    prove if cousin == :lord_cousin {
      partner.looks == face_of(spouse).looks
    } else {
      partner.airs == face_of(spouse).airs
    }

    if generation == forebear {
      prove differ_for(cousin, parent, partner)
      prove differ_for(cousin, partner, parent)
    } else {
      prove differ_for(cousin, families[forebear - 2].spare.face, partner)
      prove differ_for(cousin, partner, families[forebear - 2].spare.face)
    }
  }
}

// A child differs from each parent in at least two features.
pub proof fn child_is_nobodys_double(
  court: Court,
  plan: Plan,
  marriage: Marriage,
  spouse: Suitor,
  birth: Birth,
) {
  require marriage < plan.reach() and plan.spouse(marriage) == spouse

  spec heir = heirs(court, plan)[marriage - 1]
  spec partner = families_of(court, plan)[marriage - 1].spouse
  spec face = child_of(heir, partner, spouse.side, birth).face
  claim person_at(court, plan, Place { generation: marriage, role: :spouse }) == partner
  claim likeness(face, heir.face) <= 4 and likeness(face, partner.face) <= 4

  face_comes_from_above(court, plan, marriage, spouse)
  if plan.forebear(marriage) is some(forebear) {
    face_goes_abroad(court, plan, forebear, marriage, spouse)
  }

  prove are_unalike(heir.face, partner.face)
}
