// What the player arranges: who marries into each generation, and which child carries on.
import json { Json }
import ./people { Court, Suitor }
import ./plates { Birth, Side }

pub const generations = 12
pub const marriages = 11

// The founder is the first generation. Each but the last has a marriage, which has its number.
pub type Generation = Int where 1 <= it <= generations
pub type Marriage = Int where 1 <= it <= marriages

// Only a cousin has a `forebear`, who is whichever child is passed over in that generation.
pub data Match { spouse: Suitor? = none, successor: Birth = :elder, forebear: Generation? = none }

// The founder has no sibling, and a forebear is at least a cousin's grandparent.
pub fn is_forebear_allowed(marriage: Int, forebear: Int) -> Bool {
  marriage >= 4 and 2 <= forebear <= marriage - 2
}

// They're listed from the nearest up.
pub fn allowed_forebears(marriage: Marriage) -> List<Generation> {
  var found = List<Generation>()
  for forebear in reverse 1..marriage {
    if is_forebear_allowed(marriage, forebear) { found.push(forebear) }
  }

  found
}

// It's none where no forebear is allowed.
fn nearest_forebear(marriage: Marriage) -> Generation? {
  if is_forebear_allowed(marriage, marriage - 2) { marriage - 2 } else { none }
}

// A cousin can't marry without a forebear.
fn is_too_early(marriage: Marriage, suitor: Suitor) -> Bool {
  suitor.is_cousin() and nearest_forebear(marriage) is none
}

// The forebear of a cousin who comes to this marriage, by whatever move.
fn kept_or_nearest(marriage: Marriage, had: Generation?) -> Generation? {
  if had is some(it) and is_forebear_allowed(marriage, it) {
    had
  } else {
    nearest_forebear(marriage)
  }
}

pub fn is_descent_sound(marriage: Int, spouse: Suitor?, forebear: Generation?) -> Bool {
  is_cousin = spouse is some(:lord_cousin | :lady_cousin)
  match forebear {
    some(generation) => is_cousin and is_forebear_allowed(marriage, generation)
    none => not is_cousin
  }
}

pub type Plan { pub readonly matches: [Match; marriages] }
  // Nobody marries twice.
  claim every i in 0..marriages {
    every j in 0..marriages {
      i == j or @matches[i].spouse is none or @matches[i].spouse != @matches[j].spouse
    }
  }
  // Each cousin has a forebear that's allowed, and nobody else has one.
  claim every i in 0..marriages {
    is_descent_sound(i + 1, @matches[i].spouse, @matches[i].forebear)
  }

pub Plan is Json

pub fn Plan.new() -> Plan {
  claim every it in result.matches { it.spouse is none }

  Plan { matches: [Match {}; marriages] }
}

pub fn Plan.spouse(self, marriage: Marriage) -> Suitor? { @matches[marriage - 1].spouse }

// Which child of this marriage carries on the line.
pub fn Plan.successor(self, marriage: Marriage) -> Birth { @matches[marriage - 1].successor }

pub fn Plan.forebear(self, marriage: Marriage) -> Generation? { @matches[marriage - 1].forebear }

// An empty place is kept on the heir's right.
pub fn Plan.spouse_side(self, marriage: Marriage) -> Side { @spouse(marriage)?.side else :right }

pub fn Plan.marriage_of(self, suitor: Suitor) -> Marriage? {
  claim if result is some(marriage) { @spouse(marriage) == suitor }
  claim if result is none {
    every it in @matches { it.spouse != suitor }
  }

  (try @matches.find_where(it => it.spouse == suitor)) + 1
}

pub fn Plan.is_drawn_from(self, court: Court) -> Bool {
  claim result == every it in @matches {
    if court.has_cousins {
      it.spouse is not some(:huff | :rue)
    } else {
      it.spouse is not some(:lord_cousin | :lady_cousin)
    }
  }

  @matches.all(it => if it.spouse is some(spouse) { court.offers(spouse) } else { true })
}

// How many generations can be printed, since the line stops at the first heir who has no spouse.
pub fn Plan.reach(self) -> Generation {
  claim every i in 0..result - 1 { @matches[i].spouse is not none }
  claim result == generations or @matches[result - 1].spouse is none

  (@matches.find_where(it => it.spouse is none) else marriages) + 1
}

// The first empty place from this marriage on, or else the first one above it.
pub fn Plan.next_vacancy(self, from: Marriage) -> Marriage? {
  // A suitor who's sent there displaces nobody, and "all are wed" is never said too soon.
  claim if result is some(marriage) { @spouse(marriage) is none } else { @reach() == generations }

  for marriage in from..=marriages {
    if @spouse(marriage) is none { return marriage }
  }

  Marriage.of(@reach())
}

pub fn Plan.first_difference(self, other: Plan) -> Marriage? {
  claim every i in 0..(result else generations) - 1 { @matches[i] == other.matches[i] }
  claim if result is some(marriage) { @matches[marriage - 1] != other.matches[marriage - 1] }

  for i in 0..marriages {
    if @matches[i] != other.matches[i] { return i + 1 }
  }

  none
}

// The cousin whom this move, or the swap that it causes, would marry too early to have a forebear.
pub fn Plan.too_early(self, marriage: Marriage, suitor: Suitor) -> Suitor? {
  claim (result is not none)
    == ((suitor.is_cousin() and marriage <= 3)
      or (@spouse(marriage) is some(:lord_cousin | :lady_cousin)
        and any i in 0..3 { @matches[i].spouse == suitor }))

  if is_too_early(marriage, suitor) { return suitor }
  (displaced, former) = (try @spouse(marriage), try @marriage_of(suitor))
  if is_too_early(former, displaced) { displaced } else { none }
}

// A suitor who is already married changes places with whoever was here. Nothing changes if that
// would marry a cousin too early.
pub fn Plan.marry(edit self, marriage: Marriage, suitor: Suitor) {
  spec is_refused = old @too_early(marriage, suitor) is not none
  claim if is_refused { identical(self, old self) } else { @spouse(marriage) == suitor }
  claim every i in 0..marriages { @matches[i].successor == (old @matches)[i].successor }
  claim is_refused or every i in 0..marriages {
    was = (old @matches)[i].spouse
    i == marriage - 1
      or @matches[i].spouse == if was == suitor { old @spouse(marriage) } else { was }
  }

  // A cousin keeps the forebear if it's still allowed, and otherwise has the nearest.
  claim every i, now in @matches {
    if now.spouse is some(cousin) and cousin.is_cousin() {
      if old @marriage_of(cousin) is some(former)
          and old @forebear(former) is some(had)
          and had <= i - 1 {
        now.forebear == had
      } else {
        now.forebear == i - 1
      }
    }
  }

  if @too_early(marriage, suitor) is not none { return }
  var matches = copy @matches, forebear: Generation? = none
  if @marriage_of(suitor) is some(former) {
    forebear = @forebear(former)
    matches[former - 1] = @seating(former, @spouse(marriage), @forebear(marriage))
  }

  matches[marriage - 1] = @seating(marriage, suitor, forebear)
  @matches = matches
}

// This marriage with another spouse, who may have had a forebear before the move.
fn Plan.seating(self, marriage: Marriage, spouse: Suitor?, had: Generation?) -> Match {
  forebear = if spouse?.is_cousin() == true { kept_or_nearest(marriage, had) } else { none }
  Match { spouse, successor: @successor(marriage), forebear }
}

pub fn Plan.dismiss(edit self, marriage: Marriage) {
  claim @spouse(marriage) is none and @successor(marriage) == old @successor(marriage)
  claim differ_only_in(marriage, self, old self)

  @matches[marriage - 1] = Match { successor: @successor(marriage), spouse: none, forebear: none }
}

pub fn Plan.choose_successor(edit self, marriage: Marriage, birth: Birth) {
  claim @successor(marriage) == birth and @spouse(marriage) == old @spouse(marriage)
  claim @forebear(marriage) == old @forebear(marriage)
  claim differ_only_in(marriage, self, old self)

  @matches[marriage - 1].successor = birth
}

pub fn Plan.choose_forebear(edit self, marriage: Marriage, forebear: Generation) {
  require is_descent_sound(marriage, @spouse(marriage), forebear)
  claim @matches[marriage - 1] == Match { ..(old @matches)[marriage - 1], forebear }
  claim differ_only_in(marriage, self, old self)

  @matches[marriage - 1].forebear = forebear
}

// The cousin whom closing up this marriage would lift too high to have a forebear.
pub fn Plan.lifted_too_high(self, closed: Marriage) -> Suitor? {
  claim result
    == if closed <= 3 and @spouse(4) is some(:lord_cousin | :lady_cousin) {
      @spouse(4)
    } else {
      none
    }

  for marriage in closed..marriages {
    if @spouse(marriage + 1) is some(lifted) and is_too_early(marriage, lifted) { return lifted }
  }

  none
}

// Where a child of this generation is once a marriage is closed up, unless it was born of that one.
fn after_closing(closed: Marriage, generation: Generation) -> Generation? {
  parents = generation - 1
  if parents == closed { return none }
  if parents > closed { generation - 1 } else { generation }
}

// Strikes out this marriage, and moves those below it up a generation. Nothing changes if that
// would marry a cousin too early. Returns the marriages whose cousins had to take a new forebear.
pub fn Plan.close_up(edit self, closed: Marriage) -> ignorable List<Marriage> {
  spec was = old @matches
  spec is_refused = closed <= 3 and was[3].spouse is some(:lord_cousin | :lady_cousin)
  claim if is_refused { identical(self, old self) } else { @matches[marriages - 1] == Match {} }
  claim every i in 0..closed - 1 { @matches[i] == was[i] }
  claim is_refused or every i in closed..marriages {
    @matches[i - 1].spouse == was[i].spouse and @matches[i - 1].successor == was[i].successor
  }

  // A forebear is born of the same marriage as before, if that remains and is far enough above the
  // cousin. Otherwise the cousin has the nearest.
  claim is_refused or every marriage in closed..marriages {
    if was[marriage].forebear is some(had) {
      parents = if had - 1 > closed { had - 2 } else { had - 1 }
      @forebear(marriage)
        == if had - 1 != closed and parents + 1 <= marriage - 2 {
          parents + 1
        } else {
          marriage - 2
        }
    }
  }

  // Nobody loses a place but the spouse who's struck out.
  claim every suitor: Suitor {
    (@marriage_of(suitor) is none)
      == (old @marriage_of(suitor) is none or (not is_refused and was[closed - 1].spouse == suitor))
  }

  if @lifted_too_high(closed) is not none { return [] }
  var matches = copy @matches, with_new_forebears = List<Marriage>()
  for marriage in closed..marriages {
    var lifted = copy @matches[marriage]
    if @forebear(marriage + 1) is some(had) {
      same_child = after_closing(closed, had)
      lifted.forebear = kept_or_nearest(marriage, same_child)
      if lifted.forebear != same_child { with_new_forebears.push(marriage) }
    }

    matches[marriage - 1] = lifted
  }

  matches[marriages - 1] = Match {}
  @matches = matches
  with_new_forebears
}

// Moves this marriage and those below it down a generation, and strikes out the last.
pub fn Plan.make_room(edit self, marriage: Marriage) {
  spec was = old @matches
  claim @matches[marriage - 1] == Match {}
  claim every i in 0..marriage - 1 { @matches[i] == was[i] }
  claim every i in marriage..marriages {
    @matches[i].spouse == was[i - 1].spouse and @matches[i].successor == was[i - 1].successor
  }

  // A forebear is born of the same marriage as before.
  claim every i in marriage..marriages {
    if was[i - 1].forebear is some(had) {
      parents = if had - 1 >= marriage { had } else { had - 1 }
      @matches[i].forebear == parents + 1
    }
  }

  // Nobody loses a place but the spouse who was in the last marriage.
  claim every suitor: Suitor {
    (@marriage_of(suitor) is none)
      == (old @marriage_of(suitor) is none or was[marriages - 1].spouse == suitor)
  }

  var matches = copy @matches
  for former in marriage..marriages {
    // A forebear is born one generation below the marriage that it moves with.
    forebear = @forebear(former).map(had => if had > marriage { had + 1 } else { had })
    matches[former] = Match { ..@matches[former - 1], forebear }
  }

  matches[marriage - 1] = Match {}
  @matches = matches
}

// To make room and close it up again costs nothing but the last marriage, and no cousin a forebear.
pub proof fn closing_up_takes_back_room(plan: Plan, marriage: Marriage) {
  spec after = with_room_closed_up(plan, marriage)
  claim every i in 0..marriages - 1 { after.matches[i] == plan.matches[i] }
}

spec fn with_room_closed_up(plan: Plan, marriage: Marriage) -> Plan {
  var changed = plan
  changed.make_room(marriage)
  changed.close_up(marriage)
  changed
}

spec fn differ_only_in(marriage: Marriage, a: Plan, b: Plan) -> Bool {
  every i in 0..marriages { i == marriage - 1 or a.matches[i] == b.matches[i] }
}
