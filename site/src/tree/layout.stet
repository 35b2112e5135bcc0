// Where people stand on the sheet, and how the pipes and roads run between them.
//
// The couple always has the middle of its row, so the tree never drifts sideways. The child who
// is passed over steps out to the left if elder, and to the right if younger.
import ../rules/dynasty { Place, heir_birth }
import ../rules/plan { Generation, Marriage, Plan, marriages }
import ../rules/plates { Birth, Side }
import ../rules/tracing { Slot, heirloom, source }

pub const sheet_width = 760
pub const pipes_height = 80

const middle = 380
const couple_offset = 102
const spare_offset = 306
const plate_offset = 32
const lane_spacing = 15
const bend = 10

pub data Pipe { from: Slot, key to: Slot }

fn toward(side: Side) -> Int {
  if side == :left { -1 } else { 1 }
}

pub fn center(plan: Plan, place: Place) -> Int {
  if place.role is :born(birth) and birth != heir_birth(plan, place.generation) {
    return middle + spare_offset * toward(birth.share())
  }

  marriage = Marriage.of(place.generation) else return middle
  side = plan.spouse_side(marriage)
  middle + couple_offset * toward(if place.role == :spouse { side } else { side.other() })
}

// Everyone looks inward, so that the Nose has a gap to burst into.
pub fn facing(plan: Plan, place: Place) -> Side {
  if center(plan, place) > middle { :left } else { :right }
}

pub fn plate_x(plan: Plan, slot: Slot) -> Int {
  center(plan, slot.place) + plate_offset * toward(slot.side)
}

// The four pipes from a couple's plates to their children's.
pub fn pipes(plan: Plan, marriage: Marriage) -> List<Pipe> {
  var found = List<Pipe>()
  for birth in Birth.all {
    for side in Side.all {
      to = Slot { place: Place { generation: marriage + 1, role: :born(birth) }, side }
      found.push(Pipe { from: source(plan, to) else panic("a child's plate has a source"), to })
    }
  }

  found
}

// Each pipe crosses the sheet in a lane of its own. Those that go to the passed-over
// child turn first, so that no pipe ever runs along another.
fn Pipe.lane_y(self, plan: Plan) -> Int {
  from_left = 2 * Int(@from.side) + Int(@to.side)
  is_spare_left = heir_birth(plan, @to.place.generation) == :younger
  bend + lane_spacing * (if is_spare_left { from_left } else { 3 - from_left })
}

// Even a straight pipe has two bends, of no width, so that the browser can morph any into another.
pub fn Pipe.path(self, plan: Plan) -> Text {
  (start, end, y) = (plate_x(plan, @from), plate_x(plan, @to), @lane_y(plan))
  turn = (end - start).clamp(-bend, bend)
  "M{start} 0 V{y - bend} Q{start} {y} {start + turn} {y} "
    + "H{end - turn} Q{end} {y} {end} {y + bend} V{pipes_height}"
}

// Where there are cousins, the sheet has a verge at each side, and a clear strip below each row of
// plates. These match tree.css and sitters.css.
pub const verge = 24
const plate_middle = 196
const plate_foot = 212
const plate_half_width = 20

// How far from a cousin's plate the road turns up toward it, which is clear of every portrait.
const driveway = 58

// It carries a plate from a forebear to a cousin.
pub data Road { from: Slot, key to: Slot }

pub fn roads(plan: Plan) -> List<Road> {
  var found = List<Road>()
  for marriage in 1..=marriages {
    to = Slot {
      place: Place { generation: marriage, role: :spouse },
      side: plan.spouse_side(marriage),
    }

    if heirloom(plan, to) is some(from) { found.push(Road { from, to }) }
  }

  found
}

// The corners of the road's stretch in one row, or none of them if it doesn't pass there. It keeps
// to the verge on the cousin's own side, and crosses the sheet in that cousin's lane of the strip.
pub fn Road.corners(self, plan: Plan, generation: Generation, row_height: Int) -> List<(Int, Int)> {
  outward = toward(@to.side)
  edge = middle + (middle + verge / 2) * outward
  lane = plate_foot + (if @to.side == :left { 16 } else { 36 })
  (start, end) = (plate_x(plan, @from), plate_x(plan, @to))
  if generation == @from.place.generation {
    return [(start, plate_foot), (start, lane), (edge, lane), (edge, row_height)]
  }

  if generation == @to.place.generation {
    (gate, door) = (end + driveway * outward, end + plate_half_width * outward)
    return [(edge, 0), (edge, lane), (gate, lane), (gate, plate_middle), (door, plate_middle)]
  }

  if @from.place.generation < generation < @to.place.generation {
    return [(edge, 0), (edge, row_height)]
  }

  []
}
