// Where people stand on the sheet, and how the pipes run between them.
//
// The couple always has the middle of its row, so the tree never drifts sideways. The child who
// is passed over steps out to the left if elder, and to the right if younger.
import ../rules/dynasty { Place, heir_birth }
import ../rules/plan { Marriage, Plan }
import ../rules/plates { Birth, Side }
import ../rules/tracing { Slot, source }

pub const sheet_width = 760
pub const pipes_height = 80

const middle = 380
const couple_offset = 102
const spare_offset = 306
const plate_offset = 32
const lane_spacing = 15
const bend = 10

pub data Pipe { from: Slot, key to: Slot }

fn toward(side: Side) -> Int {
  if side == :left { -1 } else { 1 }
}

pub fn center(plan: Plan, place: Place) -> Int {
  if place.role is :born(birth) and birth != heir_birth(plan, place.generation) {
    return middle + spare_offset * toward(birth.share())
  }

  marriage = Marriage.of(place.generation) else return middle
  side = plan.spouse_side(marriage)
  middle + couple_offset * toward(if place.role == :spouse { side } else { side.other() })
}

// Everyone looks inward, so that the Nose has a gap to burst into.
pub fn facing(plan: Plan, place: Place) -> Side {
  if center(plan, place) > middle { :left } else { :right }
}

pub fn plate_x(plan: Plan, slot: Slot) -> Int {
  center(plan, slot.place) + plate_offset * toward(slot.side)
}

// The four pipes from a couple's plates to their children's.
pub fn pipes(plan: Plan, marriage: Marriage) -> List<Pipe> {
  var found = List<Pipe>()
  for birth in Birth.all {
    for side in Side.all {
      to = Slot { place: Place { generation: marriage + 1, role: :born(birth) }, side }
      found.push(Pipe { from: source(plan, to) else panic("a child's plate has a source"), to })
    }
  }

  found
}

// Each pipe crosses the sheet in a lane of its own. Those that go to the passed-over
// child turn first, so that no pipe ever runs along another.
fn Pipe.lane_y(self, plan: Plan) -> Int {
  from_left = 2 * Int(@from.side) + Int(@to.side)
  is_spare_left = heir_birth(plan, @to.place.generation) == :younger
  bend + lane_spacing * (if is_spare_left { from_left } else { 3 - from_left })
}

// Even a straight pipe has two bends, of no width, so that the browser can morph any into another.
pub fn Pipe.path(self, plan: Plan) -> Text {
  (start, end, y) = (plate_x(plan, @from), plate_x(plan, @to), @lane_y(plan))
  turn = (end - start).clamp(-bend, bend)
  "M{start} 0 V{y - bend} Q{start} {y} {start + turn} {y} "
    + "H{end - turn} Q{end} {y} {end} {y + bend} V{pipes_height}"
}
