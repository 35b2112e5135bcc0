// Compares closing up and making room with a plain model of README.md's rules, in which a marriage
// is a line in a list, and a cousin knows the forebear's parents by their line's label.
import ./people { Court, Dowry, Suitor }
import ./plan { Marriage, Plan }
import ./plates { Birth }
import ./sample_plans { drawn_from }

data Line { label: Int, spouse: Suitor? = none, successor: Birth = :elder, parents: Int? = none }

const new_line = Line { label: 0 }

fn lines_of(plan: Plan) -> List<Line> {
  List.filled_by(11, i => Line {
    label: i + 1,
    spouse: plan.spouse(i + 1),
    successor: plan.successor(i + 1),
    parents: plan.forebear(i + 1).map(generation => generation - 1),
  })
}

fn expect_lines(plan: Plan, lines: [Line]) {
  for i, line in lines {
    expect (plan.spouse(i + 1), plan.successor(i + 1)) == (line.spouse, line.successor)
    if line.parents is some(label) {
      nearest = i - 1
      born_in = lines.find_where(it => it.label == label).map(above => above + 2) else nearest
      expect plan.forebear(i + 1) == min(born_in, nearest)
    } else {
      expect plan.forebear(i + 1) is none
    }
  }
}

fn with_gaps(ranks: [u8; 12], successors: [Birth; 11], gaps: [Marriage]) -> Plan {
  court = Court { dowries: [Dowry.neither; 12], has_cousins: true }
  var plan = drawn_from(court, ranks, successors)
  for gap in gaps { plan.dismiss(gap) }
  plan
}

test "making room puts a line in, and the last drops off" (
  ranks: [u8; 12],
  successors: [Birth; 11],
  gaps: [Marriage; 3],
) {
  for marriage in 1..=11 {
    var plan = with_gaps(ranks, successors, gaps)
    var lines = lines_of(plan)
    lines.insert(marriage - 1, new_line)
    plan.make_room(marriage)
    expect_lines(plan, lines[..11])
  }
}

test "closing up takes a line out, unless that would marry a cousin in the first three" (
  ranks: [u8; 12],
  successors: [Birth; 11],
  gaps: [Marriage; 3],
) {
  before = with_gaps(ranks, successors, gaps)
  for marriage in 1..=11 {
    var plan = copy before, lines = lines_of(before)
    _ = lines.remove(marriage - 1)
    lines.push(new_line)
    with_new_forebears = plan.close_up(marriage)
    too_early = lines[..3].first_where(it => it.parents is not none)?.spouse
    expect before.lifted_too_high(marriage) == too_early
    if too_early is none { expect_lines(plan, lines) } else { expect plan == before }
    for i, line in lines {
      is_new =
        too_early is none and line.parents != plan.forebear(i + 1).map(it => lines[it - 2].label)
      expect with_new_forebears.has(i + 1) == is_new
    }
  }
}
