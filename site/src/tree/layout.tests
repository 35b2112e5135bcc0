import ../rules/sample_plans { shuffled_plan }

test "the founder's right plate is piped to the younger child's left" {
  pipe = pipes(Plan(), 1)[2]
  expect pipe.path(Plan()) == "M310 0 V15 Q310 25 320 25 H644 Q654 25 654 35 V80"
}

test "the elder always stands to the left of the younger" (
  ranks: [u8; 12],
  successors: [Birth; 11],
  marriage: Marriage,
) {
  plan = shuffled_plan(ranks, successors)
  elder = Place { generation: marriage + 1, role: :born(:elder) }
  expect center(plan, elder) + 200 <= center(plan, Place { ..elder, role: :born(:younger) })
}

test "no pipe runs along another" (ranks: [u8; 12], successors: [Birth; 11], marriage: Marriage) {
  plan = shuffled_plan(ranks, successors)
  for a in pipes(plan, marriage) {
    for b in pipes(plan, marriage).filter(other => other != a) {
      expect a.lane_y(plan) != b.lane_y(plan)
      if (plate_x(plan, a.from) - plate_x(plan, b.to)).abs() < 20 {
        expect a.lane_y(plan) < b.lane_y(plan)
      }
    }
  }
}
