fn held(generation: Int, role: dynasty.Role, side: Side) -> Slot {
  Slot { place: Place { generation, role }, side }
}

fn lord_then_lady() -> Plan {
  var plan = Plan()
  plan.marry(1, :fopp)
  plan.marry(2, :rue)
  plan
}

test "the blue is traced through each heir to the founder" {
  expect trail(lord_then_lady(), held(3, :born(:younger), :left)) == [
    held(3, :born(:younger), :left), held(2, :born(:elder), :right), held(1, :born(:elder), :left),
  ]
}

test "a grandfather's plate is traced to him, and no further" {
  expect trail(lord_then_lady(), held(3, :born(:elder), :left))
    == [held(3, :born(:elder), :left), held(2, :born(:elder), :left), held(1, :spouse, :left)]
}
