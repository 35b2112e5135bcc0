fn outsiders() -> List<Face> { [founder.face] + Suitor.all.map(suitor => face_of(suitor)) }

test "no two outsiders share more than one feature in either half of the face" {
  for i, a in outsiders() {
    for b in outsiders()[..i] {
      expect faces.likeness(a, Face { looks: b.looks, airs: a.airs }) <= 4
      expect faces.likeness(a, Face { looks: a.looks, airs: b.airs }) <= 4
    }
  }
}

test "the founder's two children by Lady Nettle take after each parent in opposite ways" {
  nettle = Court { dowries: [Dowry.left; 12] }.person(:nettle)
  elder = child(founder, nettle, :elder)
  younger = child(founder, nettle, :younger)
  expect elder.face == face(:ginger, :sleepy, :jutting, :bob, :pale, :pout)
  expect younger.face == face(:black, :sleepy, :receding, :curls, :pale, :grin)
  expect elder.has_nose() and not younger.has_nose()
}
