// The law of inheritance: who gets which printing plate, and when the Nose appears.

pub type Ink = blue | pink | blank
pub type Side = left | right
pub type Birth = elder | younger

pub fn Side.other(self) -> Side {
  if self == :left { :right } else { :left }
}

pub fn Birth.other(self) -> Birth {
  if self == :elder { :younger } else { :elder }
}

// Which of each parent's two plates this child is handed.
pub fn Birth.share(self) -> Side {
  if self == :elder { :left } else { :right }
}

// The two plates that one person holds.
pub data Plates { left: Ink, right: Ink }

pub fn Plates.at(self, side: Side) -> Ink {
  if side == :left { @left } else { @right }
}

pub fn Plates.count(self, ink: Ink) -> Int {
  (if @left == ink { 1 } else { 0 }) + (if @right == ink { 1 } else { 0 })
}

pub fn Plates.has(self, ink: Ink) -> Bool { @left == ink or @right == ink }

pub fn Plates.print_the_nose(self) -> Bool {
  claim result == ((@left, @right) is (:blue, :pink) | (:pink, :blue))

  @has(:blue) and @has(:pink)
}

// A child holds the father's plate on the left, and the mother's on the right.
pub fn inherit(father: Plates, mother: Plates, birth: Birth) -> Plates {
  claim if birth == :elder { result == Plates { left: father.left, right: mother.left } }
  claim if birth == :younger { result == Plates { left: father.right, right: mother.right } }

  Plates { left: father.at(birth.share()), right: mother.at(birth.share()) }
}

// No plate is lost, copied or recolored between a couple and their two children.
pub proof fn children_hold_their_parents_plates(father: Plates, mother: Plates, ink: Ink) {
  claim inherit(father, mother, :elder).count(ink) + inherit(father, mother, :younger).count(ink)
    == father.count(ink) + mother.count(ink)
}
