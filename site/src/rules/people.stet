// The founder, the suitors, and the children that a couple has.
import ./faces { Airs, Face, Looks, are_unalike }
import ./plates { Birth, Ink, Plates, Side }

pub data Person { plates: Plates, face: Face }

pub fn Person.has_nose(self) -> Bool {
  claim result == ((@plates.left, @plates.right) is (:blue, :pink) | (:pink, :blue))

  @plates.print_the_nose()
}

pub fn child(father: Person, mother: Person, birth: Birth) -> Person {
  Person {
    plates: plates.inherit(father.plates, mother.plates, birth),
    face: faces.inherit(father.face, mother.face, birth),
  }
}

pub const founder = Person {
  plates: Plates { left: :blue, right: :pink },
  face: face(:ginger, :sleepy, :jutting, :curls, :pale, :grin),
}

// Lords stand on the left of a marriage, and ladies on the right.
pub table Suitor | surname: Str | side: Side {
  bunting        | "Bunting"    | :left
  crumb          | "Crumb"      | :left
  dimsey         | "Dimsey"     | :left
  fopp           | "Fopp"       | :left
  gannet         | "Gannet"     | :left
  huff           | "Huff"       | :left
  lark           | "Lark"       | :right
  mallow         | "Mallow"     | :right
  nettle         | "Nettle"     | :right
  pippin         | "Pippin"     | :right
  quince         | "Quince"     | :right
  rue            | "Rue"        | :right
  lord_cousin    | "Cousin"     | :left
  lady_cousin    | "Cousin"     | :right
}

pub fn Suitor.is_cousin(self) -> Bool { self is :lord_cousin | :lady_cousin }

pub fn Suitor.title(self) -> Text {
  if @side == :left { "Lord {@surname}" } else { "Lady {@surname}" }
}

// No two of these, nor the founder, share more than one feature in either half of the face. So a
// child always has something from each parent that the other parent couldn't have given. A cousin
// wears only half of this face, and has the other half from the forebear.
pub table face_of(suitor: Suitor) -> Face {
  :bunting     => face(:gold, :round, :double, :bob, :freckled, :grin)
  :crumb       => face(:black, :spectacled, :double, :spikes, :pale, :toothy)
  :dimsey      => face(:ginger, :round, :receding, :spikes, :freckled, :glum)
  :fopp        => face(:white, :sleepy, :double, :curls, :tan, :toothy)
  :gannet      => face(:black, :round, :jutting, :waves, :brown, :grin)
  :huff        => face(:white, :round, :square, :curls, :brown, :glum)
  :lark        => face(:gold, :merry, :jutting, :waves, :freckled, :toothy)
  :mallow      => face(:ginger, :merry, :double, :curls, :freckled, :pout)
  :nettle      => face(:black, :sleepy, :receding, :bob, :pale, :pout)
  :pippin      => face(:black, :merry, :square, :bob, :brown, :toothy)
  :quince      => face(:white, :spectacled, :jutting, :waves, :tan, :pout)
  :rue         => face(:gold, :sleepy, :square, :bob, :tan, :glum)
  :lord_cousin => face(:white, :merry, :receding, :waves, :pale, :glum)
  :lady_cousin => face(:gold, :spectacled, :receding, :spikes, :brown, :pout)
}

claim every a: Suitor {
  are_unalike(founder.face, face_of(a))
    and every b: Suitor { a == b or are_unalike(face_of(a), face_of(b)) }
}

fn face(
  hair_color: faces.HairColor,
  eye: faces.Eye,
  chin: faces.Chin,
  hair: faces.Hair,
  skin: faces.Skin,
  mouth: faces.Mouth,
) -> Face {
  Face { looks: Looks { hair_color, eye, chin }, airs: Airs { hair, skin, mouth } }
}

// The plates that a suitor brings, named for where the pink is.
pub table Dowry | left_ink: Ink | right_ink: Ink {
  both          | :pink         | :pink
  left          | :pink         | :blank
  right         | :blank        | :pink
  neither       | :blank        | :blank
}

// What each suitor brings in one chronicle, in the order of the table of suitors. Cousins take the
// places of Lord Huff and Lady Rue, whose dowries are then unused.
pub data Court { dowries: [Dowry; 12], has_cousins: Bool = false }

pub fn Court.offers(self, suitor: Suitor) -> Bool {
  if @has_cousins { suitor is not (:huff | :rue) } else { not suitor.is_cousin() }
}

pub fn Court.suitors(self) -> List<Suitor> { Suitor.all.filter(suitor => @offers(suitor)) }

pub fn Court.person(self, suitor: Suitor) -> Person {
  require not suitor.is_cousin()

  // The founder has the only blue.
  claim not result.plates.has(:blue)

  dowry = @dowries[Int(suitor)]
  Person { plates: Plates { left: dowry.left_ink, right: dowry.right_ink }, face: face_of(suitor) }
}

// The two cousins divide a forebear between them. Each has one plate, and one half of the face.
pub fn descendant(forebear: Person, cousin: Suitor) -> Person {
  claim result.plates.at(cousin.side) == forebear.plates.at(cousin.side)
  claim result.plates.at(cousin.side.other()) == :blank
  claim faces.likeness(result.face, forebear.face) >= 3

  match cousin.side {
    :left => Person {
      plates: Plates { ..forebear.plates, right: :blank },
      face: Face { ..forebear.face, airs: face_of(cousin).airs },
    }
    :right => Person {
      plates: Plates { ..forebear.plates, left: :blank },
      face: Face { ..forebear.face, looks: face_of(cousin).looks },
    }
  }
}
