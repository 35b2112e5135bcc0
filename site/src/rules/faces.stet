// Family resemblance. The Nose is no part of a face, since only the plates decide that.
import ./plates { Birth }

pub type HairColor = black | gold | ginger | white
pub type Eye = round | sleepy | merry | spectacled
pub type Chin = jutting | double | receding | square

pub type Hair = curls | bob | spikes | waves
pub type Skin = pale | freckled | tan | brown
pub type Mouth = grin | pout | toothy | glum

// A face is handed down in two halves, each of three features.
pub data Looks { hair_color: HairColor, eye: Eye, chin: Chin }
pub data Airs { hair: Hair, skin: Skin, mouth: Mouth }
pub data Face { looks: Looks, airs: Airs }

// How many of their six features two faces have in common.
pub fn likeness(a: Face, b: Face) -> Int {
  claim 0 <= result <= 6 and (result == 6) == (a == b)

  point(a.looks.hair_color == b.looks.hair_color)
    + point(a.looks.eye == b.looks.eye)
    + point(a.looks.chin == b.looks.chin)
    + point(a.airs.hair == b.airs.hair)
    + point(a.airs.skin == b.airs.skin)
    + point(a.airs.mouth == b.airs.mouth)
}

fn point(is_shared: Bool) -> Int {
  if is_shared { 1 } else { 0 }
}

// They share at most one feature in each half of the face.
pub spec fn are_unalike(a: Face, b: Face) -> Bool {
  looks_differ(a.looks, b.looks) and airs_differ(a.airs, b.airs)
}

pub spec fn looks_differ(a: Looks, b: Looks) -> Bool {
  opaque
  point(a.hair_color == b.hair_color) + point(a.eye == b.eye) + point(a.chin == b.chin) <= 1
}

pub spec fn airs_differ(a: Airs, b: Airs) -> Bool {
  opaque
  point(a.hair == b.hair) + point(a.skin == b.skin) + point(a.mouth == b.mouth) <= 1
}

pub fn inherit(father: Face, mother: Face, birth: Birth) -> Face {
  claim likeness(result, father) >= 3 and likeness(result, mother) >= 3

  match birth {
    :elder => Face { looks: father.looks, airs: mother.airs }
    :younger => Face { looks: mother.looks, airs: father.airs }
  }
}
