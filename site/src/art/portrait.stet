// A sitter in a gilt frame, in front of the inks of their two plates.
import ../rules/faces { Face }
import ../rules/history { Need }
import ../rules/people { Person, founder }
import ../rules/plates { Side }
import ./costumes { Costume }
import ./features
import ./shapes { Shape, Shapes, disc, shape }

const whole_frame = [shape(:gold, "M0 0 H130 V160 H0Z M8 8 V152 H122 V8Z")]

const burst_frame = [
  shape(
    :gold,
    "M0 0 H130 V30 L141 45 L135 44 L135 52 L122 33 V8 H8 V152 H122 V130 L134 114 "
      + "L135 121 L142 119 L130 134 V160 H0Z",
  ),
]

const splinters = [
  shape(:gold, "M150 44 l13 -11 l3 7Z M168 58 l14 -3 l-3 8Z M151 128 l13 5 l-8 5Z"),
  shape(:line, "M143 31 l4 -9 M172 46 l8 -6 M183 74 l8 -2 M170 134 l7 6 M143 139 l3 8"),
]

// There's one drawing of the Nose, and nothing about its owner can alter it.
const nose_outline = "M86 62 Q94 63 104 58 Q120 50 134 60 C152 73 170 92 179 109 "
  + "Q183 122 168 120 C154 117 142 108 124 107 C112 111 100 107 97 99 L88 94"

const nose_details = [
  shape(:line, nose_outline),
  shape(:line, "M97 99 C92 84 106 76 119 83"),
  shape(:dot, "M107 101 C110 90 128 93 140 106 Q122 99 107 101Z"),
]

// `seed` picks the color of the cloth, and which way the colors miss their outlines.
pub view Portrait(person: Person, costume: Costume, facing: Side, seed: Int) {
  <svg class="portrait cloth-{seed % 3} slip-{seed % 4}" viewBox="0 0 130 160" aria-hidden="true">
    <rect class="canvas" width="130" height="160"/>
    <rect class="wash ink-{person.plates.left.name}" x="6" y="6" width="61" height="148"/>
    <rect class="wash ink-{person.plates.right.name}" x="63" y="6" width="61" height="148"/>
    <g class.mirrored={facing == :left}>
      <Figure face={person.face} costume={costume} is_snub={not person.has_nose()}/>
      if person.has_nose() {
        <Shapes shapes={burst_frame}/>
        <Shapes class="splinters" shapes={splinters}/>
        <Nose/>
      } else {
        <Shapes shapes={whole_frame}/>
      }
    </g>
  </svg>
}

// It stands in for the portrait of anyone who's still in pencil.
pub view Sketch() {
  <svg class="sketch" viewBox="0 0 130 160" aria-hidden="true">
    <path class="guides" d="M33 2 V158 M97 2 V158"/>
    <ellipse cx="65" cy="72" rx="24" ry="34"/>
    <path d="M22 156 Q24 124 54 118 V103 M108 156 Q106 124 76 118 V103"/>
  </svg>
}

pub view Figure(face: Face, costume: Costume, is_snub: Bool) {
  <g class="figure skin-{face.airs.skin.name} hair-{face.looks.hair_color.name}">
    <Shapes class="chin" shapes={features.head(face.looks.chin)}/>
    <Shapes shapes={costume.clothes}/>
    <Shapes shapes={features.cheek(face.airs.skin)}/>
    if is_snub { <Shapes class="snub" shapes={features.snub_nose}/> }
    <Shapes class="mouth" shapes={features.mouth(face.airs.mouth)}/>
    <Shapes class="hair" shapes={features.hair(face.airs.hair)}/>
    <Shapes class="eye" shapes={features.eye(face.looks.eye)}/>
    <Shapes shapes={costume.hat}/>
  </g>
}

// Its purple is in no palette. It's what the pink makes where it's printed over the blue.
pub view Nose() {
  <g class="nose">
    <path class="nose-blue" d={nose_outline}/>
    <path class="nose-pink" d={nose_outline}/>
    <path class="shine" d="M112 63 Q124 59 136 70 M142 76 l3 3"/>
    <Shapes shapes={nose_details}/>
  </g>
}

// The founder's head as a small sign, with a ban in place of the Nose where that isn't wanted. If
// only one child will do, that child's initial wears the Nose, from that child's side of the sheet.
pub view NoseSign(need: Need) {
  <svg class="sign" viewBox="16 32 170 102" aria-hidden="true">
    match need {
      :nose => {
        <Figure face={founder.face} costume={Costume { clothes: [] }} is_snub={false}/>
        <Nose/>
      }
      :no_nose => {
        <Figure face={founder.face} costume={Costume { clothes: [] }} is_snub={true}/>
        <path class="strike" d="M124 104 L164 64 A28 28 0 0 0 124 104 A28 28 0 0 0 164 64"/>
      }
      :nose_on(:elder) => {
        <Nose/>
        <g class="initial elder">
          <rect x="19" y="35" width="86" height="96"/>
          <path d="M82 55 H45 V111 H82 M45 83 H76"/>
        </g>
      }
      :nose_on(:younger) => {
        <g transform="translate(202 0) scale(-1 1)"><Nose/></g>
        <g class="initial younger">
          <circle cx="135" cy="83" r="48"/>
          <path d="M113 55 L135 85 L157 55 M135 85 V116"/>
        </g>
      }
    }
  </svg>
}
