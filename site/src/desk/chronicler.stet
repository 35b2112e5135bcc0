// The chronicler, who proclaims while the press runs, and otherwise says what to do next.
import ../art/costumes
import ../art/portrait { Figure }
import ../art/shapes { Shapes, disc, shape }
import ../rules/faces { Airs, Face, Looks }
import ../state/press
import ../state/speaking

const face = Face {
  looks: Looks { hair_color: :white, eye: :spectacled, chin: :receding },
  airs: Airs { hair: :spikes, skin: :tan, mouth: :grin },
}

const scroll = [
  shape(:white, "M80 124 H112 L106 156 H74Z"),
  shape(:line, "M84 134 h20 M83 140 h20 M82 146 h13"),
  disc(:gold, 112, 125, 4),
]

pub view Chronicler() {
  <div class="chronicler" class.proclaiming={press.is_running}>
    <svg viewBox="10 14 110 139" role="img" aria-label="The chronicler">
      <Figure face={face} costume={costumes.married(:tudor, :left)} is_snub={true}/>
      <Shapes shapes={scroll}/>
    </svg>
    <p class="speech" role="status">{speaking.speech()}</p>
  </div>
}
