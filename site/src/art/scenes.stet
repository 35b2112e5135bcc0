// Small pictures of the crises, each 200 wide and 90 high.
import ../rules/history { Scene }
import ../rules/people { founder }
import ./costumes { Costume }
import ./portrait { Figure, Nose }
import ./shapes { Shapes, disc, shape }

const fire = [
  shape(
    :orange,
    "M44 50 Q30 30 48 14 Q48 26 58 28 Q56 12 74 3 Q72 18 86 22 Q90 12 100 8 Q98 24 110 28 Q118 24 118 14 Q134 32 120 50Z",
  ),
  shape(
    :gold,
    "M58 50 Q54 38 64 32 Q66 38 72 38 Q70 28 78 22 Q82 34 92 34 Q96 32 98 28 Q110 40 104 50Z",
  ),
  shape(:white, "M26 86 V38 h7 v6 h7 v-6 h7 V50 H117 V38 h7 v6 h7 v-6 h7 V86Z"),
  shape(
    :gold,
    "M33 66 v-9 q4 -7 8 0 v9Z M54 70 v-9 q4 -7 8 0 v9Z M102 70 v-9 q4 -7 8 0 v9Z M123 66 v-9 q4 -7 8 0 v9Z",
  ),
  shape(:dark, "M73 86 V70 q9 -14 18 0 V86Z"),
  shape(:gold, "M154 86 Q152 68 170 68 Q188 68 186 86Z"),
  shape(
    :line,
    "M8 86 H194 M162 78 l4 -5 M169 78 l4 -5 M176 79 l3 -4 M165 62 q-7 -8 0 -15 t0 -15 M176 62 q-7 -9 0 -17 t0 -17 t0 -15",
  ),
]

const posters = [
  shape(:orange, "M4 8 H196 V86 H4Z"),
  shape(:line, "M4 27 H196 M4 47 H196 M4 67 H196 M16 8 V27 M16 47 V67 M184 27 V47 M184 67 V86"),
  shape(:white, "M28 3 L107 4 L106 82 L27 81Z"),
  shape(:white, "M110 6 L171 4 L173 74 L164 83 L111 84Z"),
  shape(:line, "M173 74 H164 V83 M120 14 H161 M120 20 H150 M120 77 H154"),
]

const crowning = [
  shape(
    :cloth,
    "M4 3 H52 Q46 40 16 56 Q26 70 24 87 H4Z M196 3 H148 Q154 40 184 56 Q174 70 176 87 H196Z",
  ),
  shape(:line, "M20 3 Q20 36 9 54 M36 3 Q32 36 13 55 M180 3 Q180 36 191 54 M164 3 Q168 36 187 55"),
  shape(:gold, "M66 32 L59 9 L77 19 L92 5 L107 19 L125 9 L118 32 Q92 27 66 32Z"),
  shape(:line, "M60 38 l-4 8 M124 37 l4 7 M54 26 l-7 3 M130 26 l7 3"),
  disc(:white, 59, 8, 3),
  disc(:white, 92, 5, 3),
  disc(:white, 125, 8, 3),
  disc(:orange, 92, 21, 3.5),
]

table caption(scene: Scene) -> Str {
  :fire     => "The palace in flames, and a smoking bun"
  :posters  => "A wanted poster, whose Nose runs on to a second sheet"
  :crowning => "An enormous crown, coming down on the Nose"
}

pub view Vignette(scene: Scene) {
  <svg class="vignette" viewBox="0 0 200 90" role="img" aria-label={caption(scene)}>
    match scene {
      :fire => <Shapes shapes={fire}/>
      :posters => {
        <Shapes shapes={posters}/>
        <text x="67" y="19">"WANTED"</text>
        <g transform="translate(42 0) scale(0.59)"><Profile/></g>
      }
      :crowning => {
        <Shapes shapes={crowning}/>
        <g transform="translate(61 19) scale(0.51)"><Profile/></g>
      }
    }
  </svg>
}

view Profile() {
  <Figure face={founder.face} costume={Costume { clothes: [] }} is_snub={false}/>
  <Nose/>
}
