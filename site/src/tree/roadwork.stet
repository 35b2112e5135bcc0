// The stretches of road, from a forebear to a cousin, that pass through one generation's row.
import ../rules/plan { Generation }
import ../state/game
import ../state/press
import ../state/topic
import ./layout { Road, sheet_width, verge }

// A row's height depends on its words, so the drawing is taller than any row, and is cut to fit.
const height = 4000

pub view Roadwork(generation: Generation) {
  <svg
    class="roadwork"
    viewBox="{-verge} 0 {sheet_width + 2 * verge} {height}"
    preserveAspectRatio="xMidYMin slice"
    aria-hidden="true"
  >
    for road in layout.roads(game.arranged) {
      corners = road.corners(game.arranged, generation, height)
      if not corners.is_empty() { <Stretch road={road} corners={corners}/> }
    }
  </svg>
}

view Stretch(road: Road, corners: [(Int, Int)]) {
  live ink = press.shown_ink(road.from)
  live is_traced = topic.traced.has(road.from) and topic.traced.has(road.to)
  live points = corners.map(((x, y)) => "{x},{y}").join(" ")

  <g
    class="road road-{road.to.side.name} ink-{@ink?.name else "unknown"}"
    class.traced={@is_traced}
  >
    if @is_traced { <polyline class="halo" points={@points}/> }
    <polyline class="curb" points={@points}/>
    <polyline class="paving" points={@points}/>
    <polyline class="center-line" points={@points}/>
  </g>
}
