// The pipes that carry a couple's four plates down to their children.
import ../rules/plan { Marriage }
import ../state/game
import ../state/press
import ../state/topic
import ./layout { Pipe, pipes_height, sheet_width }

pub view Pipework(marriage: Marriage) {
  live pipes = layout.pipes(game.arranged, marriage)

  // The straight drops stretch to whatever room the notice beside them takes.
  <div class="drops">
    <svg viewBox="0 0 {sheet_width} 10" preserveAspectRatio="none" aria-hidden="true">
      for pipe in @pipes {
        <Length pipe={pipe} path="M{layout.plate_x(game.arranged, pipe.from)} 0 V10"/>
      }
    </svg>
  </div>
  <svg class="bends" viewBox="0 0 {sheet_width} {pipes_height}" aria-hidden="true">
    for pipe in @pipes { <Length pipe={pipe} path={pipe.path(game.arranged)}/> }
  </svg>
}

view Length(pipe: Pipe, path: Str) {
  live ink = press.shown_ink(pipe.from)
  live is_printed = pipe.to.place.generation <= press.piped
  live is_traced = topic.traced.has(pipe.from) and topic.traced.has(pipe.to)

  <g
    class="pipe ink-{@ink?.name else "unknown"}"
    class.printed={@is_printed}
    class.traced={@is_traced}
  >
    if @is_traced { <path class="halo" d={path}/> }
    <path class="wall" d={path}/>
    <path class="bore" d={path}/>
    if @is_printed {
      <path
        class="stream"
        class.flowing={pipe.to.place.generation > press.inked}
        pathLength="1"
        d={path}
      />
    }
  </g>
}
