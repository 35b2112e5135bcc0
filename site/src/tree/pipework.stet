// The pipes that carry a couple's four plates down to their children.
import ../rules/plan { Marriage }
import ../rules/sheet { shown_at }
import ../state/game
import ../state/press
import ./layout { Pipe, pipes_height, sheet_width }

pub view Pipework(marriage: Marriage) {
  live pipes = layout.pipes(game.arranged, marriage)

  // The straight drops stretch to whatever room the notice beside them takes.
  <div class="drops">
    <svg viewBox="0 0 {sheet_width} 10" preserveAspectRatio="none" aria-hidden="true">
      for pipe in @pipes {
        <Length pipe={pipe} path="M{layout.plate_x(game.arranged, pipe.from)} 0 V10"/>
      }
    </svg>
  </div>
  <svg class="bends" viewBox="0 0 {sheet_width} {pipes_height}" aria-hidden="true">
    for pipe in @pipes { <Length pipe={pipe} path={pipe.path(game.arranged)}/> }
  </svg>
}

view Length(pipe: Pipe, path: Str) {
  live parent = shown_at(game.court, game.arranged, press.inked, pipe.from.place)
  live ink = @parent?.plates.at(pipe.from.side)
  live is_printed = pipe.to.place.generation <= press.piped

  <g class="pipe ink-{@ink?.name else "unknown"}" class.printed={@is_printed}>
    <path class="wall" d={path}/>
    <path class="bore" d={path}/>
    if @is_printed {
      <path
        class="stream"
        class.flowing={pipe.to.place.generation > press.inked}
        pathLength="1"
        d={path}
      />
    }
  </g>
}
