import ../rules/plan { generations }
import ../rules/words { numeral }
import ../state/game
import ../state/press

pub view Lever() {
  live reach = game.arranged.reach()
  live label = if press.is_running { "Skip ahead" } else { "Pull the lever" }

  <button
    class="lever"
    class.running={press.is_running}
    class.ready={@reach == generations and game.attempt.printed < @reach}
    aria-label={@label}
    disabled={@reach == 1}
    on.click={if event.click_count <= 1 { work() }}
  >
    <Machine/>
    <span>
      <strong>{@label}</strong>
      <small>{promise()}</small>
    </span>
  </button>
}

fn work() {
  if press.is_running { press.skip_to_end() } else { press.pull() }
}

fn promise() -> Text {
  reach = game.arranged.reach()
  if press.is_running { return "Printing generation {numeral(press.piped)}…" }
  if reach == 1 { return "First, marry off the Founder" }
  if reach == game.attempt.printed { return "Prints it all again, for free" }
  "Prints down to generation {numeral(reach)}"
}

view Machine() {
  <svg viewBox="0 0 120 90" aria-hidden="true">
    <g class="arm">
      <rect x="56" y="14" width="8" height="56" class="shaft"/>
      <circle cx="60" cy="13" r="11" class="knob"/>
    </g>
    <g class="wheel">
      <circle cx="60" cy="68" r="27" class="teeth"/>
      <circle cx="60" cy="68" r="24" class="brass"/>
      <path d="M60 44 V92 M36 68 H84 M43 51 L77 85 M77 51 L43 85"/>
      <circle cx="60" cy="68" r="7" class="shaft"/>
    </g>
    <path d="M18 89 L24 76 H96 L102 89Z" class="bed"/>
  </svg>
}
