import icons { Icon }
import widgets/dialog
import ../rules/sheet { Sheet }
import ../state/game
import ../state/planning
import ../state/sound

pub view Tools() {
  <div class="tools">
    <button class="tool" disabled={not game.can_undo} on.click={planning.undo()}>
      <Icon name={icons.undo_2}/><span>"Undo"</span>
    </button>
    <button class="tool" on.click={if event.click_count <= 1 { planning.take_hint() }}>
      <Icon name={icons.feather}/><span>"Hint"</span>
    </button>
    <button class="tool" disabled={game.attempt == Sheet()} on.click={await start_over()}>
      <Icon name={icons.eraser}/><span>"Start over"</span>
    </button>
    <button class="tool" aria-label="Sound" aria-pressed={sound.is_on} on.click={sound.toggle()}>
      <Icon name={if sound.is_on { icons.volume_2 } else { icons.volume_x }}/>
    </button>
  </div>
}

fn start_over() {
  detail =
    "Every marriage in this chronicle is called off, and its pulls and hints go back to none."
  if await dialog.confirm(
    "Tear up this sheet?",
    detail: detail,
    accept: "Tear it up",
    is_destructive: true,
  ) {
    planning.start_over()
  }
}
