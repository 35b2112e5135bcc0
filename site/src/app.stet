import widgets/dialog
import widgets/shortcuts
import widgets/tabs
import widgets/tooltips
import ./desk/chronicler { Chronicler }
import ./desk/lever { Lever }
import ./desk/suitors { Carried, Suitors }
import ./desk/timeline { Timeline }
import ./desk/tools { Tools }
import ./front/colophon { Colophon }
import ./front/masthead { CousinRules, Masthead }
import ./state/carrying
import ./state/game
import ./state/planning
import ./state/press
import ./state/scrolling
import ./state/speaker { Speaker, WebAudio }
import ./state/topic
import ./tree/tree { Tree }

with Speaker = WebAudio {}

// Whichever control asks for it, a sheet is torn up only once the player has agreed.
claim before game.start_over() { dialog.confirm returned true }

type Shortcut = undo | put_away

const commands = [
  shortcuts.Command { id: Shortcut.undo, label: "Undo", keys: "mod+z" },
  shortcuts.Command { id: Shortcut.put_away, label: "Put a trail away", keys: "escape" },
]

var listener = shortcuts.Listener()

fn press_key(event: KeyEvent) {
  match (@listener.press(event, commands) else return) {
    :undo => planning.undo()
    :put_away => topic.clear()
  }
}

view Page() {
  // A drag cancels a finger's moves by itself, but Chromium only lets it if something was already
  // listening for them when the finger came down. That's why `on.touchmove` is needed.
  <div
    class="page light"
    on.mount={carrying.listen()}
    on.keydown={press_key(event)}
    on.touchmove={if carrying.held is not none { event.prevent_default() }}
  >
    <main style.min-height="{scrolling.least_height}px">
      <Masthead/>
      <tabs.Panel id="chronicles" class="chronicle">
        <Timeline/>
        if game.court.has_cousins { <CousinRules/> }
        <Tree/>
        if press.is_finished { <Colophon/> }
      </tabs.Panel>
    </main>
    <aside id="desk" class="desk" aria-label="The printer's desk">
      <Suitors/>
      <Tools/>
      <Chronicler/>
      <Lever/>
    </aside>
    <Carried/>
    <dialog.ConfirmDialog/>
    <tooltips.Tooltips/>
  </div>
}
