import widgets/tooltips
import ./desk/chronicler { Chronicler }
import ./desk/lever { Lever }
import ./desk/suitors { Suitors }
import ./desk/timeline { Timeline }
import ./state/topic
import ./tree/tree { Tree }

view Page() {
  <div class="page light" on.keydown.escape={topic.clear()}>
    <main>
      <h1>"The Nose Shall Continue"</h1>
      <Timeline/>
      <Tree/>
    </main>
    <aside class="desk" aria-label="The printer's desk">
      <Suitors/>
      <Chronicler/>
      <Lever/>
    </aside>
    <tooltips.Tooltips/>
  </div>
}
