import ./desk/suitors { Suitors }
import ./tree/tree { Tree }

view Page() {
  <div class="page light">
    <main>
      <h1>"The Nose Shall Continue"</h1>
      <Tree/>
    </main>
    <aside class="desk" aria-label="The printer's desk">
      <Suitors/>
    </aside>
  </div>
}
