import ./art/costumes
import ./art/portrait { Portrait }
import ./chronicles/coronation
import ./rules/people { Suitor, founder }

view Page() {
  <main class="light">
    <h1>"The Nose Shall Continue"</h1>
    <div style.display="grid" style.grid-template-columns="repeat(5, 170px)" style.gap="20px 80px">
      <Portrait person={founder} costume={costumes.crowned(:tudor)} facing={:right} seed={0}/>
      for i, suitor in Suitor.all key i {
        <Portrait
          person={coronation.tale.puzzle.court.person(suitor)}
          costume={costumes.married(costumes.Era.all[i % 6], suitor.side)}
          facing={suitor.side.other()}
          seed={i}
        />
      }
    </div>
  </main>
}
