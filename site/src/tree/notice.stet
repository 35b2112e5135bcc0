// The margin of a generation: its date, and what history wants of it.
import ../art/costumes
import ../art/portrait { NoseSign }
import ../art/scenes { Vignette }
import ../rules/plan { Generation, Marriage }
import ../rules/words
import ../speech/proclamations { Proclamation }
import ../state/game
import ../state/press
import ./descent { Descent }
import ./shifts { Shifts }

pub view Notice(generation: Generation) {
  live crisis = game.chronicle.puzzle.crisis_in(generation)

  <div class="notice">
    <h2>"{words.numeral(generation)} " <small>"{costumes.year(generation)}"</small></h2>
    if Marriage.of(generation) is some(marriage) {
      <Shifts marriage={marriage}/>
      <Descent marriage={marriage}/>
    }
    if @crisis is some(crisis) {
      <div class="crisis">
        <p class="need">
          <NoseSign need={crisis.need}/>{words.demand(crisis.need)}
        </p>
        <h3>{crisis.title}</h3>
        if crisis.picture is some(scene) { <Vignette scene={scene}/> }
        <p class="story">{crisis.story}</p>
      </div>
    }
    if generation == 1 { <p class="news">{game.chronicle.preface}</p> }
    if press.news_of(generation) is some(news) {
      <News news={news} is_fresh={press.is_inking(generation)}/>
    }
  </div>
}

view News(news: Proclamation, is_fresh: Bool) {
  <p
    class="news"
    class.fresh={is_fresh}
    class.alarming={news.turn == :loses_blue and not game.court.has_cousins}
  >
    match news.verdict {
      none => {}
      some(:triumph) => <strong class="stamp">"Triumph! "</strong>
      some(_) => <strong class="stamp failed">"Disaster! "</strong>
    }
    {news.text}
  </p>
}
