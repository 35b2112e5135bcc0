import ../rules/plan { Generation, Marriage, generations }
import ../state/game
import ./notice { Notice }
import ./pipework { Pipework }
import ./roadwork { Roadwork }
import ./sitters { Sitters }

pub view Tree() {
  for generation in 1..=generations { <Row generation={generation}/> }
}

view Row(generation: Generation) {
  <section
    class="generation"
    class.with-roads={game.court.has_cousins}
    id="generation-{generation}"
    aria-label="Generation {generation}"
  >
    <Notice generation={generation}/>
    <Sitters generation={generation}/>
    if Marriage.of(generation) is some(marriage) { <Pipework marriage={marriage}/> }
    if game.court.has_cousins { <Roadwork generation={generation}/> }
  </section>
}
