import ../rules/plan { Generation, Marriage, generations }
import ./notice { Notice }
import ./pipework { Pipework }
import ./sitters { Sitters }

pub view Tree() {
  for generation in 1..=generations { <Row generation={generation}/> }
}

view Row(generation: Generation) {
  <section class="generation" id="generation-{generation}" aria-label="Generation {generation}">
    <Notice generation={generation}/>
    <Sitters generation={generation}/>
    if Marriage.of(generation) is some(marriage) { <Pipework marriage={marriage}/> }
  </section>
}
