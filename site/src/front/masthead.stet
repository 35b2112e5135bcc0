// The title, the rules in three sentences, and the choice of chronicle.
import icons { Icon }
import widgets/tabs
import ../art/plate { Plate }
import ../art/portrait { NoseSign }
import ../chronicles/library { Book }
import ../state/game
import ../state/opening
import ../state/press

pub view Masthead() {
  <header>
    <h1>"The Nose Shall Continue"</h1>
    <Rules/>
    <tabs.Tabs
      id="chronicles"
      class="chronicles"
      aria-label="Chronicles"
      items={Book.all}
      selected={game.book}
      on.select={opening.open(value)}
    >
      view label(book) { <Spine book={book}/> }
    </tabs.Tabs>
  </header>
}

view Rules() {
  <ul class="rules">
    <li>
      <span class="emblem"><Plate ink={:pink}/><Plate ink={:blank}/></span>
      <span>
        "Everyone holds two plates. The "
        <b>"left goes to the elder"</b>
        " child, the right to the younger."
      </span>
    </li>
    <li>
      <span class="emblem"><NoseSign need={:nose}/></span>
      <span>
        <b>"Blue and pink print the Nose."</b>
        " The Founder has the only blue. Press any plate to trace it."
      </span>
    </li>
    <li>
      <span class="emblem"><Icon name={icons.heart}/><Icon name={icons.crown}/></span>
      <span>
        <b>"Choose each spouse and heir,"</b>
        " then pull the lever. History looks only at the heirs."
      </span>
    </li>
  </ul>
}

pub view CousinRules() {
  <ul class="rules cousin-rules" aria-label="About cousins">
    <li>
      <span class="emblem"><Icon name={icons.ship}/></span>
      <span>
        "A child who's passed over goes abroad. "
        <b>"From IV on, a cousin can marry back in."</b>
      </span>
    </li>
    <li>
      <span class="emblem"><Icon name={icons.route}/></span>
      <span>
        <b>"Choose the cousin's forebear:"</b>
        " a child passed over at least two generations above."
      </span>
    </li>
    <li>
      <span class="emblem"><Plate ink={none}/><Plate ink={:blank}/></span>
      <span>
        <b>"Lord Cousin has the forebear's left plate,"</b>
        " and Lady Cousin the right. Their other is blank."
      </span>
    </li>
  </ul>
}

view Spine(book: Book) {
  // An honor is saved as the lever is pulled, and mustn't give away the ending.
  live is_in_suspense = press.is_running and book == game.book

  {book.chronicle().title}
  if not @is_in_suspense {
    match game.best_honor(book) {
      :unearned => {}
      :fulfilled => <span class="seal" role="img" aria-label="fulfilled">"✓"</span>
      :flawless => <span class="seal flawless" role="img" aria-label="flawless">"★"</span>
    }
  }
}
