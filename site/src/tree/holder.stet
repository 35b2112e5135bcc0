import ../art/plate { Plate }
import ../rules/plates { Ink }
import ../rules/tracing { Slot }
import ../rules/words
import ../state/game
import ../state/press
import ../state/topic

// A plate on the sheet, which is pressed to trace it.
pub view Holder(slot: Slot, ink: Ink?) {
  live is_empty = slot.place.role == :spouse and game.arranged.spouse(slot.place.generation) is none
  live label = if @is_empty {
    "Empty place in generation {slot.place.generation}, {slot.side.name} plate"
  } else {
    "Trace {words.name(game.arranged, slot.place)}'s {slot.side.name} plate"
  }

  <button
    class="holder"
    class.traced={topic.traced.has(slot)}
    disabled={@is_empty}
    aria-label={@label}
    aria-pressed={topic.traced.first() == slot}
    on.click={
      press.halt()
      topic.toggle_trace(slot)
    }
  >
    <Plate ink={ink}/>
  </button>
}
