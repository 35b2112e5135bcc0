import ../art/plate { Plate }
import ../rules/plates { Ink }
import ../rules/tracing { Slot }
import ../rules/words
import ../state/game
import ../state/press
import ../state/topic

// A plate on the sheet, which is pressed to trace it.
pub view Holder(slot: Slot, ink: Ink?) {
  <button
    class="holder"
    class.traced={topic.traced.has(slot)}
    disabled={slot.place.role == :spouse and ink is none}
    aria-label="Trace {words.name(game.arranged, slot.place)}'s {slot.side.name} plate"
    aria-pressed={topic.traced.first() == slot}
    on.click={
      press.halt()
      topic.toggle_trace(slot)
    }
  >
    <Plate ink={ink}/>
  </button>
}
