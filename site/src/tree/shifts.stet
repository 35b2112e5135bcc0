// The controls that slide a run of marriages up or down the sheet.
import icons { Icon }
import ../rules/plan { Marriage }
import ../rules/words { numeral }
import ../state/planning

// The second click of a double click would strike out another marriage.
pub view Shifts(marriage: Marriage) {
  <div class="shifts">
    <button
      class="shift"
      aria-label="Close up generation {marriage}"
      on.click={if event.click_count <= 1 { planning.close_up(marriage) }}
    >
      <Icon name={icons.arrow_up_to_line}/>
      <span>"Close up " <small>"marriage {numeral(marriage)}"</small></span>
    </button>
    <button
      class="shift"
      aria-label="Make room in generation {marriage}"
      on.click={if event.click_count <= 1 { planning.make_room(marriage) }}
    >
      <Icon name={icons.arrow_down_from_line}/>
      <span>"Make room " <small>"in {numeral(marriage)}"</small></span>
    </button>
  </div>
}
