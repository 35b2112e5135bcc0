// Dragging a suitor, from the desk or from a marriage, to anywhere in a generation's row, and
// telling such a drag from a press that's only slow or unsteady.
import browser
import extra/sortable/dragging
import ../rules/people { Suitor }
import ../rules/plan { Marriage, marriages }
import ./game
import ./planning

// A finger that's within this many pixels of where it landed hasn't moved.
const tremble = 10.0

// A pointer that came down on a suitor's card, or else on the spouse in `seat`.
data Grip {
  suitor: Suitor,
  seat: Marriage?,
  down: PointerEvent,
  has_left_card: Bool = false,
  is_scrolling: Bool = false,
}

var gripped: Grip? = none

// A release that's been dealt with here may still be followed by a click, which mustn't count too.
var is_click_spent = false

pub var held: Suitor? = none
pub var target: Marriage? = none

live drag = dragging.drag<Suitor>(
  on.lift: lift(value),
  on.follow: aim(),
  on.drop: put_down(),
  on.cancel: let_go(),
)

pub live pointer = @drag.pointer

pub fn begin(suitor: Suitor, event: PointerEvent, seat: Marriage? = none) {
  if @drag.begin(suitor, event.handle) { @gripped = Grip { suitor, seat, down: event } }
}

// Letting go then changes nothing, wherever that is.
pub fn call_off() {
  if @gripped is none { return }
  @drag.stop()
  let_go()
}

// These are heard for the whole window, since any control may have the focus or be under the
// pointer.
pub fn listen() {
  window.on_keydown(event => if event.key == "Escape" { call_off() }, capture: true)
  window.on_pointerdown(_ => start_afresh(), capture: true)
  window.on_click(event => hear_click(event), capture: true)
  window.on_pointercancel(_ => if edit @gripped is some(grip) { grip.is_scrolling = true })
  window.on_touchmove(event => follow_scroll(event))
  window.on_touchend(event => end_scroll(event))
}

fn start_afresh() {
  @is_click_spent = false
  if not @drag.is_pressed { @gripped = none }
}

fn hear_click(event: browser.PointerEvent) {
  is_by_keyboard = event.detail == 0
  if is_by_keyboard { return }
  if @is_click_spent { event.stop_propagation() }
  start_afresh()
}

// Only what's showing counts, and not a row that's covered or outside the window.
fn is_over(selector: Str) -> Bool {
  element = document.element_from_point(@pointer.x, @pointer.y) else return false
  element.closest(selector) is not none
}

// A finger that rests is where it began, even if the sheet has scrolled under it.
fn is_where_it_began(grip: Grip) -> Bool {
  moved = max((@pointer.x - grip.down.client_x).abs(), (@pointer.y - grip.down.client_y).abs())
  (grip.down.touch and moved <= tremble)
    or is_over(grip.seat.map(it => "#seat-{it}") else "#card-{grip.suitor.name}")
}

fn note_leaving() {
  if @gripped is some(grip) and grip.seat is none and not is_where_it_began(grip) {
    @gripped = Grip { ..grip, has_left_card: true }
  }
}

fn lift(suitor: Suitor) {
  @held = suitor
  note_leaving()
}

fn aim() {
  note_leaving()
  @target = none
  for marriage in 1..=marriages {
    if is_over("#generation-{marriage}") { @target = marriage }
  }
}

fn put_down() {
  // The sheet may have scrolled since the pointer last moved.
  aim()
  (grip, aimed_at) = (copy @gripped else return, @target)
  let_go()
  if not grip.has_left_card and is_where_it_began(grip) {
    // A mouse is sure to click, and knows a double click. A finger that has rested may not click.
    if grip.down.touch or grip.down.pen { press(grip) } else { @is_click_spent = false }
  } else if aimed_at is some(marriage) {
    planning.marry(marriage, grip.suitor)
  } else if grip.seat is not none
      and is_over("#desk")
      and game.arranged.marriage_of(grip.suitor) is some(former) {
    planning.dismiss(former)
  }
}

fn press(grip: Grip) {
  if grip.seat is some(marriage) { planning.pick(marriage) } else { planning.choose(grip.suitor) }
}

// The browser takes a finger that slips at once for a scroll, and then only touch events follow it.
// The card is judged by where it was, since the desk may be what scrolls.
fn follow_scroll(event: TouchEvent) {
  edit grip = @gripped else return
  if not grip.is_scrolling { return }
  PointerEvent { x, y, client_x, client_y, width, height, .. } = grip.down
  for finger in event.touches + event.changed_touches {
    (across, down) = (x + finger.client_x - client_x, y + finger.client_y - client_y)
    if not (0 <= across <= width and 0 <= down <= height) { grip.has_left_card = true }
  }
}

fn end_scroll(event: TouchEvent) {
  follow_scroll(event)
  grip = copy @gripped else return
  if not grip.is_scrolling { return }
  let_go()
  if grip.seat is none and not grip.has_left_card { press(grip) }
}

fn let_go() {
  @gripped = none
  @held = none
  @target = none
  @is_click_spent = true
}
