// Pressing a suitor's card or a place on the sheet, and dragging a suitor from either.
//
// A gesture makes one change at most, since it ends in just one way. Either the browser's click
// makes the press, or else the gesture is spent first, and a spent gesture's click is stopped.
import browser
import extra/sortable/dragging { Point }
import ../rules/people { Suitor }
import ../rules/plan { Marriage, marriages }
import ./game
import ./planning

// A finger that's within this many pixels of where it landed hasn't moved.
const tremble = 10.0

pub type Spot = card(Suitor) | seat(Marriage)

// `is_press` says that the pointer hasn't strayed, however slow or unsteady it has been.
data Grip { from: Spot, suitor: Suitor, down: PointerEvent, is_press: Bool = true }

type Stage =
  | idle
  // The pointer has come down. If it goes straight up again, its click makes the press.
  | down(Grip)
  // A mouse has moved or a finger has rested, so the suitor follows it, maybe over a marriage.
  | lifted(Grip, target: Marriage?)
  // A finger has moved at once, so the browser scrolls, and sends only touch events.
  | scrolling(Grip)
  // The gesture has been let go or called off, and any click that follows is stopped.
  | spent

var stage = Stage.idle

live drag = dragging.drag<Suitor>(
  on.lift: lift(),
  on.follow: aim(),
  on.drop: put_down(),
  on.cancel: @stage = :spent,
)

pub live pointer = @drag.pointer
pub live held: Suitor? = if @stage is :lifted(grip, _) { grip.suitor } else { none }
pub live target: Marriage? = if @stage is :lifted(_, marriage) { marriage } else { none }

// These are heard for the whole window, since any control may have the focus or be under the
// pointer.
pub fn listen() {
  window.on_keydown(event => if event.key == "Escape" { call_off() }, capture: true)
  window.on_pointerdown(_ => start_afresh(), capture: true)
  window.on_click(event => hear_click(event), capture: true)
  window.on_pointercancel(_ => start_scroll())
  window.on_touchmove(event => follow_scroll(event))
  window.on_touchend(event => end_scroll(event))
}

// What a press does, whether it's a click, a key or a gesture that never strayed.
pub fn press(spot: Spot, click_count: Int = 1) {
  match spot {
    // The second click of a double click would only move the suitor on to the next marriage.
    :card(suitor) => if click_count <= 1 { planning.choose(suitor) }
    :seat(marriage) => planning.pick(marriage)
  }
}

// An empty marriage has nobody to drag, so it's left to its click.
pub fn begin(from: Spot, event: PointerEvent) {
  suitor = match from {
    :card(suitor) => suitor
    :seat(marriage) => game.arranged.spouse(marriage) else return
  }

  if @drag.begin(suitor, event.handle) { @stage = :down(Grip { from, suitor, down: event }) }
}

// Letting go then changes nothing, wherever that is.
pub fn call_off() {
  if @stage is :idle | :spent { return }
  @drag.stop()
  @stage = :spent
}

fn hear_click(event: browser.PointerEvent) {
  is_by_keyboard = event.detail == 0
  if is_by_keyboard { return }
  if @stage is :spent { event.stop_propagation() }
  start_afresh()
}

// A second pointer doesn't end a drag that the first is making.
fn start_afresh() {
  if @stage is :spent or not @drag.is_pressed { @stage = :idle }
}

fn lift() {
  if @stage is :down(grip) | :scrolling(grip) { @stage = :lifted(grip.moved_to(@pointer), none) }
}

fn aim() {
  if @stage is :lifted(grip, _) {
    @stage = :lifted(grip.moved_to(@pointer), marriage_at(@pointer))
  }
}

fn put_down() {
  // The sheet may have scrolled since the pointer last moved.
  aim()
  :lifted(grip, aimed_at) = copy @stage else return

  // A mouse is sure to click, and knows a double click. A finger that has rested may not click.
  if grip.is_press and not grip.down.touch and not grip.down.pen {
    @stage = :idle
    return
  }

  @stage = :spent
  if grip.is_press {
    press(grip.from)
  } else if aimed_at is some(marriage) {
    planning.marry(marriage, grip.suitor)
  } else if grip.from is :seat(_)
      and is_over(@pointer, "#desk")
      and game.arranged.marriage_of(grip.suitor) is some(former) {
    planning.dismiss(former)
  }
}

fn start_scroll() {
  if @stage is :down(grip) { @stage = :scrolling(grip) }
}

fn follow_scroll(event: TouchEvent) {
  for finger in event.touches + event.changed_touches {
    :scrolling(grip) = @stage else return
    point = Point { x: finger.client_x, y: finger.client_y }
    @stage = :scrolling(grip.moved_to(point, is_scrolling: true))
  }
}

// A slip within a card is still a press, but any scroll that begins on the sheet is only that.
fn end_scroll(event: TouchEvent) {
  follow_scroll(event)
  :scrolling(grip) = copy @stage else return
  @stage = :spent
  if grip.is_press and grip.from is :card(_) { press(grip.from) }
}

// Only this decides whether a gesture has strayed. A card that's been left is left for good, but a
// spouse can be brought back to their place.
fn Grip.moved_to(self, point: Point, is_scrolling: Bool = false) -> Grip {
  (across, down) = (point.x - @down.client_x, point.y - @down.client_y)
  is_at_start = if is_scrolling {
    // The card is judged by where it was, since the desk may be what scrolls.
    0 <= @down.x + across <= @down.width and 0 <= @down.y + down <= @down.height
  } else {
    // A finger that rests is where it began, even if the sheet has scrolled under it.
    (@down.touch and max(across.abs(), down.abs()) <= tremble) or is_over(point, @from.selector())
  }

  Grip { ..self, is_press: is_at_start and (@is_press or @from is :seat(_)) }
}

fn Spot.selector(self) -> Text {
  match self {
    :card(suitor) => "#card-{suitor.name}"
    :seat(marriage) => "#seat-{marriage}"
  }
}

// A suitor can be dropped anywhere in a marriage's row.
fn marriage_at(point: Point) -> Marriage? {
  element = try document.element_from_point(point.x, point.y)
  for marriage in 1..=marriages {
    if element.closest("#generation-{marriage}") is not none { return marriage }
  }

  none
}

// Only what's showing counts, and not a row that's covered or outside the window.
fn is_over(point: Point, selector: Str) -> Bool {
  element = document.element_from_point(point.x, point.y) else return false
  element.closest(selector) is not none
}
