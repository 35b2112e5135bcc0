// Dragging a suitor, from the desk or from a marriage, to anywhere in a generation's row.
import browser
import extra/sortable/dragging
import ../rules/people { Suitor }
import ../rules/plan { Marriage, marriages }
import ./game
import ./planning

pub var held: Suitor? = none
pub var target: Marriage? = none

live drag = dragging.drag<Suitor>(
  on.lift: @held = value,
  on.follow: aim(),
  on.drop: put_down(),
  on.cancel: let_go(),
)

pub live pointer = @drag.pointer

pub fn begin(suitor: Suitor, event: PointerEvent) { @drag.begin(suitor, event.handle) }

// Only what's showing counts, and not a row that's covered or outside the window.
fn is_over(selector: Str) -> Bool {
  element = document.element_from_point(@pointer.x, @pointer.y) else return false
  element.closest(selector) is not none
}

fn aim() {
  @target = none
  for marriage in 1..=marriages {
    if is_over("#generation-{marriage}") { @target = marriage }
  }
}

// A spouse who's dropped on the desk goes back among the suitors.
fn put_down() {
  suitor = @held else return

  // The sheet may have scrolled since the pointer last moved.
  aim()
  if @target is some(marriage) {
    planning.marry(marriage, suitor)
  } else if is_over("#desk") and game.arranged.marriage_of(suitor) is some(former) {
    planning.dismiss(former)
  }

  let_go()
}

fn let_go() {
  @held = none
  @target = none
}
