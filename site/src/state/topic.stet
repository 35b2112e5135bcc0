// What the chronicler has just been asked about. It lasts until the player does something else.
import ../rules/tracing { Slot, trail }
import ./game

pub type Topic = plate(Slot) | remark(Text)

pub var current: Topic? = none

pub live traced: List<Slot> = if @current is some(:plate(slot)) {
  trail(game.arranged, slot)
} else {
  []
}

// Asking about the same plate again puts the trail away.
pub fn toggle_trace(slot: Slot) {
  @current = if @traced.first() == slot { none } else { some(:plate(slot)) }
}

pub fn remark(text: Str) { @current = some(:remark(text)) }

pub fn clear() { @current = none }
