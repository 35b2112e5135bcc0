import ../rules/plan { Generation }

// The style sheet's scroll margins keep the row clear of the bars, with its children in sight.
pub fn show_generation(generation: Generation) {
  Window.scroll_into_view("generation-{generation}")
}
