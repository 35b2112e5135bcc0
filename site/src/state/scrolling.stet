import ../rules/plan { Generation }

// The style sheet's scroll margins keep the row clear of the bars, with its children in sight.
pub fn show_generation(generation: Generation) {
  Window.scroll_into_view("generation-{generation}")
}

pub fn show_top() { Window.scroll("html", 0, 0) }

pub action show_colophon() {
  restart if running

  await next_draw()
  Window.scroll_into_view("colophon")
}
