import browser
import page
import ../rules/plan { Generation }

// In pixels. Blank paper makes this up, since a sheet that's too short pulls the view up with it.
pub var least_height = 0.0

// The style sheet's scroll margins keep the row clear of the bars, with its children in sight.
pub fn show_generation(generation: Generation) {
  Window.scroll_into_view("generation-{generation}")
}

pub fn show_top() { Window.scroll("html", 0, 0) }

pub action show_colophon() {
  restart if running

  await next_draw()
  Window.scroll_into_view("colophon")
}

// Call this just before a change, which may add news above the row or take the sheet's foot away.
pub action keep_in_place(generation: Generation) {
  restart if running

  row = "#generation-{generation}"
  was = top_of(row)

  // This stops any scroll that's under way.
  window.scroll_to(top: window.scroll_y, behavior: :instant)
  await next_draw()
  @least_height = depth_in_view() + top_of(row) - was
  await next_draw()
  if top_of(row) != was { window.scroll_by(top: top_of(row) - was, behavior: :instant) }
}

task trim_blank_paper {
  run while @least_height > 0

  loop {
    await Window.wait_for(["scroll"])
    @least_height = min(@least_height, depth_in_view())
  }
}

// How far down the sheet the window's foot is.
fn depth_in_view() -> F64 { F64(Window.size().1) - top_of("main") }

fn top_of(selector: Str) -> F64 { (page.rect(selector) else panic("it's always drawn")).y }
