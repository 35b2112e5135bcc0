// The roads from forebears to cousins, as they're laid out in a real browser.
import test_tabs { BrowserTab, css, wait }
import ./playing { open_arranged, open_printed, print_at_once, rows_with }
import ./rules/sample_plans { exile_winner }

with test_tabs

test "a road is in pencil until its forebear is printed, and a trail lights just its own" {
  set_time_limit(120s)
  tab = open_arranged(:exile, exile_winner())
  expect rows_with(tab, ".road-right.ink-unknown") == [4, 5, 6, 7, 8]
  print_at_once(tab)
  expect rows_with(tab, ".road-right.ink-blue") == [4, 5, 6, 7, 8]
  expect rows_with(tab, ".road-left.ink-pink") == [8, 9, 10]
  tab.click("Trace Max the Younger's left plate")
  expect rows_with(tab, ".road.traced") == [4, 5, 6, 7, 8]
  tab.click("Trace Ellis the Elder's right plate")
  expect tab.count(css(".road.traced")) == 0
}

// The corners of a road's stretch in one row, in the window's pixels.
fn corners(tab: BrowserTab, generation: Int, side: Str) -> List<(F64, F64)> {
  drawing = "#generation-{generation} .roadwork"
  box = tab.bounding_box(css(drawing))
  points = tab.attribute(css("{drawing} .road-{side} .curb"), "points") else panic("it isn't drawn")
  points.split(' ').list().map(point => {
    numbers = point.split(',').list().filter_map(it => it.to_float())
    (box.x + (numbers[0] + 24) * box.width / 808, box.y + numbers[1] * box.width / 808)
  })
}

test "a road joins its two plates, and covers no face, plate or word" {
  set_time_limit(300s)
  var plan = exile_winner()

  // One road arrives where the other sets out, or both set out from the left, or from the right.
  (his, hers) = each((8, 4), (4, 4), (2, 2))
  plan.choose_forebear(10, his)
  plan.choose_forebear(8, hers)
  tab = open_printed(:exile, plan)
  for width in [320, 700, 1280] {
    tab.resize(width, 900)
    wait(1s)
    obstacles = tab.bounding_boxes(
      css(".generation :is(.frame, .nose, .plate, .plaque, .tag, .dismiss, .notice > *)")
    )
    half = 7.5 * tab.bounding_box(css("#generation-1 .roadwork")).width / 808
    for (side, plate, from, to) in [("left", 1, his, 10), ("right", 2, hers, 8)] {
      holder = ".holder:nth-child({plate}) .plate"
      given = tab.bounding_box(css("#generation-{from} .sitter:has(.spare) {holder}"))
      (start_x, start_y) = corners(tab, from, side)[0]
      expect (start_x - given.x - given.width / 2).abs() + (start_y - given.y - given.height).abs()
        < 2
      held = tab.bounding_box(css("#generation-{to} .role-spouse {holder}"))
      (end_x, end_y) = corners(tab, to, side).reversed()[0]
      door = if side == "left" { held.x } else { held.x + held.width }
      expect (end_x - door).abs() + (end_y - held.y - held.height / 2).abs() < 2

      for generation in from..=to {
        found = corners(tab, generation, side)
        for i in 1..found.size {
          ((x1, y1), (x2, y2)) = (found[i - 1], found[i])

          // A stretch may touch the plate at its end, to within a pixel.
          (across, down) = if x1 == x2 { (half, -1.0) } else { (-1.0, half) }
          expect not obstacles.any(
            it => it.x < max(x1, x2) + across
              and it.x + it.width > min(x1, x2) - across
              and it.y < max(y1, y2) + down
              and it.y + it.height > min(y1, y2) - down
          )
        }
      }
    }
  }
}
