// What the player needs to see isn't behind a bar, or off the screen.
import test_tabs { css, open_tab, wait }
import ./playing { choose_forebear, marry_off_the_exile, open_exile, print_at_once }

with test_tabs

test "in a narrow window, Tab doesn't take the focus behind the desk" {
  set_time_limit(120s)
  tab = open_tab("/")
  tab.resize(800, 1000)
  tab.focus("Marriage 2")
  for _ in 0..4 { tab.press("tab") }
  wait(1s)
  expect tab.is_focused("Trace Jules the Elder's left plate")
  expect not tab.bounding_box(css(":focus")).overlaps(tab.bounding_box(css("#desk")))
}

test "the focus stays clear of the bars, going down the sheet and back up" {
  set_time_limit(240s)
  (width, height) = each((1280, 800), (800, 1000), (390, 800), (740, 360))
  tab = open_tab("/")
  tab.resize(width, height)

  // The page then scrolls at once, so that there's nothing to wait for.
  tab.set_reduced_motion(true)
  tab.focus("Marriage 1")
  for key in ["tab", "shift+tab"] {
    for _ in 0..36 {
      tab.press(key)
      focused = tab.bounding_box(css(":focus"))
      expect not tab.bounding_boxes(css(".timeline, #desk")).any(bar => bar.overlaps(focused))
    }
  }
}

test "on a phone that's held sideways, the answer about a plate is on the screen" {
  tab = open_tab("/")
  tab.resize(844, 390)
  tab.click("Trace the Founder's left plate")
  answer = tab.bounding_box(css(".speech", showing: "came in with the Founder"))
  expect answer.y + answer.height <= 390
}

test "all that's on the desk shows at once, in a window of any usual shape" {
  set_time_limit(120s)
  tab = open_tab("/")
  for (width, height) in [
    (1920, 1080), (1366, 640), (1280, 580), (1280, 570), (1024, 500), (844, 390), (740, 360),
    (667, 330), (800, 1000), (390, 800), (320, 568),
  ] {
    tab.resize(width, height)
    parts = tab.bounding_boxes(css(".suitor, .tool, .speech, .lever"))
    for part in parts {
      expect part.x >= 0 and part.x + part.width <= F64(width)
      expect part.y >= 0 and part.y + part.height <= F64(height)
      expect parts.count(other => other.overlaps(part)) == 1
    }
  }
}

test "all eight chronicles are in sight on a phone, and big enough for a finger" {
  set_time_limit(120s)
  tab = open_tab("/")
  for width in [320, 390] {
    tab.resize(width, 740)
    spines = tab.bounding_boxes(css("[role=tab]"))
    expect spines.size == 8 and not tab.overflows_horizontally(css("html"))
    for spine in spines {
      expect spine.x >= 0 and spine.x + spine.width <= F64(width)
      expect spine.y + spine.height <= tab.bounding_box(css("#desk")).y
      expect spine.width >= 44 and spine.height >= 44
    }
  }
}

test "a chronicle can be won in the smallest windows that README.md gives" {
  set_time_limit(120s)
  (width, height) = each((320, 480), (568, 320))
  tab = open_exile()
  tab.resize(width, height)
  tab.set_reduced_motion(true)
  marry_off_the_exile(tab)
  choose_forebear(tab, "Lady Cousin", "the elder of IV")
  print_at_once(tab)
  expect tab.texts(css(".seal")) == ["★"] and not tab.overflows_horizontally(css("html"))
}
