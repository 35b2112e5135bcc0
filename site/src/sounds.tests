import test_tabs { BrowserTab, becomes_true, css, wait }
import ./playing { open_arranged }
import ./rules/sample_plans { coronation_winner }
import ./state/speaker { Note, Speaker }

with test_tabs, Speaker = FakeSpeaker {}

type FakeSpeaker {}

FakeSpeaker is Speaker {
  fn set_up(self) {}
  fn play(self, _notes: [Note]) {}
}

// A tune is known by its shape, as a listener would know it.
fn name_of(notes: [Note]) -> Text {
  pitches = notes.map(it => it.from.to_int() else panic("a pitch is a number"))
  if notes.size == 1 {
    return if notes[0].is_brass { "honk" } else { "thump" }
  }

  if pitches == pitches.sorted() { return "fanfare" }
  if pitches == pitches.sorted().reversed() { "lament" } else { "noise" }
}

fn tunes() -> List<Text> { Speaker.play.calls.map(call => name_of(call.args.notes)) }

// Lord Huff's pink makes VII a disaster, between two triumphs.
fn open_mixed_fortunes() -> BrowserTab {
  var plan = coronation_winner()
  plan.marry(6, :huff)
  open_arranged(:coronation, plan)
}

test "a triumph gets the fanfare, and a disaster the lament, as each is printed" {
  tab = open_mixed_fortunes()
  tab.click("Pull the lever")
  var heard = List<Text>()
  for generation in 2..=12 {
    before = tunes().size
    expect becomes_true(10s, () => tab.count(css(".stop.inked")) == generation)
    heard.push("{generation} {tunes()[before..].join(" ")}")
  }

  expect heard == [
    "2 thump", "3 thump", "4 thump honk fanfare", "5 thump honk", "6 thump", "7 thump honk lament",
    "8 thump honk", "9 thump", "10 thump honk", "11 thump", "12 thump honk fanfare",
  ]
}

test "with the sound off, the same run plays no note" {
  tab = open_mixed_fortunes()
  tab.click("Sound")
  tab.click("Pull the lever")
  wait(30s)
  expect tab.is_visible("History is not satisfied")
  expect tunes().is_empty() and Speaker.set_up.calls.is_empty()
}

test "the audio is set up as the lever is pulled, before the first note is due" {
  open_mixed_fortunes().click("Pull the lever")
  expect Speaker.set_up.calls.size == 1 and tunes().is_empty()
}

test "whichever press lets the sound begin sets the audio up, and no timer does" {
  tab = open_mixed_fortunes()
  presses = each("Pull the lever", "Sound,Pull the lever,Sound", "Sound,Sound,Pull the lever")
  for control in presses.split(',') {
    tab.click(control)
    set_ups = Speaker.set_up.calls.size
    wait(3s)
    expect Speaker.set_up.calls.size == set_ups and (set_ups > 0 or tunes().is_empty())
  }

  expect tunes().has("thump")
}
