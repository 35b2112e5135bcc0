import ./plates { Birth }
import ./people { Dowry }
import ./sample_plans { coronation_winner, drawn_from, exile_winner }

const names: List<Text> = ["first", "second", "third", "unplayed"]

fn court_with(has_cousins: Bool) -> Court { Court { dowries: [Dowry.neither; 12], has_cousins } }

// Only the second chronicle may have cousins.
fn courts(has_cousins: Bool = false) -> Map<Text, Court> {
  Map.of(names, name => (name, court_with(has_cousins and name == "second")))
}

// No two of its folios have the same sheet or honor.
fn sample_shelf() -> Shelf {
  var shelf = Shelf { last_opened: "second" }, sheet = Sheet()
  for i, best in [Honor.fulfilled, :unearned, :flawless] {
    sheet.take_hint(coronation_winner())
    sheet.pull()
    shelf.folios[names[i]] = Folio { sheet, best }
  }

  shelf
}

test "a sound save is read back whole, even a chronicle that this version lacks" (
  name: Text,
  best: Honor,
  is_sheet_lost: Bool,
) {
  var shelf = sample_shelf()
  shelf.folios["unplayed"] = Folio {}
  shelf.folios[name] = Folio { best, is_sheet_lost }
  expect read_shelf(json.encode(shelf), courts()) == shelf
  expect read_shelf(json.pretty(json.encode(shelf)), courts()) == shelf
}

expect read_shelf(json.encode(Shelf {}), courts()) == Shelf {}

// Puts `junk` in place of the bytes of one sheet from `from` up to `to`.
fn expect_damage_is_contained(name: Str, from: Int, to: Int, junk: Str) {
  var shelf = sample_shelf()
  sound = json.encode(shelf.folio(name).sheet)
  damaged = "{sound[..min(from, sound.size)]}{junk}{sound[min(to, sound.size)..]}"
  found = read_shelf(json.encode(shelf).replace(sound, damaged), courts()) else panic("all is lost")

  // Some damage leaves a sheet that can still be read.
  Folio { sheet, is_sheet_lost, .. } = found.folio(name)
  expect is_sheet_lost == (sheet == Sheet())
  shelf.folios[name] = Folio { sheet, is_sheet_lost, best: shelf.folio(name).best }
  expect found == shelf
}

test "a wrong byte anywhere in a sheet costs no other sheet, and no honor" {
  set_time_limit(120s)
  (name, junk) = (each("first", "second", "third"), each("", "x", "\"", "\\", "\{", "}", ","))
  for at in 0..json.encode(sample_shelf().folio(name).sheet).size {
    expect_damage_is_contained(name, at, at + 1, junk)
  }
}

type Offset = Int where 0 <= it <= 520

test "nor does any text in place of any stretch of a sheet" (a: Offset, b: Offset, junk: Text) {
  for name in names[..3] { expect_damage_is_contained(name, min(a, b), max(a, b), junk) }
}

test "nor does damage that spells a name which belongs elsewhere in the save" {
  (name, stray) = (each("first", "second", "third"), each(names + ["sheet", "best", "folios"]))
  for at, byte in json.encode(sample_shelf().folio(name).sheet).bytes {
    if byte == ':' { expect_damage_is_contained(name, 0, at, "\"{stray}\"") }
  }
}

test "nor does damage that looks like the start of another sheet" {
  (name, junk) = (each("first", "second", "third"), each(`sheet"`, `"sheet"`, `{"sheet"`))
  for at, byte in json.encode(sample_shelf().folio(name).sheet).bytes {
    if byte == ':' { expect_damage_is_contained(name, at, at, junk) }
  }
}

test "a sheet that breaks off doesn't take the honor of a whole one that has lost its name" {
  shelf = sample_shelf()
  text =
    json.encode(shelf).replace(`"hints":2},"best":"unearned","is_sheet_lost":false},"third":`, "")
  found = read_shelf(text, courts()) else panic("all is lost")
  expect found.folio("first") == shelf.folio("first")
  for name in names[1..] { expect found.folio(name) == Folio { is_sheet_lost: true } }
}

test "a save that's cut short keeps each whole sheet, and loses no other in silence" {
  shelf = sample_shelf()
  text = json.encode(shelf)
  for size in 0..text.size {
    found = read_shelf(text[..size], courts())
    for name, folio in shelf.folios {
      if text[..size].contains(json.encode(folio.sheet)) {
        expect found?.folio(name).sheet == folio.sheet
      } else {
        expect found is none or found?.folio(name) == Folio { is_sheet_lost: true }
      }
    }
  }
}

test "a sheet counts as lost if it's missing, or its honor is misspelled" {
  shelf = sample_shelf()
  text = json.encode(shelf)
  expect read_shelf(text.replace("flawless", "famous"), courts())?.folio("third")
    == Folio { is_sheet_lost: true }
  part = json.parse(text).at("folios").at("first").json()
  gutted = text.replace(part, each("null", "7", `{}`))
  expect read_shelf(gutted, courts())?.folio("first") == Folio { is_sheet_lost: true }
  expect read_shelf(gutted, courts())?.folio("third") == shelf.folio("third")
}

test "damage around the chronicles costs none of them" {
  text = json.encode(sample_shelf()).replace(`"folios":`, each(`"follies":`, `"folios"`))
  expect read_shelf(text, courts()) == sample_shelf()
}

test "damage that takes the start or the end of a folio with it stays in that folio" {
  var shelf = sample_shelf()
  text = json.encode(shelf)
  (name, sound, damaged) = each(
    ("third", `"third":{"sheet":{`, `"third":`),
    ("second", `"hints":2},"best":"unearned"`, ""),
  )
  shelf.folios[name] = Folio { best: shelf.folio(name).best, is_sheet_lost: true }
  expect read_shelf(text.replace(sound, damaged), courts()) == shelf
}

// It has every name that a save can: a cousin's forebear, an empty marriage, and a lost sheet.
fn varied_shelf() -> Shelf {
  var shelf = sample_shelf(), plan = exile_winner(), sheet = Sheet()
  plan.dismiss(11)
  sheet.revise(plan)
  shelf.folios["second"] = Folio { sheet, best: :flawless }
  shelf.folios["third"] = Folio { best: :fulfilled, is_sheet_lost: true }
  shelf
}

fn without_honor(word: Str, best: Honor) -> Honor {
  if word == "best" or word == best.name { :unearned } else { best }
}

test "any misspelled name costs just the sheet that it belongs to, and never in silence" {
  set_time_limit(120s)
  shelf = varied_shelf()
  junk = each("", "x", "xx", "\"", "\\", "\{", "}}", ",", ":")

  // A save that's an older version's, or is no longer JSON, is read in another way.
  text = json.encode(shelf)
    .replace(`,"is_sheet_lost":false`, each(`,"is_sheet_lost":false`, ""))
    .replace(`"folios":`, each(`"folios":`, `"folios"`))
  var start = 0, owner: Text? = none
  for i, word in text.split('"').list() {
    (from, to) = (start, start + word.size)
    start = to + 1
    if i % 2 == 0 { continue }
    var expected = copy shelf
    if names.has(word) and text[to..].starts_with(`":`) {
      owner = word
      for name in [word, "unplayed"] { expected.folios[name] = Folio { is_sheet_lost: true } }
    } else if owner is some(name) {
      best = without_honor(word, shelf.folio(name).best)
      expected.folios[name] = Folio { best, is_sheet_lost: true }
    }

    for at in [from, to - 1] {
      misspelled = "{text[..at]}{junk}{text[at + 1..]}"
      found = read_shelf(misspelled, courts(has_cousins: true)) else panic("all is lost")
      for name in names { expect found.folio(name) == expected.folio(name) }
    }
  }
}

test "two entries under one name both count as damaged, since there's no telling which is its own" {
  shelf = sample_shelf()
  text = json.encode(shelf).replace(`"second":`, each(`"first":`, `"third":`))
  found = read_shelf(text, courts()) else panic("all is lost")
  for name in names {
    is_whole = text.split_text("\"{name}\":").list().size == 2
    expect found.folio(name)
      == if is_whole { shelf.folio(name) } else { Folio { is_sheet_lost: true } }
  }
}

test "a spouse whom the chronicle doesn't offer costs just that sheet, in a save of any form" {
  var shelf = varied_shelf()
  text = json.encode(shelf)
  shelf.folios["second"] = Folio { best: :flawless, is_sheet_lost: true }
  for form in [text, json.pretty(text), text.replace(`"folios":`, `"folios"`)] {
    expect read_shelf(form, courts(has_cousins: false)) == shelf
  }
}

test "a member that's gone from a sheet or an entry isn't taken for its default" {
  (gone, best) = each(
    (`,"successor":"younger"`, Honor.fulfilled),
    (`,"best":"fulfilled"`, Honor.unearned),
    (`,"best":"fulfilled","is_sheet_lost":false`, Honor.unearned),
  )
  found = read_shelf(json.encode(sample_shelf()).replace(gone, ""), courts())
  expect found?.folio("first") == Folio { best, is_sheet_lost: true }
}

test "any sheet is read back as it was saved, in an older form or any order too" (
  ranks: [u8; 12],
  successors: [Birth; 11],
  empty: [Bool; 11],
  best: Honor,
  has_cousins: Bool,
) {
  var plan = drawn_from(court_with(has_cousins), ranks, successors)
  for marriage in 1..=11 {
    if empty[marriage - 1] { plan.dismiss(marriage) }
  }

  var shelf = sample_shelf(), sheet = Sheet()
  sheet.revise(plan)
  sheet.pull()
  shelf.folios["second"] = Folio { sheet, best }
  text = json.encode(shelf)
  for form in [text, text.replace(`,"is_sheet_lost":false`, ""), json.normalize(text)] {
    expect read_shelf(form, courts(has_cousins)) == shelf
  }
}

test "no wrong byte anywhere in the save changes a sheet or an honor in silence" {
  set_time_limit(120s)
  shelf = sample_shelf()
  (text, junk) = (json.encode(shelf), each("x", " ", "\"", "\{", "}", ",", ":"))
  for at in 0..text.size {
    // A space for a digit of 12 leaves 1 or 2 in ink, which the page could have written.
    if junk == " " and text[at].is_digit() and text[at - 1..at + 2].contains("12") { continue }
    found = read_shelf("{text[..at]}{junk}{text[at + 1..]}", courts()) else panic("all is lost")
    for name, folio in shelf.folios {
      expect found.folio(name) == folio or found.folio(name).is_sheet_lost
    }

    expect shelf.folios.count((name, folio) => found.folio(name) != folio) <= 1
  }
}

fn old_courts(has_cousins: Bool = false) -> Map<Text, Court> {
  Map.of(["coronation"], name => (Text(name), court_with(has_cousins)))
}

// This was saved before a folio had `is_sheet_lost`.
const old_save = `{"last_opened":"coronation","folios":{"coronation":{"sheet":{"plan":{"matches":[`
  + `{"spouse":"fopp","successor":"elder"},{"spouse":"rue","successor":"younger"}`
  + `,{"successor":"elder"}`.repeat(9)
  + `]},"printed":3,"pulls":2,"hints":1},"best":"flawless"}}}`

test "a save is read back as it was written" {
  shelf = read_shelf(old_save, old_courts()) else panic("it wasn't read")
  Folio { sheet, best, .. } = shelf.folio("coronation")
  expect (sheet.printed, sheet.pulls, sheet.hints) == (3, 2, 1) and best == :flawless
  expect sheet.plan.spouse(2) == some(:rue) and sheet.plan.successor(2) == :younger
  expect json.encode(shelf) == old_save.replace(`"flawless"`, `"flawless","is_sheet_lost":false`)
}

test "a sheet that no game could have made is refused, without a panic" {
  (sound, damaged) = each(
    (`,{"successor":"elder"}]`, `]`),
    (`]`, `,{}]`),
    (`"rue"`, `"nobody"`),
    (`"rue"`, `"lady_cousin"`),
    (`"rue"`, `"lady_cousin","forebear":2`),
    (`"printed":3`, `"printed":0`),
    (`"hints":1`, `"hints":-1`),
  )

  // A cousin is offered, so that she's refused for her forebear and not as a stranger.
  offered = old_courts(has_cousins: damaged.contains("cousin"))
  expect read_shelf(old_save.replace(sound, damaged), offered)?.folio("coronation")
    == Folio { best: :flawless, is_sheet_lost: true }
}
