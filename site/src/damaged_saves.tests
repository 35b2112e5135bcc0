// What's kept of a save that's damaged, and what the player is told.
import json
import test_tabs { css, open_tab }
import ./chronicles/library { Book }
import ./playing {
  arrange_the_coronation, choose, noses, open_saved, print_at_once, saved_shelf, saved_text, speech,
  spouses, turn_to,
}
import ./rules/sample_plans { drawn_from }
import ./rules/sheet { Sheet }
import ./rules/shelf { Folio, Honor, Shelf }

with test_tabs

// Each chronicle has an honor, and a printed sheet that's unlike the others.
fn full_shelf() -> Shelf {
  var shelf = Shelf { last_opened: "pink_season" }
  for book in Book.all {
    var sheet = Sheet(), ranks: [u8; 12] = [0; 12]
    ranks[Int(book)] = 1
    sheet.revise(drawn_from(book.chronicle().puzzle.court, ranks, [:elder; 11]))
    sheet.pull()
    shelf.folios[book.name] = Folio { sheet, best: Honor.all[1 + Int(book) % 2] }
  }

  shelf
}

test "a damaged sheet starts afresh, and the other chronicles keep everything" {
  set_time_limit(120s)
  tab = open_tab("/")
  arrange_the_coronation(tab)
  print_at_once(tab)
  choose(tab, ["The Lean Years", "Lord Huff"])
  tab.store(:local, "shelf", saved_text(tab).replace("huff", "nobody"))
  tab.reload()
  expect tab.texts(css(".seal")) == ["★"]
  expect tab.is_visible("The Truffle Famine") and spouses(tab).is_empty()
  expect speech(tab).contains("sheet couldn't be read")
  tab.click("Lady Rue")
  tab.reload()
  expect spouses(tab) == ["Lady Rue"] and not speech(tab).contains("be read")
  turn_to(tab, :coronation)
  expect noses(tab) == "NssNNssNsNsN" and tab.texts(css(".seal")) == ["★"]
}

test "any kind of damage to a sheet costs just that sheet, and is told of when it's opened" {
  set_time_limit(120s)
  (book, sound, damaged) = each(
    (Book.coronation, `"huff"`, `"nobody"`),
    (Book.lean_years, `"huff"`, `"rue"`),
    (Book.revolution, `"spouse":"huff",`, ""),
    (Book.whole_truth, `"pulls":1`, `"pulls":"one"`),
    (Book.coronation, `"huff"`, `"huff`),
    (Book.lean_years, `]}`, ""),
    (Book.whole_truth, `]}`, `]}}}}`),
    (Book.coronation, `"rue"`, `"lady_cousin","forebear":2`),
    (Book.exile, `"crumb"`, `"huff"`),
    (Book.exile, `"quince"`, `"quince","forebear":2`),
    (Book.exile, `,"forebear":2`, ""),
    (Book.exile, `"forebear":2`, `"forebear":1`),
  )
  shelf = full_shelf()
  sheet = json.encode(shelf.folio(book.name).sheet)
  tab = open_saved(json.encode(shelf).replace(sheet, sheet.replace(sound, damaged)))
  expect spouses(tab).size == 11 and not speech(tab).contains("be read")

  // The news has to outlast a save that's made before the player gets to it.
  tab.click("Younger is heir 12")
  tab.reload()
  turn_to(tab, book)
  expect spouses(tab).is_empty() and speech(tab).contains("sheet couldn't be read")
  tab.click("Hint")
  tab.reload()
  expect spouses(tab).size == 1 and not speech(tab).contains("be read")
  expect tab.texts(css(".seal")) == ["✓", "★", "✓", "★", "✓", "★", "✓", "★"]
  for other in Book.all.filter(it => it != book and it != :pink_season) {
    expect saved_shelf(tab).folio(other.name) == shelf.folio(other.name)
  }
}

test "the chronicler says at once that nothing could be read, but not on a first visit" {
  expect speech(open_tab("/", browser: "new")).starts_with("Hear ye! The Founder")
  tab = open_saved(each("garbled", "", "[]", `{}`, `{"folios":{"revolution":{"sheet":{"pl`))
  expect speech(tab).contains("save couldn't be read")
  tab.click("Younger is heir 2")
  expect speech(tab).starts_with("Hear ye! The Founder")
}

test "a tab whose open sheet is damaged says so, and doesn't blame another tab" {
  tab = open_tab("/")
  tab.click("Hint")
  is_heard = each(true, false)
  tab.store(:local, "shelf", saved_text(tab).replace("bunting", "nobody"), is_heard: is_heard)
  if not is_heard { tab.click("Hint") }
  expect spouses(tab).is_empty() and tab.is_disabled("Undo")
  expect speech(tab).contains("sheet couldn't be read")
}

test "the chronicler moves on from a garbled save, even if the browser can't replace it" {
  tab = open_saved("garbled")
  tab.set_storage_full(true)
  tab.click("Younger is heir 2")
  expect speech(tab).starts_with("Hear ye! The Founder")
}

test "a forebear who's too near costs The Exile its sheet, and nobody a star" {
  set_time_limit(120s)
  tab = playing.open_printed(:coronation, sample_plans.coronation_winner())
  tab.click("The Exile")
  playing.marry_off_the_exile(tab)
  playing.choose_forebear(tab, "Lady Cousin", "the elder of IV")
  print_at_once(tab)
  tab.store(:local, "shelf", saved_text(tab).replace(`"forebear":4`, `"forebear":7`))
  tab.reload()
  expect spouses(tab).is_empty() and speech(tab).contains("sheet couldn't be read")
  turn_to(tab, :coronation)
  expect noses(tab) == "NssNNssNsNsN" and tab.texts(css(".seal")) == ["★", "★"]
}

test "a misspelled name costs The Coronation its sheet, earns no star, and is told of" {
  set_time_limit(120s)
  tab = playing.open_printed(:exile, sample_plans.exile_winner())
  exile = saved_shelf(tab).folio("exile")
  tab.click("The Coronation")
  for (heir, sound, damaged) in [
    ("Younger", `"gannet","successor"`, `"gannet","succesxor"`),
    ("Elder", `"coronation":`, `"coronatixn":`),
  ] {
    arrange_the_coronation(tab)
    tab.click("{heir} is heir 12")
    print_at_once(tab)
    expect tab.count(css(".seal")) == if heir == "Elder" { 2 } else { 1 }
    tab.store(:local, "shelf", saved_text(tab).replace(sound, damaged))
    tab.reload()
    expect spouses(tab).is_empty() and speech(tab).contains("sheet couldn't be read")
    expect tab.texts(css(".seal")) == ["★"]
    turn_to(tab, :exile)
    expect saved_shelf(tab).folio("exile") == exile and playing.inked(tab) == 12
    turn_to(tab, :coronation)
  }
}

test "a saved sheet with a bigamist in it is set aside" {
  tab = open_tab("/")
  choose(tab, ["Lord Fopp", "Lord Huff"])
  text = tab.stored(:local, "shelf") else panic("nothing was saved")
  tab.store(:local, "shelf", text.replace("huff", "fopp"))
  tab.reload()
  tab.click("Lady Rue")
  expect spouses(tab) == ["Lady Rue"]
}

test "a saved sheet that's printed past its marriages is set aside" {
  tab = open_tab("/")
  tab.click("Lord Fopp")
  text = tab.stored(:local, "shelf") else panic("nothing was saved")
  tab.store(:local, "shelf", text.replace(`"printed":1`, `"printed":12`))
  tab.reload()
  expect spouses(tab).is_empty() and noses(tab) == "N..........."
}

test "a save that's cut short just after a sheet keeps it, and loses its honor with no word" {
  set_time_limit(120s)
  tab = playing.open_printed(:coronation, sample_plans.coronation_winner())
  expect tab.texts(css(".seal")) == ["★"]
  (arranged, sheets_end) = (spouses(tab), `"hints":0}`)
  tab.store(:local, "shelf", "{saved_text(tab).cut_text(sheets_end).0}{sheets_end}")
  tab.reload()
  expect spouses(tab) == arranged and noses(tab) == "NssNNssNsNsN"
  expect speech(tab).contains("The chronicle is fulfilled") and tab.count(css(".seal")) == 0
  tab.click("The Lean Years")
  expect speech(tab).contains("sheet couldn't be read")
}
