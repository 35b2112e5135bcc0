// Reads a saved shelf, in such a way that damage to one chronicle costs the others nothing.
import json { Json }
import ./people { Court }
import ./sheet { Sheet }
import ./shelf { Folio, Honor, Shelf }

// It's none if nothing can be read. `names` are those that the chronicles are filed by.
pub fn read_shelf(text: Str, names: [Text]) -> Shelf? {
  parts = parse_into_parts(text) else try cut_into_parts(text, names)

  // Shelf's own reader takes whatever is missing for blank, so it's trusted only if nothing is.
  if json.try_decode<Shelf>(text) is some(whole)
      and parts.all((name, part) => whole.folios.has(name) and sheet_in(part) is not none) {
    return whole
  }

  var shelf = Shelf { last_opened: member<Text>(text, "last_opened") else "" }
  for name, part in parts { shelf.folios[name] = read_folio(part) }
  shelf
}

// A sheet that reads well is still damaged if it has a spouse whom its chronicle doesn't offer.
pub fn refuse_strangers(edit shelf: Shelf, name: Str, court: Court) {
  claim shelf.folio(name).sheet.plan.is_drawn_from(court)
  claim shelf.folio(name).best == (old shelf).folio(name).best
  claim if (old shelf).folio(name).sheet.plan.is_drawn_from(court) { identical(shelf, old shelf) }
  claim every other, folio in (old shelf).folios {
    other == name or shelf.folios.get(other) == folio
  }

  Folio { sheet, best, .. } = shelf.folio(name)
  if not sheet.plan.is_drawn_from(court) {
    shelf.folios[name] = Folio { best, is_sheet_lost: true }
  }
}

fn read_folio(part: Str) -> Folio {
  sheet = sheet_in(part)
  Folio {
    sheet: sheet else Sheet(),
    best: honor_in(part) else :unearned,
    is_sheet_lost: sheet is none or member<Bool>(part, "is_sheet_lost") == true,
  }
}

data Outline is Json { folios: Map<Text, json.RawJson> }

// Each chronicle's part of the text, by its name.
fn parse_into_parts(text: Str) -> Map<Text, Text>? {
  var parts = Map<Text, Text>()
  for name, raw in (try json.try_decode<Outline>(text)).folios { parts[name] = raw.text() }
  parts
}

// One stray quote in a sheet stops the whole text from being JSON. A chronicle's part is then all
// that lies between its name and the next one's.
fn cut_into_parts(text: Str, names: [Text]) -> Map<Text, Text>? {
  pieces = text.split_inclusive(':').list()
  var parts = Map<Text, Text>(), current: Text? = none, is_in_sheet = false
  for i, piece in pieces {
    if current is some(name) { parts.get_or_insert(name, "").add(piece) }
    if piece.ends_with(label("sheet")) { is_in_sheet = true }
    if piece.ends_with(label("best")) { is_in_sheet = false }
    next = names.first_where(name => piece.ends_with(label(name))) else continue

    // A name between a sheet's start and its honor is only damage, unless it has a sheet too.
    if not is_in_sheet or pieces.get(i + 1)?.ends_with(label("sheet")) == true { current = next }
  }

  // If the text was cut short, any chronicle may have been in what's gone.
  if not text.ends_with("}}") {
    for name in names.filter(it => not parts.has(it)) { parts[name] = "" }
  }

  is_legible = parts.any((_, part) => sheet_in(part) is not none or honor_in(part) is not none)
  if is_legible { parts } else { none }
}

fn sheet_in(part: Str) -> Sheet? { member<Sheet>(part, "sheet") }

fn honor_in(part: Str) -> Honor? { member<Honor>(part, "best") }

// The first value by this name that can be read, whatever state the text around it is in.
fn member<T: Json>(text: Str, name: Str) -> T? {
  separator = label(name)
  for rest in (try text.cut_text(separator).1).split_text(separator) {
    if leading_value<T>(rest) is some(value) { return value }
  }

  none
}

fn leading_value<T: Json>(rest: Str) -> T? {
  var depth = 0
  for at, byte in rest.bytes {
    if depth == 0 and byte is ',' | '}' { return json.try_decode<T>(rest[..at]) }
    if byte == '{' { depth += 1 }
    if byte == '}' { depth -= 1 }
  }

  json.try_decode<T>(rest)
}

fn label(name: Str) -> Text { "\"{name}\":" }
