// Reads a saved shelf, in such a way that damage to one chronicle costs the others nothing.
import json { Json }
import ./people { Court }
import ./sheet { Sheet }
import ./shelf { Folio, Honor, Shelf }

// It's none if nothing can be read. `names` are those that the chronicles are filed by.
pub fn read_shelf(text: Str, names: [Text]) -> Shelf? {
  // Shelf's own reader takes whatever is missing for blank, so it's trusted only if nothing is.
  if json.try_decode<Shelf>(text) is some(whole)
      and json.encode(whole) == text
      and whole.folios.all((name, _) => names.has(name)) {
    return whole
  }

  parts = parse_into_parts(text, names) else try cut_into_parts(text, names)
  var shelf = Shelf { last_opened: member<Text>(text, "last_opened") else "" }
  for name, part in parts { shelf.folios[name] = read_folio(part) }
  shelf
}

// A sheet that reads well is still damaged if it has a spouse whom its chronicle doesn't offer.
pub fn refuse_strangers(edit shelf: Shelf, name: Str, court: Court) {
  claim shelf.folio(name).sheet.plan.is_drawn_from(court)
  claim shelf.folio(name).best == (old shelf).folio(name).best
  claim if (old shelf).folio(name).sheet.plan.is_drawn_from(court) { identical(shelf, old shelf) }
  claim every other, folio in (old shelf).folios {
    other == name or shelf.folios.get(other) == folio
  }

  Folio { sheet, best, .. } = shelf.folio(name)
  if not sheet.plan.is_drawn_from(court) {
    shelf.folios[name] = Folio { best, is_sheet_lost: true }
  }
}

fn read_folio(part: Str) -> Folio {
  best = honor_in(part)
  damaged = Folio { best: best else :unearned, is_sheet_lost: true }
  folio = Folio {
    sheet: sheet_in(part) else return damaged,
    best: damaged.best,
    is_sheet_lost: member<Bool>(part, "is_sheet_lost") == true,
  }

  is_cut_short = part.bytes.count(it => it == '{') > part.bytes.count(it => it == '}')
  if (best is not none or is_cut_short) and has_names_of(folio, part) { folio } else { damaged }
}

// JSON's reader skips a name that it doesn't know, and has a default for one that's missing. So an
// entry is trusted only if its names are those that would be written for what was read. The last
// may be missing, as in an older save, so a new field goes last in Folio or is none by default.
fn has_names_of(folio: Folio, part: Str) -> Bool {
  (found, written) = (quoted_words(leading_value(part)), quoted_words(json.encode(folio)))
  size = min(found.size, written.size)
  found[..size].sorted() == written[..size].sorted()
}

fn quoted_words(text: Str) -> List<Text> {
  pieces = text.split('"').list()
  List.filled_by((pieces.size - 1) / 2, i => Text(pieces[2 * i + 1]))
}

data Outline is Json { folios: Map<Text, json.RawJson> }

// Each chronicle's part of the text, by its name.
fn parse_into_parts(text: Str, names: [Text]) -> Map<Text, Text>? {
  var parts = Map<Text, Text>()
  for name, raw in (try json.try_decode<Outline>(text)).folios { parts[name] = raw.text() }
  if parts.any((name, _) => not names.has(name)) { count_the_absent_as_damaged(edit parts, names) }
  parts
}

// One stray quote in a sheet stops the whole text from being JSON. A chronicle's part is then all
// that lies between its name and the next entry.
fn cut_into_parts(text: Str, names: [Text]) -> Map<Text, Text>? {
  pieces = text.split_inclusive(':').list()
  is_json = json.try_decode<json.RawJson>(text) is not none
  var parts = Map<Text, Text>(), current: Text? = none, is_in_sheet = false, is_any_misfiled = false
  for i, piece in pieces {
    is_entry = piece.has('{') and piece.ends_with(label("sheet"))
    if is_entry and (i == 0 or name_ending(pieces[i - 1], names) is none) {
      current = none
      is_any_misfiled = true
    }

    if current is some(name) { parts.get_or_insert(name, "").add(piece) }
    if piece.ends_with(label("sheet")) { is_in_sheet = true }
    if piece.ends_with(label("best")) { is_in_sheet = false }
    next = name_ending(piece, names) else continue

    // A name between a sheet's start and its honor is only damage, unless it has a sheet too.
    if not is_in_sheet or pieces.get(i + 1)?.ends_with(label("sheet")) == true { current = next }

    // Of two entries under one name, either may be another chronicle's.
    if is_json and current == next and parts.has(next) {
      parts[next] = ""
      current = none
      is_any_misfiled = true
    }
  }

  is_cut_short = not text.ends_with("}}")
  if is_cut_short or is_any_misfiled { count_the_absent_as_damaged(edit parts, names) }
  is_legible = parts.any((_, part) => sheet_in(part) is not none or honor_in(part) is not none)
  if is_legible { parts } else { none }
}

// There's no telling which chronicle an entry was, once it's gone or has lost its name.
fn count_the_absent_as_damaged(edit parts: Map<Text, Text>, names: [Text]) {
  for name in names.filter(it => not parts.has(it)) { parts[name] = "" }
}

fn name_ending(piece: Str, names: [Text]) -> Text? {
  names.first_where(name => piece.ends_with(label(name)))
}

fn sheet_in(part: Str) -> Sheet? { member<Sheet>(part, "sheet") }

fn honor_in(part: Str) -> Honor? { member<Honor>(part, "best") }

// The first value by this name that can be read, whatever state the text around it is in.
fn member<T: Json>(text: Str, name: Str) -> T? {
  separator = label(name)
  for rest in (try text.cut_text(separator).1).split_text(separator) {
    if json.try_decode<T>(leading_value(rest)) is some(value) { return value }
  }

  none
}

fn leading_value(rest: Str) -> Str {
  var depth = 0, is_quoted = false
  for at, byte in rest.bytes {
    if byte == '"' { is_quoted = not is_quoted }
    if is_quoted { continue }
    if depth == 0 and byte is ',' | '}' { return rest[..at] }
    if byte == '{' { depth += 1 }
    if byte == '}' { depth -= 1 }
  }

  rest
}

fn label(name: Str) -> Text { "\"{name}\":" }
