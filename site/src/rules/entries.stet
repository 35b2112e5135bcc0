// Finds the chronicles' entries in a save, and the values in those, whatever state the text is in.
// It judges nothing: salvage.stet has the rules for damage.
import json { Json }
import ./sheet { Sheet }

// The text that's filed under one name. That's none for a sheet that follows no name we know.
pub data Entry { name: Text?, text: Text }

data Outline is Json { folios: Map<Text, json.RawJson> }

// It's none unless the save is JSON, with its entries where they belong and no name on two of them.
pub fn parse_entries(save: Str) -> List<Entry>? {
  outline = try json.try_decode<Outline>(save)
  outline.folios.map((name, raw) => Entry { name, text: raw.text() })
}

// For a save that `parse_entries` refuses. An entry is then all that lies between its name and the
// next entry.
pub fn cut_entries(save: Str, names: [Text]) -> List<Entry> {
  stretches = without_false_starts(cut_at_names(save, names))

  // In JSON, a name that comes twice has two entries. In other text, the second may be a stray.
  if json.try_decode<json.RawJson>(save) is none { joined_by_name(stretches) } else { stretches }
}

const sheet_label = label("sheet")
const honor_label = label("best")

// Each piece ends at a colon, and so with the label of the value that begins the next piece.
fn cut_at_names(save: Str, names: [Text]) -> List<Entry> {
  labels = names.map(it => label(it))
  var found = List<Entry>(), name: Text? = none, is_in_sheet = false
  for piece in save.split_inclusive(':') {
    opens_sheet = piece.ends_with(sheet_label)
    starts_entry = match name {
      // A name inside another chronicle's sheet is only damage, unless it has a sheet too.
      some(_) => opens_sheet or not is_in_sheet or name == found.last()?.name
      none => opens_sheet and piece.has('{')
    }

    if starts_entry { found.push(Entry { name, text: "" }) }
    if not found.is_empty() { found[found.size - 1].text.add(piece) }
    is_in_sheet = opens_sheet or (is_in_sheet and not piece.ends_with(honor_label))
    name = labels.find_where(it => piece.ends_with(it)).map(i => names[i])
  }

  found
}

// Damage to a sheet can spell "sheet" too. So a stretch with no name, and no sheet that can be
// read, is only the rest of the one above, if that breaks off before its honor.
fn without_false_starts(stretches: [Entry]) -> List<Entry> {
  var found = List<Entry>()
  for i, stretch in stretches {
    is_false_start = stretch.name is none
      and stretches.get(i - 1) is some(above)
      and is_unclosed(above.text)
      and not above.text.contains(honor_label)
      and member<Sheet>(stretch.text, "sheet") is none
    if is_false_start { found[found.size - 1].text.add(stretch.text) } else { found.push(stretch) }
  }

  found
}

fn joined_by_name(stretches: [Entry]) -> List<Entry> {
  var texts = Map<Text?, Text>()
  for stretch in stretches { texts.get_or_insert(stretch.name, "").add(stretch.text) }
  texts.map((name, text) => Entry { name, text })
}

// The first value by this name that can be read.
pub fn member<T: Json>(text: Str, name: Str) -> T? {
  separator = label(name)
  for rest in (try text.cut_text(separator).1).split_text(separator) {
    if json.try_decode<T>(leading_value(rest)) is some(value) { return value }
  }

  none
}

// All that's in quotes in the value that the text begins with.
pub fn quoted_words(text: Str) -> List<Text> {
  pieces = leading_value(text).split('"').list()
  List.filled_by((pieces.size - 1) / 2, i => Text(pieces[2 * i + 1]))
}

pub fn is_unclosed(text: Str) -> Bool {
  text.bytes.count(it => it == '{') > text.bytes.count(it => it == '}')
}

fn leading_value(rest: Str) -> Str {
  var depth = 0, is_quoted = false
  for at, byte in rest.bytes {
    if byte == '"' { is_quoted = not is_quoted }
    if is_quoted { continue }
    if depth == 0 and byte is ',' | '}' { return rest[..at] }
    if byte == '{' { depth += 1 }
    if byte == '}' { depth -= 1 }
  }

  rest
}

fn label(name: Str) -> Text { "\"{name}\":" }
