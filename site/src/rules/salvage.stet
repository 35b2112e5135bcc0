// Reads a saved shelf, in such a way that damage to one chronicle costs the others nothing. These
// are all the rules for damage, and entries.stet finds the text that they judge.
import json
import ./entries { Entry, cut_entries, is_unclosed, member, parse_entries, quoted_words }
import ./people { Court }
import ./sheet { Sheet }
import ./shelf { Folio, Honor, Shelf }

// It's none if nothing can be read. `courts` has each chronicle, by the name that it's filed under.
pub fn read_shelf(save: Str, courts: Map<Text, Court>) -> Shelf? {
  // However a save was read, no sheet comes out of it with a spouse whom its chronicle lacks.
  claim if result is some(shelf) {
    every name, court in courts { shelf.folio(name).sheet.plan.is_drawn_from(court) }
  }

  names = courts.keys()
  var shelf = as_written(save, names) else try salvage(save, names)
  for name, court in courts { refuse_strangers(edit shelf, name, court) }
  shelf
}

// A save that's letter for letter what the page would write has nothing to salvage. Shelf's own
// reader is trusted no further, since it takes whatever is missing for blank.
fn as_written(save: Str, names: [Text]) -> Shelf? {
  shelf = try json.try_decode<Shelf>(save)
  if json.encode(shelf) == save and shelf.folios.all((name, _) => names.has(name)) { return shelf }

  none
}

fn salvage(save: Str, names: [Text]) -> Shelf? {
  if parse_entries(save) is some(found) { return shelve(save, found, names, is_cut_short: false) }

  // Text that doesn't parse is taken for a save only if some sheet or honor can be read in it.
  found = cut_entries(save, names)
  if not by_name(found).any((_, entry) => is_legible(entry)) { return none }
  shelve(save, found, names, is_cut_short: not save.ends_with("}}"))
}

fn shelve(save: Str, found: [Entry], names: [Text], is_cut_short: Bool) -> Shelf {
  var shelf = Shelf { last_opened: member<Text>(save, "last_opened") else "" }
  for name, entry in by_name(found) { shelf.folios[name] = read_folio(entry) }

  // There's no telling whose an entry was, once it's cut off or lacks a chronicle's name of its
  // own. So every chronicle that has no entry then counts as damaged.
  is_any_misfiled = names.count(it => shelf.folios.has(it)) < found.size
  if is_cut_short or is_any_misfiled {
    for name in names.filter(it => not shelf.folios.has(it)) {
      shelf.folios[name] = afresh(:unearned)
    }
  }

  shelf
}

// Of two entries under one name, either may be another chronicle's, so nothing is kept of them.
fn by_name(found: [Entry]) -> Map<Text, Text> {
  var texts = Map<Text, Text>()
  for entry in found {
    name = entry.name else continue
    texts[name] = if texts.has(name) { "" } else { entry.text }
  }

  texts
}

// Damage to an entry costs it the sheet, and the honor too if that can't be read.
fn read_folio(entry: Str) -> Folio {
  honor = honor_in(entry)
  best = honor else :unearned
  sheet = sheet_in(entry) else return afresh(best)

  // An honor that can't be read is damage, unless the entry breaks off. It's then lost in silence.
  if honor is none and not is_unclosed(entry) { return afresh(best) }
  folio = Folio { sheet, best, is_sheet_lost: member<Bool>(entry, "is_sheet_lost") == true }
  if has_names_of(folio, entry) { folio } else { afresh(best) }
}

// JSON's reader skips a name that it doesn't know, and has a default for one that's missing. So an
// entry is trusted only if its names are those that would be written for what was read. The last
// may be missing, as in an older save, so a new field goes last in Folio or is none by default.
fn has_names_of(folio: Folio, entry: Str) -> Bool {
  (found, written) = (quoted_words(entry), quoted_words(json.encode(folio)))
  size = min(found.size, written.size)
  found[..size].sorted() == written[..size].sorted()
}

// A sheet that reads well is still damaged if it has a spouse whom its chronicle doesn't offer.
fn refuse_strangers(edit shelf: Shelf, name: Str, court: Court) {
  claim shelf.folio(name).sheet.plan.is_drawn_from(court)
  claim shelf.folio(name).best == (old shelf).folio(name).best
  claim if (old shelf).folio(name).sheet.plan.is_drawn_from(court) { identical(shelf, old shelf) }
  claim every other, folio in (old shelf).folios {
    other == name or shelf.folios.get(other) == folio
  }

  Folio { sheet, best, .. } = shelf.folio(name)
  if not sheet.plan.is_drawn_from(court) { shelf.folios[name] = afresh(best) }
}

// What takes the place of a damaged entry.
fn afresh(best: Honor) -> Folio { Folio { best, is_sheet_lost: true } }

fn is_legible(entry: Str) -> Bool { sheet_in(entry) is not none or honor_in(entry) is not none }

fn sheet_in(entry: Str) -> Sheet? { member<Sheet>(entry, "sheet") }

fn honor_in(entry: Str) -> Honor? { member<Honor>(entry, "best") }
