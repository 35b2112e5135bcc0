import ./salvage { read_shelf }

// This was saved before a folio had `is_sheet_lost`.
const sample = `{"last_opened":"coronation","folios":{"coronation":{"sheet":{"plan":{"matches":[`
  + `{"spouse":"fopp","successor":"elder"},{"spouse":"rue","successor":"younger"}`
  + `,{"successor":"elder"}`.repeat(9)
  + `]},"printed":3,"pulls":2,"hints":1},"best":"flawless"}}}`

test "a save is read back as it was written" {
  shelf = read_shelf(sample, ["coronation"]) else panic("it wasn't read")
  Folio { sheet, best, .. } = shelf.folio("coronation")
  expect (sheet.printed, sheet.pulls, sheet.hints) == (3, 2, 1) and best == :flawless
  expect sheet.plan.spouse(2) == some(:rue) and sheet.plan.successor(2) == :younger
  expect json.encode(shelf) == sample.replace(`"flawless"`, `"flawless","is_sheet_lost":false`)
}

test "a sheet that no game could have made is refused, without a panic" {
  (sound, damaged) = each(
    (`,{"successor":"elder"}]`, `]`),
    (`]`, `,{}]`),
    (`"rue"`, `"nobody"`),
    (`"rue"`, `"lady_cousin"`),
    (`"rue"`, `"lady_cousin","forebear":2`),
    (`"printed":3`, `"printed":0`),
    (`"hints":1`, `"hints":-1`),
  )
  expect read_shelf(sample.replace(sound, damaged), ["coronation"])?.folio("coronation")
    == Folio { best: :flawless, is_sheet_lost: true }
}
