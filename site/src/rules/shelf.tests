const sample = `{"last_opened":"coronation","folios":{"coronation":{"sheet":{"plan":{"matches":[`
  + `{"spouse":"fopp","successor":"elder"},{"spouse":"rue","successor":"younger"}`
  + `,{"successor":"elder"}`.repeat(9)
  + `]},"printed":3,"pulls":2,"hints":1},"best":"flawless"}}}`

test "a save is read back as it was written" {
  shelf = json.decode<Shelf>(sample)
  Folio { sheet, best } = shelf.folio("coronation")
  expect (sheet.printed, sheet.pulls, sheet.hints) == (3, 2, 1) and best == :flawless
  expect sheet.plan.spouse(2) == some(:rue) and sheet.plan.successor(2) == :younger
  expect json.encode(shelf) == sample
}

test "a save that no game could have made is refused, without a panic" {
  (sound, damaged) = each(
    (`,{"successor":"elder"}]`, `]`),
    (`]`, `,{}]`),
    (`"rue"`, `"nobody"`),
    (`"printed":3`, `"printed":0`),
    (`"hints":1`, `"hints":-1`),
  )
  expect json.try_decode<Shelf>(sample.replace(sound, damaged)) is none
}
