# Reviews

The bugs in both reviews below have been fixed, and README.md has the owner's answers to their questions.

## 2027-01-08, after closing up and making room

I found no bug in inheritance, tracing, hints, ink or Undo, or in what closing up and making room do to a plan. There are two small bugs elsewhere.

I tried the built page in Chromium, and no real phone:

- Some 10,500 random moves, drawn from all eight chronicles, against a model written for this review. Each was checked for the plan, ink, counts, plates, Noses, verdicts and highlight. So were trails, the advice after a disaster, and 2,200 hints, of which the slowest took 105 ms.
- A separate count of winning plans. Every chronicle has some, and There and Back Twice has the fewest, at 10,824.
- Roads and the two new controls, for overlaps, on 40 random plans with cousins at eight sizes of window.
- Double clicks and taps, a held Enter, Undo with a dialog or a list open, two tabs, and damaged saves. With the storage full or denied the game goes on, and when it was full the page said that it couldn't save.

Plan W is Nettle, Crumb, Lark, Mallow, Dimsey, Bunting, Pippin, Quince, Fopp, Rue and Gannet, with the younger as heir in IV, VII, VIII and XI. It wins The Coronation.

### Bugs

**1. One wrong letter in a name in the save changes or loses a sheet, and nothing is said.** Each case edits `shelf` in the browser's local storage, and reloads. README.md says that a damaged sheet starts afresh, keeps its honor if that can be read, and that the chronicler says so.

- Print W with the younger as heir of XII, which is a disaster. Change `"gannet","successor"` to `"gannet","succesxor"`. The sheet should count as damaged, and have no honor. Instead the elder is the heir, and the page says "Printed in 1 pull, with 0 hints. ★ A flawless edition!". The next pull saves the star, though no winning plan was printed in the first.
- Print W, and misspell the first `"successor":"younger"` in the same way. All twelve generations stay in ink with a plan that was never printed, and the chronicler only says that history is displeased with IV.
- Arrange W without pulling, and change `"spouse":"crumb"` to `"spxuse":"crumb"`. II is empty, with no word of damage.
- Earn the star with W, and change `"coronation":` to `"coronatixn":`. The Coronation has no sheet and no star, and the chronicler greets it as new. He should say that it couldn't be read.

**2. Closing up or making room at the foot of a printed sheet can make the sheet jump.** Print all twelve generations of The Coronation in a window of 1920 by 1080. Scroll until XI's Close up is 250 px from the top, and press it. README.md says that neither control scrolls the sheet. It jumps by 295 px, and leaves X's Close up under the pointer. At 390 by 844, from 82 px, it jumps by 220 px with the same result. Make room does likewise. A double click still counts once, and nothing is lost.

### For the owner to decide

README.md names the first three, and I saw each happen.

- **Closing up can change a cousin's forebear,** though the ticket says that it stays the child of the same marriage. In the ticket's plan X, closing up III gives Lady Cousin the younger of V in place of the forebear who has the blue. The chronicler says so, and Undo puts it back. Should the move be refused instead? If both cousins change, his last line needs scrolling on a phone that's 360 px wide.
- **Closing up I, II or III is refused while a cousin is in IV.** The ticket has no such exception.
- **One chronicle's entry, pasted into another's saved sheet, can replace the real one.** I pasted an early entry of The Lean Years just after `"spouse":"nettle"` in The Coronation's sheet. The Lean Years went back to its one marriage and lost its tick, with no warning. That breaks "never costs another its sheet or its honor", but it takes editing the save by hand.
- **Opening another chronicle, or reloading, clears Undo.** So after a look at another chronicle, a stray Close up can't be undone, and its ink costs a pull. README.md doesn't say so.

I didn't try the other gap that it names, of two tabs saving within a few milliseconds.

## 2027-01-08, a second look

This review looked where the one above didn't, and found three bugs, all in dragging. The first can happen in ordinary play.

I tried the built page in Chromium, with emulated touch and no real phone:

- Slow taps, clicks that slip, drags that are called off, a second finger, and keys pressed during a drag.
- 329 hints on nearly winning plans, from all eight chronicles, against a search written for this review. Each began at the first empty or hopeless marriage. In 170 there was a way to let the others stand, and the hint always took one.
- Two tabs saving at once, a tab that couldn't save while another won a star, leaving mid-run and coming back, closing the browser mid-run, and a save without the newer fields.
- A whole run of the press on a phone, dark mode, forced colors, large type and very small windows. I also read each chronicle's preface and ending against its puzzle.

Plan W is given above, and plan X is the ticket's.

### Bugs

**1. A slow tap on a suitor's card, or a click that slips, can change the plan and take its ink, and nothing is said.** It happens when a finger rests on the card for 0.3 s, or the mouse moves 5 px before it's let go there. A tap of 0.2 s or a slip of 4 px is fine. With all wed and nothing highlighted, a press should change nothing, as a quick one does. Taken as a drop on the desk, it should only send the spouse away, in one step of Undo.

- Arrange X in The Exile without pulling. On a phone, rest a finger on Lady Cousin's card for 0.35 s, and lift it. She's still in VIII, but her forebear has changed from IV to VI, and the chronicler only says "All are wed!". Pull: IX is a disaster, where X would have earned the star.
- Print W, and tap Lord Crumb's card in the same way. The plan looks the same, but III to XII go into pencil, and printing them again counts a second pull. One Undo leaves II empty, which the player never asked for. It takes two to get the sheet back.
- Print W, highlight V, and click Lord Crumb's card with a slip of 5 px. He should swap with Dimsey, as he does at 4 px. Nobody moves, and III to XII go into pencil.
- On a new sheet, drag Lady Rue over the sheet, bring her back to her own card, and let go. Nobody should marry, but she marries in I. If a filled marriage is highlighted, its spouse is replaced.

**2. A spouse can be dragged into a chronicle that doesn't offer them, and its sheet is then lost.** It takes the mouse and the keyboard together. Print X in The Exile, and marry Lord Huff in I of The Coronation. Start dragging him from that marriage, and keep the button down. Go back to the chronicles with Shift+Tab, open The Exile with End and the arrow keys, and let go on marriage I. Nothing should change, since The Exile has no Lord Huff. Instead he marries there, and the sheet is saved and can be printed. After a reload, all eleven marriages are gone, and the chronicler says that the sheet couldn't be read. Lady Cousin, dragged from The Exile to IV of The Coronation, does the same to that sheet, though its star is kept.

**3. Escape doesn't call off a drag.** Print W, drag Lord Huff over marriage I, press Escape, and let go. Nobody should marry, as the test "a drag that's called off, or dropped on nothing, marries nobody" has it. He replaces Lady Nettle, and II to XII go into pencil. That test passes, although it tries both this and the last case of bug 1. It looks at the sheet only after all three of its drags, and its first and its third each marry Lady Rue when tried alone.

### For the owner to decide

- **Two tabs that save at once do lose a change,** as README.md warns, and it can be a star in a chronicle that the other tab doesn't have open. I pulled W in one tab, and married a suitor in The Exile in another, by script. At 1 ms apart, one change was lost in all five tries. At 30 ms, none was lost on an idle machine, but the pull and its star were lost in all six tries on a busy one. The chronicler said that the sheet was changed in another tab. One player is unlikely to be so quick.
- **The sheet vanishes in a very small, wide window.** At 320 by 256, which is 1280 by 1024 zoomed to 400%, the desk leaves its rows no width at all. At 427 by 240 they have 92 px. A player who needs that much zoom can't play.
- **With forced colors, as in Windows' high contrast, a filled marriage shows no highlight.** On a black ground, the timeline's sign for a forbidden Nose also loses its ban, all but a trace.
