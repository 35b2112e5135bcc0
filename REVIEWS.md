# Reviews

## 2027-01-08, after closing up and making room

I found no bug in inheritance, tracing, hints, ink or Undo, or in what closing up and making room do to a plan. There are two small bugs elsewhere.

I tried the built page in Chromium, and no real phone:

- Some 10,500 random moves, drawn from all eight chronicles, against a model written for this review. Each was checked for the plan, ink, counts, plates, Noses, verdicts and highlight. So were trails, the advice after a disaster, and 2,200 hints, of which the slowest took 105 ms.
- A separate count of winning plans. Every chronicle has some, and There and Back Twice has the fewest, at 10,824.
- Roads and the two new controls, for overlaps, on 40 random plans with cousins at eight sizes of window.
- Double clicks and taps, a held Enter, Undo with a dialog or a list open, two tabs, and damaged saves. With the storage full or denied the game goes on, and when it was full the page said that it couldn't save.

Plan W is Nettle, Crumb, Lark, Mallow, Dimsey, Bunting, Pippin, Quince, Fopp, Rue and Gannet, with the younger as heir in IV, VII, VIII and XI. It wins The Coronation.

### Bugs

**1. One wrong letter in a name in the save changes or loses a sheet, and nothing is said.** Each case edits `shelf` in the browser's local storage, and reloads. README.md says that a damaged sheet starts afresh, keeps its honor if that can be read, and that the chronicler says so.

- Print W with the younger as heir of XII, which is a disaster. Change `"gannet","successor"` to `"gannet","succesxor"`. The sheet should count as damaged, and have no honor. Instead the elder is the heir, and the page says "Printed in 1 pull, with 0 hints. ★ A flawless edition!". The next pull saves the star, though no winning plan was printed in the first.
- Print W, and misspell the first `"successor":"younger"` in the same way. All twelve generations stay in ink with a plan that was never printed, and the chronicler only says that history is displeased with IV.
- Arrange W without pulling, and change `"spouse":"crumb"` to `"spxuse":"crumb"`. II is empty, with no word of damage.
- Earn the star with W, and change `"coronation":` to `"coronatixn":`. The Coronation has no sheet and no star, and the chronicler greets it as new. He should say that it couldn't be read.

**2. Closing up or making room at the foot of a printed sheet can make the sheet jump.** Print all twelve generations of The Coronation in a window of 1920 by 1080. Scroll until XI's Close up is 250 px from the top, and press it. README.md says that neither control scrolls the sheet. It jumps by 295 px, and leaves X's Close up under the pointer. At 390 by 844, from 82 px, it jumps by 220 px with the same result. Make room does likewise. A double click still counts once, and nothing is lost.

### For the owner to decide

README.md names the first three, and I saw each happen.

- **Closing up can change a cousin's forebear,** though the ticket says that it stays the child of the same marriage. In the ticket's plan X, closing up III gives Lady Cousin the younger of V in place of the forebear who has the blue. The chronicler says so, and Undo puts it back. Should the move be refused instead? If both cousins change, his last line needs scrolling on a phone that's 360 px wide.
- **Closing up I, II or III is refused while a cousin is in IV.** The ticket has no such exception.
- **One chronicle's entry, pasted into another's saved sheet, can replace the real one.** I pasted an early entry of The Lean Years just after `"spouse":"nettle"` in The Coronation's sheet. The Lean Years went back to its one marriage and lost its tick, with no warning. That breaks "never costs another its sheet or its honor", but it takes editing the save by hand.
- **Opening another chronicle, or reloading, clears Undo.** So after a look at another chronicle, a stray Close up can't be undone, and its ink costs a pull. README.md doesn't say so.

I didn't try the other gap that it names, of two tabs saving within a few milliseconds.
