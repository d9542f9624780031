# Reviews

## 2027-01-09, of 196ef50

Four bugs turned up. None gives a wrong measurement or loses a saved quilt.

### Bugs, worst first

**1. An open Add block form saves into another quilt, with other fabrics.**
- Input: have a saved copy of a second quilt whose twelfth fabric is Lime. Open the sample in two tabs. In the first, add a fabric, Plum, press Add block, enter Ida, 12 × 12, and give all four edges Plum. In the second, open the copy. Back in the first, press Save block.
- Right: it's refused. README.md says that a form "is refused if another tab has changed what it began from".
- Seen: the form's edges change to Lime with no message. The block is saved in the second quilt with Lime edges, and the page says `Block #6 is in the basket.`
- Against the same rule: open Edit on an unused fabric, delete that fabric in the other tab, and press Save fabric. The deleted fabric comes back, with no message.

**2. A suggestion loses the size, though the same maker has a block that keeps it.**
- Input: a new 2 × 2 quilt. Add #1, #2 and #3 at 12½" × 12½", by three makers. Add #4 at 12" × 12¾" and #5 at 12½" × 12½", both by Dot. Place #1 to #3, and choose 1" frames and a border to a size of 28" × 28", which is reached. Press Suggest a layout.
- Right: it takes #5, with which every layout is 28" × 28". README.md says that a suggestion puts the size first, and "takes smaller blocks from the basket where that helps and their makers have as few placed". #4 is the narrower, but it's the only one that's too large for the size.
- Seen: it took #4 in six tries of six, and the wall warns `The blocks make 28" × 28½"`. Suggesting again says `No better layout turned up.` Dragging #5 onto #4 reaches the size.

**3. On a phone, marked blocks' tags hide each other's numbers.**
- Input: 8 × 8 blocks of 6½", all marked Keep upright, with a border to 90" × 100", in a window of 390 × 800.
- Right: each number can be read. README.md says "A tag always has its block's number".
- Seen: each tag covers the one to its left, so only the last column's numbers are whole. With an even 12" border, the second digits are cut off partway. The tags don't overlap if no block is marked.
- It also happens at 1280 × 600, with blocks of about 6", a third of them marked, and a border to 100" × 110". There flags cover numbers too, and the rows' "+2" filler" labels run into each other.

**4. Searching for a block as the page names it finds nothing.**
- Input: on the sample, under Blocks & fabrics, search for `#12` or `#12 Sawtooth Star`.
- Right: the row that reads "#12 Sawtooth Star". The wall, the table and the sewing order all call it #12.
- Seen: `No results`. Searching for `12` finds it.

### For the owner to decide

These follow README.md, but could hurt someone.

- **Should a suggestion say when it has lost the size?** In the ticket's case 5 it says only `Flags stayed at 0, and filler strips stayed at 0. Stood 1 block upright.`, though the border has gone. It's as silent when filling a spot loses the size. The wall and the sewing order do warn.
- **Should a fabric that runs through a plain patch be flagged?** With Muslin edges at A1 and A3, and a Muslin patch at A2, the page says `This layout keeps the circle's rules.` A Muslin strip between the same edges is flagged.
- **Should Escape ask before it drops a half-filled block?** Leaving the page asks, but Escape closes the form at once.
- **Should a refused border length be mentioned elsewhere?** Enter a finished height of 200 and go to Sewing order. It's for the earlier height, and on coming back the 200 and its reason have gone.
- **Should a replaced quilt be recoverable for longer?** After a yes to Open this quilt, one save in another tab clears Undo in both, and the old quilt is gone unless a copy was saved.

### What was tried

All of it was on the built page, in Chromium.

- 271 generated quilts, from 2 × 2 to 7 × 7, with sides from 3" to 36", and mixed pins, marks, gaps, frames, borders, seams and switches. Before and after a suggestion, the finished size, the rows' length, the count of flags and the cautions agreed with a separate model, and the cutting list and the blocks made just the quilt's area. Every suggestion kept the pins and the marks and gave the right counts, and no single turn or swap could then clear another flag.
- Twelve shuffled quilts with an exact size that was known to be reachable. A suggestion reached all twelve.
- 8 × 8 with 64 to 300 blocks, where a suggestion took from 2 to 15 seconds, and the PDF of a framed and bordered 8 × 8.
- 150 random drags, keys, settings and suggestions, which were all undone and redone, and then a reload.
- Double presses on Save, a form over a form, keys behind a dialog, a name that's part of another, accents typed two ways, and dragging by touch.
- Copies that were opened twice, cut short, doubled, empty or oddly named, and a save that was cut short.
- Two tabs adding blocks at once, and one pinning a block during the other's search.

Other browsers, a real printer, a killed browser and a tab that runs an older build weren't tried.

## 2027-01-09, a second review, of 234a93f

This looked where the first didn't, and three more bugs turned up. None gives a wrong measurement or loses saved work. The code hasn't changed since the first review, so its four still stand.

### Bugs, worst first

**1. On a phone, a refused block gets no answer that can be seen.**
- Input: on the sample, on a touch screen of 375 × 667, press Add block, and enter Ida, a width of `12.3` and a height of `12.5`. Scroll down to the buttons, and press Save block.
- Right: the reason is in sight, `Give inches to the eighth, such as 12 3/8.`, as it is on a larger screen. Otherwise there's no telling whether the block was saved, or what to mend.
- Seen: the button seems dead. The reason and the outlined field are above the top of the form's window, which doesn't scroll to them, and no message comes up. "Save and add another" does the same, so it can be taken to have saved the block.
- It also happens at 390 × 664, and at 844 × 390, a phone on its side. At 390 × 844 and 360 × 740 the reason is in sight.

**2. On a narrow phone, the chosen block's buttons run off both sides of the screen.**
- Input: on the sample, on a touch screen of 320 × 568, tap A1.
- Right: all seven buttons are on the screen, as they are in a window of that width with a mouse.
- Seen: Turn left and Put down can't be seen, and the bar doesn't scroll. At 360 × 800, a common size, they hang outside the bar, and if the block is pinned (B2) about half of each icon is off the screen. They fit at 412.

**3. Replacing the quilt is refused because of "another tab" when there's only one.**
- Input: in a single tab, on a full 8 × 8 of uneven blocks, press Suggest a layout. While it's looking, which took 3 seconds, choose Start a new quilt. Let the search finish behind the question, and press Start it.
- Right: the new quilt starts, or the message gives the true reason. README.md has this refusal only for a change by another tab.
- Seen: `The quilt has changed in another tab, so it wasn't replaced.` Open a saved copy does the same.

### For the owner to decide

- **Should a plain patch be the size of the blocks around it?** Fill a 3 × 3 with blocks 12½" wide and 18½" tall, and send B2 to the basket. A patch of 12½" × 18½" would fit with no strips. The page cuts one of 18½" × 18½" and four strips, and the rows go from 36" to 42". This follows README.md's "usual block", which mixes widths with heights, but sits badly with "no needless filler".
- **Should blocks in the basket change the quilt's size?** The usual block counts them too. A 2 × 2 with three 6½" blocks and one empty spot has rows of 12". Add three 12½" blocks to the basket, place none, and the rows are 18".
- **Should a suggestion shuffle a layout when neither count improves?** Fill a 3 × 3 with 1" frames and no flags, using eight blocks of 12½" × 12¾" and one of 12¾" × 12½". In six tries it moved seven to nine blocks each time, and said only `Flags stayed at 0, and filler strips stayed at 36.` The quilt came out ¾" smaller one way, which turning the one block would have done. Neither the message nor README.md says that less filler counts as better.
- **Should typing replace the last maker after "Save and add another"?** The cursor is put at the end of the name, so typing Bo after Ida's block gives "IdaBo".

### What was tried

All of it was on the built page, in Chromium. Apart from the above, these held.

- Killing the browser after a change. Only a turn made at the very moment of the kill was lost.
- A tab on each of two older builds beside one on this build. The older tab says that it couldn't save, and the marks, frames and border are kept.
- Storage that's full or blocked, which brings a notice, even over a form. Also a frozen tab, and coming back by Back after another tab's change.
- The pages of printed sewing orders, looked at as PDFs: Letter, A4, landscape, dark mode, empty spots, and 64 long names.
- Touch screens from 320 to 1024 wide, scrolling the wall and the basket by finger, quilts of 8 × 2 and 2 × 8, dark mode and high contrast.
- Keys after the focused button has gone, in Setup's lists and with capitals. A refused resize, and renaming the maker that the table is filtered by.
- Names that look alike, or have emoji, Arabic or control characters, and a copy that was saved again with a byte order mark and Windows line ends.
- Repeated suggestions on the sample, and on shuffled two-fabric checkerboards. They cleared every flag at 4 × 5 and 8 × 8, and left 6 of 33 at 6 × 6, which README.md allows.

Other browsers, a real phone, a real printer and a screen reader weren't tried.
