# Reviews

## 2027-01-09, of 196ef50

Four bugs turned up. None gives a wrong measurement or loses a saved quilt.

### Bugs, worst first

**1. An open Add block form saves into another quilt, with other fabrics.**
- Input: have a saved copy of a second quilt whose twelfth fabric is Lime. Open the sample in two tabs. In the first, add a fabric, Plum, press Add block, enter Ida, 12 × 12, and give all four edges Plum. In the second, open the copy. Back in the first, press Save block.
- Right: it's refused. README.md says that a form "is refused if another tab has changed what it began from".
- Seen: the form's edges change to Lime with no message. The block is saved in the second quilt with Lime edges, and the page says `Block #6 is in the basket.`
- Against the same rule: open Edit on an unused fabric, delete that fabric in the other tab, and press Save fabric. The deleted fabric comes back, with no message.

**2. A suggestion loses the size, though the same maker has a block that keeps it.**
- Input: a new 2 × 2 quilt. Add #1, #2 and #3 at 12½" × 12½", by three makers. Add #4 at 12" × 12¾" and #5 at 12½" × 12½", both by Dot. Place #1 to #3, and choose 1" frames and a border to a size of 28" × 28", which is reached. Press Suggest a layout.
- Right: it takes #5, with which every layout is 28" × 28". README.md says that a suggestion puts the size first, and "takes smaller blocks from the basket where that helps and their makers have as few placed". #4 is the narrower, but it's the only one that's too large for the size.
- Seen: it took #4 in six tries of six, and the wall warns `The blocks make 28" × 28½"`. Suggesting again says `No better layout turned up.` Dragging #5 onto #4 reaches the size.

**3. On a phone, marked blocks' tags hide each other's numbers.**
- Input: 8 × 8 blocks of 6½", all marked Keep upright, with a border to 90" × 100", in a window of 390 × 800.
- Right: each number can be read. README.md says "A tag always has its block's number".
- Seen: each tag covers the one to its left, so only the last column's numbers are whole. With an even 12" border, the second digits are cut off partway. The tags don't overlap if no block is marked.
- It also happens at 1280 × 600, with blocks of about 6", a third of them marked, and a border to 100" × 110". There flags cover numbers too, and the rows' "+2" filler" labels run into each other.

**4. Searching for a block as the page names it finds nothing.**
- Input: on the sample, under Blocks & fabrics, search for `#12` or `#12 Sawtooth Star`.
- Right: the row that reads "#12 Sawtooth Star". The wall, the table and the sewing order all call it #12.
- Seen: `No results`. Searching for `12` finds it.

### For the owner to decide

These follow README.md, but could hurt someone.

- **Should a suggestion say when it has lost the size?** In the ticket's case 5 it says only `Flags stayed at 0, and filler strips stayed at 0. Stood 1 block upright.`, though the border has gone. It's as silent when filling a spot loses the size. The wall and the sewing order do warn.
- **Should a fabric that runs through a plain patch be flagged?** With Muslin edges at A1 and A3, and a Muslin patch at A2, the page says `This layout keeps the circle's rules.` A Muslin strip between the same edges is flagged.
- **Should Escape ask before it drops a half-filled block?** Leaving the page asks, but Escape closes the form at once.
- **Should a refused border length be mentioned elsewhere?** Enter a finished height of 200 and go to Sewing order. It's for the earlier height, and on coming back the 200 and its reason have gone.
- **Should a replaced quilt be recoverable for longer?** After a yes to Open this quilt, one save in another tab clears Undo in both, and the old quilt is gone unless a copy was saved.

### What was tried

All of it was on the built page, in Chromium.

- 271 generated quilts, from 2 × 2 to 7 × 7, with sides from 3" to 36", and mixed pins, marks, gaps, frames, borders, seams and switches. Before and after a suggestion, the finished size, the rows' length, the count of flags and the cautions agreed with a separate model, and the cutting list and the blocks made just the quilt's area. Every suggestion kept the pins and the marks and gave the right counts, and no single turn or swap could then clear another flag.
- Twelve shuffled quilts with an exact size that was known to be reachable. A suggestion reached all twelve.
- 8 × 8 with 64 to 300 blocks, where a suggestion took from 2 to 15 seconds, and the PDF of a framed and bordered 8 × 8.
- 150 random drags, keys, settings and suggestions, which were all undone and redone, and then a reload.
- Double presses on Save, a form over a form, keys behind a dialog, a name that's part of another, accents typed two ways, and dragging by touch.
- Copies that were opened twice, cut short, doubled, empty or oddly named, and a save that was cut short.
- Two tabs adding blocks at once, and one pinning a block during the other's search.

Other browsers, a real printer, a killed browser and a tab that runs an older build weren't tried.
