# Reviews

## 2027-01-08, at f51edf2: no bug found

I drove the built page in Chromium, and compared it with a model of my own, in exact fractions, that
solves each turned maze afresh. I tried:

- The JSON and both CSVs of 120 random designs, in all eight versions, and the SVGs of a few.
- Some 4,800 random strokes, slider moves, undos and switches. After each I compared the board, the
  chances, the scores and the inspector, and now and then the chart. Also 400 steps on Walk.
- Files that were cut short, empty, doubled, nested, in UTF-16 or had a wrong field. Each was refused.
- Replacing work and getting it back, opening a second file while the question is up, and editing in
  a second tab while the first is frozen, asking, or left and returned to with Back.
- The largest maze. It's worked out in about 3 s, its 60 MB files take 3 to 6 s, and its JSON opens.
- Every example at 1280 by 800, with each square inspected and the switch on and off.

### For the owner to decide

These follow README.md or the ticket, but could hurt an experiment. Sight is 2 moves, and a loss
weighs 2.25.

1. **A written route can be the start alone, though the strategy plays on and scores.** In
   `# A+9 # / S ~ . / # # #`, with 5 moves and 60% slipping, all three routes are `a2`. Yet the
   planner averages 5.94 points, by aiming past A and hoping to veer into it. At 40%, with 14 moves,
   `. F+7 # ~ / -9 ~ -6 . / S ~ -6 ~ / . . . .` has `a3` for all three, though the start itself
   separates the planner (2.22 points) from the loss-averse one (0.00). Nothing in the file tells
   these from a maze with nothing to collect. Should it warn?
2. **A route through ties is a lucky one.** In Thin ice, the short-sighted and loss-averse routes are
   both `a2 a3 a4 a5 b5 c5`, which wins 4 points, though the short-sighted strategy averages 0.50.
   Only the `ties` column shows the difference. Is that the route for an answer key?
3. **The heading of `routes.csv` depends on the design.** The ticket gives `version,strategy,route`.
   Thin ice, The orchard and 62 of my 120 designs add `ties`, so a script has to take either shape.
   Should the column always be there?
4. **"100%" and "Trials: 1" can rest on a millionth of a point.** In
   `. # . D+9 / ~ S . ~ / C+7 # # #`, with 20 moves and 10% slipping, the start is solid gold, and
   the planner against the short-sighted strategy reads 100%, 100% and 1 trial. The planner's two
   moves there are worth 16.000000 and 15.999999, which no participant could tell apart. On the
   Design screen only the inspector shows that. Should the board or the chances warn?

## 2027-01-08, at 4161cec: one bug

I drove the built page in Chromium with mouse, key and touch events, where the review above didn't
look. I tried:

- Painting in 16 window sizes from 320 to 1920 wide, and in six with the page scrolled down.
- 1,000 random steps in 25 designs, 243 of them picks from the inspector's list. After each, the
  inspector's worths and the routes drawn on the board matched a model of my own.
- Storage that's full or blocked. The page goes on, and says that changes couldn't be saved.
- Files as another program might save them: with a BOM, CRLF, tabs, `7.0`, a doubled field or a deeply
  nested note. Each opened rightly or was refused.
- The largest maze's chart, and three of its downloads asked for while the page was busy. All came.
- 600 moves off slippery floor on Walk, at 60%. They went left, ahead and right 178, 219 and 203
  times, where 180, 240 and 180 are expected, which is within chance.

### Bug: on a scrolled page, the Wall brush paints squares that she didn't point at

**Input.** Give the page 1366 by 650, as a small laptop does. Choose The orchard and Wall, and scroll
to the bottom, as she must to see the whole chart. The whole board is still in view. Then do either
of these:

1. Press in the middle of a2, move the mouse one pixel to the right, and let go.
2. Drag in a level line from the middle of b3 to the middle of f3.

**The right answer.** In 1, only a2 becomes a wall. In 2, b3, c3, d3, e3 and f3 do. Those are the
squares that she pointed at, and that's what the same strokes give at 1280 by 800.

**What it did.** On the press, the board jumped down under the pointer by about a square, 44 pixels
in 1.

1. Both a2 and a1 became walls, so **reward A was wiped out**, with no message. That maze was saved.
   Undo brings A back, but not after a reload.
2. b3, c2 and e2 became walls, and c3 to f3 stayed floor.

Both also happen at 1280 by 720 and 1536 by 730. At 1366 by 650 with the switch on, the same click on
c2 in Three roads walls c1 too.

### For the owner to decide

1. **Undo keeps only 1,000 steps.** README.md and the question before replacing say that it works
   until a reload. Replace your design with Thin ice, and press the arrow keys on a slider 1,000
   times: yours can't be brought back. After 260 edits it could. Is that enough?
2. **Undone work is lost with no question,** as README.md warns. In Three roads, paint a wall on a3,
   undo it, and choose Thin ice. Nothing is asked, and Redo can no longer reach the wall. Should it ask?
3. **Narrowing the maze by key erases at once.** In Three roads, press ← and then → on Width. Column
   g comes back as bare floor, without reward C, though a drag there and back keeps it. Undo restores
   it. Should the keys act like the drag?
4. **A JSON of "Only situations that separate" doesn't say that it's partial.** For Three roads it has
   2 of each version's 34 situations, under the same file name and fields as the full one. A script
   could take a missing situation for one that can't be reached. Should the file say which it is?
