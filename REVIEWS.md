# Reviews

## 2027-01-08, at f51edf2: no bug found

I drove the built page in Chromium, and compared it with a model of my own, in exact fractions, that
solves each turned maze afresh. I tried:

- The JSON and both CSVs of 120 random designs, in all eight versions, and the SVGs of a few.
- Some 4,800 random strokes, slider moves, undos and switches. After each I compared the board, the
  chances, the scores and the inspector, and now and then the chart. Also 400 steps on Walk.
- Files that were cut short, empty, doubled, nested, in UTF-16 or had a wrong field. Each was refused.
- Replacing work and getting it back, opening a second file while the question is up, and editing in
  a second tab while the first is frozen, asking, or left and returned to with Back.
- The largest maze. It's worked out in about 3 s, its 60 MB files take 3 to 6 s, and its JSON opens.
- Every example at 1280 by 800, with each square inspected and the switch on and off.

### For the owner to decide

These follow README.md or the ticket, but could hurt an experiment. Sight is 2 moves, and a loss
weighs 2.25.

1. **A written route can be the start alone, though the strategy plays on and scores.** In
   `# A+9 # / S ~ . / # # #`, with 5 moves and 60% slipping, all three routes are `a2`. Yet the
   planner averages 5.94 points, by aiming past A and hoping to veer into it. At 40%, with 14 moves,
   `. F+7 # ~ / -9 ~ -6 . / S ~ -6 ~ / . . . .` has `a3` for all three, though the start itself
   separates the planner (2.22 points) from the loss-averse one (0.00). Nothing in the file tells
   these from a maze with nothing to collect. Should it warn?
2. **A route through ties is a lucky one.** In Thin ice, the short-sighted and loss-averse routes are
   both `a2 a3 a4 a5 b5 c5`, which wins 4 points, though the short-sighted strategy averages 0.50.
   Only the `ties` column shows the difference. Is that the route for an answer key?
3. **The heading of `routes.csv` depends on the design.** The ticket gives `version,strategy,route`.
   Thin ice, The orchard and 62 of my 120 designs add `ties`, so a script has to take either shape.
   Should the column always be there?
4. **"100%" and "Trials: 1" can rest on a millionth of a point.** In
   `. # . D+9 / ~ S . ~ / C+7 # # #`, with 20 moves and 10% slipping, the start is solid gold, and
   the planner against the short-sighted strategy reads 100%, 100% and 1 trial. The planner's two
   moves there are worth 16.000000 and 15.999999, which no participant could tell apart. On the
   Design screen only the inspector shows that. Should the board or the chances warn?
