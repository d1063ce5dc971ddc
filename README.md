# Decision Maze Designer

This is a web page for designing small reward mazes for behavioral experiments. You paint a maze,
and it works out how three kinds of participant would play: one who plans to the end, one who looks
only a few moves ahead, and one who fears losses. It marks in gold the squares where a single move
would tell them apart. You can then walk the maze yourself, and export it with its rotated and
mirrored versions and each strategy's predicted moves.

The page has no server. It's written in Stet, whose pages are experimental, and has only been tried
in Chromium.

## Getting started

Run this in the project's folder, and open http://127.0.0.1:8080. It needs Node 22.15 or later.

    stet run --watch

1. Under **Examples**, choose **Empty floor**, and set **Move limit** to 3.
2. Choose **Reward** and **2**, and click c3, which is just left of the start. Then choose **9**, and
   click g3. The middle row now has a small reward near the start, `S`, and a large one further off,
   with too few moves to collect both.

       .  .  A+2  S  .  .  B+9

3. The start, d3, turns gold. Choose **Inspect**, and click it. The 3 in its corner is the number of
   moves left, and its arrows are each strategy's best moves. The full planner and the loss-averse
   one go right, for 9 points. The short-sighted one sees only two moves ahead, so it goes left,
   for 2. The inspector says "Separates Short-sighted from the other two."
4. Go to **Export**, and press **Routes (CSV)**. You get `routes.csv`, which begins like this:

       version,strategy,route,ties,route_points,average_points
       original,planner,d3 e3 f3 g3,,9,9.00
       original,short_sighted,d3 c3,,2,2.00
       original,loss_averse,d3 e3 f3 g3,,9,9.00
       rotated_90,planner,c4 c5 c6 c7,,9,9.00

## Rules, limits and files

These are fixed, so check that they suit your experiment.

### A trial

A participant moves one square at a time, and can't pass or choose to walk into a wall. A reward
pays once, and a penalty costs points on every visit. A move *off* slippery floor may veer, equally
often to either side, and a veer into a wall wastes the move. The trial ends with the last move or
the last reward.

A maze is 3 to 9 squares each way, and has up to 6 rewards. Each reward or penalty is 1 to 9 points.
A *design* is a maze with these four settings:

| Setting | On the page | In a file, as a whole number |
|-|-|-|
| Move limit | 1 to 20 moves | `move_limit`, 1 to 20 |
| Chance of slipping | 0% to 80% | `slip_tenths`, 0 to 8 |
| Short sight | 1 to 6 moves | `lookahead`, 1 to 6 |
| Weight of a loss | ×1 to ×5 | `loss_weight_quarters`, 4 to 20 |

The very largest design takes a few seconds to work out, and the page pauses for several more to
export all of it.

### The strategies, and what separates them

- The **full planner** maximizes its expected points. Moves are free, so with some to spare it has
  many ties.
- The **short-sighted** one plans as if the trial ended where its sight does.
- The **loss-averse** one plans to the end, and multiplies each penalty by the weight of a loss.

The best move depends on the *situation*, which is the square, the moves left and the rewards
collected. Strategies are only compared in the same situation. A situation *separates* two of them
when their best moves there have nothing in common. Where nobody can move, nothing is separated.

Ties are always shown, on the page and in the files, and only exactly equal moves tie. Any other
difference counts, however small. With slippery floor and moves to spare, a square can be gold
because of less than a millionth of a point, so inspect a square before you rely on it.

### Followers and their chances

A strategy's *follower* plays from the start, picks evenly among that strategy's best moves, and
slips as usual. Each strategy's card gives its follower's average points. **Show route** draws lines
on the board wherever she goes, leaving out the moves after which no more rewards come.

Each pair of strategies has a *chance* for each of its two followers: that one trial gets her into at
least one situation that separates the pair. It's the nearest whole percent, with halves going up.
"0%" and "100%" are exact, and any other chance that would round to them reads "<1%" or ">99%". The
chances read "…" while a design is being worked out.

**Trials** is the fewest that make at least one such meeting 95% likely, at the pair's lower chance,
unrounded. It reads "never" for a chance of zero, and "over 99" if 99 aren't enough. Here and in
rounding, falling short of an edge by a tenth of a billionth counts as reaching it.

### Reading the board

A situation *counts* for a pair if it separates that pair and a participant could reach it, even by
poor play. With the switch **Only what strategies meet** on, one of the pair's own followers must
also be able to get into it, however seldom. The gold, the counts of squares and the inspector's
stars go by the situations that count. Click a pair to single it out.

- A square is **gold** if some situation there counts. Its arrows are for the earliest that does,
  and its corner gives the moves left. Its border is **dashed** if the square can be reached sooner.
- Any other square's arrows are for its earliest situation with a move to choose. With the switch
  on, that's the earliest that any of the three followers can meet, and if there's none, the square
  has no arrows. Where several situations are equally early, a square may show any of them.
- A **◆** means that the arrows depend on the rewards collected: with as many moves left, some
  strategy's best moves there aren't always the same. A square with no arrows has no ◆.
- The **inspector** gives every move's worth in each of a square's situations. It puts ≈ on a move
  that's short of the best by too little to show.
- The **chart** counts the gold squares for each move limit. With the switch on, it gives the lower
  chance of the pair that's singled out, or else of full planner against short-sighted.

Dashes, ◆, "Out of reach", the inspector's list and the advice on what to try always consider all
play. The switch is off when the page loads, and isn't part of the design. It changes no best move,
and nothing on the Walk or Export screens or in the files.

At 1280 by 800, each example's board, switch, chances, inspector and chart are in view together.

### Editing, saving and walking

A click or a drag never moves the board in the window, so a brush paints only the squares that you
point at. If the figures get shorter while you're scrolled down, the page keeps some empty room at
its foot until you scroll up. On a touch screen, a swipe with Inspect scrolls the page.

The last 1,000 steps can be undone, until you reload or edit in another tab. One step is a stroke of
a brush, a click on the chart, a drag of a slider or a run of keys on one. A run of keys lasts until
its slider loses the focus or something else changes the design, as the mouse on that slider can.
Until a drag or a run ends, the squares that Width or Height cut off come back, and so does the
start.

Each change is saved in the browser at once. If the saved design can't be read, the page starts with
the first example, and says why until you dismiss that or a change is saved. A setting that's only
missing from the saved design gets its default.

The page keeps one design, so export the JSON to keep another. It asks before an example or a file
replaces yours, unless yours is the same as that one or as an example, settings included. Replacing
can be undone, and keeping yours changes nothing. Only the design on the page is compared, so edits
that you've undone can be lost from Redo with no question.

On **Walk**, you try the maze with the arrow keys, and see which strategy your choices fit. **Step
back** takes back your last move, while Undo still takes back your last edit. A walk is forgotten
when you leave its screen or change the design.

### The files

**Export** offers eight *versions* of the maze, and writes those that you tick. Rotations are
clockwise, and mirroring swaps left and right. Every version has exactly the same rewards, and its
predictions turn with it. Squares are named as in their own version, where a1 is the top left.

**`mazes.json`** has the `design`, then `only_separating`, and then the `versions`. Each version has
its `name`, `maze`, `start`, `rewards`, `separating_squares` and `predictions`. A maze is a list of
rows, in which `S` is the start, `.` is floor, `#` is a wall, `~` is slippery floor, `A+5` is reward
A and `-3` is a penalty. There's a prediction for every reachable situation with a move to choose.
It gives the `square`, `moves_left` and `collected`, the best moves of `planner`, `short_sighted` and
`loss_averse`, and the pairs that it `separates`.

**`predictions.csv`** has a row for each of those predictions, with its `version` first. Further
columns, such as `planner_up`, give what each move is worth. Those are rounded to six places, so
moves that aren't tied can have the same number. Take the best moves from the strategies' own
columns, which are exact.

**Only situations that separate** affects just those two files. With it ticked, they leave out the
other situations, are named `mazes-separating.json` and `predictions-separating.csv`, and the JSON's
`only_separating` is true.

**A picture**, such as `maze-original.svg`, shows a version as a participant would see it.

**`routes.csv`** always has the six columns in the example above, and a row for each version and
strategy. Only the design and the ticked versions affect it.

- **`route`** lists the squares that the strategy stands on, from the start. Each step is a best move
  in the situation that the route has reached. No move veers, though the strategy chooses knowing
  that one might. The route ends on the last reward that best moves can collect that way. So it can
  be the start alone, even for a strategy that scores well by veering.
- Where best moves tie, the route takes the one that leads to another reward soonest, and then the
  first of up, right, down and left in the original. Every other version has the original's route,
  turned.
- **`ties`** gives all the squares that were equally good, as in
  `move 1: d3 or e4 or d5; move 3: e2 or f3`. If it's empty, the route is its strategy's only one.
  Otherwise a participant who leaves the route at a tie may still be following that strategy. The
  other routes needn't collect the same rewards, and can be traced in the predictions.
- **`route_points`** is the whole number that the route wins, with no weighting of losses.
- **`average_points`** is the average on the strategy's card, with two decimals and a plain minus
  sign. It takes in veering, the other branches of ties and the moves after the route's end, so it
  can be far from `route_points`. Both numbers are the same in every version.

**Open** reads either kind of JSON back. The file's `design` has to have a `maze` and all four
settings, each in its range, and every other field is ignored. A refused file changes nothing, and
the page names one mistake.

## What's proved, and what's only tested

The proofs hold for every design, unless the page stops with an error. It does stop, rather than
give a wrong answer, if a sum overflows or a walk gets into a situation with no prediction. A test
works out the largest maze with no overflow. A saved or opened design is checked as it's read.

The proofs cover what the page works out. What it draws from that, and what its buttons ask for, are
only tested, by reading back whole boards, the previews and their captions, the inspector and each
download. Many other tests compare the code with a *slow model*, which shares no rules with it.

- **The trial and the strategies.** The proofs take trial.stet and strategy.stet as their
  definitions. That those match the rules above is only tested, with cases worked by hand and with
  the slow model. The two are compared in every reachable situation and at every sight, with up to
  11 moves in generated mazes and 20 in one small maze.
- **Best moves.** It's proved that a prediction has every best move and no other, and that no
  reachable situation is missed or made up. No strategy is sent into a wall, or left without a move
  while the trial goes on. Moves are compared in whole numbers, so rounding can't make or break a
  tie. The rounded points, the averages and the board's lines are only tested.
- **The board.** With the switch off or on, it's proved which squares are gold, dashed or out of
  reach, which have a ◆, and which situation each shows. So is that the switch never adds a gold
  square. The counts, the stars and the chart are only tested. So is that a preview has a ◆ only
  where it has arrows, that a walk has none, and that the switch changes no other screen or file.
- **The chances.** It's proved that a chance reads 0% just when the follower can't meet a separating
  situation, and 100% just when she can't avoid one, and that the trials read "never" just when one
  of the two can't meet one. Those proofs, and the switch's, take follower.stet's definition of where
  she can get to. That definition and every other percentage and number of trials are only tested.
  The sums are floating point, and are compared with the slow model's exact fractions.
- **The versions.** It's proved that every maze can be turned, that the start and every tile land
  where the version's name says, and that no reward is added, lost or changed. The turned predictions
  are just what solving the turned maze would give. With the switch off, a turned maze has its ◆ on
  the matching squares.
- **The JSON and the predictions CSV.** It's proved that each has just the chosen versions, under
  their own names, with a right prediction for each situation that you asked for and for no other.
  The JSON also has each version's own maze and start, just its rewards and separating squares, and
  the right `only_separating`. The proofs stop at the values that Stet's JSON encoder is given, and
  at the first eight cells of a row. The names of files, fields and columns, the text of a maze, the
  worths, that a1 is the top left and that nothing is listed twice are only tested, by reading the
  files back and having the slow model solve each version afresh. The pictures are only tested too.
- **Routes.** It's proved, in each version's own maze, that a route begins on the start, takes only
  best moves, notes every tie on its way, and ends on the last reward that it can collect without
  veering. Each version's moves are the original's, turned, and win the same points. Which tied move
  is taken is only tested, and so is `routes.csv` itself, line for line against the slow model, and
  its averages against the cards.
- **Replacing your design.** It's proved that the page's step for replacing a design only runs after
  a yes, or after a check has found nothing to lose. That relies on Stet's experimental model of a
  page. That the check is right, that examples and files come in no other way, and that a no changes
  nothing are only tested.
- **The rest is only tested,** which includes painting, undo, saving and walking. Opening files is
  tried with eight kinds of mistake in each field, and runs of keys are compared with a model of the
  history. That the board stays put is tried with every tool in each of the page's layouts. The
  tests' browser hides its scroll bars, so the room that's kept for one was only checked by hand.

## The code

    stet test       # runs the tests, some of them in Chromium
    stet prove      # proves the claims
    stet release    # writes the site to site/dist

It's all in site/src, where app.stet has the page and its claim about replacing a design.

- **rules/** has the model and its claims, with no vars or views. Each setting's range is beside its
  type, in trial.stet or design.stet. survey.stet has every prediction, scope.stet finds the gold
  squares, and overlay.stet decides each square's mark. The slow model is model.tests.
- **rules/exporting/** has a module for each exported file, and what those share.
- **rules/proofs/** has the longer lemmas.
- **state/** has what the page remembers. document.stet has the design and its history.
- **views/** draws it. The three screens are designing.stet, walking.stet and exporting.stet.
- A rule's tests are beside it. The page's are beside app.stet, by subject, and share **helpers/**.
  readme.tests runs the example above.

The page uses Stet's look, data table, tabs, menus, dialog, toasts, tooltips, shortcuts, icons, file
button and undo. It leaves out panes, since the columns need no resizing and have to stack on a
phone, and zoomable, since the whole maze always fits and a drag on it paints. The chances aren't in
a data table, since each row of them belongs under its pair's button.
