# Decision Maze Designer

A web page for painting small reward mazes for behavioral experiments. It works out what a full
planner, a short-sighted one and a loss-averse one would do, and highlights the squares where a
participant's move would tell them apart. It has no server. It's written in Stet, whose pages are
experimental, and has only been tried in Chromium.

    stet run --watch    # serves it on port 8080, and needs Node 22.15 or later
    stet test           # runs the tests, some of them in Chromium
    stet prove          # proves the claims
    stet release        # writes the site to site/dist

## Using it

- **Design.** Paint walls, rewards, penalties and slippery floor, and set the move limit. Arrows
  show each strategy's best moves, and gold marks the squares that separate, each with the moves
  left in the situation that it shows. A ◆ marks a square whose arrows depend on the rewards
  collected. Inspect a square to see what every move is worth, where ≈ marks one that's short of the
  best by too little to show. Each change is saved in the browser at once. The last 1,000 steps
  can be undone, until you reload or edit in another tab.
- **Walk.** Try the maze with the arrow keys, and see which strategy your choices fit. A walk is
  forgotten when you leave its screen or change the design. Undo there takes back the last edit, and
  Step back the last move.
- **Export.** Download any of the eight rotated and mirrored versions: as JSON with the predicted
  moves, as CSV with what each move is worth too, as SVG pictures, or as a CSV of each strategy's
  route. **Open** reads the JSON back.

At 1280 by 800, each example's board, switch, chances, inspector and chart are in view together.

A click or a drag on the board doesn't move it in the window, so a brush paints only the squares that
you point at. If the figures get shorter while you're scrolled down, the page keeps some empty room
at its foot until you scroll up. On a touch screen, a swipe with Inspect still scrolls the page.

A drag of a slider is one step to undo, and until it ends, the squares that Width or Height cut off
come back, and so does the start. Key presses on one slider act as one drag, which lasts until that
slider loses the focus or something else changes the design, as the mouse on that slider can.

The page keeps one design, so export the JSON to keep another. It asks before an example or a file
replaces yours, unless yours is the same as that one or as an example, settings included. Replacing
can be undone, and keeping yours changes nothing. If the saved design can't be read, the page starts
with the first example, and says why until you dismiss that or a change is saved.

A file opens only if its design has the `maze` and all four settings, each a whole number in its
range: `move_limit` 1 to 20, `slip_tenths` 0 to 8, `lookahead` 1 to 6 and `loss_weight_quarters` 4
to 20. Other fields are ignored. A refused file changes nothing, and the page names one mistake.

With "Only situations that separate" ticked, `mazes.json` and `predictions.csv` leave out the other
situations, and are named `mazes-separating.json` and `predictions-separating.csv`. Every JSON says
which kind it is in `only_separating`, beside `design`. Open ignores that, and doesn't need it. The
box makes no difference to the routes or the pictures.

In the files, a1 is the top left square, rotations are clockwise, and mirroring swaps left and
right. In a grid, `S` is the start, `.` floor, `#` a wall, `~` slippery floor, `A+5` reward A and
`-3` a penalty. The predictions CSV rounds worths to six places, so moves that aren't tied can have
the same number. Take the best moves from the strategies' own columns, which are exact.

## Routes in writing

`routes.csv` always has the heading `version,strategy,route,ties,route_points,average_points`, and
for each ticked version a row for `planner`, `short_sighted` and `loss_averse`. Only the design and
the ticked versions affect it.

- **A route** is the squares that the strategy stands on, from the start, named as in that version.
  Each step is a best move in the situation that the route has reached. No move veers, though the
  strategy chooses knowing that one might. The route ends on the last reward that it collects, or is
  the start alone.
- **Where best moves tie,** the route takes the one that leads to another reward soonest, and then
  the first of up, right, down and left in the original. So it never ends while best moves could
  still collect a reward without veering. Every other version has the original's route, turned.
- **Ties are always shown.** In `ties`, `move 1: d3 or e4 or d5; move 3: e2 or f3` gives all the
  squares that were equally good on those moves. A route with nothing there is its strategy's only
  one. Otherwise it's one of several, and a participant who leaves it at a tie may still be following
  that strategy. The others needn't collect the same rewards, and can be traced in the predictions.
- **`route_points`** is the whole number that the written route wins: each reward once, less each
  penalty on every visit, with no weighting of losses.
- **`average_points`** is the average on that strategy's card, with two decimals and a plain minus
  sign. It takes in veering, the other branches of ties and the moves after the route's end, so it
  can be far from `route_points`. Both are the same in every version.

## Would a participant ever meet a separating choice?

A strategy's *follower* plays from the start, picks evenly among that strategy's best moves, and
slips as usual.

- **Chances.** Each pair has one under each of its strategies: that its follower, in one trial, gets
  into at least one situation that separates that pair. It's the nearest whole percent, with halves
  going up. "0%" and "100%" are exact, and any other chance that would round to them reads "<1%" or
  ">99%". While a design is being worked out, the chances read "…".
- **Trials needed** are the fewest that make at least one such meeting 95% likely, at the pair's
  lower chance, unrounded. That's "never" for a chance of zero, and "over 99" if 99 aren't enough.
  Here and in rounding, falling short of an edge by a tenth of a billionth counts as reaching it.
- **Only what strategies meet.** While this switch is on, a situation counts for a pair only if it
  separates that pair, and a follower of one of the two can get into it, however seldom. The gold,
  the counts of squares and the inspector's stars go by those. A gold square shows the earliest that
  counts. Any other shows the earliest choice that a follower of any of the three can meet there, or
  else has no arrows or ◆. Dashes, ◆, "Out of reach" and the advice on what to try still consider
  all play, and the inspector still explains every situation.
- **The chart** counts the gold squares for each move limit. With the switch on, it gives the lower
  chance of the pair that's singled out, or else of full planner against short-sighted.

The switch is off when the page loads, and isn't part of the design. It changes no best move, and
nothing on the Walk or Export screens or in the files.

## The model and its limits

These rules and limits are settled. Check that they suit your experiment.

- A participant can't pass, or choose to walk into a wall. A reward pays once, and a penalty costs
  points on every visit. The trial ends with the last move or the last reward.
- A move *off* slippery floor may veer, equally often to either side. A veer into a wall wastes it.
- The **full planner** maximizes expected points. Moves are free, so with some to spare it has many
  ties. The **short-sighted** one plans as if the trial ended after its lookahead. The
  **loss-averse** one plans to the end, and multiplies each penalty by its weight.
- Any difference in worth counts, however small, and only exactly equal moves tie. With slippery
  floor and moves to spare, a square can be gold because of less than a millionth of a point, so
  inspect a square before you rely on it.
- The best move depends on the *situation*: the square, the moves left and the rewards collected.
  Strategies are only compared in the same situation. A square is highlighted if it separates in any
  situation that a participant could reach, even by poor play. Its border is dashed if that takes
  more moves than the shortest way there.
- The board's routes and the average scores suppose that tied moves are picked evenly. A route leaves
  out the steps after which no more rewards come.
- A maze is 3 to 9 squares each way, with up to 6 rewards and 20 moves. The very largest takes a
  second or two to work out, and the page pauses for several seconds to export all of it.

## Its rules, and what's proved

The proofs hold for every maze and setting, unless the page stops with an error. They cover what the
page works out. What it draws from that, and what its buttons ask for, are only tested. The first
three rules describe the board with the switch off.

- **A square separates two strategies only when their best moves have nothing in common.** It's
  proved that a square is gold just when that's so in some reachable situation, and that no reachable
  situation is missed or made up. Where nobody can move, nothing is separated.
- **Each square shows its own predictions.** It's proved that its arrows are for the earliest
  situation there that separates, or else the earliest with a move to choose. If several are equally
  early, it may be any of them. It's also proved which squares are out of reach, and that a gold
  square is dashed just when it can be reached sooner than the situation that it shows.
- **One situation's arrows aren't passed off as all.** It's proved that a square has a ◆ just when,
  with the same moves left as it shows, some strategy's best moves there depend on the rewards
  collected. A rotated or mirrored maze has its ◆ on the matching squares. That an export preview has
  a ◆ only where it has arrows, and that a walk has none, are only tested.
- **A chance reads 0% just when the follower can't meet a separating choice, and 100% just when she
  can't avoid one.** That's proved, and so is that the trials read "never" just when one of the two
  can't meet one. Every other percentage and number of trials is only tested.
- **The switch never adds a gold square, and keeps just those where a situation counts.** That's
  proved. So is that each square then shows what "Only what strategies meet" says above, and that
  dashes, ◆ and "Out of reach" still go by all play. That the switch changes nothing on the Walk and
  Export screens or in the files is only tested.
- **Ties are always shown.** It's proved that a prediction has every best move and no other, and so
  has each entry of the JSON and each row of the predictions CSV. Moves are compared in whole
  numbers, so rounding can't make or break a tie. No strategy is sent into a wall, or left without a
  move while the trial goes on.
- **Rotated and mirrored versions keep the same rewards, and the turned predictions.** It's proved
  that every maze can be turned, that the start and every tile land where the version's name says,
  and that no reward is added, lost or changed. The turned predictions are just what solving the
  turned maze would give.
- **An exported version is true of its own maze.** It's proved that the JSON and the predictions CSV
  have just the chosen versions, each under its own name. A version has a prediction for every
  reachable situation with a move to choose, or only for those that separate if you ask for that,
  and for no other. Each gives the right square, moves left, rewards collected, best moves and
  separated pairs. The JSON also has the version's own maze and start, and just its rewards and
  separating squares, and its `only_separating` is true just when you asked for that. The files'
  names are only tested.
- **Each step of a written route is a best move, if no move veers.** That's proved in each version's
  own maze. So is that a route begins on the start, notes every tie on its way, and ends on the last
  reward that it can collect without veering. Rewards that only come by veering are left out, so a
  strategy can score well and still have the start alone as its route. Each version's moves are
  proved to be the original's, turned, and to win the same points. Which tied move is taken is only
  tested, and so is `routes.csv` itself: its rows, their names, and the squares, ties, points and
  averages written in them.
- **An example or a file never replaces your own work unless you agree.** It's proved that the page's
  step for replacing a design only runs after a yes, or after a check has found nothing to lose. That
  the check is right, that examples and files come in no other way, and that a no changes nothing are
  only tested. The check looks at the design on the page, so edits that you've undone can be lost from
  Redo with no question. This proof relies on Stet's experimental model of a page.

## Where the proofs stop, and what's only tested

- **The definitions.** The proofs take trial.stet and strategy.stet to be the model above. That's
  tested with cases worked by hand, and with a slow model that shares no rules with them. The two
  are compared in every reachable situation, at every lookahead: up to 11 moves in generated mazes,
  and 20 in one small maze.
- **The chances.** The proofs take follower.stet's definition of where a follower can get to. The
  sums are floating point. Tests compare both with the slow model, which follows each strategy in
  exact fractions, and find the same percentages and trials.
- **The files' spelling.** The JSON's proof stops at the values that Stet's encoder is given, and
  the predictions CSV's covers the first eight cells of each row. The field names and headings, the
  text of a grid, the CSV's worths, that a1 is the top left, and that nothing is listed twice are
  only tested. Tests read both files back, and have the slow model solve each version afresh.
  `routes.csv` is compared, line for line, with the routes, points and averages that the slow model
  finds in each version, and its averages with the cards too. The SVG pictures are only tested too.
- **The screen.** Tests compare whole boards, all eight previews and their captions, the inspector's
  worths and each download with what the rules give.
- The rounded points, the board's routes and average scores, the counts, the stars and the chart.
- **Opening files.** A file opens with just the settings that it states, or is refused and changes
  nothing. That's tested with drawn designs and eight kinds of mistake in each field.
- **The board stays put.** That's tested with drawn strokes of every tool, in each of the page's
  layouts, scrolled down. The tests' browser hides its scroll bars, so the room that's kept for one
  was only checked by hand.
- **Keys on a slider.** Drawn runs of keys on each slider, with interruptions, are compared with a
  model of the design and its history.
- Painting, undo, saving and walking.

Some things are checked as the page runs. A saved or opened design is refused unless it's a maze and
its numbers are in range. A file has to state them all, but one that's left out of the design saved
in the browser gets its default. A sum that overflowed, or a walk into a situation with no
prediction, would stop with an error rather than give a wrong answer. A test works out the largest
maze with no overflow.

## The code

site/src/rules has the model and its claims, with no vars or views, and its proofs/ has the longer
lemmas. The claim about replacing a design is in site/src/app.stet. site/src/state has what the page
remembers, and site/src/views draws it.

The page uses Stet's look, data table, tabs, menus, dialog, toasts, tooltips, shortcuts, icons, file
button and undo. It leaves out panes, since the columns need no resizing and have to stack on a
phone, and zoomable, since the whole maze always fits and a drag on it paints. The chances aren't in
a data table, since each row of them belongs under its pair's button.
