import json
import test_tabs { becomes_true, css, open_tab }
import ./helpers/designs { fork_design }
import ./helpers/driving { load_example, open_design, paint }
import ./helpers/reading { squares_with }
import ./rules/choice { listed }
import ./rules/grid { Direction }
import ./rules/samples { crowded_design }
import ./rules/strategy { Strategy }
import ./rules/survey { Survey }
import ./views/wording

with test_tabs

test "each pair's squares are counted, and can be highlighted alone" {
  tab = open_tab("/")
  load_example(tab, "The toll gate")
  expect tab.is_visible("3 squares separate strategies")
  expect tab.texts(css("#disagreements b")) == ["2", "3", "1"]
  tab.click(css("#planner_vs_short_sighted"))
  expect squares_with(tab, ".highlight") == "c1 a3"
  tab.click(css("#planner_vs_short_sighted"))
  expect squares_with(tab, ".highlight") == "a1 c1 a3"
}

test "the inspector gives each move's worth, and boxes the best" {
  tab = open_tab("/")
  expect tab.is_visible("Square d3") and tab.is_visible("Separates all three strategies.")
  expect tab.texts(css(".worth")).join(" ") == "· 5.40 3.00 5.00 · 0.00 3.00 0.00 · 4.50 3.00 5.00"
  expect tab.texts(css("mark")) == ["5.40", "3.00", "5.00"] and tab.count(css(".tie")) == 0
}

test "a square's other situations can be picked, and their ties are shown" {
  tab = open_tab("/")
  expect tab.texts(css("#inspector option")) == [
    "★ 5 moves left, nothing collected", "3 moves left, nothing collected",
    "1 move left, nothing collected", "1 move left, A collected",
  ]
  tab.type("Situation", "1 move left, A collected")
  expect tab.is_visible("Separates nobody: each pair shares a best move.")
  expect tab.count(css("mark")) == 9 and tab.count(css(".tie")) == 3
}

test "the verdict names the strategies that part" {
  tab = open_tab("/")
  paint(tab, "Inspect", ["f3"])
  expect tab.is_visible("Separates Loss-averse from the other two.")
  load_example(tab, "The toll gate")
  paint(tab, "Inspect", ["c1"])
  expect tab.is_visible("Separates Full planner from the other two.")
  paint(tab, "Inspect", ["a1"])
  expect tab.is_visible("Separates Full planner from Loss-averse.")
  load_example(tab, "Thin ice")
  paint(tab, "Inspect", ["b2"])
  expect tab.is_visible("Separates Short-sighted from the other two.")
}

test "a square with no choice says why" {
  tab = open_tab("/")
  paint(tab, "Inspect", ["d1"])
  expect tab.is_visible("This is a wall.")
  paint(tab, "Inspect", ["a1"])
  expect tab.is_visible("Nobody has a move to choose here, since the trial is over.")
  paint(tab, "Inspect", ["b5"])
  expect tab.is_visible("Nobody can get here before the trial ends.")
}

test "a maze that separates nothing gets advice" {
  tab = open_tab("/")
  paint(tab, "Wall", ["c3", "e3", "d4"])
  expect tab.is_visible("The start is walled in. Erase a wall beside it.")
  expect tab.is_visible("No square separates strategies yet")
    and squares_with(tab, ".highlight") == ""
  load_example(tab, "Empty floor")
  tab.click("Replace")
  expect tab.is_visible("Paint a reward, so that there's something to plan for.")
  expect tab.is_visible("There are no predictions without a reward.")
}

test "the advice is about the first pair that no square separates" {
  advice = css("#disagreements > p")
  tab = open_design(fork_design(2))
  expect tab.is_visible("No square separates strategies yet")
  expect tab.texts(advice)
    == ["Try a small reward in sight and a large one beyond it, with too few moves for both."]

  tab.type("Move limit", "3")
  expect tab.is_visible("1 square separates strategies")
  expect tab.texts(css("#disagreements b")) == ["1", "0", "1"]
  expect tab.texts(advice)
    == ["Try a penalty on the way to the best reward, or beside slippery floor."]

  load_example(tab, "Three roads")
  tab.click("Replace")
  expect tab.texts(advice) == []
}

test "the inspector opens on the situation that the board shows" {
  tab = open_tab("/")
  load_example(tab, "The orchard")
  expect tab.value("Situation") == "6 moves left, nothing collected"
  expect tab.texts(css("mark")) == ["7.00", "7.00", "2.00", "2.00", "7.00", "7.00"]
}

// Up and left are sure to win the point. Down fails to about twice in a billion trials.
test "a move that falls short by less than a millionth doesn't look tied with the best" {
  maze = `"maze":[". ~ ~","# . .","A+1 . S",". ~ ~"]`
  tab = open_design(`{"move_limit":12,"slip_tenths":2,` + maze + `}`)
  expect tab.texts(css(".worth"))[..4] == ["1.00", "·", "≈1.00", "1.00"]
  expect tab.has_text(css("#inspector"), "≈ falls short of the best by less than a millionth.")
  load_example(tab, "Three roads")
  tab.click("Replace")
  expect not tab.has_text(css("#inspector"), "≈")
}

test "a tiny loss doesn't look tied with nothing" {
  maze = `"maze":["S . ~ -6","F+7 . -4 A+3","# -8 C+9 -5","~ -1 . .",". ~ . D+8"]`
  tab = open_design(`{"move_limit":8,"slip_tenths":1,` + maze + `}`)
  tab.press_in(css("#maze"), "right")
  tab.type("Situation", "5 moves left, F collected")
  expect tab.texts(css(".worth"))[8..] == ["·", "−0.0001", "0.0000", "0.0000"]
}

// What a reader takes a cell to say: its number, and whether it's marked as only nearly that.
fn reading_of(cell: Str) -> (F64, Bool) {
  number = cell.replace("≈", "").replace("−", "-").to_float() else panic("that isn't a number")
  (number, cell.starts_with("≈"))
}

// Near misses are common with one reward, plenty of ice and many moves to spare.
test "a move's worth reads like the best one's just when they tie" (seed: u32) {
  set_time_limit(120s)
  var design = crowded_design(seed)
  design.move_limit = 20
  for square in design.maze.squares() {
    tile = design.maze.tile(square)
    if tile is :reward(:b | :c, _) | :penalty(1..=6) { design.maze.paint(square, :ice, 1) }
  }

  tab = open_design(json.encode(design))
  expect becomes_true(10s, () => not tab.is_visible("Working out the predictions…"))
  for finding in Survey(design).choices_at(design.maze.start) {
    tab.type("Situation", wording.situation(design.maze, finding.situation))
    cells = tab.texts(css(".worth"))
    for row, strategy in Strategy.all {
      best = listed(finding.prediction.of(strategy))
      top = reading_of(cells[4 * row + Int(best[0])])
      for column, move in Direction.all {
        worth = finding.points[row].at(move) else continue
        shown = reading_of(cells[4 * row + column])
        expect (shown == top) == best.has(move) and (shown.0 - worth).abs() < 0.00501
        expect not shown.1 or (shown.0 == top.0 and not best.has(move))
      }
    }
  }
}
