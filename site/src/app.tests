// The figures in the page tests were worked out by hand, or by a separate solver.
import test_tabs { css, open_tab, role }
import ./helpers/reading { arrows_on, squares_with }

with test_tabs

test "the first screen draws a maze" {
  tab = open_tab("/")
  expect squares_with(tab, ".wall") == "d1 a2 b2 d2 b4 c4 e4 g4 c5"
  expect squares_with(tab, ".ice") == "f1 f2 f3"
  expect squares_with(tab, ".penalty") == "e1 g1 f4"
  expect squares_with(tab, ".reward") == "a1 g2 d5"
  expect squares_with(tab, ".start") == "d3"
  expect tab.texts(css("#maze .reward text")) == ["B", "+5", "C", "+9", "A", "+3"]
  expect squares_with(tab, ".out-of-reach") == "b5"
}

test "squares are highlighted where the best moves have nothing in common" {
  tab = open_tab("/")
  expect squares_with(tab, ".highlight") == "d3 f3"
  expect arrows_on(tab, "d3") == ["→", "↓", "←"]
  expect arrows_on(tab, "f3") == ["→", "→", "↑"]
}

test "a tie is drawn in full, and doesn't separate" {
  tab = open_tab("/")
  expect arrows_on(tab, "c3") == ["↑", "↑→←", "↑"]
}

test "each strategy has its average score, and lines that can be hidden" {
  tab = open_tab("/")
  expect tab.texts(css(".score")) == ["5.40", "3.00", "5.00"]

  // The full planner gets from f3 to g3 six times in ten.
  expect tab.attribute(css(".route.planner [x1='550'][y1='250'][x2='650']"), "stroke-width")
    == "5.8"

  // The loss-averse strategy goes by c3 and c1 to a1.
  expect tab.count(css(".route.loss_averse line")) == 5
  expect tab.count(css(".route.loss_averse [x1='250'][y1='250'][x2='250'][y2='150']")) == 1
  tab.click("Show route: Loss-averse")
  expect tab.count(css(".route.loss_averse")) == 0 and tab.count(css(".route")) == 2
}

test "every screen fits a phone" {
  tab = open_tab("/")
  tab.resize(360, 740)
  for screen in ["Walk", "Export", "Design"] {
    tab.click(role(:tab, screen))
    expect not tab.overflows_horizontally(css("html"))
  }
}

test "nothing that's done at random breaks the page" {
  set_time_limit(120s)
  open_tab("/").run_random_steps(60)
}
