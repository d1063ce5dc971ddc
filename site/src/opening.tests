// A file opens with just the settings that it states, or she's told what to correct.
import test_tabs { css, open_tab }
import ./helpers/designs { ring_file }
import ./helpers/driving { open_file }
import ./helpers/reading { squares_with }

with test_tabs

// Opens the file over a maze of her own, which has to stay as it is, with no question asked.
fn expect_refused(file: Str, message: Str) {
  tab = open_tab("/")
  for key in ["w", "left", "enter"] { tab.press_in(css("#maze"), key) }
  mine = tab.stored(:local, "design")
  open_file(tab, file)
  expect not tab.is_visible("Replace") and not tab.screen().contains("Opened")
  expect tab.is_visible(message)
  expect tab.stored(:local, "design") == mine
  tab.click("Undo")
  expect tab.stored(:local, "design") != mine and tab.is_disabled("Undo")
}

test "a misspelled or wrong move limit is named, with its range" {
  written = each(
    `"move_limt":6`,
    `"move_limit":25`,
    `"move_limit":0`,
    `"move_limit":6.5`,
    `"move_limit":"6"`,
    `"move_limit":null`,
  )
  expect_refused(
    ring_file.replace(`"move_limit":6`, written),
    "That file's design needs move_limit, as a whole number from 1 to 20.",
  )
}

test "so is each other setting" {
  (right, wrong, name, range) = each(
    (`"lookahead":2,`, "", "lookahead", "1 to 6"),
    (`"slip_tenths":4`, `"slip_tenths":9`, "slip_tenths", "0 to 8"),
    (`"loss_weight_quarters":9`, `"loss_weight_quarters":3`, "loss_weight_quarters", "4 to 20"),
  )
  expect_refused(
    ring_file.replace(right, wrong),
    "That file's design needs {name}, as a whole number from {range}.",
  )
}

test "a file with no start, or too few squares, is refused for its maze" {
  file = each(ring_file.replace("S", "."), `{"design":{"maze":["S"]}}`)
  expect_refused(file, "The maze in that file is wrong or missing.")
}

test "a file that isn't JSON, or has no design, wasn't exported from here" {
  file = each("version,square", `{"versions":[]}`)
  expect_refused(file, "That isn't a JSON file that was exported from here.")
}

test "a note in the design is ignored" {
  tab = open_tab("/")
  open_file(tab, ring_file.replace(`"lookahead"`, `"note":"pilot","lookahead"`))
  expect tab.is_visible("Opened maze.json.")
  expect squares_with(tab, ".reward") == "a1 c1" and tab.value("Move limit") == "6"
}
