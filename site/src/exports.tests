import json { Json }
import test_tabs { BrowserTab, becomes_true, css, open_tab, wait }
import ./helpers/designs { ring_design }
import ./helpers/driving { load_example, only_met, open_design, open_file }
import ./helpers/reading { saved_design, squares_with }
import ./rules/design { Design }
import ./rules/examples { Example }
import ./rules/exporting/mazes_json
import ./rules/exporting/picture
import ./rules/exporting/predictions_csv
import ./rules/exporting/routes_csv
import ./rules/exporting/selection { Selection }
import ./rules/notation { drawn }
import ./rules/survey { Survey }
import ./rules/symmetry { Symmetry }

with test_tabs

test "each preview shows its version, with the predictions turned" {
  tab = open_tab("/")
  tab.click("Export")
  expect tab.count(css(".version")) == 8 and tab.count(css(".version .warning")) == 0
  expect tab.texts(css("#rotated_90 [data-square=d7] .reward text")) == ["C", "+9"]
  expect tab.count(css("#rotated_90 [data-square=c6] .highlight")) == 1
  expect tab.count(css("#rotated_90 [data-square=c4] [data-move=down] .planner")) == 1
  expect tab.count(css("#mirrored [data-square=d3] [data-move=left] .planner")) == 1
  load_example(tab, "Empty floor")
  expect tab.count(css(".version .warning")) == 6
}

test "a preview that looks like an earlier one says which" {
  tab = open_design(ring_design)
  tab.click("Export")
  expect Symmetry.all.map(symmetry => tab.texts(css("#{symmetry.name} .warning")).join("")) == [
    "", "", "", "",
    "Looks the same as “Original”", "Looks the same as “Rotated 90°”",
    "Looks the same as “Rotated 180°”", "Looks the same as “Rotated 270°”",
  ]
}

// The claims are about a version's name in the files, and say nothing of its caption.
test "each preview's caption says what its name in the files does" {
  tab = open_tab("/")
  tab.click("Export")
  for symmetry in Symmetry.all {
    name = symmetry.name.replace("mirrored_rotated", "mirrored,_then").replace("_", " ")
    captions = tab.texts(css("#{symmetry.name} label"))
    expect captions.map(caption => caption.replace("°", "").lower_ascii()) == [name]
  }
}

test "the files have just what was chosen" {
  tab = open_tab("/")
  tab.click("Export")
  tab.click("Original")
  tab.click("Only situations that separate")
  expect tab.is_visible("7 versions × 2 situations")
  tab.click("Predictions (CSV)")
  tab.click("Pictures (SVG)")
  wait(2s)
  files = tab.downloads()
  lines = files[0].body.utf8_lossy().lines().map(line => "{line}")
  expect lines.size == 15 and lines[1].starts_with("rotated_90,c4,5,,down,left,up,")
  expect files.size == 8 and files[1].name == "maze-rotated_90.svg"
  expect files[1].body.contains(`viewBox="0 0 400 560"`)
}

test "what was chosen outlasts a change of screen, but not a reload" {
  tab = open_tab("/")
  for control in ["Export", "Original", "Only situations that separate", "Design", "Export"] {
    tab.click(control)
  }

  expect not tab.is_checked("Original") and tab.is_checked("Only situations that separate")
  expect tab.is_visible("7 versions × 2 situations")
  tab.reload()
  tab.click("Export")
  expect tab.is_visible("8 versions × 34 situations")
}

// The rules are tested as native code, so this also checks the JavaScript that the page runs.
test "each download is just what the rules write for the latest design" {
  only_separating = each(false, true)
  tab = open_tab("/")
  load_example(tab, "Thin ice")
  tab.type("Move limit", "20")
  load_example(tab, "The toll gate")
  tab.click("Replace")
  tab.click("Export")
  tab.click("Undo")
  for label in tab.texts(css(".version label"))[..5] { tab.click(label) }
  if only_separating { tab.click("Only situations that separate") }
  for label in tab.texts(css(".download button")) { tab.click(label) }
  wait(2s)

  survey = Survey(Design { ..Example.thin_ice.design(), move_limit: 20 })
  selection = Selection {
    versions: [:mirrored_rotated_90, :mirrored_rotated_180, :mirrored_rotated_270],
    only_separating,
  }

  files = Map.of(tab.downloads(), file => (file.name, file.body.utf8_lossy()))
  expect tab.downloads().size == 6
  suffix = if only_separating { "-separating" } else { "" }
  expect files.get("mazes{suffix}.json") == mazes_json.write(survey, selection)
  expect files.get("predictions{suffix}.csv") == predictions_csv.write(survey, selection)
  expect files.get("routes.csv") == routes_csv.write(survey, selection.versions)
  for symmetry in selection.versions {
    expect files.get("maze-{symmetry.name}.svg")
      == picture.to_svg(symmetry.maze(survey.design.maze))
  }
}

data Exported is Json { only_separating: Bool, versions: List<ExportedVersion> }
data ExportedVersion { predictions: List<ExportedPrediction> }
data ExportedPrediction { square: Text }

test "a partial export says so in its name and its JSON, and opens like a full one" {
  tab = open_tab("/")
  tab.click("Export")
  for label in tab.texts(css(".version label"))[1..] { tab.click(label) }
  for _ in 0..2 {
    for label in tab.texts(css(".download button")) { tab.click(label) }
    wait(2s)
    tab.click("Only situations that separate")
  }

  files = tab.downloads()
  expect files.map(file => file.name) == [
    "mazes.json", "predictions.csv", "maze-original.svg", "routes.csv",
    "mazes-separating.json", "predictions-separating.csv", "maze-original.svg", "routes.csv",
  ]
  expect files[2] == files[6] and files[3] == files[7]

  (full, partial) = (json.decode<Exported>(files[0].text()), json.decode<Exported>(files[4].text()))
  expect not full.only_separating and full.versions[0].predictions.size == 34
  expect partial.only_separating
  expect partial.versions[0].predictions.map(prediction => prediction.square) == ["d3", "f3"]
  expect files[1].text().lines().size == 35
  expect files[5].text().lines()[1..].map(line => "{line[..11]}") == ["original,d3", "original,f3"]

  tab.click("Design")
  for file in [files[0], files[4]] {
    load_example(tab, "Thin ice")
    open_file(tab, file.text())
    expect tab.stored(:local, "design") is not none
    expect saved_design(tab) == Example.three_roads.design()
  }
}

test "there's nothing to download if no version is ticked" {
  tab = open_tab("/")
  tab.click("Export")
  for label in tab.texts(css(".version label")) { tab.click(label) }
  expect tab.is_visible("Tick at least one version.") and tab.is_disabled("Mazes (JSON)")
  expect tab.is_disabled("Routes (CSV)")
}

const routes_heading = "version,strategy,route,ties,route_points,average_points"

fn download_routes(tab: BrowserTab) -> List<Text> {
  before = tab.downloads().size
  tab.click("Routes (CSV)")
  wait(1s)
  files = tab.downloads()
  expect files.size == before + 1 and files[before].name == "routes.csv"
  files[before].body.utf8_lossy().lines().map(line => "{line}")
}

test "the routes are those of the ticked versions, in the order of the previews" {
  tab = open_tab("/")
  tab.click("Export")
  for label in tab.texts(css(".version label"))[1..] { tab.click(label) }
  expect download_routes(tab) == [
    routes_heading,
    "original,planner,d3 e3 f3 g3 g2,,9,5.40",
    "original,short_sighted,d3 d4 d5,,3,3.00",
    "original,loss_averse,d3 c3 c2 c1 b1 a1,,5,5.00",
  ]

  for label in ["Original", "Mirrored", "Rotated 90°"] { tab.click(label) }
  expect download_routes(tab) == [
    routes_heading,
    "rotated_90,planner,c4 c5 c6 c7 d7,,9,5.40",
    "rotated_90,short_sighted,c4 b4 a4,,3,3.00",
    "rotated_90,loss_averse,c4 c3 d3 e3 e2 e1,,5,5.00",
    "mirrored,planner,d3 c3 b3 a3 a2,,9,5.40",
    "mirrored,short_sighted,d3 d4 d5,,3,3.00",
    "mirrored,loss_averse,d3 e3 e2 e1 f1 g1,,5,5.00",
  ]
}

test "what's shown or singled out makes no difference to the routes" {
  tab = open_tab("/")
  load_example(tab, "The toll gate")
  tab.click("Export")
  lines = download_routes(tab)
  expect lines.size == 25 and lines[0] == routes_heading
  expect lines[1] == "original,planner,a3 a2 a1 b1 c1 d1 e1 f1,,4,4.00"
  expect lines[24] == "mirrored_rotated_270,loss_averse,c1 d1 e1 e2 e3 e4 e5 e6,,3,3.00"

  tab.click("Only situations that separate")
  tab.click("Design")
  tab.click(only_met)
  tab.click(css("#short_sighted_vs_loss_averse"))
  tab.click("Show route: Full planner")
  tab.click("Export")
  expect download_routes(tab) == lines
}

test "the orchard's routes show the ties that the inspector does" {
  tab = open_tab("/")
  load_example(tab, "The orchard")
  tab.click("Export")
  lines = download_routes(tab)
  expect lines[0] == routes_heading
  expect lines[1].contains(",move 1: d3 or e4 or d5;") and lines[2].contains(",move 1: d5 or c4;")
  expect lines == routes_csv.write(Survey(Example.orchard.design()), Symmetry.all)
    .lines()
    .map(line => "{line}")
}

test "every version's averages are those on the cards, and the line under the button explains them" {
  design = each(Example.thin_ice.design(), Example.orchard.design(), Design {
    maze: drawn("# # # #\nS -2 -3 A+9\n# # # #"),
    move_limit: 2,
  })

  tab = open_design(json.encode(design))
  expect becomes_true(5s, () => not tab.texts(css(".score")).has("…"))
  cards = tab.texts(css(".score")).map(score => score.replace("−", "-"))
  tab.click("Export")
  for at, line in download_routes(tab)[1..] { expect line.ends_with(",{cards[at % 3]}") }
  explanation = tab.texts(css(".download small"))[3]
  expect explanation.contains("route_points") and explanation.contains("average_points")
}

test "an exported file opens again, and any other file changes nothing" {
  tab = open_tab("/")
  load_example(tab, "The toll gate")
  tab.click("Export")
  tab.click("Mazes (JSON)")
  wait(1s)

  other = open_tab("/", browser: "colleague")
  other.add_file("notes.json", "application/json", `{"notes":{"maze":["S"]}}`.bytes)
  other.type(css("input[type=file]"), "notes.json")
  expect other.is_visible("That isn't a JSON file that was exported from here.")
  expect squares_with(other, ".highlight") == "d3 f3"

  other.add_file("mazes.json", "application/json", tab.downloads()[0].body)
  other.type(css("input[type=file]"), "mazes.json")
  expect squares_with(other, ".highlight") == "a1 c1 a3" and other.value("Move limit") == "7"
}
