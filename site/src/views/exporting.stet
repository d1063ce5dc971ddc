// The screen on which versions are chosen and downloaded.
import icons { Icon }
import ../rules/exporting/mazes_json
import ../rules/exporting/picture
import ../rules/exporting/predictions_csv
import ../rules/exporting/routes_csv
import ../rules/exporting/selection { Selection }
import ../rules/maze { Maze }
import ../rules/overlay { Mark }
import ../rules/strategy { Pair }
import ../rules/survey { Survey }
import ../rules/symmetry { Symmetry }
import ./arrows { Arrows, Highlights }
import ./board { Thumbnail }
import ./tiles { Tokens }

var is_chosen = [true; 8]
var only_separating = false

live selection = Selection {
  versions: Symmetry.all.filter(symmetry => @is_chosen[Int(symmetry)]),
  only_separating: @only_separating,
}

pub view Exporting(survey: Frozen<Survey>) {
  live highlighted =
    overlay.marks(survey.value, Pair.all).values().filter(mark => mark.highlight != :plain)

  <div class="exporting">
    <Downloads survey={survey}/>
    <div class="versions">
      for symmetry in Symmetry.all {
        <Version original={survey.design.maze} highlighted={@highlighted} symmetry={symmetry}/>
      }
    </div>
  </div>
}

view Version(original: Maze, highlighted: [Mark], symmetry: Symmetry) {
  live maze = symmetry.maze(original)
  live marks = Map.of(highlighted, mark => {
    finding = mark.finding.turned(symmetry, original)
    (finding.situation.square, Mark { ..mark, finding })
  })

  <div class="panel version" id={symmetry.name} class.left-out={not @is_chosen[Int(symmetry)]}>
    <label><input type="checkbox" checked={edit @is_chosen[Int(symmetry)]}/>{symmetry.label}</label>
    <Thumbnail maze={@maze}>
      <Highlights maze={@maze} marks={@marks}/>
      <Tokens maze={@maze}/>
      <Arrows marks={@marks}/>
    </Thumbnail>
    if picture.lookalike(original, symmetry) is some(twin) {
      <small class="warning">"Looks the same as “{twin.label}”"</small>
    }
  </div>
}

view Downloads(survey: Frozen<Survey>) {
  live situations = survey.findings.count(finding => @selection.includes(finding))
  live versions = @selection.versions.size
  live suffix = if @selection.only_separating { "-separating" } else { "" }

  fn download_pictures() {
    for symmetry in @selection.versions {
      download("maze-{symmetry.name}.svg", picture.to_svg(symmetry.maze(survey.design.maze)))
    }
  }

  <section class="panel">
    <h2>"Export"</h2>
    <p class="muted">
      "Every version has exactly the same rewards, and its predictions turn with it."
    </p>
    <label>
      <input type="checkbox" checked={edit @only_separating}/>"Only situations that separate"
    </label>
    <p id="contents" role="status">
      if @versions == 0 {
        "Tick at least one version."
      } else {
        "{@versions.with_noun("version", "versions")} × {@situations.with_noun("situation", "situations")}"
      }
    </p>
    <Download
      label="Mazes (JSON)"
      is_main={true}
      on.press={download("mazes{@suffix}.json", mazes_json.write(survey.value, @selection))}
    >
      "Each grid with its best moves, for your experiment. It can be opened here again."
    </Download>
    <Download
      label="Predictions (CSV)"
      on.press={download(
        "predictions{@suffix}.csv",
        predictions_csv.write(survey.value, @selection),
      )}
    >
      "Best moves and what every move is worth, for your analysis."
    </Download>
    <Download label="Pictures (SVG)" on.press={download_pictures()}>
      "A file for each version, with no predictions, for your participants."
    </Download>
    <Download
      label="Routes (CSV)"
      on.press={download("routes.csv", routes_csv.write(survey.value, @selection.versions))}
    >
      "Each strategy's squares if no move veers, for your answer key. If best moves tie on the way, "
      "it takes one, and “ties” lists them all. “route_points” is what that route wins. "
      "“average_points” is the strategy's average, as on its card, which takes in veering and ties."
    </Download>
  </section>
}

view Download(label: Str, is_main: Bool = false, on.press, children: view()) {
  // The largest maze's files take seconds to write, so the button shows that it's busy first.
  action press() {
    skip if running

    await sleep(40ms)
    await on.press()
  }

  <div class="download">
    <button
      class.primary={is_main}
      disabled={@selection.versions.is_empty()}
      aria-busy={press.running}
      on.click={press()}
    >
      <Icon name={icons.download}/>{label}
    </button>
    <small class="muted">children()</small>
  </div>
}

fn download(name: Str, contents: Str) {
  Files.download(Files.from_bytes(name, "application/octet-stream", contents))
}
