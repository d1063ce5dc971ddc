import ./examples { Example }
import ./samples { Sketch }

table Field            | too_low: Str | too_high: Str {
  maze                 | `["S"]`      | `["S S S","S S S","S S S"]`
  move_limit           | "0"          | "21"
  slip_tenths          | "-1"         | "9"
  lookahead            | "0"          | "7"
  loss_weight_quarters | "3"          | "21"
}

type Mistake = left_out | misspelled | repeated | too_low | too_high | fraction | quoted | null

fn member(name: Str, value: Str) -> Text { "{json.quote(name)}:{value}" }

fn members(design: Design, field: Field, mistake: Mistake?) -> List<Text> {
  right = match field {
    :maze => json.encode(design.maze)
    :move_limit => "{design.move_limit}"
    :slip_tenths => "{design.slip}"
    :lookahead => "{design.lookahead}"
    :loss_weight_quarters => "{design.loss_weight}"
  }

  match mistake else return [member(field.name, right)] {
    :left_out => []
    :misspelled => [member("{field.name}s", right)]
    :repeated => [member(field.name, right), member(field.name, field.too_high)]
    :too_low => [member(field.name, field.too_low)]
    :too_high => [member(field.name, field.too_high)]
    :fraction => [member(field.name, "4.5")]
    :quoted => [member(field.name, json.quote(right))]
    :null => [member(field.name, "null")]
  }
}

// The file also has fields that mean nothing to the page, inside its design and beside it.
fn file_with(design: Design, mistakes: [(Field, Mistake)]) -> Text {
  written = Field.all.flat_map(
    field => members(design, field, mistakes.first_where(made => made.0 == field)?.1)
  )
  `{"move_limit":3,"design":{"slip":1,` + written.join(",") + `}}`
}

// The field that the file is refused for, or none if it opens.
fn blamed(file: Str) -> Text? {
  _ = design_in(file) catch why {
    return match why {
      :not_exported => "the whole file"
      :wrong_maze => "maze"
      :wrong_setting(setting) => setting.name
    }
  }

  none
}

test "a file opens with just the settings that it states, and any mistake refuses it" (
  sketch: Sketch,
  move_limit: MoveLimit,
  slip: Slip,
  lookahead: Lookahead,
  loss_weight: Weight,
  first: (Field, Mistake),
  others: List<(Field, Mistake)>,
) {
  design = Design { maze: sketch.maze(), move_limit, slip, lookahead, loss_weight }
  expect design_in(file_with(design, [])) == design
  expect blamed(file_with(design, [first])) == first.0.name

  mistakes = [first] + others
  expect mistakes.any(made => blamed(file_with(design, mistakes)) == made.0.name)
}

test "a setting opens in just the range that its refusal gives" {
  (setting, number) = (each(Setting.all), each(-1..23))
  field = Field.from_name(setting.name) else panic("a file has no such field")
  file = file_with(Example.blank.design(), [(field, :too_low)])
    .replace(member(field.name, field.too_low), member(field.name, "{number}"))
  expect blamed(file) == if setting.least <= number <= setting.most { none } else { setting.name }
}

expect design_in(`{"design":{"maze":["S . .",". . .",3]}}`) fails Refusal.wrong_maze

test "nothing in particular is blamed unless the file is JSON and has a design" {
  file = each("", "[]", `{}`, `{"design":null}`, `{"design":[]}`, `{"design":{"move_limit":25}`)
  expect design_in(file) fails Refusal.not_exported
}
