import error
import ./samples { nordic_scheme }

// Returns what's wrong with the sample once `from` is replaced by `to`.
fn problem(from: Str, to: Str) -> Text {
  json.decode<Scheme>(nordic_scheme.replace(from, to)).validate() catch error.Error(e) {
    return "{error.field_of(e)} {e.reason}"
  }

  "nothing"
}

test "a scheme's dimensions and rules have their own names" {
  expect problem("color", "wash") == "nothing"
  expect problem("color", "size") == "scheme.dimensions[1] repeats a name"
  expect problem("rest", "solid") == "scheme.rules[2] repeats a name"
  expect problem(`["S", "M", "L"]`, "[]") == "scheme.dimensions[1] allows no value"
}

test "a ratio has to fit the buyer's dimensions" {
  (medium, share) = (`{"size": "M"}`, "scheme.rules[0].ratio[1].of")
  expect problem(medium, `{"size": "XL"}`) == "{share}.size isn't one of the dimension's values"
  expect problem(medium, `{"leg": "32"}`) == "{share}.leg isn't one of the buyer's dimensions"
  expect problem(medium, `{}`) == "{share} must name a dimension"
  expect problem(medium, `{"size": "S"}`) == "{share} is already in the ratio"
  expect problem(medium, `{"size": "M", "color": "Navy"}`)
    == "{share} must name the same dimensions as the rest of the ratio"
  expect problem("true", "false") == "{share} mixes what the buyer keeps apart"
}

test "numbers that make no sense aren't read" {
  (from, to) =
    each(("800", "6000"), ("800", "-1"), ("2.5", "100.01"), (": 8}", ": 11}"), (": 4}", ": 0}"))
  expect json.decode<Scheme>(nordic_scheme.replace(from, to)) fails json.Error { .. }
}
