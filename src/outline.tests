import ./helpers { draft_of }

fn outline_of(source: Str) -> List<Text> {
  start = draft_of(source)
  rows(start.fields, start.converted()).map(row => "{row.path}: {row.summary()}")
}

test "a field is counted among the groups that could have it" {
  expect outline_of(`[{"b":[{"x":1},{"x":null},{}]}, {"b":[]}, {}]`)
    == ["b[]: 2/3 list []", "b[].x: 2/3 number null"]
}

test "a field may be a group in one sample and a list of them in another" {
  expect outline_of(`[{"b":{"x":""}}, {"b":[{"x":"a"}]}]`) == ["b[]: group list", `b[].x: "" text`]
}

expect outline_of("\{}") == []
