import ./helpers { draft_of }
import ./outline

// Describes each move of one kind that's offered for a field, with the samples that it would harm.
fn offered(json: Str, path: Str, kind: Kind) -> List<Text> {
  start = draft_of(json)
  rows = outline.rows(start.fields, start.converted())
  row = rows.first_where(each_row => each_row.path == path) else panic("no such field")
  for_row(start, row).filter(each_offer => each_offer.kind == kind).map(found => {
    :tried(harmed) = found.forecast else panic("it's small enough to try")
    "{found.move.describe()} {harmed}"
  })
}

test "a field can go into each group beside it, and not into itself" {
  expect offered(`[{"x":{},"a":{},"b":[{}],"c":[1]}, {"x":{},"a":{},"b":[]}]`, "x", :sink)
    == ["Move x into a []", "Move x into b [1]"]
  expect offered(`{"x":1}`, "x", :lift) == []
}

test "a move into an optional group loses something only if it's both missing and empty" {
  expect offered(`[{"x":1}, {"x":1,"g":{"y":2}}]`, "x", :sink) == ["Move x into g []"]
  expect offered(`[{}, {"x":1,"g":{}}]`, "x", :sink) == ["Move x into g []"]
  expect offered(`[{"x":1}, {"x":1,"g":{}}]`, "x", :sink) == ["Move x into g [1]"]
}

test "a lift out of a group that doesn't repeat loses nothing" {
  expect offered(`[{}, {"g":null}, {"g":{}}, {"g":{"x":null}}, {"g":{"x":1,"y":2}}]`, "g.x", :lift)
    == ["Lift x out of g []"]
}

test "a field whose name is taken gets another" {
  json = `{"x":1,"g":{"x":2,"g":3},"g_g":4}`
  expect offered(json, "g.x", :lift) == ["Lift x out of g as g_x []"]
  expect offered(json, "g.g", :lift) == ["Lift g out of g as g_g_2 []"]
  expect offered(json, "x", :sink) == ["Move x into g as x_2 []"]
}
