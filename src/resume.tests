import ./helpers { delete, draft_of, flatten_with, paths, resumed, sink_x }
import ./samples
import ./value { Value }

test "a field keeps its name, whatever characters that has" (drawn: Text) {
  name = each("", ".", "[]", `"`, `\`, "õ") + drawn
  inner: Group = Map.of_pairs([(name, Value.list([:list([])]))])
  first = Draft.new([Map.of_pairs([(name, Value.list([:group(inner)])), ("{name}2", Value.null)])])
  saved = mapping.of(first.with_moves([delete(name)]))
  expect draft([Map.of_pairs([("{name}2", Value.null)])], saved).original_fields == first.fields
}

test "a field takes the wider of its old and new shapes" {
  found = resumed(`{"x":1,"g":[{"y":2}]}`, [sink_x()], `{"x":[1],"g":"none"}`)
  expect paths(found.fields) == ["g[]", "g[].x[]", "g[].y"] and found.held_back_count() == 1
}

test "a group that had no fields is still one when the move into it is undone" {
  expect resumed(`{"x":1,"g":{}}`, [sink_x()], `{"x":1}`).with_moves([]).fields[1].is_group
}

test "a damaged path is refused" {
  saved = mapping.of(draft_of(`{"a":1}`))
  path = each(`"a`, `"a\`, `"\x"`, `"a"b`, "a[", "a[]b")
  expect draft(samples.parse(`{"a":1}`), Mapping {
    ..saved,
    original_fields: [path],
  }) fails Misfit { reason: "{path} isn't a field's path" }
}

test "a flatten carries on even if its inner items had no fields, and no sample has any now" {
  found = resumed(`{"c":[{"k":1,"b":[{}]}]}`, [flatten_with(["k"])], `[{"c":[]}, {"c":"none"}]`)
  expect paths(found.fields) == ["b[]", "b[].k"] and found.held_back_count() == 1
}
