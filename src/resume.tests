import random
import ./helpers { delete, draft_of, flatten_with, sink_x }
import ./moves { Ordering }
import ./outline
import ./samples
import ./value { Value }

fn resumed(first: Str, moves: List<Move>, second: Str) -> Draft {
  draft(samples.parse(second), mapping.of(draft_of(first, moves)))
}

fn paths(fields: [Field]) -> List<Text> { outline.rows(fields, []).map(row => row.path) }

test "a field keeps its name, whatever characters that has" (drawn: Text) {
  name = each("", ".", "[]", `"`, `\`, "õ") + drawn
  inner: Group = Map.of_pairs([(name, Value.list([:list([])]))])
  first = Draft.new([Map.of_pairs([(name, Value.list([:group(inner)])), ("{name}2", Value.null)])])
  saved = mapping.of(first.with_moves([delete(name)]))
  expect draft([Map.of_pairs([("{name}2", Value.null)])], saved).original_fields == first.fields
}

test "a field in no sample keeps its place, so the others are written in the agreed order" {
  before_fax = Move { within: [], change: :reorder(Ordering { field: "a", before: "fax" }) }
  expect paths(resumed(`{"a":1,"b":2,"fax":3,"c":4}`, [before_fax], `{"a":1,"b":2,"c":4}`).fields)
    == ["b", "a", "fax", "c"]
  expect paths(resumed(`{"x":1,"a":2,"g":{"y":3}}`, [sink_x(true)], `{"x":1,"a":2}`).fields)
    == ["a", "g", "g.x", "g.y"]
}

test "a field that only the new samples have goes after the one that it follows there" {
  expect paths(resumed(`{"a":1,"b":2,"c":3}`, [delete("c")], `{"a":1,"new":2}`).fields)
    == ["a", "new", "b"]
}

test "whatever the samples' order, a new field goes just after the one that it follows" (
  seed: u64,
) {
  var rng = random.new(seed), sources = List<Text>(), with_new = List<Text>()
  (opening, closing) = each(("", ""), (`{"g":`, "}"), (`{"g":[`, "]}"))
  place = rng.below(3)
  for at in 0..3 {
    var names: List<Text> = ["a", "b", "c"]
    if at == place { names += ["x", "y", "z"] }
    rng.shuffle(edit names)
    if at == place { with_new = names }
    sources.push(opening + "\{" + names.map(name => "\"{name}\":1").join(",") + "}" + closing)
  }

  found = resumed(opening + `{"a":1,"b":1,"c":1}` + closing, [], sources.join("\n")).fields
  order = (if opening == "" { found } else { found[0].fields }).map(field => field.name)
  expect order.filter(name => name < "x") == ["a", "b", "c"]
  for at, name in with_new {
    if name < "x" { continue }
    expect order.find(name)
      == if at == 0 { 0 } else { order.find(with_new[at - 1]).map(i => i + 1) }
  }
}

test "a field takes the wider of its old and new shapes" {
  found = resumed(`{"x":1,"g":[{"y":2}]}`, [sink_x()], `{"x":[1],"g":"none"}`)
  expect paths(found.fields) == ["g[]", "g[].x[]", "g[].y"] and found.held_back_count() == 1
}

test "a group that had no fields is still one when the move into it is undone" {
  expect resumed(`{"x":1,"g":{}}`, [sink_x()], `{"x":1}`).with_moves([]).fields[1].is_group
}

test "a damaged path is refused" {
  saved = mapping.of(draft_of(`{"a":1}`))
  path = each(`"a`, `"a\`, `"\x"`, `"a"b`, "a[", "a[]b")
  expect draft(samples.parse(`{"a":1}`), Mapping {
    ..saved,
    original_fields: [path],
  }) fails Misfit { reason: "{path} isn't a field's path" }
}

test "a flatten carries on even if its inner items had no fields, and no sample has any now" {
  found = resumed(`{"c":[{"k":1,"b":[{}]}]}`, [flatten_with(["k"])], `[{"c":[]}, {"c":"none"}]`)
  expect paths(found.fields) == ["b[]", "b[].k"] and found.held_back_count() == 1
}
