// The order of fields, on a fresh start and when carrying on.
import io
import json
import random
import system { FakeDisk }
import ./app { App }
import ./drawn { MoveCount }
import ./helpers { delete, draft_of, paths, resumed, sink_x }
import ./layout { Field }
import ./mapping
import ./moves { Move, Ordering }
import ./output
import ./resume
import ./samples
import ./testers { Tester }
import ./value { Group, Value }
import ./written

with Fs, Disk, FileInfo, FileControl = FakeDisk.new()

// Returns a group with some of these fields, in this order. A few hold more groups of that kind.
fn some_of(edit rng: random.Rng, names: [Text], depth: Int) -> Group {
  var group = Map<Text, Value>()
  for name in names {
    if rng.below(2) == 0 { continue }
    group[name] = match rng.below(if depth == 0 { 1 } else { 4 }) {
      0 | 1 => :null
      2 => :group(some_of(edit rng, names, depth - 1))
      else => :list(List.filled_by(3, _ => :group(some_of(edit rng, names, depth - 1))))
    }
  }

  group
}

test "if one order agrees with every sample, the layout changes no sample's order" (seed: u64) {
  var rng = random.new(seed), names: List<Text> = ["a", "b", "c", "d", "e", "f"]
  rng.shuffle(edit names)
  start = List.filled_by(1 + rng.below(6), _ => some_of(edit rng, names, 2))
  fields = layout.infer(start)
  for sample in start {
    expect layout.in_order(:group(sample), fields).json() == Value.group(sample).json()
  }
}

fn names_from(source: Str, known_names: [Str] = []) -> Text {
  known = known_names.map(name => Field { name })
  layout.infer(samples.parse(source), known).map(field => field.name).join(" ")
}

test "where the samples leave a choice, a field goes just after the last one that it follows" {
  expect names_from(`[{"a":1,"b":1}, {"a":1,"c":1}, {"d":1}]`) == "d a c b"
  expect names_from(`[{"a":1,"n":1}, {"b":1,"n":1}, {"c":1}]`, ["a", "b", "c"]) == "a b n c"
  expect names_from(`[{"a":1,"x":1}, {"a":1,"y":1}, {"x":1,"y":1}]`, ["a", "b"]) == "a x y b"
}

test "where the samples contradict each other, the field that appears first stays first" {
  expect names_from(`[{"a":1,"b":1,"c":1}, {"c":1,"b":1,"a":1}]`) == "a b c"
  expect names_from(`[{"a":1,"b":1}, {"b":1,"c":1}, {"c":1,"a":1}]`) == "a b c"

  // That doesn't upset the fields that they agree on.
  expect names_from(`[{"a":1,"b":1,"x":1}, {"b":1,"a":1,"y":1}, {"x":1,"y":1}]`) == "a b x y"
}

test "when a layout is put in a known order, each other field stays after the one that it follows" {
  var fields = draft_of(`{"n":1,"a":{"p":1,"m":1,"q":1},"z":1,"y":1,"b":1}`).fields
  put_in_known_order(edit fields, draft_of(`{"b":1,"gone":1,"a":{"q":1,"p":1}}`).fields)
  expect paths(fields) == ["n", "b", "a", "a.q", "a.p", "a.m", "z", "y"]
}

test "a field in no sample keeps its place, so the others are written in the agreed order" {
  before_fax = Move { within: [], change: :reorder(Ordering { field: "a", before: "fax" }) }
  expect paths(resumed(`{"a":1,"b":2,"fax":3,"c":4}`, [before_fax], `{"a":1,"b":2,"c":4}`).fields)
    == ["b", "a", "fax", "c"]
  expect paths(resumed(`{"x":1,"a":2,"g":{"y":3}}`, [sink_x(true)], `{"x":1,"a":2}`).fields)
    == ["a", "g", "g.x", "g.y"]
}

test "a field that only the new samples have goes after the one that it follows there" {
  expect paths(resumed(`{"a":1,"b":2,"c":3}`, [delete("c")], `{"a":1,"new":2}`).fields)
    == ["a", "new", "b"]
}

test "whatever the samples' order, a new field goes just after the one that it follows" (
  seed: u64,
) {
  var rng = random.new(seed), sources = List<Text>(), with_new = List<Text>()
  (opening, closing) = each(("", ""), (`{"g":`, "}"), (`{"g":[`, "]}"))
  place = rng.below(3)
  for at in 0..3 {
    var names: List<Text> = ["a", "b", "c"]
    if at == place { names += ["x", "y", "z"] }
    rng.shuffle(edit names)
    if at == place { with_new = names }
    sources.push(opening + "\{" + names.map(name => "\"{name}\":1").join(",") + "}" + closing)
  }

  found = resumed(opening + `{"a":1,"b":1,"c":1}` + closing, [], sources.join("\n")).fields
  order = (if opening == "" { found } else { found[0].fields }).map(field => field.name)
  expect order.filter(name => name < "x") == ["a", "b", "c"]
  for at, name in with_new {
    if name < "x" { continue }
    expect order.find(name)
      == if at == 0 { 0 } else { order.find(with_new[at - 1]).map(i => i + 1) }
  }
}

test "carrying on keeps the order of a mapping's fields, whichever version wrote it" (
  seed: u64,
  count: MoveCount,
) {
  var rng = random.new(seed)
  earlier = drawn.after_any_moves(seed, count).draft
  if earlier.moves.is_empty() or earlier.original_fields.is_empty() { return }
  var before = mapping.of(earlier.value)
  if each(false, true) { before.original_fields.clear() }
  for _week in 0..3 {
    source = earlier.samples.map(sample => drawn.thinned(edit rng, :group(sample)).json())
      + ["\{\"{earlier.original_fields[0].name}\":null}"]
    var app = App.new(resume.draft(samples.parse(source.join("\n")), before))
    for _ in earlier.moves { app.undo() }
    for _ in earlier.moves { app.redo() }

    after = mapping.of(app.draft.value)
    listed = before.fields.filter_map(pair => pair.to)
    expect after.fields.filter_map(pair => pair.to).filter(path => listed.has(path)) == listed
    expect app.rows.map(row => row.path).filter(path => listed.has(path)) == listed
    expect after.original_fields.filter(path => before.original_fields.has(path))
      == before.original_fields
    before = after
  }
}

test "a new field is placed in the original layout, and doesn't go along with its neighbor" {
  var tester = Tester(samples.parse(`{"code":1,"email":"a","phone":"b"}`))
  tester.press("JJw")
  tester = Tester.carrying_on(samples.parse(`{"code":3,"fax":"f","email":"a","phone":"b"}`))
  tester.press("w")
  expect written.decoded_mapping().original_fields == ["code", "fax", "email", "phone"]
  expect written.table_rows() == ["#,fax,email,phone,code", "1,f,a,b,3"]
}

test "undoing a mapping's move gives back the original order, unless the mapping lacks it" {
  (is_older, undone) = each((false, "#,a,b,c"), (true, "#,b,c,a"))
  start = samples.parse(`{"a":1,"b":2,"c":3}`)
  var tester = Tester(start)
  tester.press("JJw")
  if is_older {
    older = json.encode(written.decoded_mapping()).replace(`"original_fields":["a","b","c"],`, "")
    io.save(output.File.mapping.path(written.folder), older)
  }

  tester = Tester.carrying_on(start)
  tester.press("w")
  expect written.table_rows()[0] == "#,b,c,a"
  tester.press("uw")
  expect written.table_rows()[0] == undone
}

test "a converted sample takes the mapping's order, and one that's held back keeps its own" {
  var tester = Tester(samples.parse(`{"a":[1],"b":2}`))
  tester.press("lw")
  tester = Tester.carrying_on(samples.parse(`[{"b":5,"a":[1]}, {"b":6,"a":[1,2]}]`))
  tester.press("w")
  expect written.converted_lines() == [`{"a":1,"b":5}`]
  expect written.text("held-back.jsonl") == `{"b":6,"a":[1,2]}` + "\n"
}
