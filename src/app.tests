// Makes random moves on random samples, and looks for the harm that must never happen. Most of
// these checks don't convert anything back, so they don't share a mistake with the verdict.
import csv
import json
import system { FakeDisk }
import ./drawn { MoveCount, after_any_moves }
import ./helpers
import ./layout { Field }
import ./output
import ./rearrange
import ./round_trip
import ./samples
import ./value { Group, Value }
import ./written

// Adds each null, text and number in the value, with the original field that the layout says it's
// from.
fn add_facts(edit facts: Set<Text>, value: Value, field: Field) {
  match value {
    :list(items) => for item in items { add_facts(edit facts, item, field) }
    :group(group) => for name, inner in group {
      add_facts(edit facts, inner, layout.field_named(field.fields, name))
    }
    else => facts.add("{field.origin else []} {value.json()}")
  }
}

fn facts_of(sample: Group, fields: List<Field>) -> Set<Text> {
  var facts = Set<Text>()
  add_facts(edit facts, :group(sample), Field { name: "", fields })
  facts
}

fn swap_origin(edit fields: List<Field>, names: [Text], edit origin: List<Text>?) {
  edit field = fields[layout.position(fields, names[0]) else panic("the move fits its layout")]
  if names.size > 1 {
    return swap_origin(edit field.fields, names[1..], edit origin)
  }

  swap(edit field.origin, edit origin)
}

// Returns the new layout, except that a list has the origin of any list that it replaced, since a
// null in one becomes a null in the other.
fn fields_by_value(current: Draft) -> List<Field> {
  var fields = copy current.original_fields
  for move in current.moves {
    (from, to) = match move.change {
      :bundle(bundling) => (bundling.flat, bundling.outer)
      :flatten(bundling) => (bundling.outer, bundling.flat)
      else => {
        rearrange.apply(edit fields, move)
        continue
      }
    }

    var origin: List<Text>? = none
    swap_origin(edit fields, move.within + [from], edit origin)
    rearrange.apply(edit fields, move)
    swap_origin(edit fields, move.within + [to], edit origin)
  }

  fields
}

test "no value is dropped, made up or put under the wrong field, unless its field is deleted" (
  seed: u64,
  count: MoveCount,
) {
  current = after_any_moves(seed, count).draft
  fields = fields_by_value(current.value)
  kept = outline.rows(fields, []).filter_map(row => row.origin.map(origin => "{origin} "))
  for at, outcome in current.outcomes {
    converted = outcome.converted() else continue
    before = facts_of(current.samples[at], current.original_fields)
    after = facts_of(converted, fields)
    expect after
      == Set.of(before.filter_map(fact => if kept.any(origin => fact.starts_with(origin)) {
        Text(fact)
      } else {
        none
      }))

    if outcome is :exact(_) { expect after == before }
  }
}

test "two samples that differ never become one message with both called exact" (
  seed: u64,
  count: MoveCount,
) {
  current = after_any_moves(seed, count).draft
  for first, outcome in current.outcomes {
    for second, other in current.outcomes {
      if outcome is :exact(_) and outcome == other {
        expect current.samples[first] == current.samples[second]
      }
    }
  }
}

test "what's written reads back the same" (seed: u64, count: MoveCount) {
  current = after_any_moves(seed, count).draft
  for sample in current.converted() {
    expect samples.parse(layout.in_order(:group(sample), current.fields).json()) == [copy sample]
  }

  saved = mapping.of(current.value)
  expect json.decode_saved<mapping.Mapping>(json.encode(saved)) == saved
  expect saved.harmed_samples.is_empty() == saved.is_lossless
  for harm in saved.harmed_samples {
    expect saved.steps.any(step => step.harms_samples.has(harm.sample))
  }
}

test "the written mapping tells the truth about the files beside it" (seed: u64, count: MoveCount)
    with Fs, Disk, FileInfo, FileControl = FakeDisk.new() {
  current = after_any_moves(seed, count).draft
  output.write(written.folder, current.value)
  saved = written.decoded_mapping()
  saved_moves = saved.steps.map(step => step.move)
  expect saved_moves == current.moves

  held = saved.harmed_samples.filter(harm => harm.is_held_back).map(harm => harm.sample)
  expect (held + saved.converted_samples).sorted() == [1, 2, 3, 4, 5, 6]
  expect samples_in("held-back.jsonl") == held.map(number => copy current.samples[number - 1])

  converted = samples_in("converted.jsonl")
  expect converted.size == saved.converted_samples.size
  for line, number in saved.converted_samples {
    expect current.outcomes[number - 1].converted() is some(shown) and converted[line] == shown
    comes_back =
      round_trip.backward(converted[line], saved_moves) == :arrived(current.samples[number - 1])
    expect comes_back == saved.harmed_samples.all(harm => harm.sample != number)
  }
}

fn samples_in(file_name: Str) -> List<Group> {
  written.text(file_name).lines().map(line => helpers.message(line))
}

// Adds what a table has to show of the group, by heading. The drawn names need no quotes.
fn add_cells(edit cells: Map<Text, Text>, group: Group, prefix: Str, paths: [Text]) {
  for name, value in group {
    path = "{prefix}{name}"
    list_path = paths.first_where(other => other.ends_with("[]") and other.cut('[').0 == path)
    match value {
      :group(inner) if list_path is none and not inner.is_empty() =>
        add_cells(edit cells, inner, "{path}.", paths)
      :text(text) if text != "" => cells[list_path else path] = text
      else => cells[list_path else path] = value.json()
    }
  }
}

test "the table has just the values of converted.jsonl, each under its own field's heading" (
  seed: u64,
  count: MoveCount,
) with Fs, Disk, FileInfo, FileControl = FakeDisk.new() {
  output.write(written.folder, after_any_moves(seed, count).draft.value)
  saved = written.decoded_mapping()
  paths = saved.fields.filter_map(pair => pair.to)
  rows = csv.rows(written.text("converted.csv"), ',')
  headings = rows[0]
  expect headings == [Text("#")] + paths.filter(path => headings.has(path))

  converted = samples_in("converted.jsonl")
  expect rows.size == converted.size + 1
  for line, sample in converted {
    var expected = Map<Text, Text>(), found = Map<Text, Text>()
    expected["#"] = "{saved.converted_samples[line]}"
    add_cells(edit expected, sample, "", paths)
    for at, cell in rows[line + 1] {
      if not cell.is_empty() { found[headings[at]] = cell }
    }

    expect found == expected and rows[line + 1].size == headings.size
  }
}

test "undoing every move gives back the start, and redoing them the end" (
  seed: u64,
  count: MoveCount,
) {
  var app = after_any_moves(seed, count)
  end = copy app.draft
  for _ in end.moves { app.undo() }
  expect app.draft.fields == end.original_fields
  expect app.draft.outcomes == end.samples.map(sample => round_trip.Outcome.exact(sample))
  for _ in end.moves { app.redo() }
  expect app.draft.fields == end.fields and app.draft.outcomes == end.outcomes
}
