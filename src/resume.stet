// Carries on from a written mapping, on samples that may lack any of its fields.
import json
import ./draft { Baseline, Draft }
import ./layout { Field }
import ./mapping { Mapping }
import ./moves { Move }
import ./placement
import ./rearrange { Misfit }
import ./value { Group }

// The original layout has the fields of both the samples and the mapping. So the moves fit it,
// unless the samples have a name that one of them needs.
pub fn draft(take samples: List<Group>, saved: Mapping) -> Draft {
  claim if succeeds {
    identical(result.samples.value, samples) and result.moves == saved.steps.map(step => step.move)
  }

  known = layout_of(saved.original_paths())
  if not samples.any(sample => known.any(field => sample.has(field.name))) {
    fail Misfit { reason: "they have none of its top-level fields" }
  }

  var original = layout.infer(samples, known)
  mark_groups(edit original, saved.moves())
  baseline = Baseline { moves: saved.moves(), fields: new_layout(original, saved) }
  Draft.starting_at(samples, original, baseline)
}

// Making the moves again may not give the order that the mapping lists. That's because an older
// mapping lacks the original layout's order, and so does any that was carried on from it.
fn new_layout(original: List<Field>, saved: Mapping) -> List<Field> {
  known = layout_of(saved.new_paths())
  var fields = rearrange.after(original, saved.moves())
  placement.put_in_known_order(edit fields, known)
  fields
}

fn layout_of(paths: [Text]) -> List<Field> {
  var fields = List<Field>()
  for path in paths { add_path(edit fields, path) }
  fields
}

// Adds the field of a path such as branches[].address."a.b", and the groups that lead to it.
fn add_path(edit fields: List<Field>, path: Str) {
  (name, after_name) = first_name(path) else fail Misfit { reason: "{path} isn't a field's path" }
  at = layout.position(fields, name) else {
    fields.push(Field { name })
    fields.size - 1
  }

  var rest = after_name, depth: Size = 0
  while rest.strip_prefix("[]") is some(shorter) { (rest, depth) = (shorter, depth + 1) }
  fields[at].list_depth = depth
  if rest.is_empty() { return }
  inner = rest.strip_prefix(".") else fail Misfit { reason: "{path} isn't a field's path" }
  fields[at].is_group = true
  add_path(edit fields[at].fields, inner)
}

const after_word = ascii_set(".[")

// Undoes `layout.spelled` at the start of a path, and returns the name and what follows it.
fn first_name(path: Str) -> (Text, Str)? {
  if not path.starts_with(`"`) {
    end = path.bytes.find_in(after_word) else path.size
    return (Text(path[..end]), path[end..])
  }

  var end = 1
  while try path.get(end) != '"' {
    end += if path[end] == '\\' { 2 } else { 1 }
  }

  (try json.unquote(path[..=end]), path[end + 1..])
}

// A path doesn't show that a field is a group if it had no fields, but a move that needs a group
// does.
fn mark_groups(edit original: List<Field>, moves: [Move]) {
  var fields = copy original
  for move in moves {
    if needed_group(move) is some(names) and mark_group(edit fields, names) is some(origin) {
      _ = mark_group(edit original, origin)
    }

    rearrange.apply(edit fields, move)
  }
}

fn needed_group(move: Move) -> List<Text>? {
  match move.change {
    :sink(transfer) | :deal(transfer) => move.within + [transfer.group]
    :flatten(bundling) => move.within + [bundling.outer, bundling.inner]
    else => none
  }
}

// Returns the origin of the field that the names lead to.
fn mark_group(edit fields: List<Field>, names: [Text]) -> List<Text>? {
  edit field = fields[try layout.position(fields, names[0])]
  if names.size > 1 { return mark_group(edit field.fields, names[1..]) }
  field.is_group = true
  field.origin
}
