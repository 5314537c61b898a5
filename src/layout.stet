// The shape that a set of messages share: which fields there are, in what order, and which of them
// are groups or repeat. The order comes from placement.stet.
import json
import unicode
import ./placement
import ./sameness { same_value }
import ./value { Group, Value }

pub data Field {
  name: Text,
  list_depth: Size = 0,  // 1 for a field that repeats, and 2 for a list of lists.
  is_group: Bool = false,
  fields: List<Field> = [],
  origin: List<Text>? = none,  // The names that led to it in the original layout, if it was there.
}

// Returns the fields that any of the samples has, and the `known` ones, which keep their order.
// Where those disagree, a field takes the wider shape, so one that's a list in any sample repeats.
pub fn infer(samples: [Group], known: [Field] = []) -> List<Field> {
  var groups = List<read Group>()
  for sample in samples { groups.push(sample) }
  var fields = fields_of(groups, known)
  record_origins(edit fields, [])
  fields
}

fn record_origins(edit fields: List<Field>, within: [Text]) {
  for edit field in fields {
    names = within + [field.name]
    record_origins(edit field.fields, names)
    field.origin = names
  }
}

// A field as far as it's known, with the groups that the samples have in it.
type Finding { field: Field, inner: List<read Group> = [] }

fn fields_of(groups: [read Group], known: [Field]) -> List<Field> {
  names = placement.order(known.map(field => field.name), groups)
  var found = Map.of(names, name => (name, Finding { field: Field { name } }))
  for field in known { found[field.name].field = field }
  for group in groups {
    for name, value in group {
      edit finding = found[name]
      finding.field.list_depth = max(finding.field.list_depth, list_depth_of(value))
      finding.inner.append(value.groups())
    }
  }

  found.map((_, Finding { field, inner }) => {
    if inner.is_empty() { return field }
    Field { ..field, is_group: true, fields: fields_of(inner, field.fields) }
  })
}

fn list_depth_of(value: Value) -> Size {
  :list(items) = value else return 0
  var deepest: Size = 0
  for item in items { deepest = max(deepest, list_depth_of(item)) }
  deepest + 1
}

pub fn position(fields: [Field], name: Str) -> Size? {
  fields.find_where(field => field.name == name)
}

// The field has to be there.
pub fn field_named(fields: [Field], name: Str) -> read Field {
  fields[position(fields, name) else panic("the name comes from this layout")]
}

// Returns the fields of the group that these names lead to.
pub fn fields_within(fields: [Field], within: [Text]) -> [Field] {
  var found = fields
  for name in within { found = field_named(found, name).fields }
  found
}

// Returns the value with the fields of its groups in the layout's order.
pub fn in_order(value: Value, fields: [Field]) -> Value {
  claim same_value(result, value)

  match value {
    :list(items) => :list(items.map(item => in_order(item, fields)))
    :group(group) => {
      var ordered = Map<Text, Value>()
      for field in fields {
        if group.get(field.name) is some(inner) {
          ordered[field.name] = in_order(inner, field.fields)
        }
      }

      if ordered.size != group.size { panic("a sample has a field that its layout lacks") }
      proof sameness.sizes_tell(ordered, group)
      :group(ordered)
    }
    else => value
  }
}

pub fn Field.repeats(self) -> Bool { @list_depth > 0 }

// Returns the field's part of a path, such as branches[].
pub fn Field.label(self) -> Text { spelled(@name) + "[]".repeat(@list_depth) }

// Quotes a name unless it's a plain word, so that a dot or a bracket in it can't pass for part of a
// path.
pub fn spelled(name: Str) -> Text {
  is_word = name.char_list().all(char => unicode.is_letter(char) or char is '0'..='9' | '_' | '-')
  if is_word and not name.is_empty() { name } else { json.quote(name) }
}

pub fn join_path(parent: Str, label: Str) -> Text {
  if parent.is_empty() { label } else { "{parent}.{label}" }
}

test "a field that only a later sample has goes beside its neighbor" {
  first: Group = Map.of_pairs([("a", Value.null), ("c", Value.null)])
  second: Group = Map.of_pairs([("a", Value.null), ("b", Value.list([:list([])]))])
  expect infer([first, second]).map(field => field.label()) == ["a", "b[][]", "c"]
}

expect spelled("tänav_2") == "tänav_2" and spelled("a.b") == `"a.b"` and spelled("") == `""`
