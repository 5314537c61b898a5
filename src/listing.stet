// One sample as indented lines, in the layout's order. A field that the sample lacks gets a line
// too, so that it can be told from an empty one at a glance.
import ./layout { Field }
import ./value { Group, Value }

pub type Content = missing | heading | value(Text)

pub data Line {
  names: List<Text>,  // The names that lead to the line's field.
  title: Text,        // The indentation, and the field's name or the item's number.
  content: Content,
}

pub fn lines(sample: Group, fields: [Field]) -> List<Line> {
  var found = List<Line>()
  add_group(edit found, sample, fields, [], "")
  found
}

fn add_group(edit found: List<Line>, group: Group, fields: [Field], within: [Text], indent: Str) {
  for field in fields {
    names = within + [field.name]
    name = layout.spelled(field.name)
    if group.get(field.name) is some(value) {
      add_value(edit found, value, field, names, indent, name)
    } else {
      found.push(Line { names, title: "{indent}{name}", content: :missing })
    }
  }
}

fn add_value(
  edit found: List<Line>,
  value: Value,
  field: Field,
  names: [Text],
  indent: Str,
  name: Str,
) {
  title = "{indent}{name}"
  match value {
    :group(group) if not group.is_empty() => {
      found.push(Line { names: copy names, title, content: :heading })
      add_group(edit found, group, field.fields, names, "{indent}  ")
    }
    :list(items) if not value.groups().is_empty() => {
      found.push(Line { names: copy names, title, content: :heading })
      for index, item in items {
        add_value(edit found, item, field, names, "{indent}  ", "[{index + 1}]")
      }
    }
    else => found.push(Line { names: copy names, title, content: :value(value.json(", ")) })
  }
}
