// The layout as a list of rows, with what the samples hold in each field.
import ./blanks { tells_blanks_apart }
import ./layout { Field }
import ./value { Group, Value }

pub data Row {
  within: List<Text>,  // The names of the groups around the field, from the outside in.
  name: Text,
  label: Text,
  path: Text,  // Such as branches[].address.city.
  repeats: Bool,
  origin: List<Text>?,
  kinds: List<Text>,  // Such as "text" and "null", in the order that the samples show them.
  places: Size,       // How many groups could have the field.
  present: Size,      // How many of them do.
}

pub fn rows(fields: [Field], samples: [read Group]) -> List<Row> {
  var found = List<Row>()
  add_rows(edit found, fields, samples, [], "")
  found
}

fn add_rows(
  edit found: List<Row>,
  fields: [Field],
  groups: [read Group],
  within: [Text],
  parent: Str,
) {
  for field in fields {
    var kinds = List<Text>(), present: Size = 0, inner = List<read Group>()
    for group in groups {
      value = group.get(field.name) else continue
      present += 1
      kinds.push_unique(kind_of(value))
      inner.append(value.groups())
    }

    label = field.label()
    path = layout.join_path(parent, label)
    found.push(Row {
      within,
      name: field.name,
      label,
      path,
      repeats: field.repeats(),
      origin: field.origin,
      kinds,
      places: groups.size,
      present,
    })

    add_rows(edit found, field.fields, inner, within + [field.name], path)
  }
}

// Each kind of empty has its own name.
fn kind_of(value: Value) -> Str {
  claim tells_blanks_apart(result, value)

  match value {
    :null => "null"
    :bool(_) => "yes/no"
    :number(_) => "number"
    :text(text) => if text.is_empty() { `""` } else { "text" }
    :list(items) => if items.is_empty() { "[]" } else { "list" }
    :group(group) => if group.is_empty() { "\{}" } else { "group" }
  }
}

pub fn Row.is_optional(self) -> Bool { @present < @places }

// Returns the name, indented by its depth.
pub fn Row.indented_name(self) -> Text { "  ".repeat(@within.size) + layout.spelled(@name) }

// Returns what follows the name, such as []?.
pub fn Row.marks(self) -> Text {
  @label.trim_prefix(layout.spelled(@name)) + if @is_optional() { "?" } else { "" }
}

// Returns the names that lead to the field, ending with its own.
pub fn Row.names(self) -> List<Text> { @within + [@name] }

// Says what the samples hold, as in `5/8 text null ""`.
pub fn Row.summary(self) -> Text {
  if @present == 0 { return "in no sample" }
  kinds = @kinds.join(" ")
  if @is_optional() { "{@present}/{@places} {kinds}" } else { kinds }
}
