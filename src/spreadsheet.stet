// The converted samples as a table, for people who review a layout in a spreadsheet.
import csv
import ./blanks { Blank, blank_of }
import ./draft { Draft }
import ./layout { Field }
import ./value { Group, Value }

data Column {
  heading: Text,
  names: List<Text>,  // The names that lead to its field.
  is_spread: Bool,    // The field is a group whose fields have columns of their own.
}

const byte_order_mark = "\u{feff}"

// `csv.Writer.for_people` isn't used, since it would put a ' before a text such as +372.
pub fn csv_text(current: Draft) -> Text {
  columns = columns_of(current.fields, current.converted(), [], "")
  var text = Text(byte_order_mark)
  csv.add_exact_row(edit text, [Text("#")] + columns.map(column => column.heading), ',')
  for at, outcome in current.outcomes {
    sample = outcome.converted() else continue
    ordered = layout.in_order(:group(sample), current.fields)
    csv.add_exact_row(edit text, ["{at + 1}"] + columns.map(column => cell(ordered, column)), ',')
  }

  text
}

// `groups` has what the samples hold at `within`, whose path is `parent`.
fn columns_of(fields: [Field], groups: [read Group], within: [Text], parent: Str) -> List<Column> {
  var found = List<Column>()
  for field in fields {
    column = Column {
      heading: layout.join_path(parent, field.label()),
      names: within + [field.name],
      is_spread: field.is_group and not field.repeats(),
    }

    if not column.is_spread {
      found.push(column)
      continue
    }

    var has_own_column = false, inner = List<read Group>()
    for group in groups {
      value = group.get(field.name) else continue
      if needs_own_cell(value) { has_own_column = true } else { inner.append(value.groups()) }
    }

    if has_own_column { found.push(column) }
    found.append(columns_of(field.fields, inner, column.names, column.heading))
  }

  found
}

// Returns whether a value in a group's place would be missed by the columns of the group's fields.
// That includes null and {}, which would otherwise look like a missing group.
fn needs_own_cell(value: Value) -> Bool { value is not :group(fields) or fields.is_empty() }

fn cell(sample: Value, column: Column) -> Text {
  spec found = field_at(sample, column.names)

  // A cell is empty just when the field is missing, or is left to the columns of its own fields.
  claim result.is_empty()
    == (found is none or (column.is_spread and found is some(:group(fields)) and fields.size > 0))

  // No two blanks look the same.
  claim if found is not none and blank_of(found) is some(blank) { result == blank.spelling }
  claim if found is some(:text(text)) and text.size > 0 {
    result == if is_like_blank(text) { "'" + text } else { text }
  }

  claim if found is some(:number(digits)) { result == digits }

  value = value_at(sample, column.names) else return ""
  if column.is_spread and not needs_own_cell(value) { return "" }

  // An empty text keeps its quotes, since an empty cell stands for a missing field.
  if value is :text(text) and not text.is_empty() { text_cell(text) } else { value.json() }
}

// A text that reads like a blank gets an apostrophe, and so does one that reads like such a cell.
fn text_cell(text: Str) -> Text {
  claim result == if is_like_blank(text) { "'" + text } else { text }

  var rest = text
  while rest.strip_prefix("'") is some(shorter) { rest = shorter }

  if rest is "null" | `""` | `{}` | "[]" { "'" + text } else { text }
}

// The text is a blank's spelling, after any number of apostrophes.
spec fn is_like_blank(text: [u8]) -> Bool {
  if text.size > 0 and text[0] == '\'' { return is_like_blank(text[1..]) }
  any blank: Blank { blank is not :missing and text == blank.spelling.bytes }
}

// In one column, a text never gets the same cell as a blank, a missing field or a different text.
pub proof fn texts_stand_out(sample: Value, other: Value, column: Column) {
  claim if field_at(sample, column.names) is some(:text(text)) {
    found = field_at(other, column.names)
    if cell(sample, column) == cell(other, column) {
      if found is some(:text(other_text)) { other_text == text } else { blank_of(found) is none }
    }
  }
}

fn value_at(value: Value, names: [Text]) -> read Value? {
  claim identical(result, field_at(value, names))

  [name, ..] = names else return value
  :group(fields) = value else return none
  value_at(try fields.get(name), names[1..])
}

spec fn field_at(found: Value?, names: [Text]) -> Value? {
  claim if found is none { result is none }

  if names.size == 0 { return found }
  field_at(blanks.step_into(found, :field(names[0])), names[1..])
}
