// One form for all the values that are exactly the same, so that a Map can find a value's equals.
import ./value { Value }

// A group's fields are sorted by name.
pub type Form =
  | null
  | bool(Bool)
  | number(Text)
  | text(Text)
  | list(List<Form>)
  | group(names: List<Text>, values: List<Form>)

pub fn form(value: Value) -> Form {
  match value {
    :null => :null
    :bool(is_true) => :bool(is_true)
    :number(digits) => :number(digits)
    :text(text) => :text(text)
    :list(items) => :list(items.map(item => form(item)))
    :group(fields) => {
      names = fields.keys().sorted()
      values = names.map(name => form(fields[name]))
      :group(names, values)
    }
  }
}
