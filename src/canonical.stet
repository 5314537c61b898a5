// One form for all the values that are exactly the same, so that a Map can find a value's equals.
import ./sameness { same_value }
import ./value { Group, Value }

// A group's fields are sorted by name.
pub type Form =
  | null
  | bool(Bool)
  | number(Text)
  | text(Text)
  | list(List<Form>)
  | group(names: List<Text>, values: List<Form>)

pub fn form(value: Value) -> Form {
  claim is_form_of(result, value)

  match value {
    :null => :null
    :bool(is_true) => :bool(is_true)
    :number(digits) => :number(digits)
    :text(text) => :text(text)
    :list(items) => :list(items.map(item => form(item)))
    :group(fields) => {
      names = sorted_names(fields)
      values = names.map(name => form(fields[name]))
      :group(names, values)
    }
  }
}

fn sorted_names(fields: Group) -> List<Text> {
  claim are_names_of(result, fields)

  fields.keys().sorted()
}

pub spec fn is_form_of(found: Form, value: Value) -> Bool {
  match value {
    :null => found is :null
    :bool(is_true) => found is :bool(other) and other == is_true
    :number(digits) => found is :number(other) and other == digits
    :text(text) => found is :text(other) and other == text
    :list(items) => found is :list(forms)
      and forms.size == items.size
      and every at in 0..items.size { is_form_of(forms[at], items[at]) }
    :group(fields) => found is :group(names, forms)
      and are_names_of(names, fields)
      and forms.size == names.size
      and every at in 0..names.size {
        fields.get(names[at]) is some(inner) and is_form_of(forms[at], inner)
      }
  }
}

pub spec fn are_names_of(names: [Text], fields: Group) -> Bool {
  names.strictly_sorted((a, b) => a < b)
    and every name in names { fields.has(name) }
    and every name, _ in fields { names.has(name) }
}

pub proof fn forms_tell(a: Value, b: Value, form_a: Form, form_b: Form) {
  require is_form_of(form_a, a), is_form_of(form_b, b)
  claim identical(form_a, form_b) == same_value(a, b)

  if a is :list(items)
      and b is :list(others)
      and form_a is :list(forms)
      and form_b is :list(other_forms)
      and items.size == others.size {
    prove every at in 0..items.size {
      identical(forms[at], other_forms[at]) == same_value(items[at], others[at])
    } by {
      forms_tell(items[at], others[at], forms[at], other_forms[at])
    }
  }

  if a is :group(fields)
      and b is :group(others)
      and form_a is :group(names, forms)
      and form_b is :group(other_names, other_forms) {
    if same_value(a, b) { same_members_sorted(names, other_names, (x, y) => x < y) }
    if identical(names, other_names) {
      prove every at in 0..names.size {
        identical(forms[at], other_forms[at]) == same_value(fields[names[at]], others[names[at]])
      } by {
        forms_tell(fields[names[at]], others[names[at]], forms[at], other_forms[at])
      }
    }
  }
}
