// The five ways to have nothing in a field, which must never be taken for one another. Only claims
// use this module.
import ./sameness { same_field }
import ./value { Value }

pub table Blank | spelling: Str {
  missing       | "missing"
  null          | "null"
  empty_text    | `""`
  empty_group   | `{}`
  empty_list    | "[]"
}

// This is none for a value that has something in it.
pub spec fn blank_of(found: Value?) -> Blank? {
  value = found else return :missing
  match value {
    :null => :null
    :text(text) if text.size == 0 => :empty_text
    :group(fields) if fields.size == 0 => :empty_group
    :list(items) if items.size == 0 => :empty_list
    else => none
  }
}

// Each blank gets its own spelling, and nothing else gets any of them.
pub spec fn tells_blanks_apart(text: Str, found: Value?) -> Bool {
  every blank: Blank { (text == blank.spelling) == (blank_of(found) == blank) }
}

pub type PathStep = field(Text) | item(Size)

pub spec fn found_at(found: Value?, path: [PathStep]) -> Value? {
  if path.size == 0 { found } else { found_at(step_into(found, path[0]), path[1..]) }
}

pub spec fn step_into(found: Value?, step: PathStep) -> Value? {
  match step {
    :field(name) => if found is some(:group(fields)) { fields.get(name) } else { none }
    :item(at) => if found is some(:list(items)) { items.get(at) } else { none }
  }
}

// Wherever one has a blank, however deep, the other has the same one.
pub spec fn same_blanks(a: Value, b: Value) -> Bool {
  every path: List<PathStep> { blank_of(found_at(a, path)) == blank_of(found_at(b, path)) }
}

pub proof fn sameness_keeps_blanks(a: Value, b: Value) {
  require same_field(a, b)
  claim same_blanks(a, b)

  prove every path: List<PathStep> {
    blank_of(found_at(a, path)) == blank_of(found_at(b, path))
  } by {
    same_blank_at(a, b, path)
  }
}

proof fn same_blank_at(a: Value?, b: Value?, path: [PathStep]) {
  require same_field(a, b)
  decreases path.size
  claim blank_of(found_at(a, path)) == blank_of(found_at(b, path))

  if path.size > 0 {
    same_blank_at(step_into(a, path[0]), step_into(b, path[0]), path[1..])
  }
}
