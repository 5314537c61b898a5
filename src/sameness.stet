// What "exactly" means. The spec functions say it for claims, and the code below them is proved to
// agree. They share nothing, so that one slip can't change both.
import ./value { Group, Value }

// The same fields in any order, the same items in the same order, and the same characters.
pub spec fn same_value(a: Value, b: Value) -> Bool {
  match a {
    :null => b is :null
    :bool(is_true) => b is :bool(other) and other == is_true
    :number(digits) => b is :number(other) and other == digits
    :text(text) => b is :text(other) and other == text
    :list(items) => b is :list(others)
      and others.size == items.size
      and every at in 0..items.size { same_value(items[at], others[at]) }
    :group(fields) => b is :group(others)
      and every name, _ in others { fields.has(name) }
      and every name, value in fields {
        others.get(name) is some(other) and same_value(value, other)
      }
  }
}

pub spec fn same_message(a: Group, b: Group) -> Bool { same_value(:group(a), :group(b)) }

// A missing field is the same only as another that's missing.
pub spec fn same_field(a: Value?, b: Value?) -> Bool {
  if a is some(value) { b is some(other) and same_value(value, other) } else { b is none }
}

pub fn is_same_field(a: Value?, b: Value?) -> Bool {
  claim result == same_field(a, b)

  if a is some(value) and b is some(other) { return is_same(value, other) }
  a is none and b is none
}

// This gives the same answers as `==`, which a proof can't follow into Maps that hold Maps.
pub fn is_same(a: Value, b: Value) -> Bool {
  claim result == same_value(a, b)

  match a {
    :null => b is :null
    :bool(is_true) => b is :bool(other) and other == is_true
    :number(digits) => b is :number(other) and other == digits
    :text(text) => b is :text(other) and other == text
    :list(items) => b is :list(others) and is_same_list(items, others)
    :group(fields) => b is :group(others) and is_same_message(fields, others)
  }
}

fn is_same_list(items: [Value], others: [Value]) -> Bool {
  claim result
    == (others.size == items.size
      and every at in 0..items.size { same_value(items[at], others[at]) })

  if items.size != others.size { return false }
  for at, item in items {
    if not is_same(item, others[at]) { return false }
  }

  true
}

pub fn is_same_message(fields: Group, others: Group) -> Bool {
  claim result == same_message(fields, others)

  proof sizes_tell(fields, others)
  if fields.size != others.size { return false }
  for name, value in fields {
    other = others.get(name) else return false
    if not is_same(value, other) { return false }
  }

  true
}

pub spec fn has_names_of(whole: Group, part: Group) -> Bool {
  every name, _ in part { whole.has(name) }
}

// If one group has all of another's names, it has no others just when they're the same size.
pub proof fn sizes_tell(fields: Group, others: Group) {
  claim if has_names_of(others, fields) {
    (fields.size == others.size) == has_names_of(fields, others)
  }

  if has_names_of(others, fields) {
    pigeonhole(fields.keys(), name => name, others.keys())
    if has_names_of(fields, others) { pigeonhole(others.keys(), name => name, fields.keys()) }
  }
}

pub proof fn is_reflexive(a: Value) {
  claim same_value(a, a)

  if a is :list(items) {
    prove every item in items { same_value(item, item) } by { is_reflexive(item) }
  }

  if a is :group(fields) {
    prove every _, value in fields { same_value(value, value) } by { is_reflexive(value) }
  }
}

pub proof fn is_symmetric(a: Value, b: Value) {
  require same_value(a, b)
  claim same_value(b, a)

  if a is :list(items) and b is :list(others) {
    prove every at in 0..items.size { same_value(others[at], items[at]) } by {
      is_symmetric(items[at], others[at])
    }
  }

  if a is :group(fields) and b is :group(others) {
    prove every name, value in fields { same_value(others[name], value) } by {
      is_symmetric(value, others[name])
    }
  }
}

pub proof fn is_transitive(a: Value, b: Value, c: Value) {
  require same_value(a, b), same_value(b, c)
  claim same_value(a, c)

  if a is :list(first) and b is :list(second) and c is :list(third) {
    prove every at in 0..first.size { same_value(first[at], third[at]) } by {
      is_transitive(first[at], second[at], third[at])
    }
  }

  if a is :group(first) and b is :group(second) and c is :group(third) {
    prove every name, value in first { same_value(value, third[name]) } by {
      is_transitive(value, second[name], third[name])
    }
  }
}

pub proof fn goes_by_field(a: Group, b: Group) {
  claim same_message(a, b) == every name: Text { same_field(a.get(name), b.get(name)) }
}
