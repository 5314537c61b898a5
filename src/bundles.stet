// Bundles a list's items, or flattens a list inside a list, in one group of a sample. Each move
// returns every problem that stops it there, in the sample's order, and then changes nothing.
import ./canonical { Form }
import ./layout { spelled }
import ./moves { Bundling }
import ./problem { Problem, seen_from_outside }
import ./value { Group, Value }

pub fn bundle(edit fields: Group, bundling: Bundling) -> List<Problem> {
  Bundling { flat, outer, .. } = bundling
  problems = name_problems(fields, flat, outer) + list_problems(fields, flat, _ => [])
  if not problems.is_empty() { return problems }
  found = fields.swap_remove(flat) else return []
  fields[outer] = if found is :list(items) { :list(bundled(items, bundling)) } else { found }
  []
}

pub fn flatten(edit fields: Group, bundling: Bundling) -> List<Problem> {
  Bundling { flat, outer, .. } = bundling
  problems = name_problems(fields, outer, flat)
    + list_problems(fields, outer, item => outer_item_problems(item, bundling))
  if not problems.is_empty() { return problems }
  found = fields.swap_remove(outer) else return []
  fields[flat] = if found is :list(items) { :list(flattened(items, bundling)) } else { found }
  []
}

fn name_problems(fields: Group, from: Str, to: Str) -> List<Problem> {
  if from != to and fields.has(to) { [Problem { cause: :name_taken(to) }] } else { [] }
}

// The field has to be missing, null or a list of objects. `check` finds any problems in an object.
fn list_problems(fields: Group, name: Str, check: fn(Group) -> List<Problem>) -> List<Problem> {
  found = fields.get(name) else return []
  if found is :null { return [] }
  :list(items) = found else return [Problem { cause: :not_a_list(name, found) }]
  var problems = List<Problem>()
  for at, item in items {
    inside: List<Problem> = if item is :group(object) {
      check(object)
    } else {
      [Problem { cause: :not_an_object(item) }]
    }

    if not inside.is_empty() {
      problems.append(seen_from_outside(inside, "{spelled(name)}[{at + 1}]"))
    }
  }

  problems
}

fn outer_item_problems(item: Group, bundling: Bundling) -> List<Problem> {
  var problems = List<Problem>()
  if not item.has(bundling.inner) {
    problems.push(Problem { cause: :no_items(bundling.inner, none) })
  }

  for name, value in item {
    if name != bundling.inner {
      if not bundling.copies(name) { problems.push(Problem { cause: :not_copied(name) }) }
    } else if value is :null | :list([]) {
      problems.push(Problem { cause: :no_items(name, value) })
    } else {
      problems.append(list_problems(item, name, inner => inner_item_problems(inner, bundling)))
    }
  }

  problems
}

fn inner_item_problems(item: Group, bundling: Bundling) -> List<Problem> {
  bundling.fields
    .filter(field => item.has(field.flat))
    .map(field => Problem { cause: :name_taken(field.flat) })
}

fn bundled(items: [Value], bundling: Bundling) -> List<Value> {
  items
    .group_by(item => shared_values(object(item), bundling))
    .map((_, members) => bundle_of(members, bundling))
}

fn shared_values(item: Group, bundling: Bundling) -> List<Form?> {
  bundling.fields.map(field => item.get(field.flat).map(value => canonical.form(value)))
}

// There's at least one member, and they all have the same values in the shared fields.
fn bundle_of(members: [Value], bundling: Bundling) -> Value {
  var fields = Map<Text, Value>()
  for field in bundling.fields {
    if object(members[0]).get(field.flat) is some(value) { fields[field.outer] = value }
  }

  fields[bundling.inner] = :list(members.map(member => without_shared(object(member), bundling)))
  :group(fields)
}

fn without_shared(take item: Group, bundling: Bundling) -> Value {
  for field in bundling.fields { item.swap_remove(field.flat) }
  :group(item)
}

fn flattened(outer_items: [Value], bundling: Bundling) -> List<Value> {
  outer_items.flat_map(outer_item => members_of(object(outer_item), bundling))
}

fn members_of(outer_item: Group, bundling: Bundling) -> List<Value> {
  some(:list(items)) = outer_item.get(bundling.inner) else panic("each inner list was checked")
  items.map(item => with_shared(object(item), outer_item, bundling))
}

fn with_shared(take item: Group, outer_item: Group, bundling: Bundling) -> Value {
  for field in bundling.fields {
    if outer_item.get(field.outer) is some(value) { item[field.flat] = value }
  }

  :group(item)
}

fn object(item: Value) -> read Group {
  :group(fields) = item else panic("each item was checked")
  fields
}
