// Bundles a list's items, or flattens a list inside a list, in one group of a sample. Each move
// returns every problem that stops it there, in the sample's order, and then changes nothing.
import ./canonical { Form }
import ./layout { spelled }
import ./moves { Bundling }
import ./problem { Problem, seen_from_outside }
import ./value { Group, Value }

pub fn bundle(edit fields: Group, bundling: Bundling) -> List<Problem> {
  Bundling { flat, outer, .. } = bundling
  problems = name_problems(fields, flat, outer) + list_problems(fields, flat, _ => [])
  if not problems.is_empty() { return problems }
  found = fields.swap_remove(flat) else return []
  fields[outer] = match take found {
    :list(items) => :list(bundled(items, bundling))
    blank => blank
  }

  []
}

pub fn flatten(edit fields: Group, bundling: Bundling) -> List<Problem> {
  Bundling { flat, outer, .. } = bundling
  problems = name_problems(fields, outer, flat)
    + list_problems(fields, outer, item => outer_item_problems(item, bundling))
  if not problems.is_empty() { return problems }
  found = fields.swap_remove(outer) else return []
  fields[flat] = match take found {
    :list(items) => :list(flattened(items, bundling))
    blank => blank
  }

  []
}

fn name_problems(fields: Group, from: Str, to: Str) -> List<Problem> {
  if from != to and fields.has(to) { [Problem { cause: :name_taken(to) }] } else { [] }
}

// The field has to be missing, null or a list of objects. `check` finds any problems in an object.
fn list_problems(fields: Group, name: Str, check: fn(Group) -> List<Problem>) -> List<Problem> {
  found = fields.get(name) else return []
  if found is :null { return [] }
  :list(items) = found else return [Problem { cause: :not_a_list(name, found) }]
  var problems = List<Problem>()
  for at, item in items {
    inside: List<Problem> = if item is :group(object) {
      check(object)
    } else {
      [Problem { cause: :not_an_object(item) }]
    }

    if not inside.is_empty() {
      problems.append(seen_from_outside(inside, "{spelled(name)}[{at + 1}]"))
    }
  }

  problems
}

fn outer_item_problems(item: Group, bundling: Bundling) -> List<Problem> {
  var problems = List<Problem>()
  if not item.has(bundling.inner) {
    problems.push(Problem { cause: :no_items(bundling.inner, none) })
  }

  for name, value in item {
    if name != bundling.inner {
      if not bundling.copies(name) { problems.push(Problem { cause: :not_copied(name) }) }
    } else if value is :null | :list([]) {
      problems.push(Problem { cause: :no_items(name, value) })
    } else {
      problems.append(list_problems(item, name, inner => inner_item_problems(inner, bundling)))
    }
  }

  problems
}

fn inner_item_problems(item: Group, bundling: Bundling) -> List<Problem> {
  bundling.fields
    .filter(field => item.has(field.flat))
    .map(field => Problem { cause: :name_taken(field.flat) })
}

fn bundled(take items: List<Value>, bundling: Bundling) -> List<Value> {
  var bundles = List<Value>()
  piles = sort_into_piles(items, bundling)
  for pile in take piles { bundles.push(bundle_of(pile, bundling)) }
  bundles
}

// Returns a pile for each different value, in order of first appearance.
fn sort_into_piles(take items: List<Value>, bundling: Bundling) -> List<List<Value>> {
  var piles = List<List<Value>>(), positions = Map<List<Form?>, Size>()
  for item in take items {
    key = shared_values(item, bundling)
    if positions.get(key) is some(position) {
      piles[position].push(item)
    } else {
      positions.put(key, piles.size)
      piles.push([item])
    }
  }

  piles
}

fn shared_values(item: Value, bundling: Bundling) -> List<Form?> {
  :group(fields) = item else panic("each item was checked")
  bundling.fields.map(field => fields.get(field.flat).map(value => canonical.form(value)))
}

// The members all have the same values in the shared fields.
fn bundle_of(take members: List<Value>, bundling: Bundling) -> Value {
  [:group(first), ..] = members else panic("a pile has at least one object")
  var fields = Map<Text, Value>()
  for field in bundling.fields {
    if first.get(field.flat) is some(value) { fields[field.outer] = value }
  }

  for edit member in members { remove_shared(edit member, bundling) }
  fields[bundling.inner] = :list(members)
  :group(fields)
}

fn remove_shared(edit item: Value, bundling: Bundling) {
  :group(fields) = edit item else panic("each item was checked")
  for field in bundling.fields { fields.swap_remove(field.flat) }
}

fn flattened(take bundles: List<Value>, bundling: Bundling) -> List<Value> {
  var items = List<Value>()
  for outer_item in take bundles { items.append(members_of(outer_item, bundling)) }
  items
}

fn members_of(take outer_item: Value, bundling: Bundling) -> List<Value> {
  :group(fields) = edit outer_item else panic("each item was checked")
  some(:list(inner)) = fields.swap_remove(bundling.inner) else panic("each inner list was checked")
  var items = inner
  for edit item in items { add_shared(edit item, fields, bundling) }
  items
}

fn add_shared(edit item: Value, shared: Group, bundling: Bundling) {
  :group(fields) = edit item else panic("each item was checked")
  for field in bundling.fields {
    if shared.get(field.outer) is some(value) { fields[field.flat] = value }
  }
}
