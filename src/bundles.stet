// Bundles a list's items, or flattens a list inside a list, in one group of a sample. Each move
// returns every problem that stops it there, in the sample's order. If it's stopped, it changes
// nothing.
import ./bundle_facts
import ./bundle_rules { field_in, first_of_each, is_bundle_of, items_like, items_of }
import ./canonical { Form }
import ./layout { spelled }
import ./moves { Bundling }
import ./problem { Problem, seen_from_outside }
import ./sameness
import ./value { Group, Value }

pub fn bundle(edit fields: Group, bundling: Bundling) -> List<Problem> {
  claim result.is_empty() == bundle_rules.can_bundle(old fields, bundling)
  claim result.size == bundle_rules.count_bundle_stops(old fields, bundling)
  claim if result.is_empty() { bundle_rules.is_bundled(old fields, fields, bundling) }

  // No item is dropped or duplicated, and no value has two bundles.
  claim if result.is_empty() {
    bundle_facts.count_inner_items(items_of(fields.get(bundling.outer)), bundling)
        == items_of((old fields).get(bundling.flat)).size
      and bundle_facts.all_differ(items_of(fields.get(bundling.outer)), bundling)
  }

  Bundling { flat, outer, .. } = bundling
  problems = name_problems(fields, flat, outer) + list_problems(fields, flat, :flat, bundling)
  if not problems.is_empty() { return problems }
  found = fields.swap_remove(flat) else return []
  fields[outer] = match take found {
    :list(items) => :list(bundled(items, bundling))
    blank => blank
  }

  []
}

pub fn flatten(edit fields: Group, bundling: Bundling) -> List<Problem> {
  claim result.is_empty() == bundle_rules.can_flatten(old fields, bundling)
  claim result.size == bundle_rules.count_flatten_stops(old fields, bundling)
  claim if result.is_empty() { bundle_rules.is_flattened(old fields, fields, bundling) }

  // No item is dropped or duplicated.
  claim if result.is_empty() {
    bundle_facts.count_inner_items(items_of((old fields).get(bundling.outer)), bundling)
      == items_of(fields.get(bundling.flat)).size
  }

  Bundling { flat, outer, .. } = bundling
  problems = name_problems(fields, outer, flat) + list_problems(fields, outer, :outer, bundling)
  if not problems.is_empty() { return problems }
  found = fields.swap_remove(outer) else return []
  fields[flat] = match take found {
    :list(items) => :list(flattened(items, bundling))
    blank => blank
  }

  []
}

fn name_problems(fields: Group, from: Str, to: Str) -> List<Problem> {
  if from != to and fields.has(to) { [Problem { cause: :name_taken(to) }] } else { [] }
}

// Which of a Bundling's lists is being checked.
type Role = flat | outer | inner

// The field has to be missing, null or a list of objects.
fn list_problems(fields: Group, name: Str, role: Role, bundling: Bundling) -> List<Problem> {
  claim result.is_empty()
    == (fields.get(name) is none | some(:null) | some(:list(_))
      and every item in items_of(fields.get(name)) { suits(item, role, bundling) })
  claim result.size
    == bundle_rules.count_misshapen(fields.get(name))
      + count_inside(items_of(fields.get(name)), role, bundling)

  found = fields.get(name) else return []
  if found is :null { return [] }
  :list(items) = found else return [Problem { cause: :not_a_list(name, found) }]
  var problems = List<Problem>()
  for at, item in items {
    invariant problems.is_empty() == every i in 0..at { suits(items[i], role, bundling) }
    invariant problems.size
      == items[..at].count(done => done is not :group(_))
        + count_inside(items[..at], role, bundling)

    inside = item_problems(item, role, bundling)
    if not inside.is_empty() {
      problems.append(seen_from_outside(inside, "{spelled(name)}[{at + 1}]"))
    }
  }

  problems
}

fn item_problems(item: Value, role: Role, bundling: Bundling) -> List<Problem> {
  claim result.is_empty() == suits(item, role, bundling)
  claim result.size
    == (if item is :group(_) { 0 } else { 1 }) + count_inside([item], role, bundling)

  :group(fields) = item else return [Problem { cause: :not_an_object(item) }]
  match role {
    :flat => []
    :outer => outer_item_problems(fields, bundling)
    :inner => inner_item_problems(fields, bundling)
  }
}

fn outer_item_problems(item: Group, bundling: Bundling) -> List<Problem> {
  claim result.is_empty() == bundle_rules.is_bundle(:group(item), bundling)
  claim result.size == bundle_rules.count_in_outer_item(:group(item), bundling)

  var problems = List<Problem>()
  if not item.has(bundling.inner) {
    problems.push(Problem { cause: :no_items(bundling.inner, none) })
  }

  spec missing = problems.size
  spec names = item.keys()
  for at in 0..item.size {
    invariant problems.size
      == missing + names[..at].sum(name => bundle_rules.count_in_outer_field(item, name, bundling))
    invariant problems.is_empty()
      == (missing == 0 and every i in 0..at { has_a_place(item, names[i], bundling) })

    problems.append(outer_field_problems(item, item.key_at(at), bundling))
  }

  problems
}

fn outer_field_problems(item: Group, name: Text, bundling: Bundling) -> List<Problem> {
  require item.has(name)
  claim result.is_empty() == has_a_place(item, name, bundling)
  claim result.size == bundle_rules.count_in_outer_field(item, name, bundling)

  if name != bundling.inner {
    return if bundling.copies(name) { [] } else { [Problem { cause: :not_copied(name) }] }
  }

  if item[name] is :null | :list([]) { return [Problem { cause: :no_items(name, item[name]) }] }
  list_problems(item, name, :inner, bundling)
}

fn inner_item_problems(item: Group, bundling: Bundling) -> List<Problem> {
  claim result.is_empty() == bundle_rules.is_inner_item(:group(item), bundling)
  claim result.size == bundle_rules.count_in_inner_item(:group(item), bundling)

  bundling.fields
    .filter(field => item.has(field.flat))
    .map(field => Problem { cause: :name_taken(field.flat) })
}

fn bundled(take items: List<Value>, bundling: Bundling) -> List<Value> {
  claim bundle_rules.are_bundles_of(result, items, bundling)
  claim bundle_facts.count_inner_items(result, bundling) == items.size by {
    bundle_facts.bundling_keeps_count(result, items, bundling)
  }

  claim bundle_facts.all_differ(result, bundling) by {
    bundle_facts.bundles_differ(result, items, bundling)
  }

  var bundles = List<Value>()
  piles = sort_into_piles(items, bundling)
  for pile in take piles { bundles.push(bundle_of(pile, bundling)) }
  bundles
}

// Returns a pile for each different value, in order of first appearance.
fn sort_into_piles(take items: List<Value>, bundling: Bundling) -> List<List<Value>> {
  claim are_piles_of(result, items, bundling)

  var piles = List<List<Value>>(), positions = Map<List<Form?>, Size>()
  for at, item in take items {
    invariant are_piles_of(piles, (old items)[..at], bundling)
    invariant positions.size == piles.size
    invariant every i in 0..piles.size {
      positions.value_at(i) == i and is_key_of(positions.key_at(i), piles[i][0], bundling)
    }

    key = shared_values(item, bundling)
    prove every i in 0..piles.size {
      identical(positions.key_at(i), key) == bundle_rules.share_values(piles[i][0], item, bundling)
    } by {
      keys_tell(piles[i][0], item, positions.key_at(i), key, bundling)
    }

    if positions.get(key) is some(position) {
      piles[position].push(item)
    } else {
      proof bundle_facts.new_value((old items)[..at], item, bundling)
      positions.put(key, piles.size)
      piles.push([item])
    }
  }

  piles
}

fn shared_values(item: Value, bundling: Bundling) -> List<Form?> {
  claim is_key_of(result, item, bundling)

  :group(fields) = item else panic("each item was checked")
  bundling.fields.map(field => fields.get(field.flat).map(value => canonical.form(value)))
}

// The members all have the same values in the shared fields.
fn bundle_of(take members: List<Value>, bundling: Bundling) -> Value {
  proved require every member in members { bundle_rules.share_values(members[0], member, bundling) }
  claim is_bundle_of(result, members, bundling)

  [:group(first), ..] = members else panic("a pile has at least one object")
  var fields = shared_fields(first, bundling)
  for edit member in members { remove_shared(edit member, bundling) }
  fields[bundling.inner] = :list(members)
  :group(fields)
}

fn shared_fields(item: Group, bundling: Bundling) -> Group {
  claim every field in bundling.fields { identical(result.get(field.outer), item.get(field.flat)) }
  claim every name, _ in result { bundle_rules.is_outer_name(name, bundling) }

  var shared = Map<Text, Value>()
  for at, field in bundling.fields {
    invariant every i, names in bundling.fields {
      if i < at {
        identical(shared.get(names.outer), item.get(names.flat))
      } else {
        not shared.has(names.outer)
      }
    }

    if item.get(field.flat) is some(value) { shared[field.outer] = value }
  }

  shared
}

fn remove_shared(edit item: Value, bundling: Bundling) {
  claim (old item) is :group(_) and bundle_rules.is_inner_item(item, bundling)
  claim bundle_rules.has_own_fields(old item, item, bundling)

  :group(fields) = edit item else panic("each item was checked")
  for field in bundling.fields { fields.swap_remove(field.flat) }
}

fn flattened(take bundles: List<Value>, bundling: Bundling) -> List<Value> {
  proved require every item in bundles { bundle_rules.is_bundle(item, bundling) }
  claim bundle_rules.are_members_of(result, bundles, bundling)
  claim bundle_facts.count_inner_items(bundles, bundling) == result.size

  var items = List<Value>()
  for outer_item in take bundles { items.append(members_of(outer_item, bundling)) }
  items
}

fn members_of(take outer_item: Value, bundling: Bundling) -> List<Value> {
  proved require bundle_rules.is_bundle(outer_item, bundling)
  claim is_bundle_of(outer_item, result, bundling)

  :group(fields) = edit outer_item else panic("each item was checked")
  some(:list(inner)) = fields.swap_remove(bundling.inner) else panic("each inner list was checked")
  var items = inner
  proof sameness.is_reflexive(:group(fields))
  for edit item in items { add_shared(edit item, fields, bundling) }
  items
}

fn add_shared(edit item: Value, shared: Group, bundling: Bundling) {
  proved require bundle_rules.is_inner_item(item, bundling)
  claim item is :group(_) and bundle_rules.has_own_fields(item, old item, bundling)
  claim every field in bundling.fields {
    identical(field_in(item, field.flat), shared.get(field.outer))
  }

  :group(fields) = edit item else panic("each item was checked")
  for at, field in bundling.fields {
    invariant every i, names in bundling.fields {
      if i < at {
        identical(fields.get(names.flat), shared.get(names.outer))
      } else {
        not fields.has(names.flat)
      }
    }

    if shared.get(field.outer) is some(value) { fields[field.flat] = value }
  }
}

spec fn suits(item: Value, role: Role, bundling: Bundling) -> Bool {
  match role {
    :flat => item is :group(_)
    :outer => bundle_rules.is_bundle(item, bundling)
    :inner => bundle_rules.is_inner_item(item, bundling)
  }
}

spec fn has_a_place(item: Group, name: Text, bundling: Bundling) -> Bool {
  if name == bundling.inner { return bundle_rules.is_inner_list(item.get(name), bundling) }
  bundle_rules.is_outer_name(name, bundling)
}

spec fn count_inside(items: [Value], role: Role, bundling: Bundling) -> Int {
  match role {
    :flat => 0
    :outer => items.sum(item => bundle_rules.count_in_outer_item(item, bundling))
    :inner => items.sum(item => bundle_rules.count_in_inner_item(item, bundling))
  }
}

spec fn are_piles_of(piles: [List<Value>], items: [Value], bundling: Bundling) -> Bool {
  firsts = first_of_each(items, bundling)
  piles.size == firsts.size and every at in 0..piles.size {
    identical(piles[at], items_like(items, firsts[at], bundling))
      and piles[at].size > 0
      and identical(piles[at][0], firsts[at])
  }
}

spec fn is_key_of(key: [Form?], item: Value, bundling: Bundling) -> Bool {
  key.size == bundling.fields.size and every at, field in bundling.fields {
    if field_in(item, field.flat) is some(value) {
      key[at] is some(form) and canonical.is_form_of(form, value)
    } else {
      key[at] is none
    }
  }
}

proof fn keys_tell(a: Value, b: Value, key_a: [Form?], key_b: [Form?], bundling: Bundling) {
  require is_key_of(key_a, a, bundling), is_key_of(key_b, b, bundling)
  claim identical(key_a, key_b) == bundle_rules.share_values(a, b, bundling)

  prove every at, field in bundling.fields {
    identical(key_a[at], key_b[at])
      == sameness.same_field(field_in(a, field.flat), field_in(b, field.flat))
  } by {
    if field_in(a, field.flat) is some(value)
        and field_in(b, field.flat) is some(other)
        and key_a[at] is some(form)
        and key_b[at] is some(other_form) {
      canonical.forms_tell(value, other, form, other_form)
    }
  }
}
