// The part of rules.stet that says what bundling and flattening do. bundles.stet is proved to
// follow it.
import ./moves { Bundling }
import ./rules { keeps_others }
import ./sameness { same_field }
import ./value { Group, Value }

pub spec fn can_bundle(fields: Group, bundling: Bundling) -> Bool {
  can_replace(fields, bundling.flat, bundling.outer)
    and every item in items_of(fields.get(bundling.flat)) { item is :group(_) }
}

pub spec fn is_bundled(before: Group, after: Group, bundling: Bundling) -> Bool {
  Bundling { flat, outer, .. } = bundling
  is_replaced(before, after, flat, outer)
    and are_bundles_of(items_of(after.get(outer)), items_of(before.get(flat)), bundling)
}

pub spec fn can_flatten(fields: Group, bundling: Bundling) -> Bool {
  can_replace(fields, bundling.outer, bundling.flat)
    and every item in items_of(fields.get(bundling.outer)) { is_bundle(item, bundling) }
}

pub spec fn is_flattened(before: Group, after: Group, bundling: Bundling) -> Bool {
  Bundling { flat, outer, .. } = bundling
  is_replaced(before, after, outer, flat)
    and are_members_of(items_of(after.get(flat)), items_of(before.get(outer)), bundling)
}

pub spec fn can_replace(fields: Group, from: Text, to: Text) -> Bool {
  (from == to or not fields.has(to)) and fields.get(from) is none | some(:null) | some(:list(_))
}

// A list that's missing or null stays so, under its new name.
pub spec fn is_replaced(before: Group, after: Group, from: Text, to: Text) -> Bool {
  (if before.get(from) is some(:list(_)) {
    after.get(to) is some(:list(_))
  } else {
    identical(after.get(to), before.get(from))
  })
    and (from == to or not after.has(from))
    and keeps_others(before, after, [from, to])
}

// There's a bundle for each different value, in order, with just the items that have that value.
pub spec fn are_bundles_of(bundles: [Value], items: [Value], bundling: Bundling) -> Bool {
  firsts = first_of_each(items, bundling)
  bundles.size == firsts.size and every at in 0..firsts.size {
    is_bundle_of(bundles[at], items_like(items, firsts[at], bundling), bundling)
  }
}

// Returns each item whose values no earlier item has.
pub spec fn first_of_each(items: [Value], bundling: Bundling) -> [Value] {
  last = items.last() else return []
  earlier = first_of_each(items[..items.size - 1], bundling)
  if any first in earlier { share_values(first, last, bundling) } {
    earlier
  } else {
    earlier + [last]
  }
}

pub spec fn items_like(items: [Value], first: Value, bundling: Bundling) -> [Value] {
  items.filter(item => share_values(first, item, bundling))
}

pub spec fn share_values(a: Value, b: Value, bundling: Bundling) -> Bool {
  every field in bundling.fields { same_field(field_in(a, field.flat), field_in(b, field.flat)) }
}

// The flat list has the members of each bundle in turn, and nothing else.
pub spec fn are_members_of(items: [Value], bundles: [Value], bundling: Bundling) -> Bool {
  last = bundles.last() else return items.size == 0
  start = items.size - items_of(field_in(last, bundling.inner)).size
  start >= 0
    and are_members_of(items[..start], bundles[..bundles.size - 1], bundling)
    and is_bundle_of(last, items[start..], bundling)
}

// The bundle stands for just these items of the flat list, in order. Each of them has the bundle's
// shared values, and the fields of its own item in the inner list.
pub spec fn is_bundle_of(bundle: Value, members: [Value], bundling: Bundling) -> Bool {
  items = items_of(field_in(bundle, bundling.inner))
  is_bundle(bundle, bundling)
    and items.size == members.size
    and every at in 0..items.size { is_joined(members[at], bundle, items[at], bundling) }
}

pub spec fn is_joined(member: Value, bundle: Value, item: Value, bundling: Bundling) -> Bool {
  member is :group(_)
    and has_values_of(bundle, member, bundling)
    and has_own_fields(member, item, bundling)
}

pub spec fn has_values_of(bundle: Value, member: Value, bundling: Bundling) -> Bool {
  every field in bundling.fields {
    same_field(field_in(bundle, field.outer), field_in(member, field.flat))
  }
}

pub spec fn has_own_fields(member: Value, item: Value, bundling: Bundling) -> Bool {
  every name: Text {
    is_flat_name(name, bundling) or identical(field_in(member, name), field_in(item, name))
  }
}

// It has at least one item, and nothing else but shared fields, which its items don't have.
pub spec fn is_bundle(bundle: Value, bundling: Bundling) -> Bool {
  bundle is :group(fields)
    and every name, _ in fields { name == bundling.inner or is_outer_name(name, bundling) }
    and is_inner_list(fields.get(bundling.inner), bundling)
}

pub spec fn is_inner_list(found: Value?, bundling: Bundling) -> Bool {
  items_of(found).size > 0 and every item in items_of(found) { is_inner_item(item, bundling) }
}

pub spec fn is_inner_item(item: Value, bundling: Bundling) -> Bool {
  item is :group(fields) and every field in bundling.fields { not fields.has(field.flat) }
}

pub spec fn is_flat_name(name: Text, bundling: Bundling) -> Bool {
  any field in bundling.fields { field.flat == name }
}

pub spec fn is_outer_name(name: Text, bundling: Bundling) -> Bool {
  any field in bundling.fields { field.outer == name }
}

pub spec fn field_in(item: Value, name: Text) -> Value? {
  if item is :group(fields) { fields.get(name) } else { none }
}

pub spec fn items_of(found: Value?) -> [Value] {
  if found is some(:list(items)) { items } else { [] }
}

// The rest counts the names, values and items that stop a move, since an account gives each one.
pub spec fn count_bundle_stops(fields: Group, bundling: Bundling) -> Int {
  count_taken(fields, bundling.flat, bundling.outer) + count_misshapen(fields.get(bundling.flat))
}

pub spec fn count_flatten_stops(fields: Group, bundling: Bundling) -> Int {
  found = fields.get(bundling.outer)
  count_taken(fields, bundling.outer, bundling.flat)
    + count_misshapen(found)
    + items_of(found).sum(item => count_in_outer_item(item, bundling))
}

pub spec fn count_taken(fields: Group, from: Text, to: Text) -> Int {
  if from == to or not fields.has(to) { 0 } else { 1 }
}

pub spec fn count_misshapen(found: Value?) -> Int {
  match found {
    none | some(:null) => 0
    some(:list(items)) => items.count(item => item is not :group(_))
    else => 1
  }
}

pub spec fn count_in_outer_item(item: Value, bundling: Bundling) -> Int {
  :group(fields) = item else return 0
  fields.keys().sum(name => count_in_outer_field(fields, name, bundling))
    + if fields.has(bundling.inner) { 0 } else { 1 }
}

pub spec fn count_in_outer_field(item: Group, name: Text, bundling: Bundling) -> Int {
  if name != bundling.inner {
    return if is_outer_name(name, bundling) { 0 } else { 1 }
  }

  found = item.get(name)
  if found is some(:null) | some(:list([])) { return 1 }
  count_misshapen(found) + items_of(found).sum(inner => count_in_inner_item(inner, bundling))
}

pub spec fn count_in_inner_item(item: Value, bundling: Bundling) -> Int {
  bundling.fields.count(field => field_in(item, field.flat) is not none)
}
