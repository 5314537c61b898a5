// What each move does to a sample, for claims. Each has two rules: one says when it goes through,
// and the other says all that's true of the sample afterward. convert.stet is proved to follow
// them.
import ./bundle_rules
import ./moves { Change, Transfer }
import ./sameness { same_field, same_value }
import ./value { Group, Value }

// A move goes through if it does in each group that `within` leads to.
pub spec fn can_move(value: Value, within: [Text], change: Change) -> Bool {
  match value {
    :group(fields) if within.size == 0 => can_change(fields, change)
    :group(fields) => if fields.get(within[0]) is some(inner) {
      can_move(inner, within[1..], change)
    } else {
      true
    }
    :list(items) => every item in items { can_move(item, within, change) }
    else => true
  }
}

// Returns how many places stop it, in all of those groups.
pub spec fn count_stops(value: Value, within: [Text], change: Change) -> Int {
  match value {
    :group(fields) if within.size == 0 => match change {
      :bundle(bundling) => bundle_rules.count_bundle_stops(fields, bundling)
      :flatten(bundling) => bundle_rules.count_flatten_stops(fields, bundling)
      else => if can_change(fields, change) { 0 } else { 1 }
    }
    :group(fields) => if fields.get(within[0]) is some(inner) {
      count_stops(inner, within[1..], change)
    } else {
      0
    }
    :list(items) => items.sum(item => count_stops(item, within, change))
    else => 0
  }
}

// The change is made in each group that `within` leads to, and all else is just as it was.
pub spec fn is_moved(before: Value, after: Value, within: [Text], change: Change) -> Bool {
  match before {
    :group(was) => {
      :group(now) = after else return false
      if within.size == 0 { return is_changed(was, now, change) }
      inner = was.get(within[0]) else return keeps_others(was, now, [])
      now.get(within[0]) is some(moved)
        and is_moved(inner, moved, within[1..], change)
        and keeps_others(was, now, [within[0]])
    }
    :list(was) => after is :list(now)
      and now.size == was.size
      and every at in 0..was.size { is_moved(was[at], now[at], within, change) }
    else => identical(after, before)
  }
}

pub spec fn can_change(fields: Group, change: Change) -> Bool {
  match change {
    :lift(transfer) => can_lift(fields, transfer)
    :sink(transfer) => can_sink(fields, transfer)
    :collect(transfer) => can_collect(fields, transfer)
    :deal(transfer) => can_deal(fields, transfer)
    :make_single(target) => can_make_single(fields, target.field)
    :nest(nesting) => can_sink(fields, nesting.transfer())
    :rename(renaming) => not fields.has(renaming.to)
    :bundle(bundling) => bundle_rules.can_bundle(fields, bundling)
    :flatten(bundling) => bundle_rules.can_flatten(fields, bundling)
    :repeat(_) | :delete(_) | :reorder(_) => true
  }
}

pub spec fn is_changed(before: Group, after: Group, change: Change) -> Bool {
  match change {
    :lift(transfer) => is_lifted(before, after, transfer)
    :sink(transfer) => is_sunk(before, after, transfer)
    :collect(transfer) => is_collected(before, after, transfer)
    :deal(transfer) => is_dealt(before, after, transfer)
    :repeat(target) => is_repeated(before, after, target.field)
    :make_single(target) => is_made_single(before, after, target.field)
    :delete(target) => not after.has(target.field) and keeps_others(before, after, [target.field])
    :nest(nesting) => is_sunk(before, after, nesting.transfer())
    :rename(renaming) => is_renamed(before, after, renaming.from, renaming.to)
    :reorder(_) => keeps_others(before, after, [])
    :bundle(bundling) => bundle_rules.is_bundled(before, after, bundling)
    :flatten(bundling) => bundle_rules.is_flattened(before, after, bundling)
  }
}

// No item's value is passed over: they all have the same one, or none of them has any.
pub spec fn can_lift(fields: Group, transfer: Transfer) -> Bool {
  not fields.has(transfer.outer) and agree(inner_values(fields, transfer))
}

pub spec fn is_lifted(before: Group, after: Group, transfer: Transfer) -> Bool {
  group = before.get(transfer.group)
  is_emptied =
    transfer.is_on_demand and group is some(:group(had)) and has_only(had, transfer.inner)
  identical(after.get(transfer.outer), first_of(inner_values(before, transfer)))
    and are_missing(inner_values(after, transfer))
    and (if is_emptied {
      not after.has(transfer.group)
    } else {
      keeps_group(group, after.get(transfer.group), transfer.inner)
    })
    and keeps_others(before, after, [transfer.group, transfer.outer])
}

// The value needs at least one place to go, and none of them may be taken.
pub spec fn can_sink(fields: Group, transfer: Transfer) -> Bool {
  places = column_of(sink_target(fields, transfer), transfer.inner)
  not fields.has(transfer.outer) or (places.size > 0 and are_missing(places))
}

pub spec fn is_sunk(before: Group, after: Group, transfer: Transfer) -> Bool {
  if not before.has(transfer.outer) { return keeps_others(before, after, []) }
  every given in inner_values(after, transfer) { identical(given, before.get(transfer.outer)) }
    and keeps_group(sink_target(before, transfer), after.get(transfer.group), transfer.inner)
    and has_left(after, transfer)
    and keeps_others(before, after, [transfer.group, transfer.outer])
}

// A list can't say which items lacked the field, so all of them have it, or none.
pub spec fn can_collect(fields: Group, transfer: Transfer) -> Bool {
  values = inner_values(fields, transfer)
  not fields.has(transfer.outer)
    and (are_missing(values) or every value in values { value is not none })
}

pub spec fn is_collected(before: Group, after: Group, transfer: Transfer) -> Bool {
  group = before.get(transfer.group)
  values = inner_values(before, transfer)
  has_list = not are_missing(values) or group is some(:list([]))
  (if has_list {
    is_list_of(after.get(transfer.outer), values)
  } else {
    not after.has(transfer.outer)
  })
    and are_missing(inner_values(after, transfer))
    and keeps_group(group, after.get(transfer.group), transfer.inner)
    and keeps_others(before, after, [transfer.group, transfer.outer])
}

// Each value needs a free place of its own. An empty list goes only to an empty list of items.
pub spec fn can_deal(fields: Group, transfer: Transfer) -> Bool {
  found = fields.get(transfer.outer) else return true
  group = group_beside(fields, transfer)
  places = column_of(group, transfer.inner)
  found is :list(values)
    and values.size == places.size
    and are_missing(places)
    and (places.size > 0 or group is some(:list([])))
}

pub spec fn is_dealt(before: Group, after: Group, transfer: Transfer) -> Bool {
  if not before.has(transfer.outer) { return keeps_others(before, after, []) }
  is_list_of(before.get(transfer.outer), inner_values(after, transfer))
    and keeps_group(group_beside(before, transfer), after.get(transfer.group), transfer.inner)
    and has_left(after, transfer)
    and keeps_others(before, after, [transfer.group, transfer.outer])
}

pub spec fn is_repeated(before: Group, after: Group, name: Text) -> Bool {
  (if before.has(name) {
    is_list_of(after.get(name), [before.get(name)])
  } else {
    not after.has(name)
  }) and keeps_others(before, after, [name])
}

pub spec fn can_make_single(fields: Group, name: Text) -> Bool {
  some(:list(items)) = fields.get(name) else return true
  items.size > 0 and every item in items { same_value(item, items[0]) }
}

pub spec fn is_made_single(before: Group, after: Group, name: Text) -> Bool {
  some(:list(items)) = before.get(name) else return keeps_others(before, after, [])
  identical(after.get(name), items.first()) and keeps_others(before, after, [name])
}

pub spec fn is_renamed(before: Group, after: Group, from: Text, to: Text) -> Bool {
  identical(after.get(to), before.get(from))
    and not after.has(from)
    and keeps_others(before, after, [from, to])
}

// A field is never moved into itself.
pub spec fn group_beside(fields: Group, transfer: Transfer) -> Value? {
  if transfer.group == transfer.outer { none } else { fields.get(transfer.group) }
}

pub spec fn sink_target(fields: Group, transfer: Transfer) -> Value? {
  group = group_beside(fields, transfer)
  if group is none and transfer.is_on_demand { Value.group(Map()) } else { group }
}

// The field is no longer beside the group, though a new group may have taken its name.
pub spec fn has_left(after: Group, transfer: Transfer) -> Bool {
  transfer.outer == transfer.group or not after.has(transfer.outer)
}

pub spec fn is_list_of(found: Value?, values: [Value?]) -> Bool {
  found is some(:list(items))
    and items.size == values.size
    and every at in 0..items.size { identical(values[at], some(items[at])) }
}

// Returns what each of the group's items has in the field that's being moved.
pub spec fn inner_values(fields: Group, transfer: Transfer) -> [Value?] {
  column_of(fields.get(transfer.group), transfer.inner)
}

pub spec fn column_of(group: Value?, name: Str) -> [Value?] {
  if group is some(container) { column(container, name) } else { [] }
}

// Returns what each of a value's groups has under a name, in order, however deep its lists go.
pub spec fn column(container: Value, name: Str) -> [Value?] {
  match container {
    :group(fields) => [fields.get(name)]
    :list(items) => items.flat_map(item => column(item, name))
    else => []
  }
}

pub spec fn first_of(values: [Value?]) -> Value? {
  if values.size == 0 { none } else { values[0] }
}

pub spec fn agree(values: [Value?]) -> Bool {
  every value in values { same_field(value, values[0]) }
}

pub spec fn are_missing(values: [Value?]) -> Bool {
  every value in values { value is none }
}

pub spec fn has_only(fields: Group, name: Str) -> Bool {
  fields.has(name) and every other, _ in fields { other == name }
}

// Every field but the named ones is just as it was, and so is every field that was missing.
pub spec fn keeps_others(before: Group, after: Group, names: [Text]) -> Bool {
  every other: Text {
    names.has(other) or identical(after.get(other), before.get(other))
  }
}

pub spec fn keeps_group(before: Value?, after: Value?, name: Str) -> Bool {
  if before is some(was) {
    after is some(now) and keeps_items(was, now, name)
  } else {
    after is none
  }
}

// The value has the lists and items that it had, and nothing in them changed but one field.
pub spec fn keeps_items(before: Value, after: Value, name: Str) -> Bool {
  match before {
    :group(was) => after is :group(now) and keeps_others(was, now, [name])
    :list(was) => after is :list(now)
      and now.size == was.size
      and every at in 0..was.size { keeps_items(was[at], now[at], name) }
    else => identical(after, before)
  }
}
