// What each move does to a sample, for claims. Each has two rules: one says when it goes through,
// and the other says all that's true of the sample afterward. convert.stet is proved to follow
// them.
import ./moves { Transfer }
import ./sameness { same_field }
import ./value { Group, Value }

// No item's value is passed over: they all have the same one, or none of them has any.
pub spec fn can_lift(fields: Group, transfer: Transfer) -> Bool {
  not fields.has(transfer.outer) and agree(inner_values(fields, transfer))
}

pub spec fn is_lifted(before: Group, after: Group, transfer: Transfer) -> Bool {
  group = before.get(transfer.group)
  is_emptied =
    transfer.is_on_demand and group is some(:group(had)) and has_only(had, transfer.inner)
  identical(after.get(transfer.outer), first_of(inner_values(before, transfer)))
    and are_missing(inner_values(after, transfer))
    and (if is_emptied {
      not after.has(transfer.group)
    } else {
      keeps_group(group, after.get(transfer.group), transfer.inner)
    })
    and keeps_others(before, after, [transfer.group, transfer.outer])
}

// The value needs at least one place to go, and none of them may be taken.
pub spec fn can_sink(fields: Group, transfer: Transfer) -> Bool {
  places = column_of(sink_target(fields, transfer), transfer.inner)
  not fields.has(transfer.outer) or (places.size > 0 and are_missing(places))
}

pub spec fn is_sunk(before: Group, after: Group, transfer: Transfer) -> Bool {
  if not before.has(transfer.outer) { return keeps_others(before, after, []) }
  every given in inner_values(after, transfer) { identical(given, before.get(transfer.outer)) }
    and keeps_group(sink_target(before, transfer), after.get(transfer.group), transfer.inner)
    and has_left(after, transfer)
    and keeps_others(before, after, [transfer.group, transfer.outer])
}

// A list can't say which items lacked the field, so all of them have it, or none.
pub spec fn can_collect(fields: Group, transfer: Transfer) -> Bool {
  values = inner_values(fields, transfer)
  not fields.has(transfer.outer)
    and (are_missing(values) or every value in values { value is not none })
}

pub spec fn is_collected(before: Group, after: Group, transfer: Transfer) -> Bool {
  group = before.get(transfer.group)
  values = inner_values(before, transfer)
  has_list = not are_missing(values) or group is some(:list([]))
  (if has_list {
    is_list_of(after.get(transfer.outer), values)
  } else {
    not after.has(transfer.outer)
  })
    and are_missing(inner_values(after, transfer))
    and keeps_group(group, after.get(transfer.group), transfer.inner)
    and keeps_others(before, after, [transfer.group, transfer.outer])
}

// Each value needs a free place of its own. An empty list goes only to an empty list of items.
pub spec fn can_deal(fields: Group, transfer: Transfer) -> Bool {
  found = fields.get(transfer.outer) else return true
  group = group_beside(fields, transfer)
  places = column_of(group, transfer.inner)
  found is :list(values)
    and values.size == places.size
    and are_missing(places)
    and (places.size > 0 or group is some(:list([])))
}

pub spec fn is_dealt(before: Group, after: Group, transfer: Transfer) -> Bool {
  if not before.has(transfer.outer) { return keeps_others(before, after, []) }
  is_list_of(before.get(transfer.outer), inner_values(after, transfer))
    and keeps_group(group_beside(before, transfer), after.get(transfer.group), transfer.inner)
    and has_left(after, transfer)
    and keeps_others(before, after, [transfer.group, transfer.outer])
}

// A field is never moved into itself.
pub spec fn group_beside(fields: Group, transfer: Transfer) -> Value? {
  if transfer.group == transfer.outer { none } else { fields.get(transfer.group) }
}

pub spec fn sink_target(fields: Group, transfer: Transfer) -> Value? {
  group = group_beside(fields, transfer)
  if group is none and transfer.is_on_demand { Value.group(Map()) } else { group }
}

// The field is no longer beside the group, though a new group may have taken its name.
pub spec fn has_left(after: Group, transfer: Transfer) -> Bool {
  transfer.outer == transfer.group or not after.has(transfer.outer)
}

pub spec fn is_list_of(found: Value?, values: [Value?]) -> Bool {
  found is some(:list(items))
    and items.size == values.size
    and every at in 0..items.size { identical(values[at], some(items[at])) }
}

// Returns what each of the group's items has in the field that's being moved.
pub spec fn inner_values(fields: Group, transfer: Transfer) -> [Value?] {
  column_of(fields.get(transfer.group), transfer.inner)
}

pub spec fn column_of(group: Value?, name: Str) -> [Value?] {
  if group is some(container) { column(container, name) } else { [] }
}

// Returns what each of a value's groups has under a name, in order, however deep its lists go.
pub spec fn column(container: Value, name: Str) -> [Value?] {
  match container {
    :group(fields) => [fields.get(name)]
    :list(items) => items.flat_map(item => column(item, name))
    else => []
  }
}

pub spec fn first_of(values: [Value?]) -> Value? {
  if values.size == 0 { none } else { values[0] }
}

pub spec fn agree(values: [Value?]) -> Bool {
  every value in values { same_field(value, values[0]) }
}

pub spec fn are_missing(values: [Value?]) -> Bool {
  every value in values { value is none }
}

pub spec fn has_only(fields: Group, name: Str) -> Bool {
  fields.has(name) and every other, _ in fields { other == name }
}

// Every field but the named ones is just as it was, and so is every field that was missing.
pub spec fn keeps_others(before: Group, after: Group, names: [Text]) -> Bool {
  every other: Text {
    names.has(other) or identical(after.get(other), before.get(other))
  }
}

pub spec fn keeps_group(before: Value?, after: Value?, name: Str) -> Bool {
  if before is some(was) {
    after is some(now) and keeps_items(was, now, name)
  } else {
    after is none
  }
}

// The value has the lists and items that it had, and nothing in them changed but one field.
pub spec fn keeps_items(before: Value, after: Value, name: Str) -> Bool {
  match before {
    :group(was) => after is :group(now) and keeps_others(was, now, [name])
    :list(was) => after is :list(now)
      and now.size == was.size
      and every at in 0..was.size { keeps_items(was[at], now[at], name) }
    else => identical(after, before)
  }
}
