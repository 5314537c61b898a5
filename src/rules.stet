// What each move does to a sample, for claims. Each has two rules: one says when it goes through,
// and the other says all that's true of the sample afterward. convert.stet is proved to follow
// them.
import ./moves { Transfer }
import ./sameness { same_field }
import ./value { Group, Value }

// No item's value is passed over: they all have the same one, or none of them has any.
pub spec fn can_lift(fields: Group, transfer: Transfer) -> Bool {
  not fields.has(transfer.outer) and agree(inner_values(fields, transfer))
}

pub spec fn is_lifted(before: Group, after: Group, transfer: Transfer) -> Bool {
  group = before.get(transfer.group)
  is_emptied =
    transfer.is_on_demand and group is some(:group(had)) and has_only(had, transfer.inner)
  identical(after.get(transfer.outer), first_of(inner_values(before, transfer)))
    and are_missing(inner_values(after, transfer))
    and (if is_emptied {
      not after.has(transfer.group)
    } else {
      keeps_group(group, after.get(transfer.group), transfer.inner)
    })
    and keeps_others(before, after, [transfer.group, transfer.outer])
}

// Returns what each of the group's items has in the field that's being moved.
pub spec fn inner_values(fields: Group, transfer: Transfer) -> [Value?] {
  if fields.get(transfer.group) is some(group) { column(group, transfer.inner) } else { [] }
}

// Returns what each of a value's groups has under a name, in order, however deep its lists go.
pub spec fn column(container: Value, name: Str) -> [Value?] {
  match container {
    :group(fields) => [fields.get(name)]
    :list(items) => items.flat_map(item => column(item, name))
    else => []
  }
}

pub spec fn first_of(values: [Value?]) -> Value? {
  if values.size == 0 { none } else { values[0] }
}

pub spec fn agree(values: [Value?]) -> Bool {
  every value in values { same_field(value, values[0]) }
}

pub spec fn are_missing(values: [Value?]) -> Bool {
  every value in values { value is none }
}

pub spec fn has_only(fields: Group, name: Str) -> Bool {
  fields.has(name) and every other, _ in fields { other == name }
}

// Every field but the named ones is just as it was, and so is every field that was missing.
pub spec fn keeps_others(before: Group, after: Group, names: [Text]) -> Bool {
  every other: Text {
    names.has(other) or identical(after.get(other), before.get(other))
  }
}

pub spec fn keeps_group(before: Value?, after: Value?, name: Str) -> Bool {
  if before is some(was) {
    after is some(now) and keeps_items(was, now, name)
  } else {
    after is none
  }
}

// The value has the lists and items that it had, and nothing in them changed but one field.
pub spec fn keeps_items(before: Value, after: Value, name: Str) -> Bool {
  match before {
    :group(was) => after is :group(now) and keeps_others(was, now, [name])
    :list(was) => after is :list(now)
      and now.size == was.size
      and every at in 0..was.size { keeps_items(was[at], now[at], name) }
    else => identical(after, before)
  }
}
