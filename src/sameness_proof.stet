// Proves that a move treats two samples alike if they're exactly the same, which leaves the order
// of their fields free. That matters because a sample may come back from one move in another order,
// and then has to go back through the others.
import ./bundle_sameness_proof
import ./moves { Change, Transfer }
import ./rules {
  can_move, column, column_of, inner_values, is_moved, keeps_group, keeps_items, keeps_others,
}
import ./sameness {
  goes_by_field, is_reflexive, is_symmetric, is_transitive, same_field, same_message, same_value,
}
import ./value { Group, Value }

pub proof fn moves_start_alike(a: Value, b: Value, within: [Text], change: Change) {
  require same_value(a, b), can_move(a, within, change)
  claim can_move(b, within, change)

  if a is :list(items) and b is :list(others) {
    prove every at in 0..items.size { can_move(others[at], within, change) } by {
      moves_start_alike(items[at], others[at], within, change)
    }
  }

  if a is :group(fields) and b is :group(others) {
    if within.size == 0 {
      changes_start_alike(fields, others, change)
    } else {
      if fields.has(within[0]) {
        moves_start_alike(fields[within[0]], others[within[0]], within[1..], change)
      }
    }
  }
}

pub proof fn moves_end_alike(
  a: Value,
  b: Value,
  new_a: Value,
  new_b: Value,
  within: [Text],
  change: Change,
) {
  require same_value(a, b), can_move(a, within, change)
  require is_moved(a, new_a, within, change), is_moved(b, new_b, within, change)
  claim same_value(new_a, new_b)

  if a is :list(items)
      and b is :list(others)
      and new_a is :list(new_items)
      and new_b is :list(new_others) {
    prove every at in 0..items.size { same_value(new_items[at], new_others[at]) } by {
      moves_end_alike(items[at], others[at], new_items[at], new_others[at], within, change)
    }
  }

  if a is :group(fields)
      and b is :group(others)
      and new_a is :group(new_fields)
      and new_b is :group(new_others) {
    if within.size == 0 {
      changes_end_alike(fields, others, new_fields, new_others, change)
      return
    }

    name = within[0]
    if fields.has(name) {
      moves_end_alike(
        fields[name],
        others[name],
        new_fields[name],
        new_others[name],
        within[1..],
        change,
      )
    }

    others_end_alike(fields, others, new_fields, new_others, [name])
  }
}

proof fn changes_start_alike(a: Group, b: Group, change: Change) {
  require same_message(a, b), rules.can_change(a, change)
  claim rules.can_change(b, change)

  if change is :lift(transfer) | :sink(transfer) | :collect(transfer) | :deal(transfer) {
    transfers_start_alike(a, b, transfer)
  }

  if change is :nest(nesting) { transfers_start_alike(a, b, nesting.transfer()) }
  if change is :bundle(bundling) | :flatten(bundling) {
    bundle_sameness_proof.start_alike(a, b, bundling)
  }

  if change is :make_single(target)
      and a.get(target.field) is some(:list(items))
      and b.get(target.field) is some(:list(others)) {
    prove every at in 0..others.size { same_value(others[at], others[0]) } by {
      agree_alike(items[at], items[0], others[at], others[0])
    }
  }
}

proof fn transfers_start_alike(a: Group, b: Group, transfer: Transfer) {
  require same_message(a, b)
  claim if rules.can_lift(a, transfer) { rules.can_lift(b, transfer) }
  claim if rules.can_sink(a, transfer) { rules.can_sink(b, transfer) }
  claim if rules.can_collect(a, transfer) { rules.can_collect(b, transfer) }
  claim if rules.can_deal(a, transfer) { rules.can_deal(b, transfer) }

  inner_values_are_alike(a, b, transfer)
  values = inner_values(a, transfer)
  others = inner_values(b, transfer)
  if rules.agree(values) {
    prove every at in 0..others.size { same_field(others[at], others[0]) } by {
      agree_alike(values[at], values[0], others[at], others[0])
    }
  }
}

proof fn agree_alike(a: Value?, first_a: Value?, b: Value?, first_b: Value?) {
  require same_field(a, first_a), same_field(a, b), same_field(first_a, first_b)
  claim same_field(b, first_b)

  if a is some(value)
      and first_a is some(first)
      and b is some(other)
      and first_b is some(first_other) {
    is_symmetric(value, other)
    is_transitive(other, value, first)
    is_transitive(other, first, first_other)  // This ends the chain from b to its own first value.
  }
}

proof fn changes_end_alike(a: Group, b: Group, new_a: Group, new_b: Group, change: Change) {
  require same_message(a, b), rules.can_change(a, change)
  require rules.is_changed(a, new_a, change), rules.is_changed(b, new_b, change)
  claim same_message(new_a, new_b)

  changes_start_alike(a, b, change)
  if change is :lift(transfer) { lifts_end_alike(a, b, new_a, new_b, transfer) }
  if change is :sink(transfer) { sinks_end_alike(a, b, new_a, new_b, transfer) }
  if change is :collect(transfer) { collects_end_alike(a, b, new_a, new_b, transfer) }
  if change is :deal(transfer) { deals_end_alike(a, b, new_a, new_b, transfer) }
  if change is :repeat(target) | :make_single(target) {
    repetitions_end_alike(a, b, new_a, new_b, target.field)
  }

  if change is :bundle(bundling) {
    bundle_sameness_proof.bundles_end_alike(a, b, new_a, new_b, bundling)
  }

  if change is :flatten(bundling) {
    bundle_sameness_proof.flattens_end_alike(a, b, new_a, new_b, bundling)
  }

  if change is :delete(target) { others_end_alike(a, b, new_a, new_b, [target.field]) }

  // A nest is a sink. A rename and a reorder need no help.
  if change is :nest(nesting) { sinks_end_alike(a, b, new_a, new_b, nesting.transfer()) }
}

proof fn repetitions_end_alike(a: Group, b: Group, new_a: Group, new_b: Group, name: Text) {
  require same_message(a, b)
  require (rules.is_repeated(a, new_a, name) and rules.is_repeated(b, new_b, name))
    or (rules.is_made_single(a, new_a, name) and rules.is_made_single(b, new_b, name))
  claim same_message(new_a, new_b)
}

proof fn lifts_end_alike(a: Group, b: Group, new_a: Group, new_b: Group, transfer: Transfer) {
  require same_message(a, b), rules.can_lift(a, transfer), rules.can_lift(b, transfer)
  require rules.is_lifted(a, new_a, transfer), rules.is_lifted(b, new_b, transfer)
  claim same_message(new_a, new_b)

  Transfer { group, inner, outer, .. } = transfer
  inner_values_are_alike(a, b, transfer)
  prove same_field(a.get(group), b.get(group))

  if new_a.has(group) or new_b.has(group) {
    filled_alike(a.get(group), b.get(group), new_a.get(group), new_b.get(group), inner)
  }
}

proof fn sinks_end_alike(a: Group, b: Group, new_a: Group, new_b: Group, transfer: Transfer) {
  require same_message(a, b), rules.can_sink(a, transfer), rules.can_sink(b, transfer)
  require rules.is_sunk(a, new_a, transfer), rules.is_sunk(b, new_b, transfer)
  claim same_message(new_a, new_b)

  Transfer { group, inner, outer, .. } = transfer
  goes_by_field(a, b)
  if a.has(outer) {
    is_reflexive(:group(Map()))
    filled_alike(
      rules.sink_target(a, transfer),
      rules.sink_target(b, transfer),
      new_a.get(group),
      new_b.get(group),
      inner,
    )
  }

  prove same_field(new_a.get(outer), new_b.get(outer))
}

proof fn collects_end_alike(a: Group, b: Group, new_a: Group, new_b: Group, transfer: Transfer) {
  require same_message(a, b), rules.can_collect(a, transfer), rules.can_collect(b, transfer)
  require rules.is_collected(a, new_a, transfer), rules.is_collected(b, new_b, transfer)
  claim same_message(new_a, new_b)

  Transfer { group, inner, outer, .. } = transfer
  inner_values_are_alike(a, b, transfer)
  filled_alike(a.get(group), b.get(group), new_a.get(group), new_b.get(group), inner)
  prove same_field(new_a.get(outer), new_b.get(outer))
}

proof fn deals_end_alike(a: Group, b: Group, new_a: Group, new_b: Group, transfer: Transfer) {
  require same_message(a, b), rules.can_deal(a, transfer), rules.can_deal(b, transfer)
  require rules.is_dealt(a, new_a, transfer), rules.is_dealt(b, new_b, transfer)
  claim same_message(new_a, new_b)

  Transfer { group, inner, outer, .. } = transfer
  goes_by_field(a, b)
  if a.has(outer) {
    prove same_field(a.get(outer), b.get(outer))
    prove same_column(inner_values(new_a, transfer), inner_values(new_b, transfer))
    filled_alike(
      rules.group_beside(a, transfer),
      rules.group_beside(b, transfer),
      new_a.get(group),
      new_b.get(group),
      inner,
    )
  }

  prove same_field(new_a.get(outer), new_b.get(outer))
}

proof fn others_end_alike(a: Group, b: Group, new_a: Group, new_b: Group, names: [Text]) {
  require same_message(a, b), keeps_others(a, new_a, names), keeps_others(b, new_b, names)
  require every name in names { same_field(new_a.get(name), new_b.get(name)) }
  claim same_message(new_a, new_b)
}

proof fn inner_values_are_alike(a: Group, b: Group, transfer: Transfer) {
  require same_message(a, b)
  claim same_column(inner_values(a, transfer), inner_values(b, transfer))
  claim rules.are_missing(inner_values(a, transfer)) == rules.are_missing(inner_values(b, transfer))

  if a.has(transfer.group) {
    columns_are_alike(a[transfer.group], b[transfer.group], transfer.inner)
  }
}

// This is groups_end_alike for groups that may be missing, and columns whose sizes aren't known.
proof fn filled_alike(a: Value?, b: Value?, new_a: Value?, new_b: Value?, name: Text) {
  spec values = column_of(new_a, name)
  spec others = column_of(new_b, name)

  require same_field(a, b), keeps_group(a, new_a, name), keeps_group(b, new_b, name)
  require every at in 0..values.size { at >= others.size or same_field(values[at], others[at]) }

  claim same_field(new_a, new_b)

  if a is some(group)
      and b is some(other)
      and new_a is some(new_group)
      and new_b is some(new_other) {
    columns_are_alike(group, other, name)
    keeps_column_size(group, new_group, name)
    keeps_column_size(other, new_other, name)  // So the new columns have one size too.
    groups_end_alike(group, other, new_group, new_other, name)
  }
}

spec fn same_column(a: [Value?], b: [Value?]) -> Bool {
  a.size == b.size and every at in 0..a.size { same_field(a[at], b[at]) }
}

spec fn columns(items: [Value], name: Str) -> [Value?] {
  items.flat_map(item => column(item, name))
}

proof fn columns_are_alike(a: Value, b: Value, name: Text) {
  require same_value(a, b)
  claim same_column(column(a, name), column(b, name))

  if a is :list(items) and b is :list(others) {
    prove every at in 0..items.size {
      same_column(column(items[at], name), column(others[at], name))
    } by {
      columns_are_alike(items[at], others[at], name)
    }

    joined_columns(items, others, name)
  }
}

// Two lists whose items' columns have the same sizes can be compared an item at a time.
proof fn joined_columns(a: [Value], b: [Value], name: Text) {
  require a.size == b.size
  require every at in 0..a.size { column(a[at], name).size == column(b[at], name).size }
  claim columns(a, name).size == columns(b, name).size
  claim same_column(columns(a, name), columns(b, name))
    == every at in 0..a.size { same_column(column(a[at], name), column(b[at], name)) }

  if a.size > 0 {
    last = a.size - 1
    joined_columns(a[..last], b[..last], name)
  }
}

proof fn keeps_column_size(before: Value, after: Value, name: Text) {
  require keeps_items(before, after, name)
  claim column(after, name).size == column(before, name).size

  if before is :list(was) and after is :list(now) {
    prove every at in 0..was.size { column(was[at], name).size == column(now[at], name).size } by {
      keeps_column_size(was[at], now[at], name)
    }

    joined_columns(was, now, name)
  }
}

// If only one field of a group's items has changed, that field's column settles the rest.
proof fn groups_end_alike(a: Value, b: Value, new_a: Value, new_b: Value, name: Text) {
  require same_value(a, b), keeps_items(a, new_a, name), keeps_items(b, new_b, name)
  require same_column(column(new_a, name), column(new_b, name))
  claim same_value(new_a, new_b)

  if a is :list(items)
      and b is :list(others)
      and new_a is :list(new_items)
      and new_b is :list(new_others) {
    prove every at in 0..items.size {
      column(new_items[at], name).size == column(new_others[at], name).size
    } by {
      columns_are_alike(items[at], others[at], name)
      keeps_column_size(items[at], new_items[at], name)
      keeps_column_size(others[at], new_others[at], name)  // So the new ones line up too.
    }

    joined_columns(new_items, new_others, name)
    prove every at in 0..items.size { same_value(new_items[at], new_others[at]) } by {
      groups_end_alike(items[at], others[at], new_items[at], new_others[at], name)
    }
  }
}
