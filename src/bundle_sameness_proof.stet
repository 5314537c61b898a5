// The part of sameness_proof.stet that's about bundling and flattening.
import ./bundle_facts { same_shared, sameness_spreads, values_tell }
import ./bundle_rules {
  are_bundles_of, are_members_of, can_bundle, can_flatten, field_in, first_of_each, is_bundle,
  is_bundle_of, is_bundled, is_flattened, is_inner_item, is_joined, is_replaced, items_like,
  items_of, share_values,
}
import ./moves { Bundling }
import ./sameness { same_field, same_message, same_value }
import ./value { Group, Value }

pub proof fn start_alike(a: Group, b: Group, bundling: Bundling) {
  require same_message(a, b)
  claim if can_bundle(a, bundling) { can_bundle(b, bundling) }
  claim if can_flatten(a, bundling) { can_flatten(b, bundling) }

  items = items_of(a.get(bundling.outer))
  others = items_of(b.get(bundling.outer))
  if can_flatten(a, bundling) {
    prove every at in 0..others.size { is_bundle(others[at], bundling) } by {
      stays_a_bundle(items[at], others[at], bundling)
    }
  }
}

pub proof fn bundles_end_alike(a: Group, b: Group, new_a: Group, new_b: Group, bundling: Bundling) {
  require same_message(a, b), is_bundled(a, new_a, bundling), is_bundled(b, new_b, bundling)
  claim same_message(new_a, new_b)

  Bundling { flat, outer, .. } = bundling
  items_settle_bundles(
    items_of(a.get(flat)),
    items_of(b.get(flat)),
    items_of(new_a.get(outer)),
    items_of(new_b.get(outer)),
    bundling,
  )
  replaced_alike(a, b, new_a, new_b, flat, outer)
}

pub proof fn flattens_end_alike(
  a: Group,
  b: Group,
  new_a: Group,
  new_b: Group,
  bundling: Bundling,
) {
  require same_message(a, b), is_flattened(a, new_a, bundling), is_flattened(b, new_b, bundling)
  claim same_message(new_a, new_b)

  Bundling { flat, outer, .. } = bundling
  bundles_settle_items(
    items_of(a.get(outer)),
    items_of(b.get(outer)),
    items_of(new_a.get(flat)),
    items_of(new_b.get(flat)),
    bundling,
  )
  replaced_alike(a, b, new_a, new_b, outer, flat)  // Nothing but the list has changed.
}

spec fn same_items(a: [Value], b: [Value]) -> Bool {
  a.size == b.size and every at in 0..a.size { same_value(a[at], b[at]) }
}

proof fn fields_tell(a: Value, b: Value) {
  claim if same_value(a, b) {
    every name: Text { same_field(field_in(a, name), field_in(b, name)) }
  }

  claim if a is :group(_)
      and b is :group(_)
      and every name: Text { same_field(field_in(a, name), field_in(b, name)) } {
    same_value(a, b)
  }
}

proof fn lists_are_alike(a: Value, b: Value, name: Text) {
  require same_value(a, b)
  claim same_field(field_in(a, name), field_in(b, name))
  claim same_items(items_of(field_in(a, name)), items_of(field_in(b, name)))
}

proof fn replaced_alike(a: Group, b: Group, new_a: Group, new_b: Group, from: Text, to: Text) {
  require same_message(a, b), is_replaced(a, new_a, from, to), is_replaced(b, new_b, from, to)
  require same_items(items_of(new_a.get(to)), items_of(new_b.get(to)))
  claim same_message(new_a, new_b)
}

proof fn stays_a_bundle(a: Value, b: Value, bundling: Bundling) {
  require same_value(a, b), is_bundle(a, bundling)
  claim is_bundle(b, bundling)
}

proof fn items_settle_bundles(
  a: [Value],
  b: [Value],
  new_a: [Value],
  new_b: [Value],
  bundling: Bundling,
) {
  require same_items(a, b), are_bundles_of(new_a, a, bundling), are_bundles_of(new_b, b, bundling)
  claim same_items(new_a, new_b)

  firsts_are_alike(a, b, bundling)
  prove every at in 0..new_a.size { same_value(new_a[at], new_b[at]) } by {
    first_a = first_of_each(a, bundling)[at]
    first_b = first_of_each(b, bundling)[at]
    piles_are_alike(a, b, first_a, first_b, bundling)
    members_tell(
      new_a[at],
      new_b[at],
      items_like(a, first_a, bundling),
      items_like(b, first_b, bundling),
      bundling,
    )
  }
}

proof fn bundles_settle_items(
  a: [Value],
  b: [Value],
  new_a: [Value],
  new_b: [Value],
  bundling: Bundling,
) {
  require same_items(a, b), are_members_of(new_a, a, bundling), are_members_of(new_b, b, bundling)
  decreases a.size
  claim same_items(new_a, new_b)

  if a.size == 0 { return }
  last = a.size - 1
  lists_are_alike(a[last], b[last], bundling.inner)
  count = items_of(field_in(a[last], bundling.inner)).size
  start = new_a.size - count
  bundles_settle_items(a[..last], b[..last], new_a[..start], new_b[..new_b.size - count], bundling)
  members_tell(a[last], b[last], new_a[start..], new_b[start..], bundling)
}

proof fn firsts_are_alike(a: [Value], b: [Value], bundling: Bundling) {
  require same_items(a, b)
  decreases a.size
  claim same_items(first_of_each(a, bundling), first_of_each(b, bundling))

  if a.size == 0 { return }
  last = a.size - 1
  firsts_are_alike(a[..last], b[..last], bundling)
  firsts = first_of_each(a[..last], bundling)
  others = first_of_each(b[..last], bundling)
  prove every at in 0..firsts.size {
    share_values(firsts[at], a[last], bundling) == share_values(others[at], b[last], bundling)
  } by {
    share_alike(firsts[at], a[last], others[at], b[last], bundling)
  }
}

proof fn piles_are_alike(
  a: [Value],
  b: [Value],
  first_a: Value,
  first_b: Value,
  bundling: Bundling,
) {
  require same_items(a, b), same_value(first_a, first_b)
  decreases a.size
  claim same_items(items_like(a, first_a, bundling), items_like(b, first_b, bundling))

  if a.size == 0 { return }
  last = a.size - 1
  piles_are_alike(a[..last], b[..last], first_a, first_b, bundling)
  share_alike(first_a, a[last], first_b, b[last], bundling)
}

proof fn share_alike(first_a: Value, a: Value, first_b: Value, b: Value, bundling: Bundling) {
  require same_value(first_a, first_b), same_value(a, b)
  claim share_values(first_a, a, bundling) == share_values(first_b, b, bundling)

  fields_tell(a, b)
  prove every name: Text {
    same_field(field_in(first_a, name), field_in(a, name))
      == same_field(field_in(first_b, name), field_in(b, name))
  } by {
    sameness_spreads(field_in(first_a, name), field_in(first_b, name), field_in(a, name))
  }
}

// Two bundles are the same just when the items that they stand for are.
proof fn members_tell(a: Value, b: Value, members: [Value], others: [Value], bundling: Bundling) {
  require is_bundle_of(a, members, bundling), is_bundle_of(b, others, bundling)
  claim same_value(a, b) == same_items(members, others)

  items_a = items_of(field_in(a, bundling.inner))
  items_b = items_of(field_in(b, bundling.inner))
  if members.size == others.size {
    prove every at in 0..members.size {
      same_value(members[at], others[at])
        == (same_shared(a, b, bundling) and same_value(items_a[at], items_b[at]))
    } by {
      joins_tell(members[at], others[at], a, b, items_a[at], items_b[at], bundling)
    }
  }
}

proof fn joins_tell(
  member: Value,
  other: Value,
  a: Value,
  b: Value,
  item_a: Value,
  item_b: Value,
  bundling: Bundling,
) {
  require is_joined(member, a, item_a, bundling), is_joined(other, b, item_b, bundling)
  require is_inner_item(item_a, bundling), is_inner_item(item_b, bundling)
  claim same_value(member, other) == (same_shared(a, b, bundling) and same_value(item_a, item_b))

  values_tell(a, b, member, other, bundling)
  fields_tell(member, other)
}
