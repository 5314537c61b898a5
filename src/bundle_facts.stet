// What follows from the rules of bundling and flattening.
import ./bundle_rules {
  are_bundles_of, field_in, first_of_each, has_values_of, items_like, items_of, share_values,
}
import ./moves { Bundling, SharedField }
import ./sameness { is_reflexive, is_symmetric, is_transitive, same_field }
import ./value { Value }

pub spec fn count_inner_items(bundles: [Value], bundling: Bundling) -> Int {
  bundles.sum(bundle => items_of(field_in(bundle, bundling.inner)).size)
}

pub spec fn same_shared(a: Value, b: Value, bundling: Bundling) -> Bool {
  every field in bundling.fields {
    same_field(field_in(a, field.outer), field_in(b, field.outer))
  }
}

pub spec fn all_differ(bundles: [Value], bundling: Bundling) -> Bool {
  every at in 0..bundles.size {
    every earlier in 0..at { not same_shared(bundles[earlier], bundles[at], bundling) }
  }
}

pub proof fn bundling_keeps_count(bundles: [Value], items: [Value], bundling: Bundling) {
  require are_bundles_of(bundles, items, bundling)
  claim count_inner_items(bundles, bundling) == items.size

  firsts = first_of_each(items, bundling)
  each_has_a_first(items, bundling)
  prove every item in items { count_alike(firsts, item, bundling) == 1 } by {
    at_most_one_first(items, item, bundling)
  }

  piles_add_up(firsts, items, bundling)
}

pub proof fn bundles_differ(bundles: [Value], items: [Value], bundling: Bundling) {
  require are_bundles_of(bundles, items, bundling)
  claim all_differ(bundles, bundling)

  firsts = first_of_each(items, bundling)
  firsts_differ(items, bundling)
  prove every at in 0..bundles.size { has_values_of(bundles[at], firsts[at], bundling) } by {
    member = items_like(items, firsts[at], bundling)[0]
    prove every field in bundling.fields {
      same_field(field_in(bundles[at], field.outer), field_in(firsts[at], field.flat))
    } by {
      sameness_spreads(
        field_in(bundles[at], field.outer),
        field_in(member, field.flat),
        field_in(firsts[at], field.flat),
      )
    }
  }

  // So two bundles differ, since their first items do.
  prove every at in 0..bundles.size {
    every earlier in 0..at { not same_shared(bundles[earlier], bundles[at], bundling) }
  } by {
    values_tell(bundles[earlier], bundles[at], firsts[earlier], firsts[at], bundling)
  }
}

pub proof fn values_tell(a: Value, b: Value, member: Value, other: Value, bundling: Bundling) {
  require has_values_of(a, member, bundling), has_values_of(b, other, bundling)
  claim same_shared(a, b, bundling) == share_values(member, other, bundling)

  prove every field in bundling.fields {
    same_field(field_in(a, field.outer), field_in(b, field.outer))
      == same_field(field_in(member, field.flat), field_in(other, field.flat))
  } by {
    SharedField { flat, outer } = field
    sameness_spreads(field_in(a, outer), field_in(member, flat), field_in(b, outer))
  }
}

spec fn count_alike(firsts: [Value], item: Value, bundling: Bundling) -> Int {
  firsts.count(first => share_values(first, item, bundling))
}

spec fn count_in_piles(firsts: [Value], items: [Value], bundling: Bundling) -> Int {
  firsts.sum(first => items_like(items, first, bundling).size)
}

proof fn piles_add_up(firsts: [Value], items: [Value], bundling: Bundling) {
  require every item in items { count_alike(firsts, item, bundling) == 1 }
  decreases items.size
  claim count_in_piles(firsts, items, bundling) == items.size

  if items.last() is some(last) {
    piles_add_up(firsts, items[..items.size - 1], bundling)
    one_more_item(firsts, items[..items.size - 1], last, bundling)
  }
}

proof fn one_more_item(firsts: [Value], items: [Value], next: Value, bundling: Bundling) {
  decreases firsts.size
  claim count_in_piles(firsts, items + [next], bundling)
    == count_in_piles(firsts, items, bundling) + count_alike(firsts, next, bundling)

  if firsts.size > 0 {
    one_more_item(firsts[..firsts.size - 1], items, next, bundling)
  }
}

proof fn firsts_differ(items: [Value], bundling: Bundling) {
  spec firsts = first_of_each(items, bundling)

  decreases items.size

  claim every at in 0..firsts.size {
    every earlier in 0..at { not share_values(firsts[earlier], firsts[at], bundling) }
  }

  if items.size > 0 { firsts_differ(items[..items.size - 1], bundling) }
}

proof fn at_most_one_first(items: [Value], item: Value, bundling: Bundling) {
  decreases items.size
  claim count_alike(first_of_each(items, bundling), item, bundling) <= 1

  last = items.last() else return
  at_most_one_first(items[..items.size - 1], item, bundling)
  prove every first in first_of_each(items[..items.size - 1], bundling) {
    if share_values(first, item, bundling) and share_values(last, item, bundling) {
      share_values(first, last, bundling)
    }
  } by {
    sharing_spreads(first, last, item, bundling)
  }
}

// An item that's like none of the first items is like no item at all, so it begins its bundle.
pub proof fn new_value(items: [Value], next: Value, bundling: Bundling) {
  require every first in first_of_each(items, bundling) { not share_values(first, next, bundling) }
  claim items_like(items, next, bundling).size == 0 and share_values(next, next, bundling)

  shares_with_itself(next, bundling)
  each_has_a_first(items, bundling)  // If an item were like `next`, its first would be too.
  prove every item in items { not share_values(next, item, bundling) } by {
    prove every first in first_of_each(items, bundling) {
      not (share_values(first, item, bundling) and share_values(next, item, bundling))
    } by {
      sharing_spreads(first, next, item, bundling)
    }
  }
}

proof fn each_has_a_first(items: [Value], bundling: Bundling) {
  decreases items.size
  claim every item in items {
    any first in first_of_each(items, bundling) { share_values(first, item, bundling) }
  }

  if items.last() is some(last) {
    each_has_a_first(items[..items.size - 1], bundling)
    shares_with_itself(last, bundling)
  }
}

proof fn shares_with_itself(item: Value, bundling: Bundling) {
  claim share_values(item, item, bundling)

  prove every field in bundling.fields {
    same_field(field_in(item, field.flat), field_in(item, field.flat))
  } by {
    if field_in(item, field.flat) is some(value) { is_reflexive(value) }
  }
}

proof fn sharing_spreads(a: Value, b: Value, c: Value, bundling: Bundling) {
  claim if share_values(a, c, bundling) and share_values(b, c, bundling) {
    share_values(a, b, bundling)
  }

  if share_values(a, c, bundling) and share_values(b, c, bundling) {
    prove every field in bundling.fields {
      same_field(field_in(a, field.flat), field_in(b, field.flat))
    } by {
      sameness_spreads(field_in(a, field.flat), field_in(c, field.flat), field_in(b, field.flat))
    }
  }
}

// Either of two fields that are the same can stand in for the other.
pub proof fn sameness_spreads(a: Value?, b: Value?, other: Value?) {
  require same_field(a, b)
  claim same_field(a, other) == same_field(b, other)
  claim same_field(a, other) == same_field(other, b)
  claim same_field(a, other) == same_field(other, a)

  if a is some(x) and b is some(y) and other is some(z) {
    is_symmetric(x, y)
    if same_field(b, other) { is_transitive(x, y, z) }
  }
}
