// Carries one sample through one move. Converting back is the same code, given the inverse move.
import ./bundles
import ./layout { spelled }
import ./moves { Change, Move, Transfer }
import ./problem { Problem, seen_from_outside }
import ./rules { are_missing, can_move, column, count_stops, is_moved, keeps_items }
import ./sameness { is_same, is_same_field, same_field, same_value }
import ./value { Group, Value }

// Returns a problem for each place where the move can't be made, in the sample's order. If there
// are any, the sample is only partly converted, so pass a copy.
pub fn apply(edit sample: Group, move: Move) -> List<Problem> {
  claim result.is_empty() == can_move(:group(old sample), move.within, move.change)
  claim result.size == count_stops(:group(old sample), move.within, move.change)
  claim if result.is_empty() {
    is_moved(:group(old sample), :group(sample), move.within, move.change)
  }

  apply_within(edit sample, move.within, move.change)
}

fn apply_within(edit fields: Group, within: [Text], change: Change) -> List<Problem> {
  claim result.is_empty() == can_move(:group(old fields), within, change)
  claim result.size == count_stops(:group(old fields), within, change)
  claim if result.is_empty() { is_moved(:group(old fields), :group(fields), within, change) }

  [name, ..] = within else return apply_here(edit fields, change)
  edit value = fields.get(name) else return []
  problems = apply_to_groups(edit value, within[1..], change)
  if not problems.is_empty() { return seen_from_outside(problems, spelled(name)) }
  prove rules.keeps_others(old fields, fields, [within[0]])
  prove (old fields).get(name) is some(inner)
    and fields.get(name) is some(moved)
    and is_moved(inner, moved, within[1..], change)
  []
}

fn apply_to_groups(edit value: Value, within: [Text], change: Change) -> List<Problem> {
  claim result.is_empty() == can_move(old value, within, change)
  claim result.size == count_stops(old value, within, change)
  claim if result.is_empty() { is_moved(old value, value, within, change) }

  match edit value {
    :group(fields) => apply_within(edit fields, within, change)
    :list(items) => {
      spec was = items
      var problems = List<Problem>()
      for index, edit item in items {
        invariant problems.size == was[..index].sum(done => count_stops(done, within, change))
        invariant problems.is_empty() == every i in 0..index { can_move(was[i], within, change) }

        // An item that's stopped is left partly converted, and the others are still tried.
        invariant if problems.is_empty() {
          every i in 0..index { is_moved(was[i], items[i], within, change) }
        }

        found = apply_to_groups(edit item, within, change)
        if not found.is_empty() { problems.append(seen_from_outside(found, "[{index + 1}]")) }
      }

      problems
    }
    else => []
  }
}

fn apply_here(edit fields: Group, change: Change) -> List<Problem> {
  claim result.is_empty() == rules.can_change(old fields, change)
  claim result.size == count_stops(:group(old fields), [], change)
  claim if result.is_empty() { rules.is_changed(old fields, fields, change) }

  match change {
    :bundle(bundling) => return bundles.bundle(edit fields, bundling)
    :flatten(bundling) => return bundles.flatten(edit fields, bundling)
    :lift(transfer) => lift(edit fields, transfer)
    :sink(transfer) => sink(edit fields, transfer)
    :collect(transfer) => collect(edit fields, transfer)
    :deal(transfer) => deal(edit fields, transfer)
    :repeat(target) => repeat(edit fields, target.field)
    :make_single(target) => make_single(edit fields, target.field)
    :delete(target) => fields.swap_remove(target.field)
    :nest(nesting) => sink(edit fields, nesting.transfer())
    :rename(renaming) => rename(edit fields, renaming.from, renaming.to)
    :reorder(_) => {}  // The order of the fields is the layout's.
  } catch problem {
    return [problem]
  }

  []
}

fn lift(edit fields: Group, transfer: Transfer) {
  claim succeeds == rules.can_lift(old fields, transfer)
  claim if succeeds { rules.is_lifted(old fields, fields, transfer) }

  // No item's value is passed over, however deep the lists go: each one had just what's now
  // outside, or all of them had nothing.
  claim if succeeds {
    every had in rules.inner_values(old fields, transfer) {
      same_field(had, fields.get(transfer.outer))
    }
  }

  Transfer { group, inner, outer, is_on_demand } = transfer
  if fields.has(outer) { fail Problem { cause: :name_taken(outer) } }
  edit container = fields.get(group) else return
  values = take_from_each(edit container, inner)
  if not all_agree(values) {
    fail Problem { cause: :disagree(group, inner, container.group_places(), values) }
  }

  [some(agreed), ..] = values else return
  if is_on_demand and container is :group(rest) and rest.is_empty() { fields.swap_remove(group) }
  fields[outer] = agreed
}

fn sink(edit fields: Group, transfer: Transfer) {
  claim succeeds == rules.can_sink(old fields, transfer)
  claim if succeeds { rules.is_sunk(old fields, fields, transfer) }

  Transfer { group, inner, outer, is_on_demand } = transfer
  value = fields.swap_remove(outer) else return
  if is_on_demand and not fields.has(group) { fields[group] = :group(Map()) }

  count = count_groups(fields, group)
  if count == 0 {
    fail Problem { cause: :nowhere_to_go(group, outer, fields.get(group)) }
  }

  var copies = List.filled(count, value)
  give_to_each(edit fields[group], inner, edit copies)
}

// A group with no items gives an empty list. If it has items and none has the field, the list is
// missing too.
fn collect(edit fields: Group, transfer: Transfer) {
  claim succeeds == rules.can_collect(old fields, transfer)
  claim if succeeds { rules.is_collected(old fields, fields, transfer) }

  Transfer { group, inner, outer, .. } = transfer
  if fields.has(outer) { fail Problem { cause: :name_taken(outer) } }
  edit container = fields.get(group) else return
  values = take_from_each(edit container, inner)
  present = values.filter_map(value => value)
  if present.is_empty() and container is not :list([]) { return }
  if present.size < values.size {
    fail Problem { cause: :gaps(group, inner, container.group_places(), values) }
  }

  fields[outer] = :list(present)
}

fn deal(edit fields: Group, transfer: Transfer) {
  claim succeeds == rules.can_deal(old fields, transfer)
  claim if succeeds { rules.is_dealt(old fields, fields, transfer) }

  Transfer { group, inner, outer, .. } = transfer
  found = fields.swap_remove(outer) else return
  count = count_groups(fields, group)
  if count == 0 and fields.get(group) is not some(:list([])) {
    fail Problem { cause: :nowhere_to_go(group, outer, fields.get(group)) }
  }

  if found is :list(items) and items.size == count {
    var values = copy items
    return give_to_each(edit fields[group], inner, edit values)
  }

  fail Problem { cause: :uneven(group, outer, found, count) }
}

// A missing field stays missing, and doesn't become an empty list.
fn repeat(edit fields: Group, name: Text) {
  claim rules.is_repeated(old fields, fields, name)

  value = fields.swap_remove(name) else return
  fields[name] = :list([value])
}

fn make_single(edit fields: Group, name: Text) {
  claim succeeds == rules.can_make_single(old fields, name)
  claim if succeeds { rules.is_made_single(old fields, fields, name) }

  // No item is passed over, and an empty list doesn't become a missing field.
  claim if succeeds and (old fields).get(name) is some(:list(items)) {
    items.size > 0
      and fields.get(name) is some(kept)
      and every item in items { same_value(item, kept) }
  }

  some(:list(items)) = fields.get(name) else return
  if items.is_empty() or not items.all(item => is_same(item, items[0])) {
    fail Problem { cause: :not_one_value(name, items.map(item => some(item))) }
  }

  fields[name] = copy items[0]
}

fn rename(edit fields: Group, from: Text, to: Text) {
  claim succeeds == not (old fields).has(to)
  claim if succeeds { rules.is_renamed(old fields, fields, from, to) }

  if fields.has(to) { fail Problem { cause: :name_taken(to) } }
  if fields.swap_remove(from) is some(value) { fields[to] = value }
}

fn count_groups(fields: Group, name: Str) -> Size { fields.get(name)?.groups().size else 0 }

// An item that lacks the field disagrees with one that has it, even if that one's value is empty.
fn all_agree(values: [Value?]) -> Bool {
  claim result == rules.agree(values)

  values.all(value => is_same_field(value, values[0]))
}

// Removes a field from each of the container's groups, and returns what each one had.
fn take_from_each(edit container: Value, name: Str) -> List<Value?> {
  claim identical(result, column(old container, name))
  claim are_missing(column(container, name))
  claim keeps_items(old container, container, name)

  var values = List<Value?>()
  match edit container {
    :group(fields) => values.push(fields.swap_remove(name))
    :list(items) => {
      spec was = items
      for at, edit item in items {
        invariant items.size == was.size
        invariant identical(values, was[..at].flat_map(each_item => column(each_item, name)))
        invariant every i in 0..at {
          keeps_items(was[i], items[i], name) and are_missing(column(items[i], name))
        }

        invariant every i in at..was.size { identical(items[i], was[i]) }

        values.append(take_from_each(edit item, name))
      }
    }
    else => {}
  }

  values
}

// Adds a field to each of the container's groups. The last group gets the last of `values`, and so
// on backward, so there has to be one for each.
fn give_to_each(edit container: Value, name: Str, edit values: List<Value>) {
  claim succeeds == are_missing(column(old container, name))
  claim if succeeds { keeps_items(old container, container, name) }
  claim if succeeds {
    values.size == old values.size - column(old container, name).size
  }

  claim if succeeds {
    identical(as_column(old values), as_column(values) + column(container, name))
  }

  match edit container {
    :group(fields) => {
      if fields.has(name) { fail Problem { cause: :name_taken(name) } }
      fields[name] = values.pop() else panic("there's a value for each group")
    }
    :list(items) => {
      spec was = items
      for index in reverse 0..items.size {
        invariant items.size == was.size
        invariant every i in index..was.size {
          keeps_items(was[i], items[i], name) and are_missing(column(was[i], name))
        }

        invariant values.size
          == old values.size - was[index..].flat_map(item => column(item, name)).size
        invariant identical(
          as_column(old values),
          as_column(values) + items[index..].flat_map(item => column(item, name)),
        )

        give_to_each(edit items[index], name, edit values)
      }
    }
    else => {}
  }
}

spec fn as_column(values: [Value]) -> [Value?] { values.map(value => some(value)) }
