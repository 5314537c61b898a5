// Makes a move in the layout, as convert.stet makes it in a sample.
import ./layout { Field, spelled }
import ./moves { Bundling, Change, Move, Transfer }

// Why a move doesn't fit a layout.
pub data Misfit { reason: Text }

// Returns the layout that the moves lead to.
pub fn after(take fields: List<Field>, made: [Move]) -> List<Field> {
  for move in made { apply(edit fields, move) }
  fields
}

// After a failure the layout is only partly changed, so pass a copy.
pub fn apply(edit fields: List<Field>, move: Move) {
  apply_within(edit fields, move.within, move.change)
}

fn apply_within(edit fields: List<Field>, within: [Text], change: Change) {
  [name, ..] = within else return apply_here(edit fields, change)
  at = find_group(fields, name)
  apply_within(edit fields[at].fields, within[1..], change)
}

fn apply_here(edit fields: List<Field>, change: Change) {
  match change {
    :lift(transfer) => lift(edit fields, transfer)
    :sink(transfer) => sink(edit fields, transfer)
    :bundle(bundling) => bundle(edit fields, bundling)
    :flatten(bundling) => flatten(edit fields, bundling)
    :collect(transfer) => {
      lift(edit fields, transfer)
      repeat(edit fields, transfer.outer)
    }
    :deal(transfer) => {
      make_single(edit fields, transfer.outer)
      sink(edit fields, transfer)
    }
    :repeat(target) => repeat(edit fields, target.field)
    :make_single(target) => make_single(edit fields, target.field)
    :delete(target) => _ = fields.remove(find(fields, target.field))
    :nest(nesting) => {
      check_free(fields, nesting.group)
      fields.insert(find(fields, nesting.field), Field { name: nesting.group, is_group: true })
      sink(edit fields, nesting.transfer())
    }
    :rename(renaming) => {
      check_free(fields, renaming.to)
      fields[find(fields, renaming.from)].name = renaming.to
    }
    :reorder(ordering) => {
      field = fields.remove(find(fields, ordering.field))
      fields.insert(
        if ordering.before is some(next) { find(fields, next) } else { fields.size },
        field,
      )
    }
  }
}

// The field goes just below the group that it leaves.
fn lift(edit fields: List<Field>, transfer: Transfer) {
  check_free(fields, transfer.outer)
  group_at = find_group(fields, transfer.group)
  edit inside = fields[group_at].fields
  field = inside.remove(find(inside, transfer.inner))
  fields.insert(group_at + 1, Field { ..field, name: transfer.outer })
}

// The field goes to the end of the group that's nearer to where it was.
fn sink(edit fields: List<Field>, transfer: Transfer) {
  field_at = find(fields, transfer.outer)
  field = fields.remove(field_at)
  group_at = find_group(fields, transfer.group)
  edit inside = fields[group_at].fields
  check_free(inside, transfer.inner)
  inside.insert(if field_at <= group_at { 0 } else { inside.size }, Field {
    ..field,
    name: transfer.inner,
  })
}

// A sample with a list of lists is held back, so a bundle or a flatten makes only plain lists.
fn bundle(edit fields: List<Field>, bundling: Bundling) {
  at = find_group(fields, bundling.flat)
  var list = fields.remove(at), inside = List<Field>()
  check_free(fields, bundling.outer)
  for names in bundling.fields {
    field = list.fields.remove(find(list.fields, names.flat))
    inside.push(Field { ..field, name: names.outer })
  }

  inside.push(Field { ..list, name: bundling.inner, list_depth: 1 })
  fields.insert(at, Field { name: bundling.outer, list_depth: 1, is_group: true, fields: inside })
}

// An outer field that isn't copied leaves the layout, since each sample that has it is held back.
fn flatten(edit fields: List<Field>, bundling: Bundling) {
  at = find_group(fields, bundling.outer)
  outer = fields.remove(at)
  check_free(fields, bundling.flat)
  inner = outer.fields[find_group(outer.fields, bundling.inner)]
  for names in bundling.fields {
    _ = find(outer.fields, names.outer)
    check_free(inner.fields, names.flat)
  }

  copies = outer.fields.filter_map(field => {
    names = try bundling.fields.first_where(shared => shared.outer == field.name)
    some(Field { ..field, name: names.flat })
  })

  fields.insert(at, Field {
    ..inner,
    name: bundling.flat,
    list_depth: 1,
    fields: copies + inner.fields,
  })
}

fn repeat(edit fields: List<Field>, name: Str) { fields[find(fields, name)].list_depth += 1 }

fn make_single(edit fields: List<Field>, name: Str) {
  edit field = fields[find(fields, name)]
  if not field.repeats() { fail Misfit { reason: "{spelled(name)} isn't a list" } }
  field.list_depth -= 1
}

fn find(fields: [Field], name: Str) -> Size {
  layout.position(fields, name)
    else fail Misfit { reason: "there's no field called {spelled(name)}" }
}

fn find_group(fields: [Field], name: Str) -> Size {
  at = find(fields, name)
  if not fields[at].is_group { fail Misfit { reason: "{spelled(name)} isn't a group" } }
  at
}

fn check_free(fields: [Field], name: Str) {
  if layout.position(fields, name) is not none {
    fail Misfit { reason: "there's already a field called {spelled(name)}" }
  }
}
