// The moves that can be made with one field, each tried on the samples beforehand.
import ./draft { Draft }
import ./growth
import ./layout { Field }
import ./moves { Bundling, Change, Move, SharedField, Target, Transfer }
import ./outline { Row }
import ./value { each_group_within }

pub table Kind | verb: Str | when_impossible: Str {
  lift         | "lift"    | "This field isn't in a group."
  collect      | "collect" | "This field isn't in a repeating group."
  sink         | "move"    | "There's no group beside this field."
  deal         | "deal"    | "That needs a list, with a repeating group beside it."
  bundle       | "bundle"  | "This field isn't directly in a repeating group."
  flatten      | "flatten" | "That needs a repeating group that's directly in another."
  repetition   | "repeat"  | "There's no field."
  delete       | "delete"  | "There's no field."
}

// What's known of a move before it's made.
pub type Forecast =
  | tried(harmed: List<Size>)  // The positions of the samples that wouldn't survive it.
  | too_large_to_try
  | too_large_to_make  // It isn't tried either. Running out of memory would lose unwritten moves.

pub data Offer { kind: Kind, title: Text, move: Move, forecast: Forecast }

pub spec fn are_for(current: Draft, offered: [Offer]) -> Bool {
  every found in offered {
    if found.forecast is :tried(harmed) { current.is_forecast(found.move, harmed) }
  }
}

// A move that wasn't tried isn't safe.
pub fn Offer.is_safe(self) -> Bool { @forecast is :tried([]) }

pub fn for_row(current: Draft, row: Row) -> List<Offer> {
  claim are_for(current, result)

  outward(current, row) + inward(current, row) + in_place(current, row)
}

fn offer(current: Draft, kind: Kind, title: Str, within: [Text], change: Change) -> Offer {
  move = Move { within, change }
  Offer { kind, title, move, forecast: forecast_of(current, move) }
}

fn forecast_of(current: Draft, move: Move) -> Forecast {
  added = growth.of(current, move)
  if added > growth.most_to_make { return :too_large_to_make }
  if added > growth.most_to_try { return :too_large_to_try }
  :tried(current.harmed_by(move))
}

fn outward(current: Draft, row: Row) -> List<Offer> {
  claim are_for(current, result)

  group_name = row.within.last() else return []
  within = row.within[..row.within.size - 1]
  beside = layout.fields_within(current.fields, within)
  group = layout.field_named(beside, group_name)
  transfer = Transfer {
    group: group.name,
    inner: row.name,
    outer: free_name(beside, row.name, "{group.name}_{row.name}"),
    is_on_demand: not group.repeats(),
  }

  lift = offer(current, :lift, "lift out of {group.label()}", within, :lift(transfer))
  if not group.repeats() { return [lift] }
  var found: List<Offer> = [
    lift,
    offer(current, :collect, "collect in a list", within, :collect(transfer)),
    offer(
      current,
      :bundle,
      "bundle {group.label()} by it",
      within,
      bundle(beside, group, row.name),
    ),
  ]

  field = layout.field_named(group.fields, row.name)
  if field.is_group and field.repeats() {
    found.push(
      offer(
        current,
        :flatten,
        "flatten out of {group.label()}",
        within,
        flatten(beside, group, field),
      )
    )
  }

  found
}

fn flatten(beside: [Field], outer: Field, inner: Field) -> Change {
  copied = outer.fields.filter(field => field.name != inner.name)

  // A new name mustn't be one that another copied field keeps, or has been given.
  var taken = inner.fields + copied, fields = List<SharedField>()
  for field in copied {
    var flat = field.name
    if layout.position(inner.fields, flat) is not none {
      flat = free_name(taken, flat, "{outer.name}_{flat}")
      taken.push(Field { name: flat })
    }

    fields.push(SharedField { flat, outer: field.name })
  }

  others = beside.filter(field => field.name != outer.name)
  flat = free_name(others, inner.name, "{outer.name}_{inner.name}")
  :flatten(Bundling { flat, outer: outer.name, inner: inner.name, fields })
}

// The analyst names the new list later. Any free name gives the same forecast.
fn bundle(beside: [Field], list: Field, key: Str) -> Change {
  :bundle(Bundling {
    flat: list.name,
    outer: free_name(beside, "bundles", "bundles"),
    inner: list.name,
    fields: [SharedField { flat: key, outer: free_name([list], key, "{list.name}_{key}") }],
  })
}

pub fn Offer.with_list_name(self, name: Text) -> Offer {
  :bundle(bundling) = @move.change else panic("only a bundle's list is named")
  Offer { ..self, move: Move { ..@move, change: :bundle(Bundling { ..bundling, outer: name }) } }
}

fn inward(current: Draft, row: Row) -> List<Offer> {
  claim are_for(current, result)

  var found = List<Offer>()
  for group in layout.fields_within(current.fields, row.within) {
    if not group.is_group or group.name == row.name { continue }
    transfer = Transfer {
      group: group.name,
      inner: free_name(group.fields, row.name, row.name),
      outer: row.name,
      is_on_demand: not group.repeats() and lacks_group(current, row, group.name),
    }

    found.push(offer(current, :sink, "move into {group.label()}", row.within, :sink(transfer)))
    if row.repeats and group.repeats() {
      found.push(offer(current, :deal, "deal into {group.label()}", row.within, :deal(transfer)))
    }
  }

  found
}

fn in_place(current: Draft, row: Row) -> List<Offer> {
  claim are_for(current, result)

  target = Target { field: row.name }
  repetition = if row.repeats {
    offer(current, :repetition, "make it a single value", row.within, :make_single(target))
  } else {
    offer(current, :repetition, "make it a list", row.within, :repeat(target))
  }

  [repetition, offer(current, :delete, "delete it", row.within, :delete(target))]
}

// Returns whether some sample has the field, and no such group beside it. Only then is the group
// made on demand, since that costs the difference between a missing group and an empty one.
fn lacks_group(current: Draft, row: Row, group: Str) -> Bool {
  current.converted().any(sample => {
    var is_lacking = false
    each_group_within(sample, row.within, host => {
      is_lacking = is_lacking or (host.has(row.name) and not host.has(group))
    })

    is_lacking
  })
}

// A field keeps its name if that's free where it's going, so that two fields are never merged.
fn free_name(fields: [Field], name: Str, fallback: Str) -> Text {
  var candidate = Text(name), number = 1
  while layout.position(fields, candidate) is not none {
    candidate = if number == 1 { fallback } else { "{fallback}_{number}" }
    number += 1
  }

  candidate
}
