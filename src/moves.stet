// The moves that an analyst can make, as plain data. A mapping is a list of them.
import json { Json }
import ./layout { spelled }

// `within` names the groups around the change, from the outside in. If one of them repeats, the
// change is made in each of its items.
pub data Move { within: List<Text>, change: Change }

pub type Change =
  | lift(Transfer)       // Out of a group. If that repeats, its items have to agree.
  | sink(Transfer)       // Into a group. If that repeats, each item gets a copy.
  | collect(Transfer)    // Out of a repeating group, as a list with a value for each item.
  | deal(Transfer)       // A list into a repeating group, with one of its values for each item.
  | repeat(Target)       // A value becomes a list of one.
  | make_single(Target)  // A list becomes the one value that its items agree on.
  | delete(Target)
  | nest(Nesting)  // Into a new group.
  | rename(Renaming)
  | reorder(Ordering)
  | bundle(Bundling)   // A list becomes a list of bundles, one for each different value.
  | flatten(Bundling)  // The lists inside a list become one.

pub Change is Json { tag = :member("type") }

pub data Target { field: Text }
pub data Nesting { field: Text, group: Text }
pub data Renaming { from: Text, to: Text }
pub data Ordering { field: Text, before: Text? }  // With none, the field goes last.

// A field that crosses the edge of `group`. It's called `inner` inside, and `outer` beside it.
pub data Transfer {
  group: Text,
  inner: Text,
  outer: Text,
  // If this is true, a sink creates the group where it's missing, and a lift removes the group if
  // it takes the last field.
  is_on_demand: Bool = false,
}

// The same items in two shapes: as the one list `flat`, or in an `inner` list in each item of the
// list `outer`. An outer item has the `fields` once, for all of its inner items.
pub data Bundling { flat: Text, outer: Text, inner: Text, fields: List<SharedField> }
  where every at, field in fields {
    field.outer != inner and every earlier in 0..at {
      fields[earlier].flat != field.flat and fields[earlier].outer != field.outer
    }
  }, "two of its fields have the same name"

// What a field is called in an item of the flat list, and in an item of the outer one.
pub data SharedField { flat: Text, outer: Text }

pub fn Bundling.copies(self, outer_name: Str) -> Bool {
  @fields.any(field => field.outer == outer_name)
}

// The new group is there only in the samples that have the field.
pub fn Nesting.transfer(self) -> Transfer {
  claim result.group == @group and result.is_on_demand
  claim result.inner == @field and result.outer == @field

  Transfer { group: @group, inner: @field, outer: @field, is_on_demand: true }
}

// Returns the move that converts back, or none if the way back leaves a sample as it is.
pub fn Move.inverse(self) -> Move? {
  change: Change = match @change {
    :lift(transfer) => :sink(transfer)
    :sink(transfer) => :lift(transfer)
    :collect(transfer) => :deal(transfer)
    :deal(transfer) => :collect(transfer)
    :repeat(target) => :make_single(target)
    :make_single(target) => :repeat(target)
    :nest(nesting) => :lift(nesting.transfer())
    :rename(renaming) => :rename(Renaming { from: renaming.to, to: renaming.from })
    :bundle(bundling) => :flatten(bundling)
    :flatten(bundling) => :bundle(bundling)
    :delete(_) | :reorder(_) => return none
  }

  Move { within: @within, change }
}

// Returns the names that lead to the field before it's moved.
pub fn Move.source(self) -> List<Text> {
  match @change {
    :bundle(b) => @within + [b.flat] + b.fields.first_items(1).map(field => field.flat)
    :flatten(b) => @within + [b.outer, b.inner]
    else => @inverse()?.destination() else @destination()
  }
}

// Returns the names that lead to the field once it has been moved.
pub fn Move.destination(self) -> List<Text> {
  match @change {
    :lift(transfer) | :collect(transfer) => @within + [transfer.outer]
    :sink(transfer) | :deal(transfer) => @within + [transfer.group, transfer.inner]
    :repeat(target) | :make_single(target) | :delete(target) => @within + [target.field]
    :nest(nesting) => @within + [nesting.group, nesting.field]
    :rename(renaming) => @within + [renaming.to]
    :reorder(ordering) => @within + [ordering.field]
    :bundle(b) => @within + [b.outer] + b.fields.first_items(1).map(field => field.outer)
    :flatten(b) => @within + [b.flat]
  }
}

pub fn Move.describe(self) -> Text {
  match @change {
    :lift(t) => "Lift {spelled(t.inner)} out of {@path(t.group)}{new_name(t.inner, t.outer)}"
    :sink(t) => "Move {spelled(t.outer)} into {@path(t.group)}{new_name(t.outer, t.inner)}"
    :collect(t) =>
      "Collect each {spelled(t.inner)} of {@path(t.group)} in a list{new_name(t.inner, t.outer)}"
    :deal(t) =>
      "Deal the list {spelled(t.outer)} out to {@path(t.group)}{new_name(t.outer, t.inner)}"
    :repeat(target) => "Make {@path(target.field)} a list"
    :make_single(target) => "Make {@path(target.field)} a single value"
    :delete(target) => "Delete {@path(target.field)}"
    :nest(nesting) => "Put {@path(nesting.field)} in a new group, {spelled(nesting.group)}"
    :rename(renaming) => "Rename {@path(renaming.from)} to {spelled(renaming.to)}"
    :reorder(Ordering { field, before: some(next) }) => "Put {@path(field)} before {spelled(next)}"
    :reorder(Ordering { field, before: none }) => "Put {@path(field)} last"
    :bundle(b) => {
      names = b.fields.map(field => spelled(field.flat) + new_name(field.flat, field.outer))
      "Bundle {@path(b.flat)} by {names.join(", ")}, in a new list, {spelled(b.outer)}"
    }
    :flatten(b) => {
      names = b.fields.map(field => spelled(field.outer) + new_name(field.outer, field.flat))
      copying = if names.is_empty() { "" } else { ", copying {names.join(", ")}" }
      "Flatten {spelled(b.inner)} out of {@path(b.outer)}{new_name(b.inner, b.flat)}{copying}"
    }
  }
}

fn Move.path(self, name: Text) -> Text {
  (@within + [name]).map(each_name => spelled(each_name)).join(".")
}

fn new_name(from: Str, to: Str) -> Text {
  if from == to { "" } else { " as {spelled(to)}" }
}
