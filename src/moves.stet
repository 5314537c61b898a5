// The moves that an analyst can make, as plain data. A mapping is a list of them.
import ./layout { spelled }

// `within` names the groups around the change, from the outside in. If one of them repeats, the
// change is made in each of its items.
pub data Move { within: List<Text>, change: Change }

pub type Change =
  | lift(Transfer)       // Out of a group. If that repeats, its items have to agree.
  | sink(Transfer)       // Into a group. If that repeats, each item gets a copy.
  | collect(Transfer)    // Out of a repeating group, as a list with a value for each item.
  | deal(Transfer)       // A list into a repeating group, with one of its values for each item.
  | repeat(Target)       // A value becomes a list of one.
  | make_single(Target)  // A list becomes the one value that its items agree on.
  | delete(Target)

pub data Target { field: Text }

// A field that crosses the edge of `group`. It's called `inner` inside, and `outer` beside it.
pub data Transfer {
  group: Text,
  inner: Text,
  outer: Text,
  // If this is true, a sink creates the group where it's missing, and a lift removes the group if
  // it takes the last field.
  is_on_demand: Bool = false,
}

// Returns the move that converts back, or none if the way back leaves a sample as it is.
pub fn Move.inverse(self) -> Move? {
  change: Change = match @change {
    :lift(transfer) => :sink(transfer)
    :sink(transfer) => :lift(transfer)
    :collect(transfer) => :deal(transfer)
    :deal(transfer) => :collect(transfer)
    :repeat(target) => :make_single(target)
    :make_single(target) => :repeat(target)
    :delete(_) => return none
  }

  Move { within: @within, change }
}

// Returns the names that lead to the field before it's moved.
pub fn Move.source(self) -> List<Text> { @inverse()?.destination() else @destination() }

// Returns the names that lead to the field once it has been moved.
pub fn Move.destination(self) -> List<Text> {
  match @change {
    :lift(transfer) | :collect(transfer) => @within + [transfer.outer]
    :sink(transfer) | :deal(transfer) => @within + [transfer.group, transfer.inner]
    :repeat(target) | :make_single(target) | :delete(target) => @within + [target.field]
  }
}

pub fn Move.describe(self) -> Text {
  match @change {
    :lift(t) => "Lift {spelled(t.inner)} out of {@path(t.group)}{new_name(t.inner, t.outer)}"
    :sink(t) => "Move {spelled(t.outer)} into {@path(t.group)}{new_name(t.outer, t.inner)}"
    :collect(t) =>
      "Collect each {spelled(t.inner)} of {@path(t.group)} in a list{new_name(t.inner, t.outer)}"
    :deal(t) =>
      "Deal the list {spelled(t.outer)} out to {@path(t.group)}{new_name(t.outer, t.inner)}"
    :repeat(target) => "Make {@path(target.field)} a list"
    :make_single(target) => "Make {@path(target.field)} a single value"
    :delete(target) => "Delete {@path(target.field)}"
  }
}

fn Move.path(self, name: Text) -> Text {
  (@within + [name]).map(each_name => spelled(each_name)).join(".")
}

fn new_name(from: Str, to: Str) -> Text {
  if from == to { "" } else { " as {spelled(to)}" }
}
