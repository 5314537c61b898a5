// How much a move would add to a sample, worked out without making it. A move that gives each item
// of a list a copy of a field can make a small sample too large for memory.
import ./draft { Draft }
import ./moves { Change, Move }
import ./value { Group, Value }

// These count values. Trying a move at its limit takes about 250 MB, and making one at its limit
// and showing the sample takes several gigabytes.
pub const most_to_try = 1_000_000
pub const most_to_make = 10_000_000

// This many bytes of names and texts count as one more value, since they take about as much memory.
const value_bytes = 100

// Returns the most values that the move's copies add to any one of the samples.
pub fn of(current: Draft, move: Move) -> Int {
  var most = 0
  for outcome in current.outcomes {
    sample = outcome.converted() else continue
    most = max(most, added_within(sample, move.within, move.change))
  }

  most / value_bytes
}

// This and the functions below it count bytes.
fn added_within(fields: Group, within: [Text], change: Change) -> Int {
  [name, ..] = within else return added_here(fields, change)
  value = fields.get(name) else return 0
  value.groups().sum(group => added_within(group, within[1..], change))
}

fn added_here(fields: Group, change: Change) -> Int {
  match change {
    :sink(transfer) => copies(fields, transfer.outer, fields.get(transfer.group))
    :flatten(bundling) => {
      outer = fields.get(bundling.outer) else return 0
      outer.groups().sum(item => {
        bundling.fields.sum(field => copies(item, field.outer, item.get(bundling.inner)))
      })
    }

    // These copy nothing, and their ways back only the copies that the sample had.
    :lift(_) | :collect(_) | :deal(_) | :repeat(_) | :make_single(_) | :delete(_) => 0
    :nest(_) | :rename(_) | :reorder(_) | :bundle(_) => 0
  }
}

// The first of the list's objects gets the field itself, and each of the others a copy.
fn copies(fields: Group, name: Text, list: Value?) -> Int {
  some(:list(items)) = list else return 0
  value = fields.get(name) else return 0
  max(items.sum(item => item.groups().size) - 1, 0) * (name.size + size_of(value))
}

fn size_of(value: Value) -> Int {
  value_bytes + match value {
    :null | :bool(_) => 0
    :number(digits) => digits.size
    :text(text) => text.size
    :list(items) => items.sum(item => size_of(item))
    :group(fields) => fields.map((name, inner) => name.size + size_of(inner)).sum()
  }
}
