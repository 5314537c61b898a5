// How much a move would add to a sample, worked out without making it. A move that gives each item
// of a list a copy of a field can make a small sample too large for memory.
import ./draft { Draft }
import ./moves { Change, Move }
import ./value { Group, Value, each_group_within }

// The limits are in values. Sizes are added up in bytes, so that short texts aren't rounded away.
pub type ValueCount = distinct Int
type ByteCount = distinct Int

// Trying a move at its limit takes about 250 MB, and making one at its limit and showing the sample
// takes several gigabytes.
pub const most_to_try: ValueCount = 1_000_000
pub const most_to_make: ValueCount = 10_000_000

// This many bytes of names and texts count as one more value, since they take about as much memory.
const value_bytes: ByteCount = 100

// Returns the most that the move's copies add to any one of the samples.
pub fn of(current: Draft, move: Move) -> ValueCount {
  var most: ByteCount = 0
  for outcome in current.outcomes {
    sample = outcome.converted() else continue
    var added: ByteCount = 0
    each_group_within(sample, move.within, host => { added += added_to(host, move.change) })
    most = max(most, added)
  }

  ValueCount(most / value_bytes)
}

fn added_to(fields: Group, change: Change) -> ByteCount {
  match change {
    :sink(transfer) => copies(fields, transfer.outer, transfer.group)
    :flatten(bundling) => {
      outer = fields.get(bundling.outer) else return 0
      outer.groups().sum(item => {
        bundling.fields.sum(field => copies(item, field.outer, bundling.inner))
      })
    }

    // These copy nothing, and their ways back only the copies that the sample had.
    :lift(_) | :collect(_) | :deal(_) | :repeat(_) | :make_single(_) | :delete(_) => 0
    :nest(_) | :rename(_) | :reorder(_) | :bundle(_) => 0
  }
}

// The first of the list's objects gets the field itself, and each of the others a copy.
fn copies(fields: Group, name: Text, list_name: Text) -> ByteCount {
  some(:list(items)) = fields.get(list_name) else return 0
  value = fields.get(name) else return 0
  max(items.sum(item => item.groups().size) - 1, 0) * size_of_field(name, value)
}

fn size_of_field(name: Str, value: Value) -> ByteCount { ByteCount(name.size) + size_of(value) }

fn size_of(value: Value) -> ByteCount {
  value_bytes + match value {
    :null | :bool(_) => ByteCount(0)
    :number(digits) => ByteCount(digits.size)
    :text(text) => ByteCount(text.size)
    :list(items) => items.sum(item => size_of(item))
    :group(fields) => fields.map((name, inner) => size_of_field(name, inner)).sum()
  }
}
