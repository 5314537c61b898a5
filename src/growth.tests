import ./drawn { MoveCount, after_any_moves }
import ./helpers { draft_of, flatten_with, sink_x }
import ./offers
import ./round_trip

fn growth_of(source: Str, move: Move) -> Int { of(draft_of(source), move) }

test "each copy after the first counts, with all that's in it, in the sample that gains most" {
  expect growth_of(`{"x":[1,2],"g":{}}`, sink_x()) == 0
  expect growth_of(`[{"x":1,"g":[{},{}]}, {"x":[1,2],"g":[{},null,[{},{}]]}]`, sink_x()) == 6
  expect growth_of(`{"c":[{"k":1,"b":[{},{},{}]},{"k":[1],"b":[{},{}]}]}`, flatten_with(["k"])) == 4
  expect growth_of(`{"x":"TEXT","g":[{},{}]}`.replace("TEXT", "x".repeat(500)), sink_x()) == 6
}

// Counts the values that aren't lists or groups, since a move may add a list or a group of its own.
fn count_leaves(value: Value) -> Int {
  match value {
    :list(items) => items.sum(item => count_leaves(item))
    :group(fields) => fields.values().sum(inner => count_leaves(inner))
    else => 1
  }
}

test "no move that's offered adds more values than were counted" (seed: u64, count: MoveCount) {
  app = after_any_moves(seed, count)
  for offer in app.rows.flat_map(row => offers.for_row(app.draft.value, row)) {
    counted = of(app.draft.value, offer.move)
    for sample in app.draft.converted() {
      :arrived(moved) = round_trip.forward(sample, [offer.move]) else continue
      expect count_leaves(:group(moved)) - count_leaves(:group(sample)) <= counted
    }
  }
}
