import system { FakeDisk }
import ./app { App }
import ./drawn { MoveCount, after_any_moves }
import ./helpers { draft_of, flatten_with, sink_x }
import ./keys { down, right }
import ./offers
import ./round_trip
import ./samples
import ./screens { forecast_in, unspaced }
import ./testers { Tester }

with Fs, Disk, FileInfo, FileControl = FakeDisk.new()

fn growth_of(source: Str, move: Move) -> ValueCount { of(draft_of(source), move) }

// Counts the values that aren't lists or groups, since a move may add a list or a group of its own.
fn count_leaves(value: Value) -> Int {
  match value {
    :list(items) => items.sum(item => count_leaves(item))
    :group(fields) => fields.values().sum(inner => count_leaves(inner))
    else => 1
  }
}

// Returns a list of that many items, each of which is `item` with its number in place of #.
fn numbered(count: Size, item: Str) -> Text {
  "[" + List.filled_by(count, at => item.replace("#", "{at}")).join(",") + "]"
}

fn members_and_shares(count: Size) -> List<Group> {
  members = numbered(count, `{"id":#,"name":"M#"}`)
  shares = numbered(count, `{"nr":#,"value":10}`)
  samples.parse("\{\"name\":\"X\",\"members\":{members},\"shares\":{shares}}")
}

// Each copy of this text counts as over 10,000 values, and yet is quick to make.
fn with_long_text(others: Str) -> Text { "\{\"x\":\"{"x".repeat(1_000_000)}\",{others}}" }

// Each copy of its x counts as exactly 1,000 values.
fn text_beside_list(list_name: Str, count: Size) -> Text {
  "\{\"x\":\"{"a".repeat(99_899)}\",\"{list_name}\":{numbered(count, `{}`)}}"
}

const refusal = "That move is too large to make: it would add over 10,000,000 values to a sample."

test "each copy after the first counts, with all that's in it, in the sample that gains most" {
  expect growth_of(`{"x":[1,2],"g":{}}`, sink_x()) == 0
  expect growth_of(`[{"x":1,"g":[{},{}]}, {"x":[1,2],"g":[{},null,[{},{}]]}]`, sink_x()) == 6
  expect growth_of(`{"c":[{"k":1,"b":[{},{},{}]},{"k":[1],"b":[{},{}]}]}`, flatten_with(["k"])) == 4
  expect growth_of(`{"x":"TEXT","g":[{},{}]}`.replace("TEXT", "x".repeat(500)), sink_x()) == 6
}

test "no move that's offered adds more values than were counted" (seed: u64, count: MoveCount) {
  app = after_any_moves(seed, count)
  for offer in app.rows.flat_map(row => offers.for_row(app.draft.value, row)) {
    counted = Int(of(app.draft.value, offer.move))
    for sample in app.draft.converted() {
      :arrived(moved) = round_trip.forward(sample, [offer.move]) else continue
      expect count_leaves(:group(moved)) - count_leaves(:group(sample)) <= counted
    }
  }
}

test "bundling 20,000 different values is forecast as lossless" {
  items = List.filled_by(20_000, at => `{"n":1,"code":"` + "{at + 1}" + `"}`)
  var tester = Tester(samples.parse(`{"c":[` + items.join(",") + "]}"))
  expect forecast_in(tester.press(down + down), "b").ends_with("✓ lossless")
  expect tester.selected_path() == "c[].code"
}

test "a move of one list into another is forecast, unless it's too large to try" {
  (count, said, greens) = each((3, "✓ lossless", 2), (20_000, "not tried", 1))
  var tester = Tester(members_and_shares(count))
  screen = tester.press(down)
  expect forecast_in(screen, "→") == "→ move into shares[] {said}"
  expect forecast_in(screen, "d") == "d deal into shares[] ✓ lossless"
  expect tester.green_forecasts().size == greens
}

test "a move that's too large to make is refused, and the other moves stay" {
  var tester = Tester(members_and_shares(2000))
  expect tester.press("l" + down + right).contains("That move is too large to make")
  expect tester.app.draft.moves.size == 1 and tester.app.mode is :outline
}

test "a move that isn't tried is never counted as safe among several" {
  (second, said, row) = each((1, "1 of 2 safe", "✓lossless"), (101, "not tried", "nottried"))
  var tester = Tester(
    samples.parse(with_long_text("\"a\":{numbered(101, `{}`)},\"b\":{numbered(second, `{}`)}"))
  )
  expect forecast_in(tester.press(""), "→") == "→ move into… {said}"
  expect tester.green_forecasts().all(text => not text.contains(said))
  screen = unspaced(tester.press(right))
  expect screen.contains("moveintoa[]nottried") and screen.contains("moveintob[]{row}")
}

test "a move that wasn't tried can be made, and then says what it harms" {
  source = with_long_text("\"a\":{numbered(101, `{}`)}") + "\n" + `{"x":1,"a":[]}`
  var app = App.new(draft_of(source))
  expect app.offers_of(:sink)[0].forecast is :too_large_to_try
  app.request(:sink)
  expect app.notice.starts_with("That harms 1 sample.") and app.shown_sample == 1
  expect app.draft.outcomes[0] is :exact(_)
}

test "a move is tried if it adds exactly 1,000,000 values, and not if it adds more" {
  (count, said) = each((1001, "✓ lossless"), (1002, "not tried"))
  var tester = Tester(samples.parse(text_beside_list("g", count)))
  expect forecast_in(tester.press(""), "→") == "→ move into g[] {said}"
}

test "a move that's just too large to try is made, and then judged" {
  var app = App.new(draft_of(text_beside_list("g", 1002)))
  app.request(:sink)
  expect app.draft.moves.size == 1 and app.draft.verdict() == "Lossless on 1 sample"
}

test "a move that adds just over 10,000,000 values is refused" {
  var tester = Tester(samples.parse(text_beside_list("g", 10_002)))
  tester.press(right)
  expect tester.app.notice == refusal and tester.app.draft.moves.is_empty()
}

test "a flatten that's too large is refused too, and leaves nothing unwritten" {
  var tester = Tester(samples.parse(`{"c":[` + text_beside_list("b", 10_002) + "]}"))
  expect forecast_in(tester.press(down + down), "f") == "f flatten out of c[] not tried"
  tester.press("f")
  expect tester.app.notice == refusal
  tester.press("q")
  expect tester.session.has_quit()
}
