// What the screen says of a move before it's made, and of the samples that it wasn't tried on.
// Moves that are too large to try are in growth.tests.
import json
import random
import system { FakeDisk }
import ./keys { down, escape, home, left, right, to_address, to_email }
import ./offers { Kind }
import ./samples
import ./screens { first_row_of_choice, forecast_in, unspaced }
import ./testers { Tester, screen_after }
import ./view
import ./written

with Fs, Disk, FileInfo, FileControl = FakeDisk.new()

fn untried_in_mapping() -> List<Text> {
  parsed = json.parse(written.text("mapping.json"))
  List.filled_by(written.decoded_mapping().steps.size, at => {
    Text(parsed.at("steps").item(at).at("untried_samples").json())
  })
}

test "a lift that would harm samples says so before it's made, and can be undone and redone" {
  var tester = Tester()
  before = tester.press(to_address)
  expect before.contains("← lift out of branches[]     ✗ harms 3")
    and before.contains("✓ Lossless on 8 samples")

  after = tester.press(left)
  expect after.contains("✗ Not lossless: 3 held back") and after.contains("Sample 2 of 8, original")
  expect tester.selected_path() == "address"

  expect tester.press("u").contains("✓ Lossless on 8 samples")
  expect tester.selected_path() == "branches[].address"
  expect tester.press("y").contains("3 held back") and tester.press("y").contains("nothing to redo")
}

test "each group to choose from has its own forecast, which comes true" {
  (keys, group, said, verdict) = each(
    ("", "a[]", "✓ lossless", "✓ Lossless"),
    (down, "b[]", "✗ harms 1", "✗ Not lossless: 1 held back"),
  )
  var tester = Tester(samples.parse(`{"x":1,"a":[{}],"b":[{}]}` + "\n" + `{"x":1,"a":[{}],"b":[]}`))
  expect tester.press("").contains("1 of 2 safe")
  rows = tester.press(right).lines().map(row => Text(row))
  expect rows.any(row => row.contains("move into {group}") and row.contains(said))
  expect tester.press(keys + "\r").contains(verdict)
}

test "after a loss, no later move is called lossless" {
  screen = screen_after(to_email + "x")
  expect screen.contains("✗ Not lossless: 0 held back and 6 with losses")
  expect screen.contains("no new harm") and not screen.contains("✓ lossless")
}

test "a forecast says how many samples weren't tried, and the mapping says which" {
  var tester = Tester()
  screen = tester.press(to_address + left + home + down.repeat(12))
  expect tester.selected_path() == "branches[].title"
  expect screen.contains("← lift out of branches[]     ✗ harms 2")
  expect screen.contains("3 samples weren't tried") and tester.green_forecasts().is_empty()

  tester.press(left + "wm")
  moves = """
    MOVES
      1. Lift address out of branches
         Samples harmed: 2, 6, 7
      2. Lift title out of branches
         Samples harmed: 1, 8
         Not tried on samples: 2, 6, 7
    """
  expect tester.read_page().contains(unspaced(moves.lines().join("")))
  expect written.text("mapping.txt").contains(moves)
  expect untried_in_mapping() == ["[]", "[2,6,7]"]

  undone = tester.press("quu" + home + down.repeat(12))
  expect undone.contains("← lift out of branches[]     ✗ harms 5") and not undone.contains("tried")
}

test "the choice of groups says how many samples weren't tried" {
  var tester = Tester()
  expect first_row_of_choice(tester.press(to_address + left + home + right))
    .contains("3 samples weren't tried")
  expect tester.green_forecasts().is_empty()
}

test "after any moves, no forecast or mapping passes over a sample in silence" (seed: u64) {
  var rng = random.new(seed)

  // The first sample's x has every kind of move, and there are two groups beside it.
  start = samples.parse(
    `[{"a":[{"x":[1],"g":[{"y":1}],"h":[{}]}],"b":[{"z":1}]},`
      + `{"a":[{"x":[1],"g":[{"y":1}],"h":[{}]},{"x":[2],"g":[{"y":2}],"h":[]}]},`
      + `{"a":[{"x":[1,2],"g":[{"y":1},{}]}],"b":[{"z":1},{"z":2}]}]`
  )
  var tester = Tester(start)
  for _ in 0..6 {
    move = [left, left, "c", "l", "x", "u"][rng.below(6)]
    tester.press(home + down.repeat(rng.below(7)) + move)
    screen = tester.press(home + down.repeat(rng.below(3)))
    held = tester.app.draft.outcomes.count(outcome => outcome is :held_back(_))
    warning = if held == 1 { "1 sample wasn't tried" } else { "{held} samples weren't tried" }
    expect screen.count("tried") == min(held, 1) and screen.count(warning) == min(held, 1)
    for offer in tester.app.offers { expect screen.contains("│{view.key_for(offer.kind).1} ") }
    is_any_harmless = Kind.all.any(kind => {
      offered = tester.app.offers_of(kind)
      not offered.is_empty() and offered.all(offer => offer.forecast is :tried([]))
    })

    expect tester.green_forecasts().is_empty() == (held > 0 or not is_any_harmless)
    if tester.app.offers_of(:sink).size > 1 {
      expect first_row_of_choice(tester.press(right)).contains(warning) == (held > 0)
      expect held == 0 or tester.green_forecasts().is_empty()
      tester.press(escape)
    }
  }

  // A move wasn't tried on just the samples that the moves before it hold back.
  tester.press("w")
  made = tester.app.draft.moves
  for at, untried in untried_in_mapping() {
    before = Draft.new(start).with_moves(made[..at])
    expect untried == json.encode([1, 2, 3].filter(n => before.outcomes[n - 1] is :held_back(_)))
  }
}

test "at 80 by 24, every kind of forecast is in view, with the untried samples and the field" {
  above = List.filled_by(each(0..14), at => "\"f{at}\":1,")
  source = `[{"s":[1],ABOVE"a":[{"g":[{}],"h":[{}]}]}, {"s":[]}]`.replace("ABOVE", above.join(""))
  var tester = Tester(samples.parse(source))
  tester.press("l" + down.repeat(above.size + 1))
  screen = tester.press(down)
  expect screen.contains("1 sample wasn't tried") and screen.contains("│  g[] ")
  for kind in Kind.all {
    expect forecast_in(screen, view.key_for(kind).1).contains("harm")
  }
}
