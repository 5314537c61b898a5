// Which moves the notice and the mapping blame for a harmed sample.
import random
import system { FakeDisk }
import ./app { App }
import ./draft { Draft }
import ./helpers
import ./keys { down, home }
import ./mapping
import ./samples
import ./screens { forecast_in }
import ./testers { Tester }
import ./value { Group }
import ./written

with Fs, Disk, FileInfo, FileControl = FakeDisk.new()

fn firms_in_two_cities() -> List<Group> {
  branches = `"branches":[{"city":"Tartu"},{"city":"Võru"}]`
  sample = `{"note":"x","firms":[{"name":"A",LIST},{"name":"B",LIST}]}`
  samples.parse(sample.replace("LIST", branches))
}

// Each firm has some of the same few branches, so a later move often undoes an earlier one's order.
fn any_firms(edit rng: random.Rng) -> Group {
  firms = List.filled_by(1 + rng.below(3), number => {
    branches = List.filled_by(1 + rng.below(2), city => "\{\"city\":{city}}")
    "\{\"name\":{number},\"branches\":[{branches.join(",")}]}"
  })

  helpers.message("\{\"note\":1,\"firms\":[{firms.join(",")}]}")
}

test "a bundle isn't blamed for a sample that comes back exactly from it and the flatten before" {
  var tester = Tester(firms_in_two_cities())
  expect forecast_in(tester.press(down.repeat(3) + "f" + down + down), "b").ends_with("✗ harms 1")
  expect tester.press("bcities\r").contains("✓ Lossless on 1 sample") and tester.app.notice == ""

  tester.press(home + "xw")
  expect written.decoded_mapping().steps.map(step => step.harms_samples) == [[], [], [1]]
}

test "once the sample has lost something, that bundle is blamed, though it adds no difference" {
  var tester = Tester(firms_in_two_cities())
  screen = tester.press("x" + down + down + "f" + down + down + "bcities\r")
  expect screen.contains("That harms 1 sample")

  tester.press("w")
  saved = written.decoded_mapping()
  expect saved.steps.map(step => step.harms_samples) == [[1], [], [1]]
  expect saved.harmed_samples[0].details == [`note was "x", and comes back missing`]
}

test "a move is blamed for a sample just if it harms it alone, and with the moves before it" (
  seed: u64,
) {
  var rng = random.new(seed)
  var app = App.new(Draft.new(List.filled_by(4, _ => any_firms(edit rng))))
  var blamed = List<List<Int>>()
  for _ in 0..6 {
    if app.rows.is_empty() { break }
    app.select_row(rng.below(app.rows.size))
    offer = copy (app.offers_of(:flatten) + app.offers_of(:bundle) + app.offers)[rng.below(2)]
    forecast = app.draft.harmed_by(offer.move)
    app.notice.clear()
    app.accept(offer)

    harmed = forecast.filter(at => app.draft.outcomes[at] is not :exact(_))
    if harmed.is_empty() {
      expect app.notice == ""
    } else {
      expect app.notice.starts_with("That harms {harmed.size} ") and harmed.has(app.shown_sample)
    }

    blamed.push(harmed.map(at => at + 1))
  }

  expect mapping.of(app.draft.value).steps.map(step => step.harms_samples) == blamed.map(
    numbers => numbers.filter(number => app.draft.outcomes[number - 1] is not :exact(_))
  )
}
