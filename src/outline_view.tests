// The outline's width, and what's left of a row that doesn't fit.
import json
import random
import system { FakeDisk }
import ./layout
import ./samples
import ./screens { Columns, outline_row_in, outline_width_in }
import ./testers { Tester, screen_after }

with Fs, Disk, FileInfo, FileControl = FakeDisk.new()

test "the outline marks what's optional and what repeats, beside the sample" {
  screen = screen_after("nn")
  expect screen.contains("branches[]?        7/8 list []")
  expect screen.contains("vat_number: missing") and screen.contains("branches: []")
}

test "the outline widens for a long name, and a name that's cut keeps its marks" {
  start = samples.parse(
    `[{"aadress":{"ads_normaliseeritud_taisaadress_tekstina":["a"]}}, {"aadress":{}}]`
  )
  var wide = Tester(start, (160, 24)), narrow = Tester(start, (80, 24))
  expect outline_row_in(wide.press(""), 1)
    == "  ads_normaliseeritud_taisaadress_tekstina[]? 1/2 list"
  expect outline_row_in(narrow.press(""), 1) == "  ads_normaliseeritud_taisaadress…[]?"
}

test "on any screen, a row is whole if half of it has room, and always has its marks" (
  seed: u64,
  columns: Columns,
) {
  var rng = random.new(seed)
  letter = ["a", "õ", "字", "a\u{85}"][rng.below(4)]
  depth = [0, 1, 2, 25][rng.below(4)]
  lists = rng.below(3)
  is_optional = rng.below(2) == 0
  scrolls = rng.below(2) == 0

  // Every length near the edge is tried, since an ellipsis could take the place of the last mark.
  fitting = max((columns / 2 - 2 * depth) / tui.display_width(letter), 12)
  for length in [1, 300] + List.filled_by(20, less => max(fitting - less, 1)) {
    name = letter.repeat(length)
    var value = "\{{json.quote(name)}:{"[".repeat(lists)}1{"]".repeat(lists)}}"
    if is_optional { value = "[{value},\{}]" }
    for _ in 0..depth { value = "\{\"g\":{value}}" }
    var start = samples.parse(value)
    if scrolls {
      for at in 0..50 { start[0]["f{at}"] = :null }
    }

    var tester = Tester(start, (columns, 48))
    screen = tester.press("")
    width = outline_width_in(screen)
    at = tester.app.rows.find_where(found => found.name == name) else panic("it's in a sample")
    marks = "[]".repeat(lists) + if is_optional { "?" } else { "" }
    title = "  ".repeat(depth) + layout.spelled(name).replace("\u{85}", "?") + marks
    whole = "{title.pad_end(18)} {tester.app.rows[at].summary()}"
    shown_row = outline_row_in(screen, at)
    room = width - 3  // A list keeps a column for its scroll bar, even if it has none.
    expect 40 <= width <= columns / 2
    if tui.display_width(whole) <= room {
      expect shown_row == whole
    } else {
      expect width == columns / 2
      if tui.display_width(title) <= room {
        expect shown_row.starts_with(title)
      } else {
        expect shown_row.ends_with("…{marks}") and title.starts_with(shown_row.cut_text("…").0)
        expect tui.display_width(shown_row) >= room - 1
      }
    }
  }
}

test "short names leave the outline 40 columns wide" {
  var tester = Tester(size: (each(60, 80, 160), 24))
  expect outline_width_in(tester.press("")) == 40
}
