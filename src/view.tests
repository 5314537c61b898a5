// A Session runs the view with no terminal.
import json
import random
import system { FakeDisk }
import extra/tui { Mods }
import ./draft { Draft }
import ./keys {
  ctrl_c, down, erase_line, escape, home, left, page_down, page_up, right, to_address, to_email,
}
import ./layout
import ./samples
import ./screens {
  Columns, account_in, account_rows, first_row_of_choice, forecast_in, outline_row_in,
  outline_width_in, page_rows, unspaced,
}
import ./testers { Tester, screen_after }
import ./written

with Fs, Disk, FileInfo, FileControl = FakeDisk.new()

test "the outline marks what's optional and what repeats, beside the sample" {
  screen = screen_after("nn")
  expect screen.contains("branches[]?        7/8 list []")
  expect screen.contains("vat_number: missing") and screen.contains("branches: []")
}

test "the outline widens for a long name, and a name that's cut keeps its marks" {
  start = samples.parse(
    `[{"aadress":{"ads_normaliseeritud_taisaadress_tekstina":["a"]}}, {"aadress":{}}]`
  )
  var wide = Tester(start, (160, 24)), narrow = Tester(start, (80, 24))
  expect outline_row_in(wide.press(""), 1)
    == "  ads_normaliseeritud_taisaadress_tekstina[]? 1/2 list"
  expect outline_row_in(narrow.press(""), 1) == "  ads_normaliseeritud_taisaadress…[]?"
}

test "on any screen, a row is whole if half of it has room, and always has its marks" (
  seed: u64,
  columns: Columns,
) {
  var rng = random.new(seed)
  letter = ["a", "õ", "字", "a\u{85}"][rng.below(4)]
  depth = [0, 1, 2, 25][rng.below(4)]
  lists = rng.below(3)
  is_optional = rng.below(2) == 0
  scrolls = rng.below(2) == 0

  // Every length near the edge is tried, since an ellipsis could take the place of the last mark.
  fitting = max((columns / 2 - 2 * depth) / tui.display_width(letter), 12)
  for length in [1, 300] + List.filled_by(20, less => max(fitting - less, 1)) {
    name = letter.repeat(length)
    var value = "\{{json.quote(name)}:{"[".repeat(lists)}1{"]".repeat(lists)}}"
    if is_optional { value = "[{value},\{}]" }
    for _ in 0..depth { value = "\{\"g\":{value}}" }
    var start = samples.parse(value)
    if scrolls {
      for at in 0..50 { start[0]["f{at}"] = :null }
    }

    var tester = Tester(start, (columns, 48))
    screen = tester.press("")
    width = outline_width_in(screen)
    at = tester.app.rows.find_where(found => found.name == name) else panic("it's in a sample")
    marks = "[]".repeat(lists) + if is_optional { "?" } else { "" }
    title = "  ".repeat(depth) + layout.spelled(name).replace("\u{85}", "?") + marks
    whole = "{title.pad_end(18)} {tester.app.rows[at].summary()}"
    shown_row = outline_row_in(screen, at)
    room = width - 3  // A list keeps a column for its scroll bar, even if it has none.
    expect 40 <= width <= columns / 2
    if tui.display_width(whole) <= room {
      expect shown_row == whole
    } else {
      expect width == columns / 2
      if tui.display_width(title) <= room {
        expect shown_row.starts_with(title)
      } else {
        expect shown_row.ends_with("…{marks}") and title.starts_with(shown_row.cut_text("…").0)
        expect tui.display_width(shown_row) >= room - 1
      }
    }
  }
}

test "short names leave the outline 40 columns wide" {
  var tester = Tester(size: (each(60, 80, 160), 24))
  expect outline_width_in(tester.press("")) == 40
}

test "a lift that would harm samples says so before it's made, and can be undone and redone" {
  var tester = Tester()
  before = tester.press(to_address)
  expect before.contains("← lift out of branches[]     ✗ harms 3")
    and before.contains("✓ Lossless on 8 samples")

  after = tester.press(left)
  expect after.contains("✗ Not lossless: 3 held back") and after.contains("Sample 2 of 8, original")
  expect tester.selected_path() == "address"

  expect tester.press("u").contains("✓ Lossless on 8 samples")
  expect tester.selected_path() == "branches[].address"
  expect tester.press("y").contains("3 held back") and tester.press("y").contains("nothing to redo")
}

test "with several groups beside a field, the analyst chooses one" {
  var tester = Tester()
  expect tester.press(to_email + right).contains("Into which group?")
  expect not tester.press(escape).contains("Into which group?")
    and tester.app.draft.moves.is_empty()
  tester.press(right + down + "\r")
  expect tester.selected_path() == "capital.email"
}

test "each group to choose from has its own forecast, which comes true" {
  (keys, group, said, verdict) = each(
    ("", "a[]", "✓ lossless", "✓ Lossless"),
    (down, "b[]", "✗ harms 1", "✗ Not lossless: 1 held back"),
  )
  var tester = Tester(samples.parse(`{"x":1,"a":[{}],"b":[{}]}` + "\n" + `{"x":1,"a":[{}],"b":[]}`))
  expect tester.press("").contains("1 of 2 safe")
  rows = tester.press(right).lines().map(row => Text(row))
  expect rows.any(row => row.contains("move into {group}") and row.contains(said))
  expect tester.press(keys + "\r").contains(verdict)
}

test "groups whose names begin alike can be told apart when choosing" {
  sample = `{"x":1,"kaardile_kantud_isikud_kehtivad":[{}],"kaardile_kantud_isikud_kehtetud":[{}]}`
  var tester = Tester(samples.parse(sample))
  screen = tester.press(right)
  expect screen.contains("move into kaardile_kantud_isikud_kehtivad[]")
  expect screen.contains("move into kaardile_kantud_isikud_kehtetud[]")
}

test "each group to choose from is named in full, with its forecast, if the screen has room" (
  columns: Columns,
  length: u8,
) {
  name = "õ".repeat(Int(length) % (columns - 32))
  sample = `{"x":1,"NAMEa":[{}],"NAMEb":[{}]}`.replace("NAME", name)
  var tester = Tester(samples.parse(sample), (columns, 24))
  screen = unspaced(tester.press(right))
  for ending in ["a", "b"] { expect screen.contains("moveinto{name}{ending}[]✓lossless") }
}

test "a move that can't be made says why, until the next key" {
  expect screen_after(left).contains("This field isn't in a group.")
  expect not screen_after(left + down).contains("This field isn't in a group.")
}

test "c keeps every branch's title, where a lift couldn't" {
  var tester = Tester()
  screen = tester.press(down.repeat(12) + "c")
  expect screen.contains("✓ Lossless") and screen.contains(`title: ["Saeveski", "Ladu"]`)
  expect tester.selected_path() == "title[]"
  expect tester.press("d").contains("✓ Lossless") and tester.selected_path() == "branches[].title"
}

test "after a loss, no later move is called lossless" {
  screen = screen_after(to_email + "x")
  expect screen.contains("✗ Not lossless: 0 held back and 6 with losses")
  expect screen.contains("no new harm") and not screen.contains("✓ lossless")
}

test "a forecast says how many samples weren't tried, and the mapping says which" {
  var tester = Tester()
  screen = tester.press(to_address + left + home + down.repeat(12))
  expect tester.selected_path() == "branches[].title"
  expect screen.contains("← lift out of branches[]     ✗ harms 2")
  expect screen.contains("3 samples weren't tried") and tester.green_forecasts().is_empty()

  tester.press(left + "wm")
  moves = """
    MOVES
      1. Lift address out of branches
         Samples harmed: 2, 6, 7
      2. Lift title out of branches
         Samples harmed: 1, 8
         Not tried on samples: 2, 6, 7
    """
  expect tester.read_page().contains(unspaced(moves.lines().join("")))
  expect written.text("mapping.txt").contains(moves)
  expect untried_in_mapping() == ["[]", "[2,6,7]"]

  undone = tester.press("quu" + home + down.repeat(12))
  expect undone.contains("← lift out of branches[]     ✗ harms 5") and not undone.contains("tried")
}

fn untried_in_mapping() -> List<Text> {
  parsed = json.parse(written.text("mapping.json"))
  List.filled_by(written.decoded_mapping().steps.size, at => {
    Text(parsed.at("steps").item(at).at("untried_samples").json())
  })
}

test "the choice of groups says how many samples weren't tried" {
  var tester = Tester()
  expect first_row_of_choice(tester.press(to_address + left + home + right))
    .contains("3 samples weren't tried")
  expect tester.green_forecasts().is_empty()
}

test "after any moves, no forecast or mapping passes over a sample in silence" (seed: u64) {
  var rng = random.new(seed)

  // The first sample's x has every kind of move, and there are two groups beside it.
  start = samples.parse(
    `[{"a":[{"x":[1],"g":[{"y":1}],"h":[{}]}],"b":[{"z":1}]},`
      + `{"a":[{"x":[1],"g":[{"y":1}],"h":[{}]},{"x":[2],"g":[{"y":2}],"h":[]}]},`
      + `{"a":[{"x":[1,2],"g":[{"y":1},{}]}],"b":[{"z":1},{"z":2}]}]`
  )
  var tester = Tester(start)
  for _ in 0..6 {
    move = [left, left, "c", "l", "x", "u"][rng.below(6)]
    tester.press(home + down.repeat(rng.below(7)) + move)
    screen = tester.press(home + down.repeat(rng.below(3)))
    held = tester.app.draft.outcomes.count(outcome => outcome is :held_back(_))
    warning = if held == 1 { "1 sample wasn't tried" } else { "{held} samples weren't tried" }
    expect screen.count("tried") == min(held, 1) and screen.count(warning) == min(held, 1)
    for offer in tester.app.offers { expect screen.contains("│{key_for(offer.kind).1} ") }
    is_any_harmless = Kind.all.any(kind => {
      offered = tester.app.offers_of(kind)
      not offered.is_empty() and offered.all(offer => offer.forecast is :tried([]))
    })

    expect tester.green_forecasts().is_empty() == (held > 0 or not is_any_harmless)
    if tester.app.offers_of(:sink).size > 1 {
      expect first_row_of_choice(tester.press(right)).contains(warning) == (held > 0)
      expect held == 0 or tester.green_forecasts().is_empty()
      tester.press(escape)
    }
  }

  // A move wasn't tried on just the samples that the moves before it hold back.
  tester.press("w")
  made = tester.app.draft.moves
  for at, untried in untried_in_mapping() {
    before = Draft.new(start).with_moves(made[..at])
    expect untried == json.encode([1, 2, 3].filter(n => before.outcomes[n - 1] is :held_back(_)))
  }
}

test "every field can be deleted, and the keys still work" {
  var tester = Tester()
  expect tester.press("x".repeat(9) + left + right + "cdl").contains("8 with losses")
  expect tester.app.rows.is_empty() and tester.press("u".repeat(8)).contains("✓ Lossless")
}

test "a field is renamed and put in a new group, and the samples follow" {
  var tester = Tester()
  expect tester.press("r" + erase_line + "ärinimi\r").contains(`ärinimi: "Põhjala Puit OÜ"`)
  expect tester.press("gfirma\r").contains("✓ Lossless")
    and tester.selected_path() == "firma.ärinimi"
  tester.press("uu")
  expect tester.selected_path() == "name"
}

test "a name that's blank or taken is refused, and an unchanged one is no move" {
  var tester = Tester()
  expect tester.press("g \r").contains("can't be blank")
  expect tester.press("email\r").contains("There's already a field called email.")
  tester.press(escape)
  tester.press("r\r")
  expect tester.app.mode is :outline and tester.app.draft.moves.is_empty()
}

test "m shows the whole mapping, which scrolls" {
  var tester = Tester()
  expect tester.press(to_address + left + "m").contains("→  address.street")
  expect tester.press(page_down.repeat(2)).contains("Sample 7. Held back")
  expect tester.press("q").contains("Layout") and not tester.session.has_quit()
}

test "no keys make the view panic, on a screen of any size" (
  choices: List<u8>,
  columns: u8,
  rows: u8,
) {
  var tester = Tester(size: (Int(columns), Int(rows) / 4))
  _ = tester.render()
  for choice in choices.first_items(25) {
    events = tester.session.active_events()
    if choice % 3 == 0 or events.is_empty() {
      tester.session.send_keys(down)
    } else {
      tester.session.send_event(events[choice / 3 % events.size])
    }

    _ = tester.render()
    expect tester.app.rows.is_empty() or tester.app.row() is not none
  }
}

test "? lists the keys, and the last line has room for quit" {
  var tester = Tester()
  expect tester.press("?").contains("Lift it out of its group")
  page = tester.read_page()
  for line in ["e  Read its whole account", "b  Bundle its", "f  Flatten its"] {
    expect page.contains(unspaced(line))
  }

  expect screen_after("").lines()[23].contains("quit")
}

test "at 80 by 24, every kind of forecast is in view, with the untried samples and the field" {
  above = List.filled_by(each(0..14), at => "\"f{at}\":1,")
  source = `[{"s":[1],ABOVE"a":[{"g":[{}],"h":[{}]}]}, {"s":[]}]`.replace("ABOVE", above.join(""))
  var tester = Tester(samples.parse(source))
  tester.press("l" + down.repeat(above.size + 1))
  screen = tester.press(down)
  expect screen.contains("1 sample wasn't tried") and screen.contains("│  g[] ")
  for kind in Kind.all { expect forecast_in(screen, key_for(kind).1).contains("harm") }
}

test "the verdict writes all of its counts with commas, on the screen and in the mapping" {
  (keys, verdict) = each(
    (down + left, "Not lossless: 2,000 held back and 0 with losses, of 4,000 samples"),
    ("x", "Not lossless: 0 held back and 4,000 with losses, of 4,000 samples"),
  )
  source = (`{"b":[{"k":1},{"k":1}]}` + "\n").repeat(2000)
    + (`{"b":[{"k":1},{"k":2}]}` + "\n").repeat(2000)
  var tester = Tester(samples.parse(source))
  expect tester.press(keys + "w").lines()[0].contains(verdict)
  expect written.decoded_mapping().verdict == verdict and written.report_lines()[0] == verdict
}
