// The keys, dialogs and pages. AGENTS.md says where the other rules are tested.
import system { FakeDisk }
import ./keys { down, erase_line, escape, left, page_down, right, to_address, to_email }
import ./samples
import ./screens { Columns, unspaced }
import ./testers { Tester, screen_after }
import ./written

with Fs, Disk, FileInfo, FileControl = FakeDisk.new()

test "with several groups beside a field, the analyst chooses one" {
  var tester = Tester()
  expect tester.press(to_email + right).contains("Into which group?")
  expect not tester.press(escape).contains("Into which group?")
    and tester.app.draft.moves.is_empty()
  tester.press(right + down + "\r")
  expect tester.selected_path() == "capital.email"
}

test "groups whose names begin alike can be told apart when choosing" {
  sample = `{"x":1,"kaardile_kantud_isikud_kehtivad":[{}],"kaardile_kantud_isikud_kehtetud":[{}]}`
  var tester = Tester(samples.parse(sample))
  screen = tester.press(right)
  expect screen.contains("move into kaardile_kantud_isikud_kehtivad[]")
  expect screen.contains("move into kaardile_kantud_isikud_kehtetud[]")
}

test "each group to choose from is named in full, with its forecast, if the screen has room" (
  columns: Columns,
  length: u8,
) {
  name = "õ".repeat(Int(length) % (columns - 32))
  sample = `{"x":1,"NAMEa":[{}],"NAMEb":[{}]}`.replace("NAME", name)
  var tester = Tester(samples.parse(sample), (columns, 24))
  screen = unspaced(tester.press(right))
  for ending in ["a", "b"] { expect screen.contains("moveinto{name}{ending}[]✓lossless") }
}

test "a move that can't be made says why, until the next key" {
  expect screen_after(left).contains("This field isn't in a group.")
  expect not screen_after(left + down).contains("This field isn't in a group.")
}

test "c keeps every branch's title, where a lift couldn't" {
  var tester = Tester()
  screen = tester.press(down.repeat(12) + "c")
  expect screen.contains("✓ Lossless") and screen.contains(`title: ["Saeveski", "Ladu"]`)
  expect tester.selected_path() == "title[]"
  expect tester.press("d").contains("✓ Lossless") and tester.selected_path() == "branches[].title"
}

test "every field can be deleted, and the keys still work" {
  var tester = Tester()
  expect tester.press("x".repeat(9) + left + right + "cdl").contains("8 with losses")
  expect tester.app.rows.is_empty() and tester.press("u".repeat(8)).contains("✓ Lossless")
}

test "a field is renamed and put in a new group, and the samples follow" {
  var tester = Tester()
  expect tester.press("r" + erase_line + "ärinimi\r").contains(`ärinimi: "Põhjala Puit OÜ"`)
  expect tester.press("gfirma\r").contains("✓ Lossless")
    and tester.selected_path() == "firma.ärinimi"
  tester.press("uu")
  expect tester.selected_path() == "name"
}

test "a name that's blank or taken is refused, and an unchanged one is no move" {
  var tester = Tester()
  expect tester.press("g \r").contains("can't be blank")
  expect tester.press("email\r").contains("There's already a field called email.")
  tester.press(escape)
  tester.press("r\r")
  expect tester.app.mode is :outline and tester.app.draft.moves.is_empty()
}

test "m shows the whole mapping, which scrolls" {
  var tester = Tester()
  expect tester.press(to_address + left + "m").contains("→  address.street")
  expect tester.press(page_down.repeat(2)).contains("Sample 7. Held back")
  expect tester.press("q").contains("Layout") and not tester.session.has_quit()
}

test "no keys make the view panic, on a screen of any size" (
  choices: List<u8>,
  columns: u8,
  rows: u8,
) {
  var tester = Tester(size: (Int(columns), Int(rows) / 4))
  _ = tester.render()
  for choice in choices.first_items(25) {
    events = tester.session.active_events()
    if choice % 3 == 0 or events.is_empty() {
      tester.session.send_keys(down)
    } else {
      tester.session.send_event(events[choice / 3 % events.size])
    }

    _ = tester.render()
    expect tester.app.rows.is_empty() or tester.app.row() is not none
  }
}

test "? lists the keys, and the last line has room for quit" {
  var tester = Tester()
  expect tester.press("?").contains("Lift it out of its group")
  page = tester.read_page()
  for line in ["e  Read its whole account", "b  Bundle its", "f  Flatten its"] {
    expect page.contains(unspaced(line))
  }

  expect screen_after("").lines()[23].contains("quit")
}

test "the verdict writes all of its counts with commas, on the screen and in the mapping" {
  (keys, verdict) = each(
    (down + left, "Not lossless: 2,000 held back and 0 with losses, of 4,000 samples"),
    ("x", "Not lossless: 0 held back and 4,000 with losses, of 4,000 samples"),
  )
  source = (`{"b":[{"k":1},{"k":1}]}` + "\n").repeat(2000)
    + (`{"b":[{"k":1},{"k":2}]}` + "\n").repeat(2000)
  var tester = Tester(samples.parse(source))
  expect tester.press(keys + "w").lines()[0].contains(verdict)
  expect written.decoded_mapping().verdict == verdict and written.report_lines()[0] == verdict
}
