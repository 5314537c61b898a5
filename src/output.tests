import file_details
import random
import sim
import system { FakeDisk }
import tasks
import ./helpers { delete, draft_of, lift_x }
import ./samples
import ./screens { unspaced }
import ./testers { Tester, screen_after }
import ./written

with Fs, Disk, FileInfo, FileControl = FakeDisk.new()

const source =
  `[{"y":1.0,"g":[{"x":null},{"x":null}]}, {"g":[{"x":1},{"x":2}],"y":""}, {"g":[],"y":[]}]`

fn text_of(name: Str) -> Text? { Fs.files.get(name)?.utf8_lossy() }

// Returns whether each file in out/ is the same as its namesake in `folder`.
fn is_part_of(folder: Str) -> Bool {
  File.all.all(file => {
    found = text_of("out/{file.file_name}")
    found is none or found == text_of("{folder}/{file.file_name}")
  })
}

test "each sample is written once, converted in the layout's order or held back as it was" {
  write("out", draft_of(source, [lift_x()]))
  expect text_of("out/converted.jsonl")
    == `{"y":1.0,"g":[{},{}],"x":null}` + "\n" + `{"y":[],"g":[]}` + "\n"
  expect text_of("out/held-back.jsonl") == `{"g":[{"x":1},{"x":2}],"y":""}` + "\n"
  parsed = json.parse(Fs.files["out/mapping.json"])
  expect not parsed.at("is_lossless").bool() and parsed.at("converted_samples").json() == "[1,3]"
  expect parsed.at("steps").item(0).at("move").json()
    == `{"within":[],"change":{"type":"lift","group":"g","inner":"x","outer":"x","is_on_demand":false}}`
}

test "whenever a write is cut short, the folder has files of one mapping only" {
  write("old", draft_of(source, [lift_x()]))
  write("out", draft_of(source, [lift_x()]))
  write("new", draft_of(source, [delete("y")]))
  always(
    () => Fs.files.has("out/mapping.json") and (is_part_of("old") or is_part_of("new")),
    () => {
      simulate(() => sim.with_crashes(() => {
        write("out", draft_of(source, [delete("y")]), [[lift_x()]]) catch _ {}
      }))

      Disk.restart(Sim.below(9))
    },
  )
}

test "a write that fails says so, and doesn't quit" {
  var tester = Tester()
  Fs.free_bytes = 0
  expect tester.press("lqw").contains("Not written") and not tester.session.has_quit()
  tester.press("d")
  expect tester.session.has_quit()
}

test "the reason that a write failed can be read, however long the folder's name is" {
  var tester = Tester()
  for _ in 0..each(0..12) { tester.folder = "{tester.folder}/agreed-layout" }
  Fs.free_bytes = 0
  screen = tester.press("w")
  expect tester.app.notice.starts_with("Not written")
  expect unspaced(screen.lines().join("")).ends_with(unspaced(tester.app.notice))
}

test "after a write that fails, the moves that were written before aren't taken to be there" {
  var tester = Tester()
  tester.press("lwx")
  Fs.free_bytes = 0
  expect tester.press("w").contains("Not written") and not written.has("converted.jsonl")
  expect tester.press("uq").contains("aren't written") and not tester.session.has_quit()
}

test "a first write that fails late leaves its mapping, so undoing its move doesn't settle it" {
  var tester = Tester(samples.parse(`{"a":1,"b":"` + "b".repeat(20_000) + `"}`))
  Fs.free_bytes = 10_000  // There's room for the mapping, and not for the converted sample.
  expect tester.press("xw").contains("Not written") and written.saved_moves().size == 1
  expect tester.press("uq").contains("aren't written") and not tester.session.has_quit()
}

test "however a write fails, the program ends unasked only if the folder has all of its moves" {
  (start, change, way_back) = each(
    ("lw", "x", "u"),
    ("lw", "u", "y"),
    ("lw", "", ""),
    ("w", "x", "u"),
    ("w", "", ""),
    ("", "x", "u"),
  )
  var tester = Tester(samples.parse(`{"a":1}`))
  tester.press(start + change)
  _ = simulate(() => tester.press("w"))
  tester.press(way_back + "q")
  if tester.session.has_quit() {
    expect written.saved_moves() == tester.app.draft.moves
    expect File.all.all(file => written.has(file.file_name))
  }
}

test "a write that has no room for the table says so, and doesn't leave the old one" {
  expect screen_after("w").contains("Written") and written.has("converted.csv")
  var tester = Tester(samples.parse(`{"a":1,"b":"` + "b".repeat(100_000) + `"}`))
  Fs.free_bytes = 150_000  // There's room for the long text once, and not twice.
  expect tester.press("xw").contains("Not written") and written.has("converted.jsonl")
  expect not written.has("converted.csv")
  expect tester.press("q").contains("aren't written") and not tester.session.has_quit()
}

test "two runs that write at once don't mix their files" {
  drafts = [draft_of(source, [lift_x()]), draft_of(source, [delete("y")])]
  write("first", drafts[0])
  write("second", drafts[1])
  simulate(() => {
    _ = tasks.map(
      drafts,
      current => write("out", current, drafts.map(other => other.moves)) catch _ {},
    )
  })

  expect is_part_of("first") or is_part_of("second")
}

test "of two new runs that write at once, one that's told it has written keeps its moves" {
  drafts = [draft_of(source, [lift_x()]), draft_of(source, [delete("y")])]
  are_written = simulate(() => tasks.map(drafts, current => {
    write("out", current) catch _ { return false }
    true
  }))

  for at, is_written in are_written {
    if is_written { expect saved_moves("out") == drafts[at].moves }
  }
}

test "a write doesn't erase the moves that another run wrote after this one started" {
  var first = Tester(), second = Tester()
  expect first.press("lw").contains("Written")
  expect second.press("xw").contains("Not written")
  expect written.saved_moves() == first.app.draft.moves
  expect second.press("qw").contains("aren't written") and not second.session.has_quit()

  io.rename("{written.folder}/mapping.json", "first.json")
  second.press("w")
  expect second.session.has_quit() and written.saved_moves() == second.app.draft.moves
}

test "however runs take turns, a write replaces only moves that its own run has shown" (seed: u64) {
  var rng = random.new(seed)
  start = samples.parse(`{"a":1,"b":2,"c":3}`)
  var runs = List.filled_by(3, _ => Tester.carrying_on(start))

  // For each run, every list of moves that it has shown, and the one that it last read or wrote.
  var seen = List.filled_by(3, _ => List<List<Move>>())
  var last_saved = List.filled_by(3, _ => List<Move>())
  for _ in 0..16 {
    at = rng.below(3)
    before = written.saved_moves()
    seen[at].push(runs[at].app.draft.moves)
    match rng.below(5) {
      0 => (runs[at], seen[at], last_saved[at]) = (Tester.carrying_on(start), [], before)
      1 | 2 => runs[at].press(["l", "x", "u", "J"][rng.below(4)])
      else => if runs[at].press("w").contains("Written to") {
        expect before.is_empty() or seen[at].has(before)
        expect written.saved_moves() == runs[at].app.draft.moves
        last_saved[at] = runs[at].app.draft.moves
      } else {
        expect before != last_saved[at] and not before.is_empty()
        expect written.saved_moves() == before and runs[at].app.has_unwritten_moves()
      }
    }
  }
}

test "a write leaves a mapping alone if it can't read it" {
  Fs.files["out/mapping.json"] = copy `{"something":"else"}`.bytes
  expect write("out", draft_of(source)) fails OtherMapping {}
  expect text_of("out/mapping.json") == `{"something":"else"}`
}

test "if any of the files is a link, wherever it leads, a write names it and changes nothing" {
  write("out", draft_of(source, [lift_x()]))
  file = each(File.all)
  io.copy_file(file.path("out"), "shared")
  io.rename(file.path("out"), "out/v1")
  target: Path = each("v1", "../shared", "gone", "../gone", ".", "mapping.txt")
  file_details.make_symlink(target, file.path("out"))
  before = copy Fs.files

  var notice = ""
  write("out", draft_of(source, [delete("y")]), [[lift_x()]]) catch e { notice = "{e}" }
  expect notice.starts_with("{file.file_name} is a symbolic link")
  expect Fs.files == before and file_details.link_target(file.path("out")) == target.display()
}

test "a write names each of several links" {
  io.make_folders("out")
  for file in File.all { file_details.make_symlink("gone", file.path("out")) }

  var notice = ""
  write("out", draft_of(source)) catch e { notice = "{e}" }
  for file in File.all { expect notice.contains(file.file_name) }
  expect Fs.files.is_empty()
}

test "the folder may be reached through a link, and may have links of other names" {
  io.make_folders("real")
  file_details.make_symlink("real", "out")
  file_details.make_symlink("mapping.json", "real/latest.json")
  write("out", draft_of(source, [lift_x()]))
  write("out", draft_of(source, [delete("y")]), [[lift_x()]])
  expect saved_moves("real") == [delete("y")]
}
