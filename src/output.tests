import file_details
import sim
import system { FakeDisk }
import tasks
import ./helpers { delete, draft_of, lift_x }

with Fs, Disk, FileInfo, FileControl = FakeDisk.new()

const source =
  `[{"y":1.0,"g":[{"x":null},{"x":null}]}, {"g":[{"x":1},{"x":2}],"y":""}, {"g":[],"y":[]}]`

fn text_of(name: Str) -> Text? { Fs.files.get(name)?.utf8_lossy() }

// Returns whether each file in out/ is the same as its namesake in `folder`.
fn is_part_of(folder: Str) -> Bool {
  File.all.all(file => {
    found = text_of("out/{file.file_name}")
    found is none or found == text_of("{folder}/{file.file_name}")
  })
}

test "each sample is written once, converted in the layout's order or held back as it was" {
  write("out", draft_of(source, [lift_x()]))
  expect text_of("out/converted.jsonl")
    == `{"y":1.0,"g":[{},{}],"x":null}` + "\n" + `{"y":[],"g":[]}` + "\n"
  expect text_of("out/held-back.jsonl") == `{"g":[{"x":1},{"x":2}],"y":""}` + "\n"
  written = json.parse(Fs.files["out/mapping.json"])
  expect not written.at("is_lossless").bool() and written.at("converted_samples").json() == "[1,3]"
  expect written.at("steps").item(0).at("move").json()
    == `{"within":[],"change":{"type":"lift","group":"g","inner":"x","outer":"x","is_on_demand":false}}`
}

test "whenever a write is cut short, the folder has files of one mapping only" {
  write("old", draft_of(source, [lift_x()]))
  write("out", draft_of(source, [lift_x()]))
  write("new", draft_of(source, [delete("y")]))
  always(
    () => Fs.files.has("out/mapping.json") and (is_part_of("old") or is_part_of("new")),
    () => {
      simulate(() => sim.with_crashes(() => {
        write("out", draft_of(source, [delete("y")]), [[lift_x()]]) catch _ {}
      }))

      Disk.restart(Sim.below(9))
    },
  )
}

test "two runs that write at once don't mix their files" {
  drafts = [draft_of(source, [lift_x()]), draft_of(source, [delete("y")])]
  write("first", drafts[0])
  write("second", drafts[1])
  simulate(() => {
    _ = tasks.map(
      drafts,
      current => write("out", current, drafts.map(other => other.moves)) catch _ {},
    )
  })

  expect is_part_of("first") or is_part_of("second")
}

test "of two new runs that write at once, one that's told it has written keeps its moves" {
  drafts = [draft_of(source, [lift_x()]), draft_of(source, [delete("y")])]
  are_written = simulate(() => tasks.map(drafts, current => {
    write("out", current) catch _ { return false }
    true
  }))

  for at, is_written in are_written {
    if is_written { expect saved_moves("out") == drafts[at].moves }
  }
}

test "a write leaves a mapping alone if it can't read it" {
  Fs.files["out/mapping.json"] = copy `{"something":"else"}`.bytes
  expect write("out", draft_of(source)) fails OtherMapping {}
  expect text_of("out/mapping.json") == `{"something":"else"}`
}

test "if any of the files is a link, wherever it leads, a write names it and changes nothing" {
  write("out", draft_of(source, [lift_x()]))
  file = each(File.all)
  io.copy_file(file.path("out"), "shared")
  io.rename(file.path("out"), "out/v1")
  target: Path = each("v1", "../shared", "gone", "../gone", ".", "mapping.txt")
  file_details.make_symlink(target, file.path("out"))
  before = copy Fs.files

  var notice = ""
  write("out", draft_of(source, [delete("y")]), [[lift_x()]]) catch e { notice = "{e}" }
  expect notice.starts_with("{file.file_name} is a symbolic link")
  expect Fs.files == before and file_details.link_target(file.path("out")) == target.display()
}

test "a write names each of several links" {
  io.make_folders("out")
  for file in File.all { file_details.make_symlink("gone", file.path("out")) }

  var notice = ""
  write("out", draft_of(source)) catch e { notice = "{e}" }
  for file in File.all { expect notice.contains(file.file_name) }
  expect Fs.files.is_empty()
}

test "the folder may be reached through a link, and may have links of other names" {
  io.make_folders("real")
  file_details.make_symlink("real", "out")
  file_details.make_symlink("mapping.json", "real/latest.json")
  write("out", draft_of(source, [lift_x()]))
  write("out", draft_of(source, [delete("y")]), [[lift_x()]])
  expect saved_moves("real") == [delete("y")]
}
