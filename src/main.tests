// These tests run the real main on a fake terminal. Time is simulated, so waiting takes no time.
import file_details
import random
import sockets { FakeSignals }
import system { FakeDisk, FakeEnv, FakeLog, FakeStdin, FakeStdout }
import unix { FakeTerminal }
import ./draft { Draft }
import ./drawn { MoveCount }
import ./helpers { draft_of }
import ./keys { ctrl_c, down, erase_line, left, right }
import ./layout
import ./value { Value }
import ./written

with Env = FakeEnv.new(),
  Fs, Disk, FileInfo, FileControl = FakeDisk.new(),
  Log = FakeLog.new(),
  Signals = FakeSignals.new(),
  Stdin = FakeStdin { input: [], stays_open: true },
  Stdout, Console = FakeStdout.new(),
  Terminal = FakeTerminal.new()

// Runs the program, types each burst of keys a second after the last, and returns its status.
fn run_typing(bursts: [Str]) -> u8 {
  run_as_written()  // If a key were lost, the program would rightly keep running.
  for at, burst in bursts { Stdin.after(1s * (at + 1), burst) }
  main()
}

// Later runs get these samples, in place of the built-in ones.
fn give_samples(source: Str) {
  Fs.files["in.jsonl"] = copy source.bytes
  Env.arguments = ["in.jsonl"]
}

fn run_on(source: Str, typed: Str = "") -> u8 {
  give_samples(source)
  if typed.is_empty() { run_typing([]) } else { run_typing([typed]) }
}

fn write_telefax() {
  expect run_on(`[{"name":"A","fax":"1"}, {"name":"B"}]`, down + "r" + erase_line + "telefax\rwq")
    == 0
}

const with_gaps =
  `[{"code":1,"email":"a"}, {"code":2,"phone":"b"}, {"code":3,"email":"a","phone":"b"}]`

// `==` on these ignores only the order of their fields.
fn written_samples(current: Draft) -> List<Value> {
  current.converted().map(sample => layout.in_order(:group(sample), current.fields))
}

// The drawn names have one letter each.
fn top_name(path: Text?) -> Text { path?.first_bytes(1) else "" }

test "q quits, and the terminal is put back" {
  expect run_typing(["n", "q"]) == 0 and Terminal.mode is :normal
  expect Stdout.out.contains("Sample")
}

test "Ctrl-C isn't a success" { expect run_typing([ctrl_c]) == 130 }

test "Ctrl-C asks about unwritten moves whatever is open, and w then writes just those" {
  expect run_typing(["l" + each("gabc", "m", "?", right), ctrl_c, "w"]) == 0
  expect written.saved_moves().map(move => move.describe()) == ["Make name a list"]
}

test "Ctrl-C at the question leaves it open, and d then ends the program and writes nothing" {
  expect run_typing(["lm" + ctrl_c, ctrl_c, "d"]) == 0
    and Stdout.out.contains("aren't written")
    and not io.exists("reshaped")
}

test "with nothing unwritten, Ctrl-C ends the program at once" {
  expect run_typing([each("r", "lwm") + ctrl_c]) == 130
    and not Stdout.out.contains("aren't written")
}

test "the terminal is put back after SIGTERM" {
  run_as_written()  // If the signal were lost, the program would rightly keep running.
  Signals.after(1s, :term)
  _ = main()
  expect Terminal.mode is :normal and Signals.exit_signal == :term
}

test "it says so if there's no terminal" {
  Terminal.attached = false
  expect main() == 1 and Log.lines.any(line => line.contains("can't use the terminal"))
}

test "samples that are missing or damaged are reported" {
  Env.arguments = ["samples.jsonl"]
  expect main() == 1 and Log.lines.any(line => line.contains("can't read the samples"))
  Fs.files["samples.jsonl"] = copy "\{}\n3".bytes
  expect main() == 1 and Log.lines.any(line => line.contains("line 2 isn't a JSON object"))
}

test "samples that a write would replace are refused" {
  path = "reshaped/"
    + each("converted.jsonl", "converted.csv", "held-back.jsonl", "mapping.json", "mapping.txt")
  Fs.files[path] = copy "\{}".bytes
  Env.arguments = [path]
  expect main() == 1 and Log.lines.any(line => line.contains("would replace the samples"))
}

test "w writes to the folder that --out names, and leaves the samples alone" {
  give_samples(`{"a": 1}`)
  Env.arguments += ["--out", "new/layout"]
  expect run_typing(["lwq"]) == 0
  expect Fs.files["new/layout/converted.jsonl"] == `{"a":[1]}` + "\n"
    and Fs.files["in.jsonl"] == `{"a": 1}`
}

test "a second run carries on from the mapping, and judges it on the samples that it's given" {
  expect run_on(`{"a":[1]}`, "lwq") == 0 and written.text("mapping.txt").starts_with("Lossless")

  expect run_on(`[{"a":[1]}, {"a":[1,2]}]`, "wq") == 0
    and Stdout.out.contains("Carrying on from 1 move")
  expect written.text("mapping.txt").starts_with("Not lossless: 1 held back")

  expect run_on(`{"b":1}`) == 1
    and Log.lines.any(line => line.contains("none of its top-level fields"))
}

test "carrying on keeps the agreed order, and puts a new field after the one that it follows" {
  expect run_on(`{"code":1,"email":"a","phone":"b"}`, "r2\rwq") == 0
  expect run_on(with_gaps, "wq") == 0
  expect written.decoded_mapping().original_fields == ["code", "email", "phone"]
  expect written.text("converted.jsonl").lines()[2] == `{"code2":3,"email":"a","phone":"b"}`
  expect written.table_rows() == ["#,code2,email,phone", "1,1,a,", "2,2,,b", "3,3,a,b"]

  expect run_on(`{"phone":"b","code":3,"fax":"f","email":"a"}`, "wq") == 0
  expect written.text("mapping.txt").starts_with("Lossless")
  expect written.text("converted.jsonl") == `{"code2":3,"fax":"f","email":"a","phone":"b"}` + "\n"
  expect written.table_rows()[0] == "#,code2,fax,email,phone"
}

test "a fresh start takes the order that every sample agrees with" {
  expect run_on(with_gaps, "wq") == 0 and written.table_rows()[0] == "#,code,email,phone"
}

test "a mapping carries on if no sample has a field that it moves" {
  write_telefax()
  expect run_on(`{"name":"C"}`, "wq") == 0
  expect Stdout.out.contains("Carrying on from 1 move") and Stdout.out.contains("in no sample")
  expect written.text("mapping.txt") == """
    Lossless on 1 sample

    FIELDS
      name
      fax   →  telefax

    MOVES
      1. Rename fax to telefax

    """
  expect written.text("converted.jsonl") == `{"name":"C"}` + "\n"
}

test "a mapping is refused on unrelated samples, and on those with a name that a move needs" {
  (source, reason) = each(
    (`{"invoice":1}`, "they have none of its top-level fields"),
    (`{"name":"C","fax":"1","telefax":"2"}`, "there's already a field called telefax"),
    (`{"name":"C","telefax":"2"}`, "there's already a field called telefax"),
  )
  write_telefax()
  before = output.File.all.map(file => written.text(file.file_name))
  expect run_on(source) == 1 and Log.lines.any(line => line.contains(reason))
  expect output.File.all.map(file => written.text(file.file_name)) == before
}

test "a mapping carries on if the samples have a group only as a blank" {
  expect run_on(`{"name":"A","branches":[{"city":"Tartu"}]}`, down + down + left + "wq") == 0
  sample = `{"name":"C","branches":BLANK}`.replace("BLANK", each("[]", "\{}", "null"))
  expect run_on(sample, "wq") == 0
    and written.text("mapping.txt").starts_with("Lossless on 1 sample")
  expect written.text("mapping.txt").contains("branches[].city  →  city")
  expect written.text("converted.jsonl") == sample + "\n"
}

test "a mapping that the first version wrote carries on, even into a group that had no fields" {
  Fs.files["reshaped/mapping.json"] = copy """
    \{"is_lossless":true,"verdict":"Lossless on 1 sample",
    "fields":[\{"from":"g[]","to":"g[]"},\{"from":"x","to":"g[].x"},\{"from":"y","to":"y"}],
    "steps":[\{"description":"Move x into g","harms_samples":[],"move":\{"within":[],
    "change":\{"type":"sink","group":"g","inner":"x","outer":"x","is_on_demand":false}}}],
    "converted_samples":[1],"harmed_samples":[]}
    """.bytes
  expect run_on(`{"y":1}`, "wq") == 0
  expect written.text("mapping.txt").contains("  g[]\n  x    →  g[].x\n  y\n")
}

test "carrying on keeps every move and field, and converts as the samples alone would" (
  seed: u64,
  count: MoveCount,
) {
  run_as_written()
  var rng = random.new(seed)
  earlier = drawn.after_any_moves(seed, count).draft
  if earlier.moves.is_empty() { return }
  output.write("reshaped", earlier.value)
  for _week in 0..3 {
    before = written.decoded_mapping()
    source = earlier.samples.first_items(1 + rng.below(6))
      .map(sample => drawn.thinned(edit rng, :group(sample)).json())
      .join("\n")
    give_samples(source)
    alone = draft_of(source)
    options = cli.read<Options>("reshape")
    if alone.fields.all(field => before.fields.all(pair => top_name(pair.from) != field.name)) {
      expect start(options, "reshaped") fails StartFailure { .. }
      continue
    }

    var app = start(options, "reshaped")
    output.write("reshaped", app.draft.value)
    after = written.decoded_mapping()
    expect after.steps.map(step => step.move) == earlier.moves
    for pair in before.fields {
      expect after.fields.has(pair)
      if pair.to is some(path) { expect app.rows.any(row => row.path == path) }
    }

    // A field that's new to the mapping comes from these samples.
    for pair in after.fields {
      expect before.fields.has(pair) or pair.from?.ends_with("z") == true
    }

    // Whatever the outline has can be moved, though no sample has it.
    resumed = copy app.draft
    for _ in 0..3 { drawn.make_any_move(edit app, edit rng) }

    plain = alone.with_moves(earlier.moves) catch _ { continue }
    expect resumed.outcomes == plain.outcomes
    expect written_samples(resumed.value) == written_samples(plain)
  }
}

test "w refuses a mapping.json that's a link and changes nothing, and works once it's a file again" {
  expect run_on(`{"a":1,"b":2}`, "lwq") == 0
  io.rename("reshaped/mapping.json", "reshaped/v1.json")
  file_details.make_symlink("v1.json", "reshaped/mapping.json")
  before = copy Fs.files
  expect run_typing(["w", "qd"]) == 0
  expect Fs.files == before and file_details.link_target("reshaped/mapping.json") == "v1.json"
  expect Stdout.out.contains("Not written: mapping.json is a symbolic link")

  io.rename("reshaped/v1.json", "reshaped/mapping.json")
  expect run_on(`{"a":1,"b":2}`, "xwq") == 0 and written.text("converted.jsonl") == `{"b":2}` + "\n"
}

test "a link that can't be followed is called one, and stops the start only if it's the mapping" {
  run_as_written()
  file = each(output.File.all)
  io.make_folders("reshaped")
  file_details.make_symlink("loop", "reshaped/loop")
  file_details.make_symlink("loop", file.path("reshaped"))
  give_samples(`{"a":1}`)
  status = run_typing(["w", "qd"])
  if file is :mapping {
    expect status == 1 and Log.lines.any(line => line.contains("symbolic link"))
  } else {
    expect status == 0 and Stdout.out.contains("{file.file_name} is a symbolic link")
  }
}

test "a mapping with no moves is ignored" {
  expect run_on(`{"a":1}`, "wq") == 0 and run_on(`{"b":1}`, "wq") == 0
  expect written.text("mapping.txt").ends_with("FIELDS\n  b\n")
}

test "a mapping that can't be read is left alone" {
  run_as_written()
  Fs.files["reshaped/mapping.json"] = copy `{"something":"else"}`.bytes
  expect main() == 1 and Log.lines.any(line => line.contains("can't read reshaped/mapping.json"))
}
