// These tests run the real main on a fake terminal. Time is simulated, so waiting takes no time.
import sockets { FakeSignals }
import system { FakeDisk, FakeEnv, FakeLog, FakeStdin, FakeStdout }
import unix { FakeTerminal }

with Env = FakeEnv.new(),
  Fs, Disk, FileInfo, FileControl = FakeDisk.new(),
  Log = FakeLog.new(),
  Signals = FakeSignals.new(),
  Stdin = FakeStdin { input: [], stays_open: true },
  Stdout, Console = FakeStdout.new(),
  Terminal = FakeTerminal.new()

test "q quits, and the terminal is put back" {
  // If the q were lost, the program would rightly keep running.
  run_as_written()
  Stdin.after(1s, "n")
  Stdin.after(2s, "q")
  expect main() == 0 and Terminal.mode is :normal
  expect Stdout.out.contains("Sample")
}

test "Ctrl-C isn't a success" {
  run_as_written()
  Stdin.after(1s, "\x03")
  expect main() == 130
}

test "Ctrl-C asks about unwritten moves whatever is open, and w then writes just those" {
  run_as_written()
  Stdin.after(1s, "l" + each("gabc", "m", "?", "\x1b[C"))
  Stdin.after(2s, "\x03")
  Stdin.after(3s, "w")
  expect main() == 0
  expect output.saved_moves("reshaped").map(move => move.describe()) == ["Make name a list"]
}

test "Ctrl-C at the question ends the program, and writes nothing" {
  run_as_written()
  Stdin.after(1s, "lm\x03")
  Stdin.after(2s, "\x03")
  expect main() == 130 and Stdout.out.contains("aren't written") and not io.exists("reshaped")
}

test "with nothing unwritten, Ctrl-C ends the program at once" {
  run_as_written()
  Stdin.after(1s, each("r", "lwm") + "\x03")
  expect main() == 130 and not Stdout.out.contains("aren't written")
}

test "the terminal is put back after SIGTERM" {
  run_as_written()  // If the signal were lost, the program would rightly keep running.
  Signals.after(1s, :term)
  _ = main()
  expect Terminal.mode is :normal and Signals.exit_signal == :term
}

test "it says so if there's no terminal" {
  Terminal.attached = false
  expect main() == 1 and Log.lines.any(line => line.contains("can't use the terminal"))
}

test "samples that are missing or damaged are reported" {
  Env.arguments = ["samples.jsonl"]
  expect main() == 1 and Log.lines.any(line => line.contains("can't read the samples"))
  Fs.files["samples.jsonl"] = copy "\{}\n3".bytes
  expect main() == 1 and Log.lines.any(line => line.contains("line 2 isn't a JSON object"))
}

test "samples that a write would replace are refused" {
  path = "reshaped/" + each("converted.jsonl", "held-back.jsonl", "mapping.json", "mapping.txt")
  Fs.files[path] = copy "\{}".bytes
  Env.arguments = [path]
  expect main() == 1 and Log.lines.any(line => line.contains("would replace the samples"))
}

test "w writes to the folder that --out names, and leaves the samples alone" {
  run_as_written()
  Fs.files["in.jsonl"] = copy `{"a": 1}`.bytes
  Env.arguments = ["in.jsonl", "--out", "new/layout"]
  Stdin.after(1s, "lwq")
  expect main() == 0
  expect Fs.files["new/layout/converted.jsonl"] == `{"a":[1]}` + "\n"
    and Fs.files["in.jsonl"] == `{"a": 1}`
}

test "a second run carries on from the mapping, and judges it on the samples that it's given" {
  run_as_written()
  Fs.files["in.jsonl"] = copy `{"a":[1]}`.bytes
  Env.arguments = ["in.jsonl"]
  Stdin.after(1s, "lwq")
  expect main() == 0 and Fs.files["reshaped/mapping.txt"].starts_with("Lossless")

  Fs.files["in.jsonl"] = copy `[{"a":[1]}, {"a":[1,2]}]`.bytes
  Stdin.after(1s, "wq")
  expect main() == 0 and Stdout.out.contains("Carrying on from 1 move")
  expect Fs.files["reshaped/mapping.txt"].starts_with("Not lossless: 1 held back")

  Fs.files["in.jsonl"] = copy `{"b":1}`.bytes
  expect main() == 1 and Log.lines.any(line => line.contains("there's no field called a"))
}

test "a mapping that can't be read is left alone" {
  run_as_written()
  Fs.files["reshaped/mapping.json"] = copy `{"something":"else"}`.bytes
  expect main() == 1 and Log.lines.any(line => line.contains("can't read reshaped/mapping.json"))
}
