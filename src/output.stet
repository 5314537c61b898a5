// The folder that the mapping and the converted samples are written to.
import file_details
import io
import json
import ./draft { Draft }
import ./layout
import ./mapping
import ./moves { Move }
import ./spreadsheet
import ./value { Value }

pub table File | file_name: Str {
  mapping      | "mapping.json"
  report       | "mapping.txt"
  converted    | "converted.jsonl"
  held_back    | "held-back.jsonl"
  spreadsheet  | "converted.csv"
}

// How long to wait for another run that's writing to the same folder.
const lock_wait = 5s

pub fn File.path(self, folder: Path) -> Path { "{folder}/{@file_name}" }

// The folder has a mapping that this run knows nothing of, and a write would erase it.
pub type OtherMapping {}

pub OtherMapping is Shown {
  fn text(self) -> LogLine {
    "another run has changed the folder's mapping.json. Move that file away, and press w again."
  }
}

// Some of the folder's files are symbolic links, which a write would break or fail on.
pub type LinkedFiles { files: List<File> }

pub LinkedFiles is Shown {
  fn text(self) -> Text {
    names = @files.map(file => file.file_name).join(", ")
    if @files.size == 1 {
      "{names} is a symbolic link. Move or replace it, and press w again."
    } else {
      "{names} are symbolic links. Move or replace them, and press w again."
    }
  }
}

// `replaceable` has the lists of moves that the folder may lose.
//
// The other files are removed before the mapping is replaced, so a write that's cut short can leave
// one of them missing, but never one that belongs to another mapping.
pub fn write(folder: Path, current: Draft, replaceable: [List<Move>] = []) {
  claim before io.remove(_, _) { loses_no_other_moves(folder, current, replaceable) }
  claim before io.save(_, _, _) { loses_no_other_moves(folder, current, replaceable) }

  summary = mapping.of(current)
  io.make_folders(folder)
  _lock = io.lock("{folder}/", lock_wait)
  links = File.all.filter(file => is_link(file.path(folder)))
  if not links.is_empty() { fail LinkedFiles { files: links } }

  found = saved_moves(folder) catch json.Error(_) { fail OtherMapping {} }
  if not (found.is_empty() or found == current.moves or replaceable.has(found)) {
    fail OtherMapping {}
  }

  for file in File.all {
    if file is not :mapping { io.remove(file.path(folder)) }
  }

  io.save(File.mapping.path(folder), json.pretty(json.encode(summary)) + "\n")
  io.save(File.report.path(folder), summary.report().join("\n") + "\n")
  io.save(File.converted.path(folder), converted_lines(current))
  io.save(File.held_back.path(folder), held_back_lines(current))
  io.save(File.spreadsheet.path(folder), spreadsheet.csv_text(current))
}

spec fn loses_no_other_moves(folder: Path, current: Draft, replaceable: [List<Move>]) -> Bool {
  last saved_moves(folder) returned found
    and (found.is_empty() or found == current.moves or replaceable.has(found))
}

fn is_link(path: Path) -> Bool { file_details.metadata(path, follow: false)?.kind == :link }

pub fn saved_mapping(folder: Path) -> mapping.Mapping? {
  path = File.mapping.path(folder)
  source = io.read(path) catch e {
    if e.reason is :missing { return none }
    fail if is_link(path) { io.error(path, :link) } else { e }
  }

  json.decode_saved<mapping.Mapping>(source)
}

// Returns the moves of the mapping that's in the folder, or no moves if it has none yet.
pub fn saved_moves(folder: Path) -> List<Move> { saved_mapping(folder)?.moves() else [] }

fn converted_lines(current: Draft) -> Text {
  var text = ""
  for sample in current.converted() {
    text.add("{layout.in_order(:group(sample), current.fields).json()}\n")
  }

  text
}

fn held_back_lines(current: Draft) -> Text {
  var text = ""
  for at, outcome in current.outcomes {
    if outcome is :held_back(_) { text.add("{Value.group(current.samples[at]).json()}\n") }
  }

  text
}

// Returns whether a write to the folder would replace this file.
pub fn would_replace(folder: Path, path: Path) -> Bool {
  File.all.any(file => io.is_same_file(file.path(folder), path) catch e {
    // A link that leads out of the folder can't be followed, and the write itself refuses it.
    if is_link(file.path(folder)) { false } else { fail e }
  })
}
