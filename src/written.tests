// Reads back what the program has written, for several modules' tests.
import io
import json
import ./mapping { Mapping }
import ./moves { Move }
import ./output

// Where the program writes if there's no --out.
pub const folder: Path = "reshaped"

pub fn has(file_name: Str) -> Bool { io.exists("{folder}/{file_name}") }

pub fn text(file_name: Str) -> Text { io.read_text("{folder}/{file_name}") }

pub fn decoded_mapping() -> Mapping { json.decode_saved<Mapping>(text("mapping.json")) }

// There are none if the folder has no mapping.
pub fn saved_moves() -> List<Move> { output.saved_moves(folder) }

pub fn converted_lines() -> List<Text> { text("converted.jsonl").lines().map(line => Text(line)) }

// Returns the lines of the mapping for people, without the spaces that line them up.
pub fn report_lines() -> List<Text> {
  text("mapping.txt").lines().map(line => line.words().list().join(" "))
}

pub fn table_rows() -> List<Text> { rows_in(text("converted.csv")) }

// Expects a byte order mark before the table and CR LF after each row, and leaves them out.
pub fn rows_in(csv_text: Str) -> List<Text> {
  expect csv_text.starts_with("\u{feff}#") and csv_text.ends_with("\r\n")
  csv_text.trim_prefix("\u{feff}").trim_suffix("\r\n").split_text("\r\n").map(row => Text(row))
}
