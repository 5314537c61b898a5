// Reads sample messages. Input that a JSON reader would usually repair is refused, since a repair
// would lose information before the first move.
import json
import ./value { Group, Value }

pub data BadSamples { reason: Text }

const built_in_source: [u8] = embed "../samples/businesses.jsonl"

// Made-up business records, for a start with no file.
pub fn built_in() -> List<Group> {
  parse(built_in_source) catch e { panic("the built-in samples are damaged: {e.reason}") }
}

// Reads a JSON object from each line, or else one JSON array of objects.
pub fn parse(source: [u8]) -> List<Group> {
  claim if succeeds { not result.is_empty() }

  text = (source.utf8() else fail BadSamples { reason: "it isn't UTF-8" }).trim_prefix("\u{feff}")
  samples = if text.trim_start().starts_with("[") { parse_array(text) } else { parse_lines(text) }
  if samples.is_empty() { fail BadSamples { reason: "it has no samples" } }
  samples
}

fn parse_array(text: Str) -> List<Group> {
  :list(items) = parse_value(text, 1) else panic("JSON that begins with [ is an array")
  var samples = List<Group>()
  for index, item in items {
    :group(sample) = item else fail BadSamples { reason: "sample {index + 1} isn't a JSON object" }
    samples.push(sample)
  }

  samples
}

fn parse_lines(text: Str) -> List<Group> {
  var samples = List<Group>()
  for index, line in text.lines() {
    if line.is_blank() { continue }
    :group(sample) = parse_value(line, index + 1)
      else fail BadSamples { reason: "line {index + 1} isn't a JSON object" }

    samples.push(sample)
  }

  samples
}

// `first_line` is the number of the file's line on which `text` begins.
fn parse_value(text: Str, first_line: Int) -> Value {
  document = json.parse_with(text, json.Options {}) catch e {
    line = first_line + text.bytes[..e.offset else 0].count(byte => byte == '\n')
    fail BadSamples { reason: "line {line}: {e}" }
  }

  // The JSON reader would turn every such half into the same character.
  for index, line in text.lines() {
    if json.has_lone_surrogate(line) {
      fail BadSamples { reason: "line {first_line + index}: an escape is half of a surrogate pair" }
    }
  }

  to_value(document.root())
}

fn to_value(node: json.Node) -> Value {
  match node.value() {
    :null => :null
    :bool(is_true) => :bool(is_true)
    :number(digits) => :number(digits)
    :text(text) => :text(text)
    :list(items) => :list(items.map(item => to_value(item)))
    :object(members) =>
      :group(Map.of_pairs(members.map(member => (Text(member.name), to_value(member.value)))))
    :missing | :raw => panic("a parsed document has only whole values")
  }
}
