// Reads sample messages. Input that a JSON reader would usually repair is refused, since a repair
// would lose information before the first move.
import json
import ./blanks { Blank, blank_of }
import ./value { Group, Value }

pub data BadSamples { reason: Text }

const built_in_source: [u8] = embed "../samples/businesses.jsonl"

// Made-up business records, for a start with no file.
pub fn built_in() -> List<Group> {
  parse(built_in_source) catch e { panic("the built-in samples are damaged: {e.reason}") }
}

// Reads a JSON object from each line, or else one JSON array of objects.
pub fn parse(source: [u8]) -> List<Group> {
  claim if succeeds { not result.is_empty() }

  text = (source.utf8() else fail BadSamples { reason: "it isn't UTF-8" }).trim_prefix("\u{feff}")
  samples = if text.trim_start().starts_with("[") { parse_array(text) } else { parse_lines(text) }
  if samples.is_empty() { fail BadSamples { reason: "it has no samples" } }
  samples
}

fn parse_array(text: Str) -> List<Group> {
  :list(items) = parse_value(text, 1) else panic("JSON that begins with [ is an array")
  var samples = List<Group>()
  for index, item in items {
    :group(sample) = item else fail BadSamples { reason: "sample {index + 1} isn't a JSON object" }
    samples.push(sample)
  }

  samples
}

fn parse_lines(text: Str) -> List<Group> {
  var samples = List<Group>()
  for index, line in text.lines() {
    if line.is_blank() { continue }
    :group(sample) = parse_value(line, index + 1)
      else fail BadSamples { reason: "line {index + 1} isn't a JSON object" }

    samples.push(sample)
  }

  samples
}

// `first_line` is the number of the file's line on which `text` begins.
fn parse_value(text: Str, first_line: Int) -> Value {
  document = json.parse_with(text, json.Options {}) catch e {
    line = first_line + text.bytes[..e.offset else 0].count(byte => byte == '\n')
    fail BadSamples { reason: "line {line}: {e}" }
  }

  // The JSON reader would turn every such half into the same character.
  for index, line in text.lines() {
    if json.has_lone_surrogate(line) {
      fail BadSamples { reason: "line {first_line + index}: an escape is half of a surrogate pair" }
    }
  }

  to_value(document.root())
}

fn to_value(node: json.Node) -> Value {
  proved require node.is_parsed() and node.is_in_fully_parsed_doc()
  claim blank_of(result) == blank_in(node.value())

  match node.value() {
    :null => :null
    :bool(is_true) => :bool(is_true)
    :number(digits) => :number(digits)
    :text(text) => :text(text)
    :list(items) => :list(to_list(items))
    :object(members) => :group(to_group(members))
    :missing | :raw => panic("a parsed document has only whole values")
  }
}

fn to_list(items: json.Items) -> List<Value> {
  proved require items.is_parsed() and items.is_in_fully_parsed_doc()
  claim result.size == items.remaining_offsets().size

  var values = List<Value>(), rest = copy items
  while rest.next() is some(item) {
    invariant rest.is_parsed() and rest.is_in_fully_parsed_doc()

    values.push(to_value(item))
  }

  values
}

fn to_group(members: json.Members) -> Group {
  proved require members.is_parsed() and members.is_in_fully_parsed_doc()
  claim result.is_empty() == (members.remaining_offsets().size == 0)

  var fields = Map<Text, Value>(), rest = copy members
  while rest.next() is some(member) {
    invariant rest.is_parsed() and rest.is_in_fully_parsed_doc()
    invariant if fields.is_empty() {
      rest.remaining_offsets().size == members.remaining_offsets().size
    } else {
      members.remaining_offsets().size > 0
    }

    fields[member.name] = to_value(member.value)
  }

  fields
}

// Returns the blank that the JSON reader found, if it found one.
spec fn blank_in(found: json.Value) -> Blank? {
  match found {
    :null => :null
    :text(text) if text.size == 0 => :empty_text
    :list(items) if items.remaining_offsets().size == 0 => :empty_list
    :object(members) if members.remaining_offsets().size == 0 => :empty_group
    else => none
  }
}
