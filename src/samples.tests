fn reason_for(source: [u8]) -> Text {
  _ = parse(source) catch e { return e.reason }
  "accepted"
}

test "missing, null and each kind of empty are read as different samples" {
  samples = parse(`[{}, {"a":null}, {"a":""}, {"a":[]}, {"a":{}}, {"a":0}, {"a":false}]`)
  expect samples.size == 7
  for index, sample in samples { expect samples.find(sample) == index }
}

test "numbers are kept as they're written" {
  line = `{"a":[1,1.0,1e0,-0,2500.00,123456789012345678901234567890]}`
  expect Value.group(parse(line)[0]).json() == line
}

test "lines and an array give the same samples" {
  expect parse("\u{feff}\{\"a\":1}\r\n\n\{\"b\":2}") == parse(` [{"a":1}, {"b":2}]`)
}

test "a name that appears twice is refused, and neither value is chosen" {
  expect reason_for("\{}\n" + `{"a":{"b":1,"b":2}}`) == "line 2: has a duplicate key in an object"
}

test "damaged input is refused with its place" {
  expect reason_for("") == "it has no samples" and reason_for("[]") == "it has no samples"
  expect reason_for([0xff]) == "it isn't UTF-8"
  expect reason_for("\{}\n3") == "line 2 isn't a JSON object"
  expect reason_for("[\{},3]") == "sample 2 isn't a JSON object"
  expect reason_for("[\{},\n\{},\n\{oops}]").starts_with("line 3: ")
  expect reason_for(`{"a":"\ud83d"}`) == "line 1: an escape is half of a surrogate pair"
  expect reason_for(`{"a":` + "[".repeat(200) + "]".repeat(200) + "}").starts_with("line 1: ")
}

test "any text survives being written and read" (name: Text, text: Text) {
  sample = Map.of_pairs([(name, Value.text(text))])
  expect parse(Value.group(sample).json()) == [sample]
}

test "true and false are read and written as themselves" {
  line = `{"a":true,"b":false}`
  sample: Group = Map.of_pairs([("a", Value.bool(true)), ("b", Value.bool(false))])
  expect parse(line) == [sample] and Value.group(sample).json() == line
}

test "any JSON from another writer is written again just as it was" (sample: json.Sample) {
  line = "\{\"a\":{sample.tree().json()}}"
  expect Value.group(parse(line)[0]).json() == line
}

test "no input makes the reader panic" (source: List<u8>) { _ = reason_for(source) }

expect built_in().size == 8
