import ./samples

test "missing and empty fields are each shown as what they are" {
  parsed = samples.parse(`[{"a":"","b":[{"x":null},{}],"c":[]}, {"d":1}]`)
  expect lines(parsed[0], layout.infer(parsed)).map(line => (line.title, line.content)) == [
    ("d", :missing),
    ("a", :value(`""`)),
    ("b", :heading),
    ("  [1]", :heading),
    ("    x", :value("null")),
    ("  [2]", :value("\{}")),
    ("c", :value("[]")),
  ]
}
