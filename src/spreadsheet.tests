import ./helpers { draft_of }
import ./written

// Returns the rows of these samples' table, after no moves.
fn rows_of(source: Str) -> List<Text> { written.rows_in(csv_text(draft_of(source))) }

test "a group is spread out at any depth, after a column for what stands in its place" {
  expect rows_of(`[{"a":{"b":{"c":1},"d":2}}, {"a":{"b":true}}, {"a":1.50}, {}]`)
    == ["#,a,a.b,a.b.c,a.d", "1,,,1,2", "2,,true,,", "3,1.50,,,", "4,,,,"]
}

test "a field that repeats is one column, whatever it holds, with fields in the layout's order" {
  expect rows_of(`[{"b":[{"x":1,"y":"õ\n"}]}, {"b":{"y":2,"x":3}}, {"b":"one"}, {"b":[[1]]}]`)
    == ["#,b[][]", `1,"[{""x"":1,""y"":""õ\n""}]"`, `2,"{""x"":3,""y"":2}"`, "3,one", "4,[[1]]"]
}

test "a text is written as it is, even if a spreadsheet would take it for something else" {
  text = each("01620", "+372 5550 0101", "=1+1", "-", "@a", " a\t", `a\b`, "a;b", "'a", "true")
  expect rows_of("\{\"a\":{Value.text(text).json()}}") == ["#,a", "1,{text}"]
}

test "a text gets an apostrophe just if it's a blank's spelling after any apostrophes" {
  lead = "'".repeat(each(0..4))
  for text in ["null", `""`, `{}`, "[]"] { expect text_cell(lead + text) == "'{lead}{text}" }
  for text in ["'", "missing", "NULL", " null", "null'", `"`, "[ ]", "[[]]"] {
    expect text_cell(lead + text) == lead + text
  }
}

test "that goes for a text in a group's or a list's place too, and not for one in a list" {
  expect rows_of(`[{"g":{"x":"null"},"l":["null"]}, {"g":"{}","l":"[]"}]`)
    == ["#,g,g.x,l[]", `1,,'null,"[""null""]"`, `2,'{},,'[]`]
}

test "a comma, a double quote, a CR or an LF puts a cell in double quotes" {
  expect rows_of(`{"a":",","b":"\"","c":"\r","d":"\n"}`)
    == ["#,a,b,c,d", "1,\",\",\"\"\"\",\"\r\",\"\n\""]
}

test "no field's heading can pass for another's, or for that of the numbers" {
  expect rows_of(`{"#":1,"a.b":2,"a":{"b":3},"":4}`)
    == [`#,"""#""","""a.b""",a.b,""""""`, "1,1,2,3,4"]
}

expect rows_of("\{}") == ["#", "1"]

test "a missing field and each kind of empty value get different cells" {
  expect rows_of(`[{}, {"a":null}, {"a":""}, {"a":{}}, {"a":[]}]`)
    == ["#,a[]", "1,", "2,null", `3,""""""`, `4,{}`, "5,[]"]
  expect rows_of(`[{}, {"a":null}, {"a":""}]`) == ["#,a", "1,", "2,null", `3,""""""`]
}

test "a blank in a group's place doesn't look like a missing group" {
  (blank, written) = each(("null", "null"), (`{}`, `{}`), (`""`, `""""""`))
  expect rows_of(`[{"a":{"b":1}}, {}, {"a":BLANK}]`.replace("BLANK", blank))
    == ["#,a,a.b", "1,,1", "2,,", "3,{written},"]
}

test "an empty group shows at its own depth, even if the layout has no fields for it" {
  expect rows_of(`[{"a":{"b":{}}}, {}]`) == ["#,a.b", `1,{}`, "2,"]
}
