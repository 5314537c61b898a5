import system { FakeDisk }
import ./helpers { draft_of }
import ./keys { down, home, left }
import ./samples
import ./testers { Tester }
import ./written

with Fs, Disk, FileInfo, FileControl = FakeDisk.new()

// Returns the rows of these samples' table, after no moves.
fn rows_of(source: Str) -> List<Text> { written.rows_in(csv_text(draft_of(source))) }

test "a group is spread out at any depth, after a column for what stands in its place" {
  expect rows_of(`[{"a":{"b":{"c":1},"d":2}}, {"a":{"b":true}}, {"a":1.50}, {}]`)
    == ["#,a,a.b,a.b.c,a.d", "1,,,1,2", "2,,true,,", "3,1.50,,,", "4,,,,"]
}

test "a field that repeats is one column, whatever it holds, with fields in the layout's order" {
  expect rows_of(`[{"b":[{"x":1,"y":"õ\n"}]}, {"b":{"y":2,"x":3}}, {"b":"one"}, {"b":[[1]]}]`)
    == ["#,b[][]", `1,"[{""x"":1,""y"":""õ\n""}]"`, `2,"{""x"":3,""y"":2}"`, "3,one", "4,[[1]]"]
}

test "a text is written as it is, even if a spreadsheet would take it for something else" {
  text = each("01620", "+372 5550 0101", "=1+1", "-", "@a", " a\t", `a\b`, "a;b", "'a", "true")
  expect rows_of("\{\"a\":{Value.text(text).json()}}") == ["#,a", "1,{text}"]
}

test "a text gets an apostrophe just if it's a blank's spelling after any apostrophes" {
  lead = "'".repeat(each(0..4))
  for text in ["null", `""`, `{}`, "[]"] { expect text_cell(lead + text) == "'{lead}{text}" }
  for text in ["'", "missing", "NULL", " null", "null'", `"`, "[ ]", "[[]]"] {
    expect text_cell(lead + text) == lead + text
  }
}

test "that goes for a text in a group's or a list's place too, and not for one in a list" {
  expect rows_of(`[{"g":{"x":"null"},"l":["null"]}, {"g":"{}","l":"[]"}]`)
    == ["#,g,g.x,l[]", `1,,'null,"[""null""]"`, `2,'{},,'[]`]
}

test "a comma, a double quote, a CR or an LF puts a cell in double quotes" {
  expect rows_of(`{"a":",","b":"\"","c":"\r","d":"\n"}`)
    == ["#,a,b,c,d", "1,\",\",\"\"\"\",\"\r\",\"\n\""]
}

test "no field's heading can pass for another's, or for that of the numbers" {
  expect rows_of(`{"#":1,"a.b":2,"a":{"b":3},"":4}`)
    == [`#,"""#""","""a.b""",a.b,""""""`, "1,1,2,3,4"]
}

expect rows_of("\{}") == ["#", "1"]

test "a missing field and each kind of empty value get different cells" {
  expect rows_of(`[{}, {"a":null}, {"a":""}, {"a":{}}, {"a":[]}]`)
    == ["#,a[]", "1,", "2,null", `3,""""""`, `4,{}`, "5,[]"]
  expect rows_of(`[{}, {"a":null}, {"a":""}]`) == ["#,a", "1,", "2,null", `3,""""""`]
}

test "a blank in a group's place doesn't look like a missing group" {
  (blank, written) = each(("null", "null"), (`{}`, `{}`), (`""`, `""""""`))
  expect rows_of(`[{"a":{"b":1}}, {}, {"a":BLANK}]`.replace("BLANK", blank))
    == ["#,a,a.b", "1,,1", "2,,", "3,{written},"]
}

test "an empty group shows at its own depth, even if the layout has no fields for it" {
  expect rows_of(`[{"a":{"b":{}}}, {}]`) == ["#,a.b", `1,{}`, "2,"]
}

test "w writes a table, whose columns follow the layout through moves and into a later run" {
  var tester = Tester(samples.parse("""
    \{"name":"Põhjala Puit OÜ","capital":\{"amount":2500.00,"currency":"EUR"},"active":true}
    \{"name":"Udusulg OÜ","active":false}
    """))
  tester.press("w")
  expect written.table_rows() == [
    "#,name,capital.amount,capital.currency,active",
    "1,Põhjala Puit OÜ,2500.00,EUR,true",
    "2,Udusulg OÜ,,,false",
  ]

  tester.press(down + "gmoney\r" + home + down.repeat(5) + "x" + home + "Jw")
  expect written.table_rows() == [
    "#,money.capital.amount,money.capital.currency,name",
    "1,2500.00,EUR,Põhjala Puit OÜ",
    "2,,,Udusulg OÜ",
  ]

  tester = Tester.carrying_on(samples.parse(`{"name":"Saare Sõudjad MTÜ"}`))
  expect tester.press("w").contains(" 3 moves\n")
  expect written.table_rows()
    == ["#,money.capital.amount,money.capital.currency,name", "1,,,Saare Sõudjad MTÜ"]
}

test "the table quotes the cells and headings that need it" {
  var tester =
    Tester(samples.parse(`{"name":"Kadakas, \"Pojad\" TÜ","note":"one\ntwo","reg.nr":"01620"}`))
  tester.press("w")
  expect written.table_rows()
    == [`#,name,note,"""reg.nr"""`, `1,"Kadakas, ""Pojad"" TÜ",` + "\"one\ntwo\",01620"]
}

test "in the table, a text that reads like a blank gets an apostrophe" {
  source = """
    \{"a":null}
    \{"a":"null"}
    \{"a":"'null"}
    \{"a":""}
    \{"a":"\\"\\""}
    \{"a":"\{}"}
    \{"a":"[]"}
    \{"a":"nullid"}
    \{"a":"'x"}
    \{}
    """
  var tester = Tester(samples.parse(source))
  tester.press("w")
  expect written.converted_lines().join("\n") == source
  expect written.table_rows() == [
    "#,a",
    "1,null",
    "2,'null",
    "3,''null",
    `4,""""""`,
    `5,"'"""""`,
    `6,'{}`,
    "7,'[]",
    "8,nullid",
    "9,'x",
    "10,",
  ]
}

test "the table leaves out a sample that's held back, and the others keep their numbers" {
  var tester = Tester(samples.parse("""
    \{"b":[\{"k":"X","n":1},\{"k":"X","n":2}]}
    \{"b":[\{"k":"X","n":3},\{"k":"Y","n":4}]}
    \{"b":[\{"k":"Z","n":5}]}
    """))
  tester.press(down + left + "w")
  expect written.table_rows() == ["#,b[],k", `1,"[{""n"":1},{""n"":2}]",X`, `3,"[{""n"":5}]",Z`]
}

test "the table has only its headings once every sample is held back" {
  var tester = Tester(samples.parse(`{"codes":[1,2]}`))
  tester.press("w")
  expect written.table_rows() == ["#,codes[]", `1,"[1,2]"`]
  tester.press("lw")
  expect written.table_rows() == ["#,codes"]
}

test "the table has a sample that has lost something" {
  var tester = Tester(samples.parse(`{"name":"Udusulg OÜ","email":"post@udusulg.example"}`))
  expect tester.press(down + "xw").contains("≠1")
  expect written.table_rows() == ["#,name", "1,Udusulg OÜ"]
}

test "a group has a column of its own only while a converted sample has a text in its place" {
  var tester = Tester(samples.parse(`[{"address":{"city":"Tartu"}}, {"address":"Võru"}]`))
  tester.press("w")
  expect written.table_rows() == ["#,address,address.city", "1,,Tartu", "2,Võru,"]

  tester = Tester(samples.parse(`[{"n":[1],"a":{"b":2}}, {"n":[],"a":"Võru"}]`))
  tester.press("lw")
  expect written.table_rows() == ["#,n,a.b", "1,1,2"]
}
