// What the keys b and f offer, show and write. bundles.tests has what they do to one sample.
import json
import system { FakeDisk }
import ./keys { down, erase_line, escape, home, left, to_address }
import ./samples
import ./screens { account_in, forecast_in, unspaced }
import ./testers { Tester, screen_after }
import ./written

with Fs, Disk, FileInfo, FileControl = FakeDisk.new()

const uneven_firms = `[{"c":[{"x":1,"b":[]},{"x":2,"b":[{"y":1}]},{"x":3}]},`
  + `{"c":[{"x":1,"b":[{"y":1}]},{"x":1,"b":[{"y":2}]}]}, {"c":[]}]`

test "b gives each address once, with its branches under it" {
  var tester = Tester()
  expect forecast_in(tester.press(to_address), "b") == "b bundle branches[] by it ✓ lossless"
  expect tester.press("bsites\rw").contains("✓ Lossless on 8 samples")
  expect tester.selected_path() == "sites[].address"

  lines = written.converted_lines()
  expect lines[0].ends_with(
    `"sites":[{"address":{"street":"Saha tee 4","city":"Võru"},`
      + `"branches":[{"title":"Saeveski","staff":14},{"title":"Ladu","staff":3}]}]}`
  )
  expect lines.map(line => line.count(`"branches":`)) == [1, 3, 0, 0, 1, 2, 2, 1]
  expect lines[2].ends_with(`"sites":[]}`) and not lines[3].contains("sites")
  expect lines[5].ends_with(`,{"branches":[{"title":"Buss","staff":1}]}]}`)
  for line in [
    "(new) → sites[]",
    "branches[].address → sites[].address",
    "branches[] → sites[].branches[]",
    "branches[].title → sites[].branches[].title",
    "1. Bundle branches by address, in a new list, sites",
  ] {
    expect written.report_lines().has(line)
  }

  tester.press("u")
  expect tester.selected_path() == "branches[].address"
}

test "b refuses a name that's blank or beside the list, and takes one that's only inside it" {
  var tester = Tester()
  expect tester.press(to_address + "b \r").contains("can't be blank")
  for name in ["email", "branches"] {
    expect tester.press("{erase_line}{name}\r").contains("There's already a field called {name}.")
  }

  tester.press(escape)
  expect tester.app.mode is :outline and tester.app.draft.moves.is_empty()
  expect tester.press("baddress\r").contains("✓ Lossless on 8 samples")
  expect tester.selected_path() == "address[].address"
}

test "b says why it doesn't apply to a field that isn't directly in a repeating group" {
  screen = screen_after(down.repeat(each(0, 5, 11, 14)) + "b")
  expect screen.contains("This field isn't directly in a repeating group.")
    and screen.contains(" 0 moves")
}

test "a field that's named as its list gets another name in a bundle" {
  var tester = Tester(samples.parse(`{"b":[{"b":1}],"bundles":2}`))
  expect forecast_in(tester.press(down), "b").ends_with("✓ lossless")
  expect tester.press("bs\rw").contains("✓ Lossless")
  expect written.converted_lines() == [`{"s":[{"b_b":1,"b":[{}]}],"bundles":2}`]
}

test "bundling A, B, A loses the order" {
  var tester = Tester(samples.parse(`{"b":[{"k":"A","n":1},{"k":"B","n":2},{"k":"A","n":3}]}`))
  expect forecast_in(tester.press(down), "b").ends_with("✗ harms 1")
  screen = tester.press("bs\r")
  expect screen.contains("≠1") and screen.contains("That harms 1 sample.")
  tester.expect_account([
    "Converts back with 1 difference",
    "b comes back in another order: 1, 3, 2",
  ])
  expect written.converted_lines()
    == [`{"s":[{"k":"A","b":[{"n":1},{"n":3}]},{"k":"B","b":[{"n":2}]}]}`]
  expect written.decoded_mapping().steps[0].harms_samples == [1]
}

test "a bundle tells every kind of blank apart, and holds back what isn't a list of objects" {
  var tester = Tester(
    samples.parse(
      `[{"b":[{},{"k":null},{"k":""},{"k":[]},{"k":{}},{"k":1},{"k":1.0}]},`
        + `{"b":[{"k":{"x":1,"y":2}},{"k":{"y":2,"x":1}}]},`
        + `{"b":null}, {"b":{"k":1}}, {"b":[null,{"k":1},"x"]}]`
    )
  )
  expect tester.press(down + "bs\rw").contains("✓1 ✓2 ✓3 ✗4 ✗5")
  expect written.converted_lines() == [
    `{"s":[{"b":[{}]},{"k":null,"b":[{}]},{"k":"","b":[{}]},{"k":[],"b":[{}]},`
      + `{"k":{},"b":[{}]},{"k":1,"b":[{}]},{"k":1.0,"b":[{}]}]}`,
    `{"s":[{"k":{"x":1,"y":2},"b":[{},{}]}]}`,
    `{"s":null}`,
  ]
  expect written.report_lines().last_items(3) == [
    `Sample 4. Held back at move 1: b isn't a list, but {"k":1}`,
    "Sample 5. Held back at move 1: b[1] is null, which isn't an object",
    `Also, b[3] is "x", which isn't an object`,
  ]
}

test "f makes one list of every firm's branches" {
  var tester = Tester(
    samples.parse(
      `{"firms":[{"name":"A","vat":null,"branches":[{"name":"Pood"},{"name":"Ladu"}]},`
        + `{"name":"B","branches":[{"name":"Tehas"}]}]}`
    )
  )
  expect forecast_in(tester.press(down.repeat(3)), "f") == "f flatten out of firms[] ✓ lossless"
  expect tester.press("fw").contains("✓ Lossless") and tester.selected_path() == "branches[]"
  expect written.converted_lines() == [
    `{"branches":[{"firms_name":"A","vat":null,"name":"Pood"},`
      + `{"firms_name":"A","vat":null,"name":"Ladu"},{"firms_name":"B","name":"Tehas"}]}`,
  ]
  for line in [
    "firms[].name → branches[].firms_name",
    "firms[].branches[].name → branches[].name",
    "firms[] → (flattened)",
    "1. Flatten branches out of firms, copying name as firms_name, vat",
  ] {
    expect written.report_lines().has(line)
  }

  expect json.parse(written.text("mapping.json")).at("steps").item(0).at("move").at("change").json()
    == `{"type":"flatten","flat":"branches","outer":"firms","inner":"branches",`
      + `"fields":[{"flat":"firms_name","outer":"name"},{"flat":"vat","outer":"vat"}]}`

  tester.press("u")
  expect tester.selected_path() == "firms[].branches[]"
}

test "a flatten renames just the fields and the list whose names are taken" {
  (sample, converted) = each(
    (`{"c":[{"b":[{}]}],"b":1,"c_b":2}`, `{"c_b_2":[{}],"b":1,"c_b":2}`),
    (`{"b":[{"b":[{"b":1}]}]}`, `{"b":[{"b":1}]}`),
    (
      `{"c":[{"b":[{"x":1,"x_2":2}],"x":3,"x_2":4,"c_x":5}]}`,
      `{"b":[{"c_x_2":3,"c_x_2_2":4,"c_x":5,"x":1,"x_2":2}]}`,
    ),
  )
  var tester = Tester(samples.parse(sample))
  expect tester.press(down + "fw").contains("✓ Lossless")
    and written.converted_lines() == [converted]
}

test "f says why it doesn't apply to anything but a repeating group directly in another" {
  (sample, row) = each(
    (`{"c":[{"b":[{}]}]}`, 0),
    (`{"c":{"b":[{}]}}`, 1),
    (`{"c":[{"b":{}}]}`, 1),
    (`{"c":[{"b":[1]}]}`, 1),
    (`{"c":[{"g":{"b":[{}]}}]}`, 2),
  )
  var tester = Tester(samples.parse(sample))
  screen = tester.press(down.repeat(row) + "f")
  expect screen.contains("That needs a repeating group that's directly in another.")
  expect screen.contains(" 0 moves") and forecast_in(screen, "f") == ""
}

test "a mapping with a bundle carries on, and f takes the bundle apart again" {
  var tester = Tester()
  tester.press(to_address + "bsites\rw")
  tester = Tester.carrying_on(samples.built_in())
  expect tester.press(down.repeat(18)).contains(" 1 move\n")
  expect tester.selected_path() == "sites[].branches[].staff"
  expect tester.press(left).contains("✗1 ✓2 ✓3 ✓4 ✓5 ✓6 ✓7 ✗8")

  screen = tester.press("u" + home + down.repeat(16) + "fw")
  expect screen.contains("✓ Lossless on 8 samples") and screen.contains(" 2 moves")
  expect samples.parse(written.converted_lines().join("\n")) == samples.built_in()
  expect written.converted_lines()[0].contains(`"branches":[{"address":`)
  expect tester.press(home + "b").contains("This field isn't directly in a repeating group.")
  expect tester.press("f").contains("That needs a repeating group")
    and tester.app.draft.moves.size == 2
}

test "a flatten holds back outer items with no inner ones, and can't tell equal ones apart" {
  var tester = Tester(samples.parse(uneven_firms))
  expect forecast_in(tester.press(down + down), "f").ends_with("✗ harms 2")
  expect tester.press("fw").contains("✗1 ≠2 ✓3")
  expect written.converted_lines() == [`{"b":[{"x":1,"y":1},{"x":1,"y":2}]}`, `{"b":[]}`]
  expect written.report_lines().last_items(4) == [
    "Sample 1. Held back at move 1: c[1] has nowhere to go, as c[1].b is []",
    "Also, c[3] has nowhere to go, as c[3].b is missing",
    "Sample 2. Converts back with 1 difference",
    `c was [{"x":1, "b":[{"y":1}]}, {"x":1, "b":[{"y":2}]}], `
      + `and comes back [{"x":1, "b":[{"y":1}, {"y":2}]}]`,
  ]
}

test "a later sample with another outer field is held back, until the flatten is made again" {
  var tester = Tester(samples.parse(uneven_firms))
  tester.press(down + down + "fw")
  later = samples.parse(`[{"c":[{"x":1,"z":9,"b":[{"y":1}]}]}, {"c":[{"b":[{"y":1,"w":2}]}]}]`)
  tester = Tester.carrying_on(later)
  screen = tester.press("w")
  expect screen.contains(" 1 move\n") and screen.contains("✗1 ✓2")
  expect account_in(screen).contains(unspaced("c[1].z has nowhere to go"))
  expect written.converted_lines() == [`{"b":[{"y":1,"w":2}]}`]
  expect written.report_lines().has("c[].z → (nowhere to go)")

  // The field stays in the mapping, even when no sample has it.
  tester = Tester.carrying_on(samples.parse(uneven_firms))
  tester.press("w")
  expect written.report_lines().has("c[].z → (nowhere to go)")

  tester = Tester.carrying_on(later)
  expect tester.press("uy").contains("✗1 ✓2") and tester.press("ufw").contains("✓ Lossless")
  expect written.report_lines().has("c[].z → b[].z")
}
