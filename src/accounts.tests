// A sample's account, as the analyst reads it: in its panel, under e and m, and in the mapping.
import random
import system { FakeDisk }
import extra/tui { Run }
import ./explain
import ./helpers { with_branches }
import ./keys { down, escape, left, right, to_address }
import ./problem { shown }
import ./samples
import ./screens { Columns, Rows, account_in, account_rows, outline_width_in, page_rows, unspaced }
import ./testers { Tester }
import ./value { Group, Value }
import ./written

with Fs, Disk, FileInfo, FileControl = FakeDisk.new()

const offer_of_more = "There's more. Press e to read it all."

const in_voru = `{"address":{"street":"Saha tee 4","city":"Võru"}}`
const in_tartu = `{"address":{"street":"Jahu 7","city":"Tartu"}}`

fn twelve_branches() -> List<Group> {
  with_branches(List.filled(11, Text(in_voru)) + [Text(in_tartu)])
}

// Returns a text that's usually short, but may be taller than the panel or even the screen.
fn any_text(edit rng: random.Rng) -> Text {
  count = [1, 1, 1, 1, 1, 4, 12, 250][rng.below(8)]
  List.filled_by(count, _ => "{rng.below(100_000)}").join([" ", "õ", "字"][rng.below(3)])
}

// Returns the value of a field in each of a list's items. Most of them agree, though some of those
// have their own fields in another order.
fn any_values(edit rng: random.Rng) -> List<Value?> {
  text = any_text(edit rng)
  members: List<(Text, Value)> = [("a", :text(text)), ("b", :null)]
  usual: List<Value?> = [:group(Map.of_pairs(members)), :group(Map.of_pairs(members.reversed()))]
  count = 2 + rng.below(if text.size > 100 { 2 } else { 14 })
  var values = List.filled_by(count, _ => usual[rng.below(2)])
  for _ in 0..=rng.below(3) {
    odd: List<Value?> = [none, :null, :text(any_text(edit rng))]
    values[rng.below(values.size)] = odd[rng.below(3)]
  }

  values
}

test "a long conflict shows the value that differs, and e shows them all" {
  var tester = Tester(twelve_branches(), each((120, 36), (80, 24)))
  screen = tester.press(down + left)
  expect account_in(screen).contains(unspaced(`[1] {"street":"Saha tee 4", "city":"Võru"}`))
  expect account_in(screen).contains(unspaced(`[12] {"street":"Jahu 7", "city":"Tartu"}`))
  expect screen.contains(offer_of_more)

  tester.press("e")
  expect tester.read_page() == unspaced(
    "Held back at move 1: the items of branches disagree on address"
      + List.filled_by(11, at => "[{at + 1}]" + `{"street":"Saha tee 4", "city":"Võru"}`).join("")
      + `[12] {"street":"Jahu 7", "city":"Tartu"}`
  )
  expect tester.press(escape).contains(" 1 move") and tester.selected_path() == "address"
}

test "each company whose branches disagree is in the account, and the sample is held back once" {
  sample = `{"companies":[{"branches":[{"city":"Tartu"},{"city":"Võru"}]},`
    + `{"branches":[{"city":"Elva"}]},{"branches":[{"city":"Narva"},{}]}]}`
  var tester = Tester(samples.parse(sample))
  expect tester.press(down + down + left).contains("1 held back and 0 with losses")
  tester.expect_account([
    "Held back at move 1: the items of companies[1].branches disagree on city",
    `[1] "Tartu"`,
    `[2] "Võru"`,
    "Also, the items of companies[3].branches disagree on city",
    `[1] "Narva"`,
    "[2] missing",
  ])
  expect written.text("held-back.jsonl") == sample + "\n"
}

test "each place where a value has nowhere to go is in the account" {
  var tester = Tester(samples.parse(`{"c":[{"x":1,"b":[]},{"x":2,"b":[{"y":1}]},{"x":3}]}`))
  tester.press(down + right)
  tester.expect_account([
    "Held back at move 1: x has nowhere to go, as c[1].b is []",
    "Also, x has nowhere to go, as c[3].b is missing",
  ])
}

test "with more places than fit, the panel begins with the first and says that there's more" {
  company = `{"b":[{"x":1},{"x":1},{"x":2}]}`
  var tester = Tester(samples.parse(`{"c":[` + List.filled(9, Text(company)).join(",") + "]}"))
  screen = tester.press(down + down + left)
  expect account_in(screen).starts_with(
    unspaced("Held back at move 1: the items of c[1].b disagree on x [1] 1 [2] 1 [3] 2")
  )
  expect account_rows(screen).has(offer_of_more)
}

test "values that only look alike are told apart in the account, and written as they were" {
  sample =
    `{"b":[{"city":"Võru"},{"city":"Vo\u0303ru"},{"city":"Võ\u200bru"},{"city":"Võru\u00a0"}]}`
  var tester = Tester(samples.parse(sample))
  expect account_rows(tester.press(down + left)).has(`[2] "Vo\u0303ru"`)
  tester.expect_account([
    "Held back at move 1: the items of b disagree on city",
    `[1] "Võru"`,
    `[2] "Vo\u0303ru"`,
    `[3] "Võ\u200bru"`,
    `[4] "Võru\u00a0"`,
  ])
  expect written.text("held-back.jsonl")
    == sample.replace(`\u0303`, "\u{303}").replace(`\u200b`, "\u{200b}").replace(`\u00a0`, "\u{a0}")
      + "\n"
}

test "a conflicting value has the number that the sample's panel gives its item" {
  var tester = Tester(with_branches(["null", `{"city":"Tartu"}`, `{"city":"Võru"}`]))
  screen = tester.press(down + left)
  expect screen.contains("[1]: null")
  expect account_rows(screen).last_items(2) == [`[2] "Tartu"`, `[3] "Võru"`]
}

test "a list's objects aren't passed off as all of its items" {
  var tester = Tester(samples.parse(`{"x":[1,2,3],"g":[null,{},{}]}`))
  expect account_in(tester.press("d")).ends_with(unspaced("g has 2 objects, but x is [1, 2, 3]"))
}

test "a long conflict shows the item that lacks the field" {
  branches = List.filled_by(30, at => Text(if at == 19 { "\{}" } else { `{"city":"Tartu"}` }))
  var tester = Tester(with_branches(branches))
  rows = account_rows(tester.press(down + left))
  expect rows.has(`[1] "Tartu"`) and rows.has("[20] missing")
}

test "differences that don't fit are counted, and e shows each to its end" {
  var tester = Tester(twelve_branches())
  screen = tester.press(down + "x")
  expect screen.contains("12 differences") and screen.contains(offer_of_more)
  expect account_in(screen).contains(unspaced("and comes back missing"))

  tester.press("e")
  page = tester.read_page()
  expect page.count(unspaced("and comes back missing")) == 12
  expect page.ends_with(
    unspaced(`[12].address was {"street":"Jahu 7", "city":"Tartu"}, and comes back missing`)
  )
}

test "an account that fits is shown whole, with no word of more" {
  var tester = Tester(size: (120, 36))
  expect account_rows(tester.press(to_address + left)) == [
    "Held back at move 1: the items of branches disagree on address",
    `[1] {"street":"Jahu 7", "city":"Tartu"}`,
    `[2] {"street":"Kringli 2", "city":"Tartu"}`,
    `[3] {"street":"Liiva 1", "city":"Pärnu"}`,
  ]
}

test "any account is whole or says that there's more, shows its conflict, and can be read" (
  seed: u64,
  columns: Columns,
  rows: Rows,
) {
  var rng = random.new(seed)
  name = Text(any_text(edit rng).first_bytes(300))
  var values = any_values(edit rng), sample = Map<Text, Value>()

  // These lift, collect, delete, make a list single and deal.
  keys = [down + left, down + "c", down + "x", "l", "d"][rng.below(5)]
  if keys.starts_with(down) {
    sample["g"] = :list(values.map(found => {
      var item = Map<Text, Value>()
      if found is some(value) { item[name] = value }
      Value.group(item)
    }))
  } else {
    values.retain(found => found is not none)
    sample[name] = :list(values.filter_map(found => found))
    sample["g"] = :list([:group(Map())])
  }

  var tester = Tester([sample], (columns, rows))
  screen = tester.press(keys)
  before = copy tester.app.draft
  account = explain.account(before.samples[0], before.outcomes[0])
  lines = [account.summary] + account.details
  if lines.sum(line => tui.wrap([Run { text: line }], columns - outline_width_in(screen) - 2).size)
      <= 10 {
    expect account_in(screen) == unspaced(lines.join(""))
  } else {
    expect account_rows(screen).has(offer_of_more)
  }

  if before.outcomes[0] is :held_back(_) and keys != "d" and not values.is_empty() {
    differing = values.find_where(value => value != values[0])
    gap = if keys.ends_with("c") { values.find(none) } else { none }
    for at in [some(0), differing, gap].filter_map(found => found) {
      expect account_in(screen).contains("[{at + 1}]" + unspaced(shown(values[at])).first_bytes(6))
    }
  }

  page = tester.press("e")
  expect page.contains("┃") or page_rows(page).join("") == unspaced(lines.join(""))
  expect tester.read_page() == unspaced(lines.join(""))
  tester.press(escape)
  expect tester.app.mode is :outline and tester.app.draft.moves == before.moves
}
