import json
import random
import unicode
import ./helpers {
  account_of, bundle_by, collect_x, deal_x, delete, flatten_with, lift_x, message, single_x, sink_x,
}
import ./moves { Move }

// Returns the characters that have any of these Unicode properties.
fn chars_of(properties: [Str]) -> List<Char> {
  var found = List<Char>()
  for property in properties {
    ranges = unicode.property_ranges(property) else panic("Unicode has this property")
    for range in ranges.chunks(2) {
      for code in range[0]..=range[1] { found.push(Char.of(u32(code)) else panic("no surrogates")) }
    }
  }

  found
}

// The blank pattern of Braille and the null notehead are symbols, but draw nothing.
fn unseen_chars() -> List<Char> {
  chars_of(["Cc", "M", "Cf", "Default_Ignorable_Code_Point", "White_Space"])
      .filter(char => char != ' ')
    + ['\u{2800}', '\u{1d159}']
}

// Returns each kind of account that has a value or a name, of a sample with this text in it.
fn accounts_with(text: Str) -> List<Text> {
  quoted = json.quote(text)
  [
    (`{"g":[{"x":T},{"x":1}]}`, lift_x()),
    (`{"g":[{"x":1},{"x":{T:1}}]}`, lift_x()),
    (`{"g":[{"x":T},{}]}`, collect_x()),
    (`{"x":1,"g":T}`, sink_x()),
    (`{"g":[{"x":T},{}]}`, sink_x()),
    (`{"x":T,"g":[{}]}`, deal_x()),
    (`{"x":[1,T]}`, single_x()),
    (`{"x":T}`, delete("x")),
    (`{T:1}`, delete(text)),
    (`{T:[{"x":1},{"x":1}]}`, Move { ..sink_x(), within: [text] }),
    (`{"b":T}`, bundle_by(["k"])),
    (`{"b":[T]}`, bundle_by(["k"])),
    (`{"c":[{T:1,"b":[{}]}]}`, flatten_with([])),
  ].map(((template, move)) => account_of(template.replace("T", quoted), [move]).join(" "))
}

test "a character that can't be seen is written as its JSON escape, in every kind of account" {
  for char in unseen_chars() {
    text = ".{char}."
    escape = if Int(char) < 0x20 {
      json.quote(text)
    } else {
      `".` + "{char}".to_utf16().map(unit => "\\u{Int(unit).hex(4)}").join("") + `."`
    }

    expect json.unquote(escape) == text
    for account in accounts_with(text) {
      expect account.contains(escape) and not account.contains("{char}")
    }
  }
}

test "every other letter, digit, symbol and mark of punctuation stays as it is" {
  unseen = Set.of(unseen_chars())
  for chunk in chars_of(["L", "N", "P", "S"]).filter(char => not unseen.has(char)).chunks(1000) {
    text = ". " + chunk.map(char => "{char}").join("")
    for account in accounts_with(text) { expect account.contains(json.quote(text)) }
  }
}

fn differences(before: Str, after: Str) -> List<Text> {
  account(message(before), :lossy(Map(), :arrived(message(after)))).details
}

test "a list that comes back in another order is one difference, at any depth" {
  expect differences(`{"b":[1,2,3,4]}`, `{"b":[1,4,2,3]}`)
    == ["b comes back in another order: 1, 4, 2, 3"]
  expect differences(
    `{"a":[{},{"b":[{"x":1,"y":2},null],"c":1}]}`,
    `{"a":[{},{"b":[null,{"y":2,"x":1}]}]}`,
  ) == ["a[2].b comes back in another order: 2, 1", "a[2].c was 1, and comes back missing"]
}

test "equal items take their places lowest first" {
  expect differences(`{"b":["A","B","A","B"]}`, `{"b":["B","A","A","B"]}`)
    == ["b comes back in another order: 2, 1, 3, 4"]
}

test "a list is in another order only if it has each item just as often as before" (seed: u64) {
  var rng = random.new(seed)
  size = rng.below(5)
  was = List.filled_by(size, _ => ["1", "1.0", `"1"`][rng.below(3)])
  now = List.filled_by(size, _ => ["1", "1.0", `"1"`][rng.below(3)])
  found = differences("\{\"b\":[{was.join(",")}]}", "\{\"b\":[{now.join(",")}]}")
  if was != now and was.sorted() == now.sorted() {
    expect found is [only] and only.starts_with("b comes back in another order: ")
  } else {
    var changed = List<Text>()
    for at, item in was {
      if item != now[at] {
        changed.push("b[{at + 1}] was {item}, and comes back {now[at]}")
      }
    }

    expect found == changed
  }
}
