import json
import unicode
import ./helpers { collect_x, deal_x, delete, lift_x, message, single_x, sink_x }
import ./moves { Move }
import ./round_trip { judge }

// Returns the characters that have any of these Unicode properties.
fn chars_of(properties: [Str]) -> List<Char> {
  var found = List<Char>()
  for property in properties {
    ranges = unicode.property_ranges(property) else panic("Unicode has this property")
    for range in ranges.chunks(2) {
      for code in range[0]..=range[1] { found.push(Char.of(u32(code)) else panic("no surrogates")) }
    }
  }

  found
}

// The blank pattern of Braille and the null notehead are symbols, but draw nothing.
fn unseen_chars() -> List<Char> {
  chars_of(["Cc", "M", "Cf", "Default_Ignorable_Code_Point", "White_Space"])
      .filter(char => char != ' ')
    + ['\u{2800}', '\u{1d159}']
}

// Returns each kind of account that has a value or a name, of a sample with this text in it.
fn accounts_with(text: Str) -> List<Text> {
  quoted = json.quote(text)
  [
    (`{"g":[{"x":T},{"x":1}]}`, lift_x()),
    (`{"g":[{"x":1},{"x":{T:1}}]}`, lift_x()),
    (`{"g":[{"x":T},{}]}`, collect_x()),
    (`{"x":1,"g":T}`, sink_x()),
    (`{"g":[{"x":T},{}]}`, sink_x()),
    (`{"x":T,"g":[{}]}`, deal_x()),
    (`{"x":[1,T]}`, single_x()),
    (`{"x":T}`, delete("x")),
    (`{T:1}`, delete(text)),
    (`{T:[{"x":1},{"x":1}]}`, Move { ..sink_x(), within: [text] }),
  ].map(((template, move)) => {
    sample = message(template.replace("T", quoted))
    outcome(sample, judge(sample, [move])).lines().join(" ")
  })
}

test "a character that can't be seen is written as its JSON escape, in every kind of account" {
  for char in unseen_chars() {
    text = ".{char}."
    escape = if Int(char) < 0x20 {
      json.quote(text)
    } else {
      `".` + "{char}".to_utf16().map(unit => "\\u{Int(unit).hex(4)}").join("") + `."`
    }

    expect json.unquote(escape) == text
    for account in accounts_with(text) {
      expect account.contains(escape) and not account.contains("{char}")
    }
  }
}

test "every other letter, digit, symbol and mark of punctuation stays as it is" {
  unseen = Set.of(unseen_chars())
  for chunk in chars_of(["L", "N", "P", "S"]).filter(char => not unseen.has(char)).chunks(1000) {
    text = ". " + chunk.map(char => "{char}").join("")
    for account in accounts_with(text) { expect account.contains(json.quote(text)) }
  }
}
