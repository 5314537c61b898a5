// What a message holds.
import json
import ./blanks { tells_blanks_apart }
import ./rules

// A field that's missing has no entry in its Group, so it can't be mistaken for any Value. A number
// is kept as it was written, so that nothing is rounded and 1.0 isn't 1.
pub type Value = null | bool(Bool) | number(Numeral) | text(Text) | list(List<Value>) | group(Group)

pub type Numeral = Text where it.size > 0 and it[0] is '-' | '0'..='9'

// A whole message is a Group too. `==` ignores the order of the fields, which is the layout's.
pub type Group = Map<Text, Value>

// Returns the value as JSON on one line. `comma` can add a space, for text that has to wrap.
pub fn Value.json(self, comma: Str = ",") -> Text {
  claim tells_blanks_apart(result, self)
  claim result.size > 0

  match self {
    :null => "null"
    :bool(is_true) => "{is_true}"
    :number(digits) => digits
    :text(text) => json.quote(text)
    :list(items) => "[" + items.map(item => item.json(comma)).join(comma) + "]"
    :group(group) => {
      members = group.map((name, value) => "{json.quote(name)}:{value.json(comma)}")
      "\{" + members.join(comma) + "}"
    }
  }
}

// Returns the groups that a value stands for: itself if it's one, or those in its list. Lists
// inside lists are searched too. Any other item, such as a null, has no fields to move.
pub fn Value.groups(self) -> List<read Group> {
  claim every name: Text { result.size == rules.column(self, name).size }

  match self {
    :group(group) => [group]
    :list(items) => {
      var found = List<read Group>()
      for at, item in items {
        invariant every name: Text {
          found.size == items[..at].flat_map(done => rules.column(done, name)).size
        }

        found.append(item.groups())
      }

      found
    }
    else => []
  }
}

// Returns where each of its `groups` is, such as [2], or [1][3] in a list of lists.
pub fn Value.group_places(self) -> List<Text> {
  match self {
    :group(_) => [""]
    :list(items) => {
      var found = List<Text>()
      for at, item in items {
        for place in item.group_places() { found.push("[{at + 1}]{place}") }
      }

      found
    }
    else => []
  }
}

// Visits the groups that the names lead to, through each item of any list on the way. It doesn't
// return a list of them, since forecasts call it for every sample and every move.
pub fn each_group_within(fields: Group, within: [Text], visit: fn(Group)) {
  [name, ..] = within else return visit(fields)
  value = fields.get(name) else return
  for group in value.groups() { each_group_within(group, within[1..], visit) }
}
