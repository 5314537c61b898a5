import random
import ./helpers {
  account_of, collect_x, deal_x, delete, lift_x, message, nest_x, rename_x, repeat_x, single_x,
  sink_x,
}

test "a lift out of items that agree converts back exactly, whatever the order of their fields" {
  expect account_of(`{"g":[{"x":{"a":1,"b":2},"y":3},{"y":4,"x":{"b":2,"a":1}}]}`, [lift_x()])
    == ["Converts back exactly"]
}

test "each kind of move has a way back, at any depth and for any value" {
  (move, before, after) = each(
    (lift_x(), `{"g":[[{"x":V}],[{"x":V}]]}`, `{"g":[[{}],[{}]],"x":V}`),
    (sink_x(), `{"g":[[{}],[{}]],"x":V}`, `{"g":[[{"x":V}],[{"x":V}]]}`),
    (collect_x(), `{"g":[{"x":V},{"x":2}]}`, `{"g":[{},{}],"x":[V,2]}`),
    (deal_x(), `{"g":[{},{}],"x":[V,2]}`, `{"g":[{"x":V},{"x":2}]}`),
    (repeat_x(), `{"x":V}`, `{"x":[V]}`),
    (single_x(), `{"x":[V]}`, `{"x":V}`),
    (nest_x(), `{"x":V}`, `{"g":{"x":V}}`),
    (rename_x(), `{"x":V}`, `{"g":V}`),
  )
  value = each("null", `""`, "[]", "\{}", "1")
  around = `{"a":[[{"b":{"c":[null,HERE]}}]]}`
  sample = message(around.replace("HERE", before).replace("V", value))
  converted = message(around.replace("HERE", after).replace("V", value))
  expect judge(sample, [Move { ..move, within: ["a", "b", "c"] }]) == :exact(converted)
}

test "a field that comes back where there was none is a difference too" {
  expect account_of(`{"g":{"x":1}}`, [sink_x()]) == [
    "Converts back with 2 differences",
    "g.x was 1, and comes back missing",
    "x was missing, and comes back 1",
  ]
}

test "an empty group that can't be told from a missing one afterward is a loss" {
  expect judge(message(`{"x":1}`), [sink_x(true)]) == :exact(message(`{"g":{"x":1}}`))
  expect account_of(`{"x":1,"g":{}}`, [sink_x(true)])
    == ["Converts back with 1 difference", "g was \{}, and comes back missing"]
}

test "moves are taken back in reverse order" {
  into_h = Move {
    within: ["g"],
    change: :sink(moves.Transfer { group: "h", inner: "y", outer: "x" }),
  }

  expect judge(message(`{"x":1,"g":{"h":[{},{}]}}`), [sink_x(), into_h])
    == :exact(message(`{"g":{"h":[{"y":1},{"y":1}]}}`))
}

test "a sample that's held back names the move that stopped it" {
  expect account_of(`{"g":[{"x":1},{"x":2}]}`, [sink_x(), lift_x()])
    == ["Held back at move 2: the items of g disagree on x", "[1] 1", "[2] 2"]
}

// A group that a move is made in, and what the account says if the move stops there. An @ stands
// for the group's path.
data Host { json: Str, says: Str? = none }

// Returns one of the hosts, a null or a list of any of those. What the account should say of each
// host is added to `said`.
fn any_hosts(edit rng: random.Rng, hosts: [Host], path: Str, edit said: List<Text>) -> Text {
  if path.count("[") < 3 and rng.below(2) == 0 {
    items =
      List.filled_by(rng.below(5), at => any_hosts(edit rng, hosts, "{path}[{at + 1}]", edit said))
    return "[" + items.join(",") + "]"
  }

  host = hosts.get(rng.below(hosts.size + 1)) else return "null"
  if host.says is some(says) { said.push(says.replace("@", path)) }
  host.json
}

fn expect_every_stop(seed: u64, move: Move, opening: Str, hosts: [Host]) {
  var rng = random.new(seed), said = List<Text>()
  items =
    List.filled_by(4, at => "\{\"b\":{any_hosts(edit rng, hosts, "a[{at + 1}].b", edit said)}}")
  account = account_of("\{\"a\":[{items.join(",")}]}", [Move { ..move, within: ["a", "b"] }])
  expect account.join(" | ")
    == if said.is_empty() { "Converts back exactly" } else { opening + said.join(" | Also, ") }
}

const differing = `{"g":[{"x":1},{"x":2}]}`
const disagreement = "the items of @.g disagree on x | [1] 1 | [2] 2"

test "an account has every place where a move stops the sample, in order, and no other" (
  seed: u64,
) {
  passes = Host { json: "\{}" }
  clashes = Host { json: `{"x":1,"g":{"x":2}}`, says: "there's already a field called @.x" }
  lacks_group = Host { json: `{"x":[1]}`, says: "x has nowhere to go, as @.g is missing" }
  stops: List<(Move, Host, Host)> = [
    (lift_x(), clashes, Host { json: differing, says: disagreement }),
    (
      sink_x(),
      lacks_group,
      Host { json: `{"x":1,"g":[]}`, says: "x has nowhere to go, as @.g is []" },
    ),
    (
      collect_x(),
      clashes,
      Host {
        json: `{"g":[{},{"x":2}]}`,
        says: "only some items of @.g have x | [1] missing | [2] 2",
      },
    ),
    (
      deal_x(),
      lacks_group,
      Host { json: `{"x":[1,2],"g":[{}]}`, says: "@.g has 1 object, but x is [1, 2]" },
    ),
    (
      single_x(),
      Host { json: `{"x":[]}`, says: "@.x is an empty list, which has no value to keep" },
      Host { json: `{"x":[1,2]}`, says: "the items of @.x differ | [1] 1 | [2] 2" },
    ),
  ]

  for (move, first, second) in stops {
    expect_every_stop(seed, move, "Held back at move 1: ", [passes, first, second])
  }
}

test "an account has every place where the way back stops too" (seed: u64) {
  hosts = [Host { json: `{"x":1,"g":[{}]}` }, Host { json: differing, says: disagreement }]
  expect_every_stop(seed, sink_x(), "Can't be converted back through move 1: ", hosts)
}

test "a sample that can't make the way back isn't exact" {
  expect account_of(`{"g":[{"x":1},{"x":2}]}`, [sink_x()])[0]
    .starts_with("Can't be converted back through move 1")
}

test "deleting even an empty value is a loss, and deleting what's missing isn't" {
  empty = each("null", `""`, "[]", "\{}")
  expect account_of("\{\"x\":{empty}}", [delete("x")])
    == ["Converts back with 1 difference", "x was {empty}, and comes back missing"]
  expect account_of("\{}", [delete("x")]) == ["Converts back exactly"]
}

test "a list of equal items can become one value, but its length is lost" {
  expect account_of(`{"x":[1,1]}`, [single_x()])
    == ["Converts back with 1 difference", "x was [1, 1], and comes back [1]"]
}

test "a group can be deleted with no loss once its fields are out, unless it repeats" {
  expect account_of(`{"g":{"x":1}}`, [lift_x(true), delete("g")]) == ["Converts back exactly"]
  expect account_of(`{"g":[{"x":1}]}`, [lift_x(), delete("g")])
    == ["Can't be converted back through move 1: x has nowhere to go, as g is missing"]
}
