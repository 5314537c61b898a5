import ./explain
import ./helpers {
  collect_x, deal_x, delete, lift_x, message, nest_x, rename_x, repeat_x, single_x, sink_x,
}

fn verdict(json: Str, moves: [Move]) -> Text {
  explanation = explain.outcome(message(json), judge(message(json), moves))
  ([explanation.summary] + explanation.details).join(" | ")
}

test "a lift out of items that agree converts back exactly, whatever the order of their fields" {
  expect verdict(`{"g":[{"x":{"a":1,"b":2},"y":3},{"y":4,"x":{"b":2,"a":1}}]}`, [lift_x()])
    == "Converts back exactly"
}

test "each kind of move has a way back, at any depth and for any value" {
  (move, before, after) = each(
    (lift_x(), `{"g":[[{"x":V}],[{"x":V}]]}`, `{"g":[[{}],[{}]],"x":V}`),
    (sink_x(), `{"g":[[{}],[{}]],"x":V}`, `{"g":[[{"x":V}],[{"x":V}]]}`),
    (collect_x(), `{"g":[{"x":V},{"x":2}]}`, `{"g":[{},{}],"x":[V,2]}`),
    (deal_x(), `{"g":[{},{}],"x":[V,2]}`, `{"g":[{"x":V},{"x":2}]}`),
    (repeat_x(), `{"x":V}`, `{"x":[V]}`),
    (single_x(), `{"x":[V]}`, `{"x":V}`),
    (nest_x(), `{"x":V}`, `{"g":{"x":V}}`),
    (rename_x(), `{"x":V}`, `{"g":V}`),
  )
  value = each("null", `""`, "[]", "\{}", "1")
  around = `{"a":[[{"b":{"c":[null,HERE]}}]]}`
  sample = message(around.replace("HERE", before).replace("V", value))
  converted = message(around.replace("HERE", after).replace("V", value))
  expect judge(sample, [Move { ..move, within: ["a", "b", "c"] }]) == :exact(converted)
}

test "a field that comes back where there was none is a difference too" {
  expect verdict(`{"g":{"x":1}}`, [sink_x()])
    == "Converts back with 2 differences | g.x was 1, and comes back missing | x was missing, and comes back 1"
}

test "an empty group that can't be told from a missing one afterward is a loss" {
  expect judge(message(`{"x":1}`), [sink_x(true)]) == :exact(message(`{"g":{"x":1}}`))
  expect verdict(`{"x":1,"g":{}}`, [sink_x(true)])
    == "Converts back with 1 difference | g was \{}, and comes back missing"
}

test "moves are taken back in reverse order" {
  into_h = Move {
    within: ["g"],
    change: :sink(moves.Transfer { group: "h", inner: "y", outer: "x" }),
  }

  expect judge(message(`{"x":1,"g":{"h":[{},{}]}}`), [sink_x(), into_h])
    == :exact(message(`{"g":{"h":[{"y":1},{"y":1}]}}`))
}

test "a sample that's held back names the move that stopped it" {
  expect verdict(`{"g":[{"x":1},{"x":2}]}`, [sink_x(), lift_x()])
    == "Held back at move 2: the items of g disagree on x | [1] 1 | [2] 2"
}

test "a sample that can't make the way back isn't exact" {
  expect verdict(`{"g":[{"x":1},{"x":2}]}`, [sink_x()])
    .starts_with("Can't be converted back through move 1")
}

test "deleting even an empty value is a loss, and deleting what's missing isn't" {
  empty = each("null", `""`, "[]", "\{}")
  expect verdict("\{\"x\":{empty}}", [delete("x")])
    .ends_with("x was {empty}, and comes back missing")
  expect verdict("\{}", [delete("x")]) == "Converts back exactly"
}

test "a list of equal items can become one value, but its length is lost" {
  expect verdict(`{"x":[1,1]}`, [single_x()]).ends_with("x was [1, 1], and comes back [1]")
}

test "a group can be deleted with no loss once its fields are out, unless it repeats" {
  expect verdict(`{"g":{"x":1}}`, [lift_x(true), delete("g")]) == "Converts back exactly"
  expect verdict(`{"g":[{"x":1}]}`, [lift_x(), delete("g")])
    == "Can't be converted back through move 1: x has nowhere to go, as g is missing"
}
