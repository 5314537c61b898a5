import random
import ./helpers { collect_x, deal_x, lift_x, message, repeat_x, single_x, sink_x }

fn converted(json: Str, move: Move) -> Group {
  var sample = message(json)
  expect apply(edit sample, move).is_empty()
  sample
}

fn refusal(json: Str, move: Move) -> Text {
  var sample = message(json)
  problems = apply(edit sample, move)
  if problems.is_empty() { return "accepted" }
  problems.flat_map(problem => [problem.summary()] + problem.details()).join(" ")
}

test "a field is lifted out of items that agree" {
  expect converted(`{"g":[{"x":1,"y":2},{"x":1}]}`, lift_x()) == message(`{"x":1,"g":[{"y":2},{}]}`)
  expect converted(`{"g":[[{"x":1}],null,[{"x":1}]]}`, lift_x())
    == message(`{"x":1,"g":[[{}],null,[{}]]}`)
}

test "items that disagree are refused, with every value" {
  expect refusal(`{"g":[{"x":1},{"x":1},{"x":2}]}`, lift_x())
    == "the items of g disagree on x [1] 1 [2] 1 [3] 2"
}

test "no two kinds of nothing agree, in either order" {
  items = [`{}`, `{"x":null}`, `{"x":""}`, `{"x":[]}`, `{"x":{}}`, `{"x":0}`, `{"x":0.0}`]
  first = each(0..7)
  second = each(0..7)
  outcome = refusal("\{\"g\":[{items[first]},{items[second]}]}", lift_x())
  expect (outcome == "accepted") == (first == second)
}

test "a lift leaves a sample alone if there's nothing to lift" {
  json = each(`{}`, `{"g":null}`, `{"g":""}`, `{"g":[]}`, `{"g":{}}`, `{"g":[{},{}]}`)
  expect converted(json, lift_x(each(false, true))) == message(json)
}

test "an empty value is moved like any other" {
  empty = each("null", `""`, "[]", "\{}")
  expect converted("\{\"g\":\{\"x\":{empty}}}", lift_x()) == message("\{\"g\":\{},\"x\":{empty}}")
  expect converted("\{\"g\":\{},\"x\":{empty}}", sink_x()) == message("\{\"g\":\{\"x\":{empty}}}")
}

test "a sink gives each item a copy" {
  expect converted(`{"x":1,"g":[{"y":2},{}]}`, sink_x()) == message(`{"g":[{"x":1,"y":2},{"x":1}]}`)
}

test "a value with nowhere to go isn't dropped" {
  expect refusal(`{"x":1,"g":[]}`, sink_x()) == "x has nowhere to go, as g is []"
  expect refusal(`{"x":1}`, sink_x()) == "x has nowhere to go, as g is missing"
  expect refusal(`{"x":1,"g":null}`, sink_x(true)) == "x has nowhere to go, as g is null"
}

test "a group that's made on demand comes and goes with its field" {
  expect converted(`{"x":1}`, sink_x(true)) == message(`{"g":{"x":1}}`)
  expect converted(`{"g":{"x":1}}`, lift_x(true)) == message(`{"x":1}`)
  expect converted(`{}`, sink_x(true)) == message(`{}`)
}

test "a field that's in the way isn't overwritten" {
  expect refusal(`{"x":1,"g":{"x":2}}`, each(lift_x(), sink_x()))
    == "there's already a field called x"
}

test "a move inside a list is made in each item, and a problem says which" {
  move = Move { ..lift_x(), within: ["a", "b"] }
  expect converted(`{"a":[{"b":{"g":{"x":1}}},{},{"b":{"g":{"x":2}}}]}`, move)
    == message(`{"a":[{"b":{"g":{},"x":1}},{},{"b":{"g":{},"x":2}}]}`)
  expect refusal(`{"a":[{},{"b":{"g":[{"x":1},{}]}}]}`, move)
    == "the items of a[2].b.g disagree on x [1] 1 [2] missing"
}

test "values that disagree can be collected in a list, and dealt out again in order" {
  (apart, together) = each(
    (`{"g":[{"x":1},{"x":null},{"x":[]}]}`, `{"g":[{},{},{}],"x":[1,null,[]]}`),
    (`{"g":[[{"x":1},{"x":2}],[{"x":3}]]}`, `{"g":[[{},{}],[{}]],"x":[1,2,3]}`),
    (`{"g":[]}`, `{"g":[],"x":[]}`),
    (`{"g":[{}]}`, `{"g":[{}]}`),
    (`{"g":null}`, `{"g":null}`),
  )
  expect converted(apart, collect_x()) == message(together)
  expect converted(together, deal_x()) == message(apart)
}

test "a collected list doesn't close up around a missing value, or put a null there" {
  expect refusal(`{"g":[{},{"x":2}]}`, collect_x())
    == "only some items of g have x [1] missing [2] 2"
}

// Returns a list of objects, other values and more lists. Each object's place, with what it has in
// x, is added to `lines`.
fn any_list(edit rng: random.Rng, place: Str, edit lines: List<Text>) -> Text {
  var items = List<Text>()
  for number in 1..=rng.below(5) {
    here = "{place}[{number}]"
    match rng.below(if place.size < 6 { 6 } else { 5 }) {
      0 => items.push("null")
      1 => items.push(`"text"`)
      2 => {
        items.push("\{}")
        lines.push("{here} missing")
      }
      3 | 4 => {
        items.push("\{\"x\":{lines.size}}")
        lines.push("{here} {lines.size}")
      }
      else => items.push(any_list(edit rng, here, edit lines))
    }
  }

  "[" + items.join(",") + "]"
}

test "each conflicting value is listed with its own item's place, whatever the list holds" (
  seed: u64,
) {
  var rng = random.new(seed), lines = List<Text>()
  var sample = message("\{\"g\":{any_list(edit rng, "", edit lines)}}")
  for problem in apply(edit sample, each(lift_x(), collect_x())) {
    expect problem.details() == lines
  }
}

test "a list is dealt out only if there's one value for each item" {
  expect refusal(`{"g":[{}],"x":[1,2]}`, deal_x()) == "g has 1 object, but x is [1, 2]"
  expect refusal(`{"g":[{}],"x":[]}`, deal_x()) == "g has 1 object, but x is []"
  expect refusal(`{"g":[{}],"x":null}`, deal_x()) == "g has 1 object, but x is null"
  expect refusal(`{"x":[]}`, deal_x()) == "x has nowhere to go, as g is missing"
}

test "a value becomes a list of one, however empty it is, and a missing one stays missing" {
  value = each("null", `""`, "[]", "\{}", "1")
  expect converted("\{\"x\":{value}}", repeat_x()) == message("\{\"x\":[{value}]}")
  expect converted("\{\"x\":[{value}]}", single_x()) == message("\{\"x\":{value}}")
  expect converted("\{}", each(repeat_x(), single_x())) == message("\{}")
}

test "a list doesn't become its first item, and an empty one doesn't go missing" {
  expect refusal(`{"x":[1,2]}`, single_x()) == "the items of x differ [1] 1 [2] 2"
  expect refusal(`{"x":[]}`, single_x()) == "x is an empty list, which has no value to keep"
}
