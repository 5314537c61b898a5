import random
import ./helpers { account_of, bundle_by, delete, flatten_with, message }
import ./moves { Move }
import ./round_trip { judge }

test "each move is the other's way back, at any depth" {
  (flat, nested) = each(
    (`{}`, `{}`),
    (`{"b":null}`, `{"c":null}`),
    (`{"b":[]}`, `{"c":[]}`),
    (
      `{"b":[{"k":1,"n":1},{"k":1,"n":2},{"n":3},{}],"z":0}`,
      `{"c":[{"k":1,"b":[{"n":1},{"n":2}]},{"b":[{"n":3},{}]}],"z":0}`,
    ),
    (`{"b":[{"k":{"x":1,"y":2}},{"k":{"y":2,"x":1}}]}`, `{"c":[{"k":{"x":1,"y":2},"b":[{},{}]}]}`),
  )
  around = `{"a":[[{"g":[null,HERE,HERE]}]]}`
  (items, bundles) =
    (message(around.replace("HERE", flat)), message(around.replace("HERE", nested)))
  expect judge(items, [Move { ..bundle_by(["k"]), within: ["a", "g"] }]) == :exact(bundles)
  expect judge(bundles, [Move { ..flatten_with(["k"]), within: ["a", "g"] }]) == :exact(items)
}

test "an account has every value and item that stops a flatten, in the sample's order" {
  sample = `{"a":[{"c":[{"b":null},7,{"y":1,"b":[[{}],{"k":1},"x"],"z":2},{"b":[{}]},{"b":{}},{}]},`
    + `{"c":[]},{"c":""}]}`
  expect account_of(sample, [Move { ..flatten_with(["k"]), within: ["a"] }]) == [
    "Held back at move 1: a[1].c[1] has nowhere to go, as a[1].c[1].b is null",
    "Also, a[1].c[2] is 7, which isn't an object",
    "Also, a[1].c[3].y has nowhere to go, as the move doesn't copy it",
    `Also, a[1].c[3].b[1] is [{}], which isn't an object`,
    "Also, there's already a field called a[1].c[3].b[2].k",
    `Also, a[1].c[3].b[3] is "x", which isn't an object`,
    "Also, a[1].c[3].z has nowhere to go, as the move doesn't copy it",
    `Also, a[1].c[5].b isn't a list, but {}`,
    "Also, a[1].c[6] has nowhere to go, as a[1].c[6].b is missing",
    `Also, a[3].c isn't a list, but ""`,
  ]
}

test "an account has every value and item that stops a bundle, in the sample's order" {
  expect account_of(`{"a":[{"b":[[],{},1]},{"b":{}}]}`, [
    Move { ..bundle_by(["k"]), within: ["a"] },
  ])
    == [
      "Held back at move 1: a[1].b[1] is [], which isn't an object",
      "Also, a[1].b[3] is 1, which isn't an object",
      `Also, a[2].b isn't a list, but {}`,
    ]
}

test "neither move puts its list over another field" {
  expect account_of(`{"b":[],"c":1}`, [bundle_by(["k"])])
    == ["Held back at move 1: there's already a field called c"]
  expect account_of(`{"b":1,"c":[]}`, [flatten_with(["k"])])
    == ["Held back at move 1: there's already a field called b"]
}

test "bundles that have lost their items can't be converted back" {
  expect account_of(`{"b":[{"k":1},{}]}`, [bundle_by(["k"]), Move { ..delete("b"), within: ["c"] }])
    == [
      "Can't be converted back through move 1: c[1] has nowhere to go, as c[1].b is missing",
      "Also, c[2] has nowhere to go, as c[2].b is missing",
    ]
}

test "the way back from a flatten goes by all of the copied fields together, even if there are none" {
  sample = `{"c":[{"j":1,"k":1,"b":[{}]},{"j":1,"b":[{}]},{"k":1,"b":[{}]},{"b":[{}]}]}`
  expect account_of(sample, [flatten_with(["j", "k"])]) == ["Converts back exactly"]
  expect account_of(`{"c":[{"b":[{},{}]}]}`, [flatten_with([])]) == ["Converts back exactly"]
  expect account_of(`{"c":[{"b":[{}]},{"b":[{}]}]}`, [flatten_with([])])[1]
    == `c was [{"b":[{}]}, {"b":[{}]}], and comes back [{"b":[{}, {}]}]`
}

// No two of these are the same, and the first leaves the field out.
const keys: [Str] = [
  "",
  `"k":null,`,
  `"k":"",`,
  `"k":[],`,
  `"k":{},`,
  `"k":1,`,
  `"k":1.0,`,
  `"k":"1",`,
  `"k":[1,2],`,
  `"k":[2,1],`,
]

fn listed(name: Str, items: [Text]) -> Text { "\"{name}\":[{items.join(",")}]" }

test "each item is in one bundle, with just those that have its value, and keeps that value" (
  seed: u64,
) {
  var rng = random.new(seed), order = List<Int>()
  items = List.filled_by(rng.below(12), number => (rng.below(keys.size), "\"n\":{number}"))
  for (key, _) in items { order.push_unique(key) }
  regrouped = order.flat_map(key => items.filter(item => item.0 == key))
  bundles = order.map(key => {
    "\{{keys[key]}{listed("b", items.filter(item => item.0 == key).map(item => "\{{item.1}}"))}}"
  })

  sample = message("\{{listed("b", items.map(item => "\{{keys[item.0]}{item.1}}"))}}")
  returned = message("\{{listed("b", regrouped.map(item => "\{{keys[item.0]}{item.1}}"))}}")
  converted = message("\{{listed("c", bundles)}}")
  expect judge(sample, [bundle_by(["k"])])
    == if regrouped == items { :exact(converted) } else { :lossy(converted, :arrived(returned)) }
  expect judge(converted, [flatten_with(["k"])]) == :exact(returned)
}
