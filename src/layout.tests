import random
import ./samples

// Returns a group with some of these fields, in this order. A few hold more groups of that kind.
fn some_of(edit rng: random.Rng, names: [Text], depth: Int) -> Group {
  var group = Map<Text, Value>()
  for name in names {
    if rng.below(2) == 0 { continue }
    group[name] = match rng.below(if depth == 0 { 1 } else { 4 }) {
      0 | 1 => :null
      2 => :group(some_of(edit rng, names, depth - 1))
      else => :list(List.filled_by(3, _ => :group(some_of(edit rng, names, depth - 1))))
    }
  }

  group
}

test "if one order agrees with every sample, the layout changes no sample's order" (seed: u64) {
  var rng = random.new(seed), names: List<Text> = ["a", "b", "c", "d", "e", "f"]
  rng.shuffle(edit names)
  drawn = List.filled_by(1 + rng.below(6), _ => some_of(edit rng, names, 2))
  fields = infer(drawn)
  for sample in drawn {
    expect in_order(:group(sample), fields).json() == Value.group(sample).json()
  }
}

fn names_from(source: Str, agreed: [Str] = []) -> Text {
  known = agreed.map(name => Field { name })
  infer(samples.parse(source), known).map(field => field.name).join(" ")
}

test "where the samples leave a choice, a field goes just after the last one that it follows" {
  expect names_from(`[{"a":1,"b":1}, {"a":1,"c":1}, {"d":1}]`) == "d a c b"
  expect names_from(`[{"a":1,"n":1}, {"b":1,"n":1}, {"c":1}]`, ["a", "b", "c"]) == "a b n c"
  expect names_from(`[{"a":1,"x":1}, {"a":1,"y":1}, {"x":1,"y":1}]`, ["a", "b"]) == "a x y b"
}

test "where the samples contradict each other, the field that appears first stays first" {
  expect names_from(`[{"a":1,"b":1,"c":1}, {"c":1,"b":1,"a":1}]`) == "a b c"
  expect names_from(`[{"a":1,"b":1}, {"b":1,"c":1}, {"c":1,"a":1}]`) == "a b c"

  // That doesn't upset the fields that they agree on.
  expect names_from(`[{"a":1,"b":1,"x":1}, {"b":1,"a":1,"y":1}, {"x":1,"y":1}]`) == "a b x y"
}
