// Random moves on random samples, for several modules' tests.
import random
import ./app { App }
import ./draft { Draft }
import ./value { Group, Value }

pub type MoveCount = Int where 1 <= it <= 8

// There are few names and values, so that items often agree and samples often nearly match.
const names = ["a", "b", "c"]

fn any_group(edit rng: random.Rng, depth: Int) -> Group {
  var group = Map<Text, Value>()
  for name in names {
    if rng.below(3) > 0 { group[name] = any_value(edit rng, depth) }
  }

  group
}

fn any_value(edit rng: random.Rng, depth: Int) -> Value {
  match rng.below(if depth == 0 { 5 } else { 11 }) {
    0 => :null
    1 => :text("")
    2 => :list([])
    3 => :group(Map())
    4 => :number("{rng.below(2)}")
    5 | 6 => :group(any_group(edit rng, depth - 1))
    7 => :list(List.filled(rng.below(3), any_value(edit rng, depth - 1)))
    8 => :list(List.filled_by(rng.below(3), _ => any_value(edit rng, depth - 1)))
    else => :list(List.filled_by(rng.below(3), _ => :group(any_group(edit rng, depth - 1))))
  }
}

// Nearly all of its lists hold only objects, so that bundles and flattens often go through.
fn tidy_group(edit rng: random.Rng, depth: Int) -> Group {
  var group = any_group(edit rng, 0)
  if depth > 0 and rng.below(12) > 0 {
    group["b"] =
      :list(List.filled_by(1 + rng.below(3), _ => :group(tidy_group(edit rng, depth - 1))))
  }

  group
}

pub fn make_any_move(edit app: App, edit rng: random.Rng) {
  if app.rows.is_empty() { return }
  app.select_row(rng.below(app.rows.size))
  if rng.below(8) == 0 {
    return app.reorder(if rng.below(2) == 0 { -1 } else { 1 })
  }

  if rng.below(6) == 0 {
    app.typed_name = ["a", "b", "d", "e"][rng.below(4)]
    return app.accept_name(if rng.below(2) == 0 { :field } else { :new_group })
  }

  offer = copy app.offers[rng.below(app.offers.size)]
  :tried(harmed) = offer.forecast else panic("the drawn samples are small enough to try")
  before = copy app.draft
  app.accept(offer)

  // A sample is never harmed without warning.
  for at, outcome in app.draft.outcomes {
    if before.outcomes[at] is :exact(_) and not harmed.has(at) { expect outcome is :exact(_) }
  }
}

pub fn after_any_moves(seed: u64, count: Int) -> App {
  var rng = random.new(seed)
  depth = 1 + rng.below(3)
  is_tidy = each(false, true)
  start = List.filled_by(6, _ => if is_tidy {
    tidy_group(edit rng, depth)
  } else {
    any_group(edit rng, depth)
  })

  var app = App.new(Draft.new(start))
  for _ in 0..count { make_any_move(edit app, edit rng) }
  app
}

// Returns the value with some of its fields left out, and some made blank. The others may change
// their order, and a group may gain a field, z, that no move names.
pub fn thinned(edit rng: random.Rng, value: Value) -> Value {
  match value {
    :list(items) if rng.below(4) > 0 => :list(items.map(item => thinned(edit rng, item)))
    :list(_) => :list([])
    :group(group) => {
      var order = group.keys(), kept = Map<Text, Value>()
      rng.shuffle(edit order)
      for name in order {
        match rng.below(6) {
          0 | 1 => {}
          2 => kept[name] = :null
          else => kept[name] = thinned(edit rng, group[name])
        }
      }

      if rng.below(6) == 0 { kept["z"] = :null }
      :group(kept)
    }
    else => value
  }
}
