// The samples, drafts and moves that several modules' tests start from.
import ./draft { Draft }
import ./explain
import ./layout { Field }
import ./mapping
import ./moves { Bundling, Move, Nesting, Renaming, SharedField, Target, Transfer }
import ./outline
import ./resume
import ./round_trip
import ./samples
import ./value { Group }

pub fn message(json: Str) -> Group { samples.parse(json)[0] }

// Returns one sample, whose only field is this list.
pub fn with_branches(branches: List<Text>) -> List<Group> {
  samples.parse(`{"branches":[` + branches.join(",") + "]}")
}

pub fn draft_of(source: Str, made: List<Move> = []) -> Draft {
  Draft.new(samples.parse(source)).with_moves(made)
}

// Makes the moves on the first samples, and carries on from their mapping with the second.
pub fn resumed(first: Str, made: List<Move>, second: Str) -> Draft {
  resume.draft(samples.parse(second), mapping.of(draft_of(first, made)))
}

pub fn paths(fields: [Field]) -> List<Text> { outline.rows(fields, []).map(row => row.path) }

// Returns the lines that say what the moves do to one sample.
pub fn account_of(json: Str, made: [Move]) -> List<Text> {
  sample = message(json)
  explain.account(sample, round_trip.judge(sample, made)).lines()
}

// The field x, into or out of the group g.
pub fn x_and_g(is_on_demand: Bool = false) -> Transfer {
  Transfer { group: "g", inner: "x", outer: "x", is_on_demand }
}

pub fn lift_x(is_on_demand: Bool = false) -> Move {
  Move { within: [], change: :lift(x_and_g(is_on_demand)) }
}

pub fn sink_x(is_on_demand: Bool = false) -> Move {
  Move { within: [], change: :sink(x_and_g(is_on_demand)) }
}

pub fn collect_x() -> Move { Move { within: [], change: :collect(x_and_g()) } }

pub fn deal_x() -> Move { Move { within: [], change: :deal(x_and_g()) } }

pub fn repeat_x() -> Move { Move { within: [], change: :repeat(Target { field: "x" }) } }

pub fn single_x() -> Move {
  Move { within: [], change: :make_single(Target { field: "x" }) }
}

pub fn nest_x() -> Move {
  Move { within: [], change: :nest(Nesting { field: "x", group: "g" }) }
}

pub fn rename_x() -> Move {
  Move { within: [], change: :rename(Renaming { from: "x", to: "g" }) }
}

pub fn delete(field: Text) -> Move { Move { within: [], change: :delete(Target { field }) } }

// The list b, on its own or inside the list c, whose items have these fields.
pub fn b_and_c(names: [Str]) -> Bundling {
  fields = names.map(name => SharedField { flat: name, outer: name })
  Bundling { flat: "b", outer: "c", inner: "b", fields }
}

pub fn bundle_by(names: [Str]) -> Move { Move { within: [], change: :bundle(b_and_c(names)) } }

pub fn flatten_with(names: [Str]) -> Move { Move { within: [], change: :flatten(b_and_c(names)) } }
