// What the two agencies get: where each field went, the moves that took it there, and each sample
// that doesn't survive them.
import json { Json }
import unicode
import ./draft { Draft }
import ./explain
import ./layout
import ./moves { Move }
import ./outline
import ./rearrange
import ./round_trip { Outcome }

// Samples are numbered from 1, in the order of their file.
pub data Mapping {
  is_lossless: Bool,
  verdict: Text,
  fields: List<FieldPair>,
  original_fields: List<Text> = [],  // Each `from` of the fields, in the original layout's order.
  steps: List<Step>,
  converted_samples: List<Int>,
  harmed_samples: List<Harm>,
}

pub Mapping is Json { is_saved = true }

// A new group has no `from`. A field with no `to` is deleted, unless it has another `fate`.
pub data FieldPair { from: Text?, to: Text?, fate: Fate? = none }

// What a flatten does with its outer list, and with the fields there that it doesn't copy.
pub table Fate  | label: Str {
  flattened     | "(flattened)"
  nowhere_to_go | "(nowhere to go)"
}

pub data Step {
  description: Text,
  move: Move,
  harms_samples: List<Int>,
  untried_samples: List<Int> = [],  // Those that an earlier move holds back.
}

pub data Harm { sample: Int, is_held_back: Bool, reason: Text, details: List<Text> }

pub fn of(current: Draft) -> Mapping {
  claim result.is_lossless == current.is_lossless()
  claim result.verdict == current.verdict()
  claim accounts_for(current.outcomes, result.converted_samples, result.harmed_samples)

  var converted_samples = List<Int>(), harmed_samples = List<Harm>()
  for at, outcome in current.outcomes {
    invariant accounts_for(current.outcomes[..at], converted_samples, harmed_samples)

    is_held_back = outcome is :held_back(_)
    if not is_held_back { converted_samples.push(at + 1) }
    if outcome is not :exact(_) {
      explanation = explain.account(current.samples[at], outcome)
      harmed_samples.push(Harm {
        sample: at + 1,
        is_held_back,
        reason: explanation.summary,
        details: explanation.details,
      })
    }
  }

  Mapping {
    is_lossless: current.is_lossless(),
    verdict: current.verdict(),
    fields: field_pairs(current),
    original_fields: outline.rows(current.original_fields, []).map(row => row.path),
    steps: steps(current),
    converted_samples,
    harmed_samples,
  }
}

// Each sample is listed as converted or as held back, and never as both. It's listed as harmed just
// when it isn't exact.
pub spec fn accounts_for(outcomes: [Outcome], converted: [Int], harmed: [Harm]) -> Bool {
  numbers = range_list(1, outcomes.size + 1)
  converted == numbers.filter(number => outcomes.get(number - 1) is not some(:held_back(_)))
    and harmed.map(harm => harm.sample)
      == numbers.filter(number => outcomes.get(number - 1) is not some(:exact(_)))
    and every harm in harmed {
      harm.is_held_back == (outcomes.get(harm.sample - 1) is some(:held_back(_)))
    }
}

// Lists the new layout's fields in order, and then those that it lacks.
fn field_pairs(current: Draft) -> List<FieldPair> {
  old_rows = outline.rows(current.original_fields, [])
  new_rows = outline.rows(current.fields, [])
  old_paths = Map.of(old_rows, row => (row.names(), row.path))
  kept = Set.of(new_rows.filter_map(row => row.origin))
  fates = fates_by_origin(current)
  new_rows.map(row => FieldPair { from: row.origin.map(names => old_paths[names]), to: row.path })
    + old_rows
      .filter(row => not kept.has(row.names()))
      .map(row => FieldPair { from: row.path, to: none, fate: fates.get(row.names()) })
}

// Finds the original fields that a flatten takes out of the layout.
fn fates_by_origin(current: Draft) -> Map<List<Text>, Fate> {
  var fates = Map<List<Text>, Fate>(), fields = copy current.original_fields
  for move in current.moves {
    if move.change is :flatten(bundling) {
      outer = layout.field_named(layout.fields_within(fields, move.within), bundling.outer)
      if outer.origin is some(origin) { fates[origin] = :flattened }
      left = outer.fields.filter(
        field => field.name != bundling.inner and not bundling.copies(field.name)
      )
      for origin in outline.rows(left, []).filter_map(row => row.origin) {
        fates[origin] = :nowhere_to_go
      }
    }

    rearrange.apply(edit fields, move) catch e { panic("a draft's moves fit, but {e.reason}") }
  }

  fates
}

fn steps(current: Draft) -> List<Step> {
  var found =
    current.moves.map(move => Step { description: move.describe(), move, harms_samples: [] })
  for at, outcome in current.outcomes {
    if outcome is :exact(_) { continue }
    for move in round_trip.harmful_moves(current.samples[at], current.moves) {
      found[move].harms_samples.push(at + 1)
    }

    if outcome is :held_back(obstacle) {
      for move in obstacle.move + 1..found.size { found[move].untried_samples.push(at + 1) }
    }
  }

  found
}

pub fn Mapping.moves(self) -> List<Move> { @steps.map(step => step.move) }

pub fn Mapping.new_paths(self) -> List<Text> { @fields.filter_map(pair => pair.to) }

// An older mapping has these paths only in the new layout's order.
pub fn Mapping.original_paths(self) -> List<Text> {
  if @original_fields.is_empty() { @fields.filter_map(pair => pair.from) } else { @original_fields }
}

// Returns the mapping as lines for people to read.
pub fn Mapping.report(self) -> List<Text> {
  var lines: List<Text> = [@verdict, "", "FIELDS"]
  width = @fields.map(pair => unicode.display_width(pair.from else "(new)")).max() else 0
  for pair in @fields {
    from = pair.from else "(new)"
    padding = " ".repeat(width - unicode.display_width(from))
    lines.push(
      if pair.from == pair.to {
        "  {from}"
      } else {
        "  {from}{padding}  →  {pair.to else pair.fate?.label else "(deleted)"}"
      }
    )
  }

  if not @steps.is_empty() { lines += ["", "MOVES"] }
  for index, step in @steps {
    lines.push("  {index + 1}. {step.description}")
    if not step.harms_samples.is_empty() {
      lines.push("     Samples harmed: {listed(step.harms_samples)}")
    }

    if not step.untried_samples.is_empty() {
      lines.push("     Not tried on samples: {listed(step.untried_samples)}")
    }
  }

  if not @harmed_samples.is_empty() { lines += ["", "SAMPLES THAT DON'T CONVERT BACK"] }
  for harm in @harmed_samples {
    lines.push("  Sample {harm.sample}. {harm.reason}")
    for detail in harm.details { lines.push("    {detail}") }
  }

  lines
}

fn listed(numbers: [Int]) -> Text { numbers.map(number => "{number}").join(", ") }
