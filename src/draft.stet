// The new layout so far: the moves that lead to it, and what they do to each sample.
import ./layout { Field }
import ./moves { Move }
import ./rearrange
import ./round_trip { Outcome, is_outcome_of, judge }
import ./route { survives }
import ./value { Group }

// The moves that a run starts with, and the layout that they lead to. A fresh start has no moves.
pub data Baseline { moves: List<Move>, fields: List<Field> }

pub type Draft {
  pub readonly samples: Frozen<List<Group>>,
  pub readonly original_fields: List<Field>,
  pub readonly moves: List<Move>,
  pub readonly fields: List<Field>,
  pub readonly outcomes: List<Outcome>,
  baseline: Frozen<Baseline>,
}
  // Every sample has an outcome, and it's never that of an earlier list of moves.
  claim @outcomes.size == @samples.size
  claim every at in 0..@samples.size {
    (@outcomes[at] is :exact(_)) == survives(@samples[at], @moves)
  }
  claim every at in 0..@samples.size { is_outcome_of(@outcomes[at], @samples[at], @moves) }

pub fn Draft.new(take samples: List<Group>) -> Draft {
  claim identical(result.samples.value, samples) and result.moves.is_empty()

  fields = layout.infer(samples)
  Draft.starting_at(samples, fields, Baseline { moves: [], fields })
}

// `original_fields` has every field of the samples, and may have more.
pub fn Draft.starting_at(
  take samples: List<Group>,
  take original_fields: List<Field>,
  take baseline: Baseline,
) -> Draft {
  claim identical(result.samples.value, samples) and result.moves == baseline.moves

  outcomes = judge_all(samples, baseline.moves)
  Draft {
    samples: Frozen.of(samples),
    original_fields,
    moves: baseline.moves,
    fields: baseline.fields,
    outcomes,
    baseline: Frozen.of(baseline),
  }
}

// Returns the draft that these moves lead to, in place of this one's. It starts again from the
// original samples, so nothing that an undone move lost stays lost.
pub fn Draft.with_moves(self, take new_moves: List<Move>) -> Draft {
  claim if succeeds {
    identical(result.samples, @samples) and result.moves == new_moves
  }

  fields = @layout_after(new_moves)
  outcomes = judge_all(@samples, new_moves)
  Draft {
    samples: @samples,
    original_fields: @original_fields,
    moves: new_moves,
    fields,
    outcomes,
    baseline: @baseline,
  }
}

// The baseline's layout stands until one of its moves is undone.
fn Draft.layout_after(self, made: [Move]) -> List<Field> {
  count = @baseline.moves.size
  if made.first_items(count) == @baseline.moves {
    rearrange.after(@baseline.fields, made[count..])
  } else {
    rearrange.after(@original_fields, made)
  }
}

fn judge_all(samples: [Group], moves: [Move]) -> List<Outcome> {
  claim result.size == samples.size
  claim every at in 0..samples.size { (result[at] is :exact(_)) == survives(samples[at], moves) }
  claim every at in 0..samples.size { is_outcome_of(result[at], samples[at], moves) }

  samples.map(sample => judge(sample, moves))
}

pub fn Draft.is_lossless(self) -> Bool {
  claim result == every at in 0..@samples.size { survives(@samples[at], @moves) }

  @outcomes.all(outcome => outcome is :exact(_))
}

// Returns the samples that aren't held back, in their new shape.
pub fn Draft.converted(self) -> List<read Group> {
  @outcomes.filter_map(outcome => outcome.converted())
}

// One more move wouldn't be tried on these samples.
pub fn Draft.held_back_count(self) -> Size { @outcomes.count(outcome => outcome is :held_back(_)) }

// Returns the positions of the samples that wouldn't survive one more move. Each is judged as it is
// now, so a sample that has already lost something counts if it would lose more.
pub fn Draft.harmed_by(self, move: Move) -> List<Size> {
  claim @is_forecast(move, result)

  next = [move]
  var harmed = List<Size>()
  for at, outcome in @outcomes {
    if outcome.converted() is some(sample) and judge(sample, next) is not :exact(_) {
      harmed.push(at)
    }
  }

  harmed
}

// `harmed` has each sample that the move would harm, once and in order, and no other.
pub spec fn Draft.is_forecast(self, move: Move, harmed: [Size]) -> Bool {
  every at in harmed { at < @outcomes.size }
    and every i in 1..harmed.size { harmed[i - 1] < harmed[i] }
    and every at in 0..@outcomes.size { harmed.has(at) == @would_harm(move, at) }
}

pub spec fn Draft.would_harm(self, move: Move, at: Int) -> Bool {
  @outcomes.get(at) is some(:exact(now)) | some(:lossy(now, _)) and not survives(now, [move])
}

// No sample is harmed without warning: one that's exact now, and isn't in the forecast, is still
// exact after the move.
pub proof fn forecast_comes_true(current: Draft, move: Move, harmed: [Size]) {
  require current.is_forecast(move, harmed)
  claim every at in 0..current.samples.size {
    if current.outcomes[at] is :exact(_) and not harmed.has(at) {
      survives(current.samples[at], current.moves + [move])
    }
  } by {
    if current.outcomes[at] is :exact(now) {
      route.survives_one_more(current.samples[at], current.moves, now, move)
    }
  }
}

pub fn Draft.verdict(self) -> Text {
  claim result.starts_with("Lossless") == @is_lossless()

  total = @samples.size.with_noun("sample", "samples")
  if @is_lossless() { return "Lossless on {total}" }
  held_back = @held_back_count().with_commas()
  lossy = @outcomes.count(outcome => outcome is :lossy(_, _)).with_commas()
  "Not lossless: {held_back} held back and {lossy} with losses, of {total}"
}
