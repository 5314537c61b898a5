// What a list of moves does to a sample, for claims. This goes by rules.stet alone, and calls none
// of the code that converts samples.
import ./sameness_proof { moves_end_alike, moves_start_alike }
import ./moves { Move }
import ./rules
import ./sameness { is_reflexive, is_symmetric, is_transitive, same_message }
import ./value { Group }

// This is what "lossless" means, for one sample.
pub spec fn survives(sample: Group, moves: [Move]) -> Bool {
  any converted: Group {
    leads_to(sample, moves, converted) and leads_to(converted, way_back(moves), sample)
  }
}

// Each move goes through, and they end at `end`. The fields may be in any order along the way.
pub spec fn leads_to(start: Group, moves: [Move], end: Group) -> Bool {
  any route: Route { follows(start, moves, route.steps, end) }
}

// The sample before and after each move.
pub spec data Route { steps: List<(Group, Group)> }

pub spec fn follows(start: Group, moves: [Move], steps: [(Group, Group)], end: Group) -> Bool {
  if moves.size == 0 { return same_message(start, end) }
  (before, after) = steps.first() else return false
  same_message(start, before)
    and is_step(before, moves[0], after)
    and follows(after, moves[1..], steps[1..], end)
}

pub spec fn is_step(before: Group, move: Move, after: Group) -> Bool {
  rules.can_move(:group(before), move.within, move.change)
    and rules.is_moved(:group(before), :group(after), move.within, move.change)
}

pub spec fn way_back(moves: [Move]) -> [Move] {
  last = moves.last() else return []
  earlier = way_back(moves[..moves.size - 1])
  if last.inverse() is some(inverse) { [inverse] + earlier } else { earlier }
}

// A forecast tries only the new move, on the sample as it is now. That's enough.
pub proof fn survives_one_more(sample: Group, moves: [Move], now: Group, move: Move) {
  require leads_to(sample, moves, now), leads_to(now, way_back(moves), sample)
  require survives(now, [move])
  claim survives(sample, moves + [move])

  prove every next: Group {
    if leads_to(now, [move], next) and leads_to(next, way_back([move]), now) {
      survives(sample, moves + [move])
    }
  } by {
    joins(sample, moves, now, [move], next)                      // This is the way there.
    joins(next, way_back([move]), now, way_back(moves), sample)  // This is the way back.
  }
}

proof fn joins(start: Group, first: [Move], middle: Group, second: [Move], end: Group) {
  require leads_to(start, first, middle), leads_to(middle, second, end)
  decreases first.size
  claim leads_to(start, first + second, end)

  if first.size == 0 {
    starts_in_any_order(start, middle, second, end)
    return
  }

  prove every route: Route {
    if follows(start, first, route.steps, middle) { leads_to(start, first + second, end) }
  } by {
    (before, after) = route.steps[0]
    joins(after, first[1..], middle, second, end)
    step_toward(before, after, first + second, end)
  }
}

// Once the first move is made, the rest lead just where all of them did.
pub proof fn one_step(start: Group, next: Group, moves: [Move]) {
  require moves.size > 0, is_step(start, moves[0], next)
  claim every end: Group {
    leads_to(start, moves, end) == leads_to(next, moves[1..], end)
  } by {
    step_toward(start, next, moves, end)
  }
}

proof fn step_toward(start: Group, next: Group, moves: [Move], end: Group) {
  require moves.size > 0, is_step(start, moves[0], next)
  claim leads_to(start, moves, end) == leads_to(next, moves[1..], end)

  move = moves[0]
  is_reflexive(:group(start))
  prove every route: Route {
    if follows(next, moves[1..], route.steps, end) { leads_to(start, moves, end) }
  } by {
    steps = [(start, next)] + route.steps
    by_way_of(start, moves, steps, end)
  }

  prove every route: Route {
    if follows(start, moves, route.steps, end) { leads_to(next, moves[1..], end) }
  } by {
    (before, after) = route.steps[0]
    moves_end_alike(
      :group(start),
      :group(before),
      :group(next),
      :group(after),
      move.within,
      move.change,
    )
    starts_in_any_order(next, after, moves[1..], end)
  }
}

proof fn by_way_of(start: Group, moves: [Move], steps: [(Group, Group)], end: Group) {
  require follows(start, moves, steps, end)
  claim leads_to(start, moves, end)
}

pub proof fn dead_end(start: Group, moves: [Move]) {
  require moves.size > 0, not rules.can_move(:group(start), moves[0].within, moves[0].change)
  claim every end: Group { not leads_to(start, moves, end) }

  move = moves[0]
  prove every before: Group {
    if same_message(start, before) { not rules.can_move(:group(before), move.within, move.change) }
  } by {
    is_symmetric(:group(start), :group(before))
    moves_start_alike(:group(before), :group(start), move.within, move.change)
  }
}

pub proof fn starts_in_any_order(start: Group, other: Group, moves: [Move], end: Group) {
  require same_message(start, other), leads_to(other, moves, end)
  claim leads_to(start, moves, end)

  prove every route: Route {
    if follows(other, moves, route.steps, end) { follows(start, moves, route.steps, end) }
  } by {
    is_transitive(
      :group(start),
      :group(other),
      :group(if moves.size == 0 { end } else { route.steps[0].0 }),
    )
  }
}

pub proof fn no_moves(start: Group) {
  claim every end: Group { leads_to(start, [], end) == same_message(start, end) } by {
    if same_message(start, end) { by_way_of(start, [], [], end) }
  }
}
