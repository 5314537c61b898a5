// Converts a sample, converts it back, and says whether it survived. Every verdict that the program
// gives comes from `judge`.
import ./blanks
import ./convert
import ./moves { Move }
import ./problem { Problem }
import ./route { leads_to, survives }
import ./sameness { is_same_message, same_message }
import ./value { Group }

pub type Trip = arrived(Group) | stopped(Obstacle)

// `move` is a position in the list of moves. There's a problem for each place where it stops.
pub data Obstacle { move: Size, problems: List<Problem> } where problems.size > 0

pub type Outcome =
  | exact(converted: Group)
  | lossy(converted: Group, way_back: Trip)
  | held_back(Obstacle)

pub fn forward(sample: Group, moves: [Move]) -> Trip {
  claim every end: Group { arrives_at(result, end) == leads_to(sample, moves, end) }

  var fields = copy sample
  for index, move in moves {
    invariant every end: Group {
      leads_to(fields, moves[index..], end) == leads_to(sample, moves, end)
    }

    spec before = fields
    problems = convert.apply(edit fields, move)
    if not problems.is_empty() {
      proof route.dead_end(before, moves[index..])
      return :stopped(Obstacle { move: index, problems })
    }

    proof route.one_step(before, fields, moves[index..])
  }

  proof route.no_moves(fields)
  :arrived(fields)
}

// This isn't given the original, so it knows only what the receiver of a message would.
pub fn backward(converted: Group, moves: [Move]) -> Trip {
  claim every end: Group {
    arrives_at(result, end) == leads_to(converted, route.way_back(moves), end)
  }

  var fields = copy converted
  for index, move in reverse moves {
    invariant every end: Group {
      leads_to(fields, route.way_back(moves[..index]), end)
        == leads_to(converted, route.way_back(moves), end)
    }

    inverse = move.inverse() else continue
    spec before = fields
    spec rest = route.way_back(moves[..index + 1])
    problems = convert.apply(edit fields, inverse)
    if not problems.is_empty() {
      proof route.dead_end(before, rest)
      return :stopped(Obstacle { move: index, problems })
    }

    proof route.one_step(before, fields, rest)
  }

  proof route.no_moves(fields)
  :arrived(fields)
}

pub spec fn arrives_at(trip: Trip, end: Group) -> Bool {
  trip is :arrived(fields) and same_message(fields, end)
}

// What's shown and written is what the moves make of the sample, and it's held back only if they
// can't be made.
pub spec fn is_outcome_of(outcome: Outcome, sample: Group, moves: [Move]) -> Bool {
  match outcome {
    :exact(converted) =>
      leads_to(sample, moves, converted) and leads_to(converted, route.way_back(moves), sample)
    :lossy(converted, _) => leads_to(sample, moves, converted) and not survives(sample, moves)
    :held_back(_) => every converted: Group { not leads_to(sample, moves, converted) }
  }
}

pub fn judge(sample: Group, moves: [Move]) -> Outcome {
  claim (result is :exact(_)) == survives(sample, moves)
  claim is_outcome_of(result, sample, moves)

  // A sample isn't exact if, anywhere in it, one kind of blank comes back as another, or as a
  // value.
  claim if result is :exact(converted) {
    backward(converted, moves) is :arrived(returned)
      and blanks.same_blanks(:group(returned), :group(sample))
  }

  // What's shown and written is the very sample that was converted back.
  claim match forward(sample, moves) {
    :arrived(converted) =>
      result is :exact(given) | :lossy(given, _) and identical(given, converted)
    :stopped(_) => result is :held_back(_)
  }

  match take forward(sample, moves) {
    :stopped(obstacle) => :held_back(obstacle)
    :arrived(converted) => {
      proof sameness.is_reflexive(:group(converted))
      prove every other: Group {
        if same_message(converted, other) and leads_to(other, route.way_back(moves), sample) {
          leads_to(converted, route.way_back(moves), sample)
        }
      } by {
        route.starts_in_any_order(converted, other, route.way_back(moves), sample)
      }

      way_back = backward(converted, moves)
      if way_back is :arrived(returned) and is_same_message(returned, sample) {
        proof blanks.sameness_keeps_blanks(:group(returned), :group(sample))
        return :exact(converted)
      }

      :lossy(converted, way_back)
    }
  }
}

// Returns the positions of the moves that harm the sample, each judged on what it's given. One that
// seems to may do no harm after all, if the way back through the earlier moves makes up for it.
pub fn harmful_moves(sample: Group, moves: [Move]) -> List<Size> {
  // No move is blamed for a sample that comes back exactly from the moves up to and including it.
  claim every at in result { at < moves.size and not survives(sample, moves[..at + 1]) }

  var found = List<Size>(), current = sample
  for at in 0..moves.size {
    outcome = judge(current, moves[at..at + 1])
    if outcome is not :exact(_) and judge(sample, moves[..at + 1]) is not :exact(_) {
      found.push(at)
    }

    current = outcome.converted() else break
  }

  found
}

pub fn Outcome.converted(self) -> read Group? {
  match self {
    :exact(converted) | :lossy(converted, _) => converted
    :held_back(_) => none
  }
}
