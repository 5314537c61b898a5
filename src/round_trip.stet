// Converts a sample, converts it back, and says whether it survived. Every verdict that the program
// gives comes from `judge`.
import ./convert
import ./moves { Move }
import ./problem { Problem }
import ./sameness { is_same_message, same_message }
import ./value { Group }

pub type Trip = arrived(Group) | stopped(Obstacle)

// `move` is a position in the list of moves.
pub data Obstacle { move: Size, problem: Problem }

pub type Outcome =
  | exact(converted: Group)
  | lossy(converted: Group, way_back: Trip)
  | held_back(Obstacle)

pub fn forward(sample: Group, moves: [Move]) -> Trip {
  var fields = copy sample
  for index, move in moves {
    convert.apply(edit fields, move) catch problem {
      return :stopped(Obstacle { move: index, problem })
    }
  }

  :arrived(fields)
}

// This isn't given the original, so it knows only what the receiver of a message would.
pub fn backward(converted: Group, moves: [Move]) -> Trip {
  var fields = copy converted
  for index, move in reverse moves {
    inverse = move.inverse() else continue
    convert.apply(edit fields, inverse) catch problem {
      return :stopped(Obstacle { move: index, problem })
    }
  }

  :arrived(fields)
}

pub spec fn survives(sample: Group, moves: [Move]) -> Bool {
  forward(sample, moves) is :arrived(converted)
    and backward(converted, moves) is :arrived(returned)
    and same_message(returned, sample)
}

pub fn judge(sample: Group, moves: [Move]) -> Outcome {
  claim (result is :exact(_)) == survives(sample, moves)

  // What's shown and written is the very sample that was converted back.
  claim match forward(sample, moves) {
    :arrived(converted) =>
      result is :exact(given) | :lossy(given, _) and identical(given, converted)
    :stopped(_) => result is :held_back(_)
  }

  match take forward(sample, moves) {
    :stopped(obstacle) => :held_back(obstacle)
    :arrived(converted) => {
      way_back = backward(converted, moves)
      if way_back is :arrived(returned) and is_same_message(returned, sample) {
        return :exact(converted)
      }

      :lossy(converted, way_back)
    }
  }
}

// Returns the positions of the moves that harm the sample, each judged on what it's given.
pub fn harmful_moves(sample: Group, moves: [Move]) -> List<Size> {
  var found = List<Size>(), current = sample
  for at in 0..moves.size {
    outcome = judge(current, moves[at..at + 1])
    if outcome is not :exact(_) { found.push(at) }
    current = outcome.converted() else break
  }

  found
}

pub fn Outcome.converted(self) -> read Group? {
  match self {
    :exact(converted) | :lossy(converted, _) => converted
    :held_back(_) => none
  }
}
