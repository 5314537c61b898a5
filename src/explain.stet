// Says in words what happened to a sample.
import ./canonical { Form }
import ./layout { join_path, spelled }
import ./problem { shown }
import ./round_trip { Obstacle, Outcome }
import ./unseen
import ./value { Group, Value }

pub data Explanation {
  summary: Text,
  details: List<Text> = [],
  evidence: List<Size> = [],  // The positions of the details to show, if there's no room for all.
}

pub fn Explanation.lines(self) -> List<Text> { [@summary] + @details }

// Returns the positions in `lines` of the summary and the evidence.
pub fn Explanation.essential_lines(self) -> List<Size> { [0] + @evidence.map(at => at + 1) }

pub fn mark(outcome: Outcome) -> Str {
  match outcome {
    :exact(_) => "✓"
    :lossy(_, _) => "≠"
    :held_back(_) => "✗"
  }
}

// Values and names that differ look different too, since what can't be seen is escaped.
pub fn account(sample: Group, outcome: Outcome) -> Explanation {
  Explanation { summary, details, evidence } = take unescaped(sample, outcome)
  var lines = List<Text>()
  for detail in take details { lines.push(unseen.escaped(detail)) }
  Explanation { summary: unseen.escaped(summary), details: lines, evidence }
}

fn unescaped(sample: Group, outcome: Outcome) -> Explanation {
  match outcome {
    :exact(_) => Explanation { summary: "Converts back exactly" }
    :held_back(obstacle) => stopped("Held back at", obstacle)
    :lossy(_, :stopped(obstacle)) => stopped("Can't be converted back through", obstacle)
    :lossy(_, :arrived(returned)) => {
      var details = List<Text>()
      compare_groups(edit details, "", sample, returned)
      Explanation {
        summary: "Converts back with {details.size.with_noun("difference", "differences")}",
        details,
        evidence: [0],
      }
    }
  }
}

// The summary and the evidence are those of the first place, and the others follow its details.
fn stopped(opening: Str, obstacle: Obstacle) -> Explanation {
  first = obstacle.problems[0]
  var details = first.details()
  for other in obstacle.problems[1..] {
    details.push("Also, {other.summary()}")
    details.append(other.details())
  }

  Explanation {
    summary: "{opening} move {obstacle.move + 1}: {first.summary()}",
    details,
    evidence: first.evidence(),
  }
}

fn compare_groups(edit differences: List<Text>, path: Str, before: Group, after: Group) {
  for name in before.keys() + after.keys().filter(name => not before.has(name)) {
    compare(edit differences, join_path(path, spelled(name)), before.get(name), after.get(name))
  }
}

fn compare(edit differences: List<Text>, path: Str, before: Value?, after: Value?) {
  if before is some(:group(was)) and after is some(:group(now)) {
    compare_groups(edit differences, path, was, now)
  } else if before is some(:list(was)) and after is some(:list(now)) and was.size == now.size {
    if old_places(was, now) is some(places) {
      listed = places.map(at => "{at + 1}").join(", ")
      return differences.push("{path} comes back in another order: {listed}")
    }

    for index, item in was {
      compare(edit differences, "{path}[{index + 1}]", item, now[index])
    }
  } else if before != after {
    differences.push("{path} was {shown(before)}, and comes back {shown(after)}")
  }
}

// Returns where each of `now` was, if two lists of one size have the same items in different
// orders. Equal items take their places lowest first.
fn old_places(was: [Value], now: [Value]) -> List<Size>? {
  // This runs for each frame, and most lists can be ruled out by their first item that differs.
  var first: Size = 0
  while first < was.size and was[first] == now[first] { first += 1 }
  if not was[first..].has(try now.get(first)) { return none }

  var unused = Map<Form, List<Size>>(), places = List<Size>()
  for at, item in reverse was { unused.get_or_insert(canonical.form(item), []).push(at) }
  for item in now {
    edit equals = unused.get(canonical.form(item)) else return none
    places.push(try equals.pop())
  }

  places
}
