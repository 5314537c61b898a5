// Why a sample can't go through a move.
import ./blanks { tells_blanks_apart }
import ./layout { join_path, spelled }
import ./value { Value }

// `place` is the path in the sample to the group or item where it happened, such as branches[2].
pub data Problem { cause: Cause, place: Text = "" }

// `places` says where in the group's list each of the `values` is, such as [2] or [1][3].
pub type Cause =
  // What each item has in a field that has to become one value.
  | disagree(group: Text, field: Text, places: List<Text>, values: List<Value?>)
  // `found` is what the sample has in place of the group.
  | nowhere_to_go(group: Text, field: Text, found: Value?)
  // Only some items have the field, and a list can't say which.
  | gaps(group: Text, field: Text, places: List<Text>, values: List<Value?>)
  // `found` was to be dealt out, and doesn't have one value for each of the group's objects.
  | uneven(group: Text, field: Text, found: Value, objects: Size)
  // A list that has to become one value is empty, or its items differ.
  | not_one_value(field: Text, values: List<Value?>)
  | name_taken(Text)
  | not_a_list(field: Text, found: Value)
  | not_an_object(item: Value)
  // An outer item can't be flattened without inner items, or with a field that isn't to be copied.
  | no_items(field: Text, found: Value?)
  | not_copied(field: Text)

// Returns the same problems as they're seen from one level further out.
pub fn seen_from_outside(take problems: List<Problem>, step: Str) -> List<Problem> {
  for edit problem in problems {
    is_joined = problem.place.is_empty() or problem.place.starts_with("[")
    problem.place = if is_joined { "{step}{problem.place}" } else { "{step}.{problem.place}" }
  }

  problems
}

pub fn Problem.summary(self) -> Text {
  match @cause {
    :disagree(group, field, _, _) => "the items of {@path(group)} disagree on {spelled(field)}"
    :nowhere_to_go(group, field, found) => {
      "{spelled(field)} has nowhere to go, as {@path(group)} is {shown(found)}"
    }
    :gaps(group, field, _, _) => "only some items of {@path(group)} have {spelled(field)}"
    :uneven(group, field, found, objects) => {
      count = objects.with_noun("object", "objects")
      "{@path(group)} has {count}, but {spelled(field)} is {shown(found)}"
    }
    :not_one_value(field, []) => "{@path(field)} is an empty list, which has no value to keep"
    :not_one_value(field, _) => "the items of {@path(field)} differ"
    :name_taken(name) => "there's already a field called {@path(name)}"
    :not_a_list(field, found) => "{@path(field)} isn't a list, but {shown(found)}"
    :not_an_object(item) => "{@place} is {shown(item)}, which isn't an object"
    :no_items(field, found) => "{@place} has nowhere to go, as {@path(field)} is {shown(found)}"
    :not_copied(field) => "{@path(field)} has nowhere to go, as the move doesn't copy it"
  }
}

// Returns a line for each of the values that conflict.
pub fn Problem.details(self) -> List<Text> {
  var lines = List<Text>()
  for index, value in @values() { lines.push("{@place_of(index)} {shown(value)}") }
  lines
}

fn Problem.place_of(self, index: Size) -> Text {
  :disagree(_, _, places, _) | :gaps(_, _, places, _) = @cause else return "[{index + 1}]"
  places[index]
}

// Returns the positions of the few details that show the conflict: the first value, and the first
// that differs from it. A list can hold values that differ, so for gaps there's the first gap too.
pub fn Problem.evidence(self) -> List<Size> {
  values = @values()
  first = values.first() else return []
  var found: List<Size> = [0]
  if values.find_where(value => value != first) is some(at) { found.push(at) }
  if @cause is :gaps(_, _, _, _) and values.find(none) is some(at) { found.push_unique(at) }
  found
}

fn Problem.values(self) -> [Value?] {
  :disagree(_, _, _, values) | :gaps(_, _, _, values) | :not_one_value(_, values) =
    @cause else return []
  values
}

fn Problem.path(self, name: Str) -> Text { join_path(@place, spelled(name)) }

pub fn shown(value: Value?) -> Text {
  claim tells_blanks_apart(result, value)

  value?.json(", ") else "missing"
}
