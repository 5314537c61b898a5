// Decides the order of a layout's fields, which only a move changes after that. The `known` fields
// are those of a mapping that's being carried on. They keep their order, and the others are placed
// among them.
import graph { Graph }
import ./layout { Field }
import ./value { Group }

// Returns the `known` names in their own order, with the groups' other names among them. Each of
// those goes just after the last one that it follows in any group, or first if it follows none.
pub fn order(known: [Text], groups: [read Group]) -> List<Text> {
  // The names are numbered as they first appear, and each has the numbers of those that it follows.
  var seen = Map.of(known, name => (name, Set<Int>()))
  for group in groups {
    var previous: Int? = none
    for name, _ in group {
      at = seen.position_or_insert(name, Set())
      if previous is some(other) and at >= known.size { seen.value_at(at).add(other) }
      previous = at
    }
  }

  // A name is placed only after all that it follows, so it ends up after every one of them.
  follows = without_circles(Graph.of_lists(seen.map((_, others) => others.keys())))
  var placed = List.filled_by(known.size, at => u32(at))
  for at in follows.postorder(List.filled_by(follows.node_count, at => at)) {
    if at < known.size { continue }
    leaders = follows.successors(at)
    last = placed.find_last_where(other => leaders.has(other))
    placed.insert(if last is some(place) { place + 1 } else { 0 }, at)
  }

  placed.map(at => seen.key_at(at))
}

// Where the groups contradict each other, a name doesn't follow one that first appears later.
fn without_circles(follows: Graph) -> Graph {
  circles = follows.strongly_connected_components().labels
  follows.filter_edges((at, edge) => edge.target < at or circles[edge.target] != circles[at])
}

// Puts the fields in the order of their namesakes in `known`, at every depth. Each of the others
// stays just after the one that it follows.
pub fn put_in_known_order(edit fields: List<Field>, known: [Field]) {
  var positions = Map<Text, Size>()
  for at, field in known { positions[field.name] = at }

  // Each of the others gets the rank of the field before it, and the sort is stable.
  var ranks = Map<Text, Int>(), rank = -1
  for edit field in fields {
    if positions.get(field.name) is some(at) {
      put_in_known_order(edit field.fields, known[at].fields)
      rank = at
    }

    ranks[field.name] = rank
  }

  fields.sort_by_int(field => ranks[field.name])
}
