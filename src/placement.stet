// Settles the order of one group's fields.
import graph { Graph }

// Returns the `agreed` names in their own order, with the groups' other names among them. Each of
// those goes just after the last one that it follows in any group, or first if it follows none.
pub fn order<V>(agreed: [Text], groups: [read Map<Text, V>]) -> List<Text> {
  // The names are numbered as they first appear, and each has the numbers of those that it follows.
  var seen = Map.of(agreed, name => (name, Set<Int>()))
  for group in groups {
    var previous: Int? = none
    for name, _ in group {
      at = seen.position_or_insert(name, Set())
      if previous is some(other) and at >= agreed.size { seen.value_at(at).add(other) }
      previous = at
    }
  }

  // A name is placed only after all that it follows, so it ends up after every one of them.
  follows = without_circles(Graph.of_lists(seen.map((_, others) => others.keys())))
  var placed = List.filled_by(agreed.size, at => u32(at))
  for at in follows.postorder(List.filled_by(seen.size, at => at)) {
    if at < agreed.size { continue }
    leaders = follows.successors(at)
    last = placed.find_last_where(other => leaders.has(other))
    placed.insert(if last is some(place) { place + 1 } else { 0 }, at)
  }

  placed.map(at => seen.key_at(at))
}

// Where the groups contradict each other, a name doesn't follow one that first appears later.
fn without_circles(follows: Graph) -> Graph {
  circles = follows.strongly_connected_components().labels
  follows.filter_edges((at, edge) => edge.target < at or circles[edge.target] != circles[at])
}
