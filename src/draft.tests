import ./helpers { bundle_by, draft_of, flatten_with, lift_x, nest_x, rename_x, single_x, sink_x }
import ./outline
import ./samples

fn Draft.paths(self) -> List<Text> { outline.rows(@fields, @converted()).map(row => row.path) }

test "one sample that doesn't come back is enough to spoil the verdict" {
  expect draft_of(`[{"g":[{"x":1},{"x":1}]}, {}]`, [lift_x()]).verdict() == "Lossless on 2 samples"
  expect draft_of(`[{"g":[{"x":1},{"x":1}]}, {"g":[{"x":1},{}]}]`, [lift_x()]).verdict()
    == "Not lossless: 1 held back and 0 with losses, of 2 samples"
  expect draft_of(`[{"x":1}, {"x":1,"g":{}}]`, [sink_x(true)]).verdict()
    == "Not lossless: 0 held back and 1 with losses, of 2 samples"
}

test "lifting the address exposes every business whose branches disagree" {
  transfer = moves.Transfer { group: "branches", inner: "address", outer: "address" }
  expect Draft.new(samples.built_in()).harmed_by(Move { within: [], change: :lift(transfer) })
    == [1, 5, 6]
}

test "a field lands beside the place that it left" {
  expect draft_of(`{"g":[{"x":{"a":1},"y":2}],"z":3}`, [lift_x()]).paths()
    == ["g[]", "g[].y", "x", "x.a", "z"]
  expect draft_of(`{"x":1,"g":{"y":2}}`, [sink_x()]).paths() == ["g", "g.x", "g.y"]
  expect draft_of(`{"g":{"y":2},"x":1}`, [sink_x()]).paths() == ["g", "g.y", "g.x"]
}

test "a move that doesn't fit the layout is refused, even if no one sample has the clash" {
  expect draft_of(`[{"x":1}, {"g":{"x":2}}]`, [each(lift_x(), sink_x())]) fails rearrange.Misfit {
    reason: "there's already a field called x",
  }

  expect draft_of(`{"x":1,"g":2}`, [sink_x()]) fails rearrange.Misfit { reason: "g isn't a group" }
  expect draft_of(`{"g":{}}`, [lift_x()]) fails rearrange.Misfit {
    reason: "there's no field called x",
  }
}

test "a move can't merge two fields of different samples, or make single what isn't a list" {
  expect draft_of(`[{"x":1}, {"g":{}}]`, [each(rename_x(), nest_x())]) fails rearrange.Misfit {
    reason: "there's already a field called g",
  }

  expect draft_of(`{"x":1}`, [single_x()]) fails rearrange.Misfit { reason: "x isn't a list" }
}

test "a bundled or a flattened list takes the old list's place, with the shared fields first" {
  expect draft_of(`{"a":1,"b":[{"n":1,"k":{"x":2}}],"z":3}`, [bundle_by(["k"])]).paths()
    == ["a", "c[]", "c[].k", "c[].k.x", "c[].b[]", "c[].b[].n", "z"]
  expect draft_of(`{"a":1,"c":[{"j":1,"b":[{"n":1}],"k":[2]}],"z":3}`, [flatten_with(["k", "j"])])
      .paths()
    == ["a", "b[]", "b[].j", "b[].k[]", "b[].n", "z"]
}

test "neither a bundle nor a flatten can merge two fields of different samples" {
  (source, move, name) = each(
    (`[{"b":[{"k":1}]}, {"c":1}]`, bundle_by(["k"]), "c"),
    (`[{"c":[{"k":1,"b":[{}]}]}, {"b":1}]`, flatten_with(["k"]), "b"),
    (`[{"c":[{"k":1,"b":[{}]}]}, {"c":[{"b":[{"k":1}]}]}]`, flatten_with(["k"]), "k"),
  )
  expect draft_of(source, [move]) fails rearrange.Misfit {
    reason: "there's already a field called {name}",
  }
}
