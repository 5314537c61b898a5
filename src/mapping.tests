import ./helpers { delete, draft_of, flatten_with, lift_x }

test "the report follows each field, and names each harmed sample and the move that harms it" {
  source = `[{"g":[{"x":{"a":1}}],"y":""}, {"g":[{"x":{"a":1}},{"x":{}}],"y":1}, {"g":[]}]`
  nest = Move { within: [], change: :nest(moves.Nesting { field: "x", group: "h" }) }
  found = of(draft_of(source, [delete("y"), lift_x(), nest]))
  expect not found.is_lossless and found.converted_samples == [1, 3]
  expect found.report().join("\n") == """
    Not lossless: 1 held back and 1 with losses, of 3 samples

    FIELDS
      g[]
      (new)    →  h
      g[].x    →  h.x
      g[].x.a  →  h.x.a
      y        →  (deleted)

    MOVES
      1. Delete y
         Samples harmed: 1, 2
      2. Lift x out of g
         Samples harmed: 2
      3. Put x in a new group, h
         Not tried on samples: 2

    SAMPLES THAT DON'T CONVERT BACK
      Sample 1. Converts back with 1 difference
        y was "", and comes back missing
      Sample 2. Held back at move 2: the items of g disagree on x
        [1] \{"a":1}
        [2] \{}
    """
}

test "with no moves, the report just lists the fields" {
  expect of(draft_of(`{"a.b":1}`)).report() == ["Lossless on 1 sample", "", "FIELDS", `  "a.b"`]
}

test "the report tells a flattened list and a field with nowhere to go from what's deleted" {
  source = `{"a":{"old":[{"j":1,"k":2,"z":{"y":3},"b":[{"n":4}]}]}}`
  rename = Move { within: [], change: :rename(moves.Renaming { from: "old", to: "c" }) }
  made = [
    rename,
    Move { ..delete("j"), within: ["c"] },
    flatten_with(["k"]),
    Move { ..delete("k"), within: ["b"] },
  ].map(move => Move { ..move, within: ["a"] + move.within })
  expect of(draft_of(source, made)).report().join("\n").contains("""
    FIELDS
      a
      a.old[].b[]    →  a.b[]
      a.old[].b[].n  →  a.b[].n
      a.old[]        →  (flattened)
      a.old[].j      →  (deleted)
      a.old[].k      →  (deleted)
      a.old[].z      →  (nowhere to go)
      a.old[].z.y    →  (nowhere to go)

    """)
}

test "a field has a fate in the JSON only if a flatten took it away" {
  found = of(draft_of(`{"c":[{"b":[{}]}],"x":1}`, [flatten_with([]), delete("x")]))
  expect json.parse(json.encode(found)).at("fields").json()
    == `[{"from":"c[].b[]","to":"b[]"},{"from":"c[]","fate":"flattened"},{"from":"x"}]`
}
