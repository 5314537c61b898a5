import ./helpers { delete, lift_x }
import ./samples

test "the report follows each field, and names each harmed sample and the move that harms it" {
  source = `[{"g":[{"x":{"a":1}}],"y":""}, {"g":[{"x":{"a":1}},{"x":{}}],"y":1}, {"g":[]}]`
  nest = Move { within: [], change: :nest(moves.Nesting { field: "x", group: "h" }) }
  found = of(Draft.new(samples.parse(source)).with_moves([delete("y"), lift_x(), nest]))
  expect not found.is_lossless and found.converted_samples == [1, 3]
  expect found.report().join("\n") == """
    Not lossless: 1 held back and 1 with losses, of 3 samples

    FIELDS
      g[]
      (new)    →  h
      g[].x    →  h.x
      g[].x.a  →  h.x.a
      y        →  (deleted)

    MOVES
      1. Delete y
         Samples harmed: 1, 2
      2. Lift x out of g
         Samples harmed: 2
      3. Put x in a new group, h
         Not tried on samples: 2

    SAMPLES THAT DON'T CONVERT BACK
      Sample 1. Converts back with 1 difference
        y was "", and comes back missing
      Sample 2. Held back at move 2: the items of g disagree on x
        [1] \{"a":1}
        [2] \{}
    """
}

test "with no moves, the report just lists the fields" {
  expect of(Draft.new(samples.parse(`{"a.b":1}`))).report()
    == ["Lossless on 1 sample", "", "FIELDS", `  "a.b"`]
}
