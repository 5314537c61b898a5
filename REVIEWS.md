# Reviews

## 2027-01-08, at d15491e
Three bugs. None of them gives a wrong verdict, or changes or drops a value in a written sample.

### Bugs, worst first
**1. Selecting a long list beside another takes gigabytes of memory.**

- Input: the one sample that this prints (171 KB). Press ↓ once, to select `members`. Make no move.

      python3 -c 'import json; n = 3000; print(json.dumps({"name": "X",
        "members": [{"id": i, "name": f"M{i}"} for i in range(n)],
        "shares": [{"nr": i, "value": 10} for i in range(n)]}))'

- Right: the row is selected in about a second, in ordinary memory. The analyst is only moving the
  cursor, and README.md gives under a second for a list of 20,000 items.
- Seen, in the release build:

  | Items in each list | Time | Peak memory |
  |-|-|-|
  | 1,000 | 0.8 s | 0.6 GB |
  | 2,000 | 2.9 s | 2.5 GB |
  | 3,000 | 7.4 s | 5.7 GB |
  | 20,000 | I stopped it after 2.4 s | 6 GB and rising |

  At that rate, 20,000 needs about 250 GB, and a run that's killed loses its unwritten moves. Without
  the ↓, starting, writing and quitting on 4,000 takes 0.07 s.

**2. Fields change places without a move, even in a layout that's been agreed.**

- Input: on `{"code":1,"email":"a","phone":"b"}`, rename `code` to `code2` and write. The table's
  headings are `#,code2,email,phone`. Then carry on from that folder with these samples, and write.

      {"code":1,"email":"a"}
      {"code":2,"phone":"b"}
      {"code":3,"email":"a","phone":"b"}

- Right: `email` stays before `phone`. NOTES.md says that "the samples' fields keep the samples'
  order". The mapping and sample 3 both have that order, and no sample has the other.
- Seen: the headings are now `#,code2,phone,email`, sample 3 is written as
  `{"code2":3,"phone":"b","email":"a"}`, and `original_fields` is rewritten as `code`, `phone`,
  `email`. Nothing says so. The other agency gets swapped columns under the same moves. A fresh start
  on the three samples also puts `phone` first.

**3. A move is said to harm a sample that converts back exactly.**

- Input: this sample. Flatten `branches` with `f`, and then bundle by `city` with `b`, as `cities`.

      {"note":"x","firms":[{"name":"A","branches":[{"city":"Tartu"},{"city":"Võru"}]},{"name":"B","branches":[{"city":"Tartu"},{"city":"Võru"}]}]}

- Right: once the bundle is made, nothing says that it harms the sample, which comes back exactly.
  NOTES.md lets a forecast judge one move alone, but the mapping has to tell the truth (rule 5).
- Seen: the top line says "✓ Lossless on 1 sample" while the bottom one says "That harms 1 sample.
  Press u to undo it." The mapping blames no move. Now delete `note` and write. The sample's only
  difference is `note`, but the mapping has "Samples harmed: 1" under the bundle too.

### For the owner to decide
README.md or NOTES.md names or allows each of these. I tried them, and each could hurt a user.

- In the table, the texts `null`, `""` and `[]` look just like those blanks. And an empty text shows
  as `""`, where the ticket asks for no quotes. Both are open questions in NOTES.md.
- A text such as `=1+1` goes into the table as it is, and a spreadsheet may run it. The warning is in
  README.md, which the other agency may never see.
- `w` replaces a converted.csv that was made by hand, without asking, even in a folder with no mapping.
- A copy of converted.jsonl can be taken as samples for its own folder, and is converted twice. After
  "Make t a list", `{"id":1,"t":["a"]}` is written as `{"id":1,"t":[["a"]]}`.
- Lifting `c` out of `[{"c":"Tartu"},"Võru"]` is marked ✓, since `"Võru"` has no say.
- A conflict between a Latin `A` and a Cyrillic `А` shows two values that look the same.

### What I tried, and found sound
Everything was typed into the release build, on a terminal.

- 3,000 random sessions, with all twelve moves, undo and redo, on samples with blanks, mixed shapes
  and lists of lists. Each carried on with the same samples, and then with three other sets. A
  separate converter agreed on the converted, held-back and harmed samples, and the table read back
  as converted.jsonl. Carrying on with the same samples rewrote all five files identically.
- Empty and cut-short files, byte order marks, CR LF, repeated names, huge numbers, 100 levels,
  control characters, and names such as `#`, `a.b`, `a[]` and the empty one.
- Samples linked into the output folder, a linked folder, a folder in a file's place, samples replaced
  during a run, two runs on one folder, and several ways to spell `--out`.
- Terminals from 1 by 1 to 500 by 500, pasted text, clicks behind a dialog, and very long values in
  an account.
- 100,000 samples through 11 moves and a write (8 s in all), a conflict among 100,000 items, and a
  sample with 20,000 fields.
