# Reviews

## 2027-01-08, at d15491e
Three bugs. None of them gives a wrong verdict, or changes or drops a value in a written sample.

### Bugs, worst first
**1. Selecting a long list beside another takes gigabytes of memory.**

- Input: the one sample that this prints (171 KB). Press ↓ once, to select `members`. Make no move.

      python3 -c 'import json; n = 3000; print(json.dumps({"name": "X",
        "members": [{"id": i, "name": f"M{i}"} for i in range(n)],
        "shares": [{"nr": i, "value": 10} for i in range(n)]}))'

- Right: the row is selected in about a second, in ordinary memory. The analyst is only moving the
  cursor, and README.md gives under a second for a list of 20,000 items.
- Seen, in the release build:

  | Items in each list | Time | Peak memory |
  |-|-|-|
  | 1,000 | 0.8 s | 0.6 GB |
  | 2,000 | 2.9 s | 2.5 GB |
  | 3,000 | 7.4 s | 5.7 GB |
  | 20,000 | I stopped it after 2.4 s | 6 GB and rising |

  At that rate, 20,000 needs about 250 GB, and a run that's killed loses its unwritten moves. Without
  the ↓, starting, writing and quitting on 4,000 takes 0.07 s.

**2. Fields change places without a move, even in a layout that's been agreed.**

- Input: on `{"code":1,"email":"a","phone":"b"}`, rename `code` to `code2` and write. The table's
  headings are `#,code2,email,phone`. Then carry on from that folder with these samples, and write.

      {"code":1,"email":"a"}
      {"code":2,"phone":"b"}
      {"code":3,"email":"a","phone":"b"}

- Right: `email` stays before `phone`. NOTES.md says that "the samples' fields keep the samples'
  order". The mapping and sample 3 both have that order, and no sample has the other.
- Seen: the headings are now `#,code2,phone,email`, sample 3 is written as
  `{"code2":3,"phone":"b","email":"a"}`, and `original_fields` is rewritten as `code`, `phone`,
  `email`. Nothing says so. The other agency gets swapped columns under the same moves. A fresh start
  on the three samples also puts `phone` first.

**3. A move is said to harm a sample that converts back exactly.**

- Input: this sample. Flatten `branches` with `f`, and then bundle by `city` with `b`, as `cities`.

      {"note":"x","firms":[{"name":"A","branches":[{"city":"Tartu"},{"city":"Võru"}]},{"name":"B","branches":[{"city":"Tartu"},{"city":"Võru"}]}]}

- Right: once the bundle is made, nothing says that it harms the sample, which comes back exactly.
  NOTES.md lets a forecast judge one move alone, but the mapping has to tell the truth (rule 5).
- Seen: the top line says "✓ Lossless on 1 sample" while the bottom one says "That harms 1 sample.
  Press u to undo it." The mapping blames no move. Now delete `note` and write. The sample's only
  difference is `note`, but the mapping has "Samples harmed: 1" under the bundle too.

### For the owner to decide
README.md or NOTES.md names or allows each of these. I tried them, and each could hurt a user.

- In the table, the texts `null`, `""` and `[]` look just like those blanks. And an empty text shows
  as `""`, where the ticket asks for no quotes. Both are open questions in NOTES.md.
- A text such as `=1+1` goes into the table as it is, and a spreadsheet may run it. The warning is in
  README.md, which the other agency may never see.
- `w` replaces a converted.csv that was made by hand, without asking, even in a folder with no mapping.
- A copy of converted.jsonl can be taken as samples for its own folder, and is converted twice. After
  "Make t a list", `{"id":1,"t":["a"]}` is written as `{"id":1,"t":[["a"]]}`.
- Lifting `c` out of `[{"c":"Tartu"},"Võru"]` is marked ✓, since `"Võru"` has no say.
- A conflict between a Latin `A` and a Cyrillic `А` shows two values that look the same.

### What I tried, and found sound
Everything was typed into the release build, on a terminal.

- 3,000 random sessions, with all twelve moves, undo and redo, on samples with blanks, mixed shapes
  and lists of lists. Each carried on with the same samples, and then with three other sets. A
  separate converter agreed on the converted, held-back and harmed samples, and the table read back
  as converted.jsonl. Carrying on with the same samples rewrote all five files identically.
- Empty and cut-short files, byte order marks, CR LF, repeated names, huge numbers, 100 levels,
  control characters, and names such as `#`, `a.b`, `a[]` and the empty one.
- Samples linked into the output folder, a linked folder, a folder in a file's place, samples replaced
  during a run, two runs on one folder, and several ways to spell `--out`.
- Terminals from 1 by 1 to 500 by 500, pasted text, clicks behind a dialog, and very long values in
  an account.
- 100,000 samples through 11 moves and a write (8 s in all), a conflict among 100,000 items, and a
  sample with 20,000 fields.

## 2027-01-08, a second review, at 746633c
Six more bugs, of which the last two are small. None gives a wrong verdict or changes a written value.
This review looked at the live screen, keys typed while the program is busy, and the files that a
write replaces. All of it was on the release build, and at 80 by 24 except for one resize.

### Bugs, worst first
**1. Pressing Ctrl-C twice while the program is busy loses the unwritten moves, and nothing is asked.**

- Input: the samples that this prints. Press `l`, which makes a move, and then ↓ twice, which takes
  about 2 s. While the screen stands still, press Ctrl-C, and again half a second later.

      python3 -c 'import json
      for i in range(2000): print(json.dumps({"name": "X", "by_id": {f"G{i}": {"v": 1}}}))'

- Right: the analyst sees the question before a key can discard the moves (NOTES.md, rule 7). Ctrl-C
  may end the program "at the question itself", but here there's none on the screen. Pressing it again
  is what anyone does when a program doesn't answer.
- Seen: the program finishes its work, exits with status 130, and writes nothing. "Your latest moves
  aren't written" is never sent to the terminal.

**2. If a list's items have differently named fields, every key takes seconds and gigabytes.**

- Input: the one sample that this prints (218 KB). Start, and press `?`. Make no move, and leave the
  selection on `name`.

      python3 -c 'import json; print(json.dumps({"name": "X",
        "members": [{"name": f"M{i}", "shares": {f"S{i}": 10}} for i in range(5000)]}))'

- Right: the help opens at once. It takes 0.02 s and 15 MB if every share is named `S`. README.md and
  NOTES.md warn only of slow forecasts and a large table, and `?` needs neither.
- Seen: starting, opening the help and closing it each take about this long.

  | Items | Time | Peak memory |
  |-|-|-|
  | 1,000 | 0.8 s | 0.25 GB |
  | 3,000 | 8 s | 2.2 GB |
  | 5,000 | 21 s | 6.0 GB |
  | 20,000 such as `{"id":1,"paid":{"2024-01-02":10}}`, with 365 different dates | 7 s | 1.8 GB |

  Unlike the first review's bug 1, this needs only one list, and it needn't be selected.

**3. If mapping.json is a link to a file beside it, `w` deletes the other four files and writes none.**

- Input: on `{"a":1,"b":2}` with `--out o`, press `l`, `w` and `q`. Give the mapping a version's name
  with `cd o; mv mapping.json v1.json; ln -s v1.json mapping.json`. Start again, and press `w`.
- Right: the write succeeds, or is refused with the folder untouched, as it is when the link leads out
  of the folder. NOTES.md lets a write that's cut short leave files missing, but this one can never
  succeed.
- Seen: the run carries on from the mapping, and `w` then says `Not written: "o/mapping.json": access
  is denied`. mapping.txt, converted.jsonl, converted.csv and held-back.jsonl are gone. Another `w`
  fails the same way, and nothing says that the link is the reason.

**4. A write makes private files readable by everyone.**

- Input: with a umask of 022, press `l` and `w`, run `chmod 600 o/*`, and press `w` again.
- Right: all five files stay private, as their owner set them.
- Seen: mapping.json stays at 600. The other four, including every file of samples, become 644.

**5. A conflict between kinds of hyphen shows values that look the same.**

- Input: lift `c` in `{"b":[{"c":"Kohtla-Järve"},{"c":"Kohtla\u2011Järve"},{"c":"Kohtla\u2010Järve"}]}`.
  U+2011 is the non-breaking hyphen, which comes with text that's copied from a document.
- Right: the account tells them apart. README.md names just two things that can still look the same,
  which are letters of different alphabets and a space where a line wraps.
- Seen: `[1] "Kohtla-Järve"`, `[2] "Kohtla‑Järve"` and `[3] "Kohtla‐Järve"`, with no escapes.

**6. Undoing a flatten of a wide record hides every panel.**

- Input: the sample that this prints. Press `x`, End, ↑, `f` and `u`.

      python3 -c 'import json; print(json.dumps({"x": 1,
        "firms": [{**{f"registered_field_{i}": i for i in range(70)}, "br": [{"c": 1}]}]}))'

- Right: the outline stays in view, and so does the sample's difference or a word that there's more
  (rule 8).
- Seen: the notice "Undone: Flatten br out of firms, copying …" fills all 23 rows under the verdict,
  until the next key.

### For the owner to decide
- NOTES.md gives 12 s for selecting among groups that are named by an id. It grows with the square of
  their number, and one sample is enough. With 20,000 members such as `"M1":{"name":"a","share":1}` in
  one group (729 KB), a single ↓ takes 2 minutes. That makes bug 1 easy to meet.
- If the way back stops, the account leaves out what else was lost. On
  `{"email":"a@x","b":[{"k":"X"},{"k":"X"}]}`, delete `email`, lift `k` and delete `b`. The account
  names only move 2, the harmless lift, and doesn't mention the email. The mapping blames moves 1 and 3.
- If converted.csv is a link to a shared copy, `w` replaces the link and says "Written". The shared
  copy keeps the old layout.
- A group stays in the mapping as an unchanged field after its last field is lifted out, though no
  converted sample has it.
- `J` and then `K` leave a move that changes nothing, and it's written in the mapping.
- Samples can't be piped in. `cat s.jsonl | reshape /dev/stdin` says "can't use the terminal", while
  `reshape <(cat s.jsonl)` works.

### What I tried, and found sound
- 600 random sessions with all twelve kinds of move, on samples whose values name their own fields.
  Every value was at the path that the mapping's `fields` give. Carrying on, undoing everything,
  writing, redoing everything and writing again gave the same five files.
- Names that repeat only once they're unescaped, an escaped backslash before `ud800`, NUL, U+2028 and
  U+FFFF, a byte order mark on a later line, lone CRs, two arrays in a file, and `-` for the samples.
- Ctrl-\, Ctrl-D, Ctrl-S, Ctrl-Q and Alt with a letter, Ctrl-Z and `fg`, and resizing in a dialog, each
  with a move unwritten.
- Wide characters where an account wraps, a difference of 200,000 items read to its end with `e`, and
  keeping a name that has a tab and a line break in the rename dialog.
- A write that meets a limit on file size. It leaves only the old mapping, and quitting then asks.
