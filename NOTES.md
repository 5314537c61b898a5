# Notes

## Open questions about the spec
None.

## Rules that must always hold
1. A change is called lossless only if converting back reproduces every sample exactly. Converting
   back sees only the converted sample and the mapping.
2. Every sample is either converted, or held back with a reason. When values conflict, the program
   never picks one, and holds the sample back.
3. A missing field, `null`, `""`, `{}` and `[]` stay distinct, from reading to writing. In one column
   of the table, a text never gets the same cell as one of those, or as a different text.
4. A sample's account has every place where a move stops it. On a terminal of 80 by 24 or more, every
   conflicting value and every difference of the shown sample can be read in full, and none is left
   out of view without the analyst being told.
5. Neither bundling nor flattening drops or duplicates an item of the flat list, and each item stays
   with its own values. Two items share a bundle just when their values are exactly the same.
6. The written mapping tells the truth about the samples that are written beside it. The table has
   just the samples of converted.jsonl, in the same order, with each value under its own field's
   heading, and writing it changes nothing in the other four files.
7. The analyst's samples file is never changed, and undo gives back exactly what was there.
8. No key ends the program with moves unwritten, except `d` at the question that `q` and Ctrl-C ask.
   Once a write has failed or been refused, they ask until one succeeds, whatever is undone meanwhile.
9. A write never erases moves that its own run hasn't shown.
10. Carrying on from a mapping never drops one of its moves or fields, and never changes the order of
    its fields among themselves. Whatever other fields it brings to the outline, the same samples and
    moves give the same verdict, marks and written samples, apart from their fields' order.

## Other rules that a user would notice

### Samples and the outline
- "Exactly" means the same fields, the same list items in the same order, the same characters in each
  text, and each number as it was written (`1.0` isn't `1`). The order of a group's fields, spacing
  and escapes (`\u00f5` for `õ`) aren't compared.
- A samples file is refused if it repeats a name in an object, or has half a surrogate pair.
- A field is optional if some sample lacks it, repeats if it's a list in any sample, and is a group if
  it's an object in any sample. Held-back samples aren't in the outline's counts.
- The outline is 40 columns wide, and widens to fit its rows, up to half of the screen. A row that
  still doesn't fit loses its counts first, and then the end of its name, but keeps its `[]` and `?`.

### Moves
- In a lift, an item that lacks the field disagrees with an item that has it, even as `null` or `""`.
  An item that isn't an object is left as it is, so lifting `city` out of
  `[{"city":"Tartu"}, "Võru", null]` gives Tartu, and is lossless.
- A lift out of a group that doesn't repeat is always on demand. A move into one is on demand only if
  some sample has the field and lacks the group. No move creates an item of a list.
- Making a field a single value leaves a value that isn't a list as it is, which counts as a loss.
- A moved field whose name is taken gets another, such as `branches_address` or `address_2`. In a
  bundle, so does a field that's named as its list, as in `b_b`. A field that a flatten copies keeps
  its name unless the inner items have that name.
- The list of bundles can't take a blank name, the old list's name or that of a field beside it. A
  flat list may have the name of the outer list that it replaces.
- A flattened item has its outer item's fields first.
- Several `K` and `J` presses in a row on one field are one move, and one undo. Any other key ends
  that move.

### Forecasts
- Once something has been lost, a harmless move is marked "no new harm" and never "lossless".
- While any sample is held back, a forecast that would be green is yellow, and the choice of groups
  says how many weren't tried, as the forecast panel does.
- If a move is too large to try on one sample, it's tried on none. If none of several groups was
  tried, their one row says "not tried".
- The forecast panel grows if a field has more than six kinds of move, so that all are in view.

### Accounts
- An account follows the sample's order, both for the places where a move stops it, on the way there
  or back, and for the fields of a value that it quotes. But if several fields of one outer item stop
  a flatten, an earlier move in that item may have changed their order. Each place after the first
  begins "Also,". In mapping.json, the first is the `reason`, and the others follow its values in
  `details`.
- An item is named by its place in its list, so a conflicting value is labeled `[3]`, or `[1][2]` in
  a list of lists. When a list comes back in another order, equal items take their places lowest
  first.
- An account's escapes cover names as well as values. The sample's own panel, the outline and a
  mapping's fields and moves have none. An invisible character is one that Unicode calls a format
  character or ignorable by default, or else U+2800 or U+1D159.
- An account that doesn't fit its panel keeps at least the start of its summary and of its first
  difference, or of its first value and the first that differs from that. If `c` was stopped, it
  keeps the first missing value too. Others follow in order, for as long as they fit whole.

### Writing and quitting
- Nothing is written until `w`, so a signal or a closed terminal loses the unwritten moves. Ctrl-C
  asks about them whatever is open. It drops a half-typed name or an unconfirmed choice, and going
  back shows the outline. At the question itself, it leaves the question open. With nothing
  unwritten, it ends the program with status 130.
- A write that's cut short may leave files missing, but never files from two mappings.
- mapping.txt marks a flatten's outer list `(flattened)`, and an outer field that it doesn't copy
  `(nowhere to go)`.
- In the table, a field that only the mapping brings has a column of empty cells. A group that doesn't
  repeat, has no fields and is in no converted sample has no column. A value that isn't a list, in a
  field that repeats, goes in that field's one column.
- A cell that begins with U+FEFF goes in double quotes too, so that no reader drops that character.

### Starting and carrying on
- The program doesn't start if the samples are one of the files that it would write, or if the
  folder's mapping can't be read. A mapping.json that's a link can be read only if it leads to a file
  in the folder.
- A mapping with no moves is ignored. Any other can't be overruled from the screen. Move the file
  away, or choose another folder.
- A field takes the wider of its shapes in the mapping and in the samples. So a mapping carries on if
  new samples have a text or a number in place of its group or list, and the verdict shows any harm.
  But a group that had no fields is known to be a group only if a move goes into it, or a sample has
  it as one.
- A field that the mapping lacks is placed in the original layout, and then the moves are made, so it
  doesn't go along with its neighbor. After "Put code last", a new `fax` that follows `code` in the
  samples stays where `code` was.
- A mapping with no `original_fields` doesn't have the original layout's order, so the new layout's
  stands in for it. That shows if one of its moves is undone.
