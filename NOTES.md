# Notes

## Open questions about the spec
- Is it right to refuse a move that would add over 10,000,000 values to a sample? The ticket only lets
  it go untried. But making it could run out of memory, and rule 7 forbids a key that loses moves.
- Should a new field go along when a move takes away the one that it follows? It doesn't now: it's
  placed in the original layout, and then the moves are made. After "Put code last", a new `fax` that
  follows `code` in the samples stays where `code` was.

## Rules that must always hold
1. A change is called lossless only if converting back reproduces every sample exactly. Converting
   back sees only the converted sample and the mapping.
2. When values conflict, the program never picks one. It holds the sample back and shows them all.
3. A missing field, `null`, `""`, `{}` and `[]` stay distinct, from reading to writing.
4. Every sample is accounted for: it's either converted, or held back with a reason.
5. The written mapping tells the truth about the samples that are written beside it.
6. The analyst's samples file is never changed, and undo gives back exactly what was there.
7. No key but `d` at the question ends the program with moves unwritten.
8. On a terminal of 80 by 24 or more, every conflicting value and every difference of the shown
   sample can be read in full, and none is left out of view without the analyst being told.
9. A write never erases moves that its own run hasn't shown.
10. Every place where a move stops a sample is in that sample's account.
11. Carrying on from a mapping never drops one of its moves or fields, and never changes the order of
    its fields among themselves.
12. For the same samples and moves, the verdict, the marks and the written samples are the same,
    apart from their fields' order, whatever other fields a mapping brings to the outline.
13. Neither bundling nor flattening drops or duplicates an item of the flat list, and each item stays
    with its own values. Two items share a bundle just when their values are exactly the same.
14. The table has just the samples of converted.jsonl, in the same order, and each value is under its
    own field's heading. Writing it changes nothing in the other four files.
15. In one column of the table, a text never gets the same cell as a blank, a missing field or a
    different text.

## Other rules that a user would notice
- "Exactly" means the same fields, the same list items in the same order, the same characters in each
  text, and each number as it was written (`1.0` isn't `1`). The order of a group's fields, spacing
  and escapes (`\u00f5` for `õ`) aren't compared.
- A field is optional if some sample lacks it.
- A move that loses information may be made. The screen and the mapping name each sample it harms.
- A samples file is refused if it repeats a name in an object, has half a surrogate pair, or nests
  more than 100 levels deep (the JSON reader's limit).
- A field that's a list in any sample repeats, and one that's an object in any sample is a group.
- The outline is 40 columns wide, and widens to fit its rows, up to half of the screen. A row that
  still doesn't fit loses its counts first, and then the end of its name, but keeps its `[]` and `?`.
- An item that lacks a field disagrees with an item that has it, even as `null` or `""`.
- A list item that isn't an object, such as a `null`, is left as it is and has no say in a lift.
  Lifting `city` out of `[{"city":"Tartu"}, "Võru", null]` gives Tartu, and is lossless.
- A conflicting value is labeled with its item's place in the list, such as `[3]`, or `[1][2]` in a
  list of lists.
- An account gives the places where a move stops a sample in the sample's order, on the way there or
  back. Each one after the first begins "Also,". In mapping.json, the first is the `reason`, and the
  others follow its values in `details`. If several fields of one outer item stop a flatten, an
  earlier move in that item may have changed their order.
- Later moves aren't tried on a held-back sample, and it isn't in the outline's counts. While any
  is held back, the forecast panel and the choice of groups say how many weren't tried, and a
  forecast that would be green is yellow.
- An account's escapes cover names as well as values. The sample's own panel, the outline and a
  mapping's fields and moves have none. An invisible character is one that Unicode calls a format
  character or ignorable by default, or else U+2800 or U+1D159.
- An account that doesn't fit its panel keeps at least the start of its summary and of its first
  difference, or of its first value and the first that differs from that. If `c` was stopped, it
  keeps the first missing value too. Others follow in order, for as long as they fit whole.
- A forecast judges one move on the samples as they are now. Once something has been lost, a
  harmless move is marked "no new harm" and never "lossless".
- Selecting a field tries a move into each group beside it, on every sample. That takes 2 seconds
  among 100 groups on 200 samples, and 12 seconds if 5,000 samples each name a group by an id.
- If a move is too large to try on one sample, it's tried on none. Among several groups it counts as
  not safe, and if none was tried, their one row says "not tried".
- The limits on a move's size go by one sample, and not by all of them together. They don't apply to
  the moves of a mapping that's carried on.
- A lift out of a group that doesn't repeat is always on demand. A move into one is on demand only if
  some sample has the field and lacks the group. No move creates an item of a list.
- A moved field whose name is taken gets another, such as `branches_address` or `address_2`.
- Bundles come in the order of their first items, and keep their items in order. Items that lack the
  field share a bundle that lacks it too. A field that's named as its list is renamed, as in `b_b`.
- The list of bundles can't take a blank name, the old list's name or that of a field beside it.
- A flattened item has its outer item's fields first. A copied field keeps its name unless the inner
  items have that name. The flat list may have the name of the outer list that it replaces.
- The list that a bundle or a flatten replaces may be missing, `null` or `[]`, and the new one is then
  the same. Any other value, or an item that isn't an object, holds the sample back. That includes a
  list in a list, so the new lists are never lists of lists.
- A flatten also holds a sample back for each outer item whose inner list is missing, `null` or `[]`,
  and for each outer field that it doesn't copy, which only later samples can bring. The mapping for
  people marks such a field `(nowhere to go)`, and the outer list `(flattened)`.
- A list that comes back with just the same items in another order is one difference, which gives
  their old places. Equal items take their places lowest first.
- The forecast panel grows if a field has more than six kinds of move, so that all are in view.
- Making a field a single value leaves a value that isn't a list as it is, which counts as a loss.
- Several `K` and `J` presses in a row on one field are one move, and one undo. Any other key ends
  that move.
- The table follows the outline, so a field that only the mapping brings has a column of empty cells.
  A group that doesn't repeat, has no fields and is in no converted sample has no column.
- A value that isn't a list, in a field that repeats, goes in that field's one column.
- A cell that begins with U+FEFF goes in double quotes too, so that no reader drops that character.
- Nothing is written until `w`. `q` and Ctrl-C ask first if there are unwritten moves, but a signal
  or a closed terminal loses them.
- Ctrl-C asks whatever is open. It drops a half-typed name or an unconfirmed choice, and going back
  shows the outline. At the question itself, it leaves the question open. With nothing unwritten, it
  ends the program with status 130.
- The program doesn't start if the samples are one of the files that it would write, or if the
  folder's mapping can't be read or doesn't fit the samples. A mapping with no moves is ignored.
  A mapping.json that's a link can be read only if it leads to a file in the folder.
- A folder's mapping can't be overruled from the screen. Move the file away, or choose another folder.
- A mapping with no `original_fields` doesn't have the original layout's order, so the new layout's
  stands in for it. That shows if one of its moves is undone.
- An account quotes a value with its fields in the order that the sample has them.
- A mapping carries on if new samples have a text or a number in place of its group or list. The
  verdict shows any harm.
- A field takes the wider of its shapes in the mapping and in the samples. But a group that had no
  fields is known to be a group only if a move goes into it, or a sample has it as one.
- A write that's cut short may leave files missing, but never files from two mappings. So once a
  write has failed or been refused, quitting asks first until one succeeds, whatever is undone
  meanwhile.
