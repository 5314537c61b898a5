THE OUTLINE
  name?      Optional. 5/8 means that 5 of the 8 places for it have it.
  name[]     Repeats.

MOVING THE SELECTED FIELD
  ↑ ↓        Select a field.
  ←          Lift it out of its group. If that repeats, the items must agree.
  →          Move it into a group beside it. Each item of a list gets a copy.
  c          Collect it from each item of its group, as a list.
  d          Deal its list out to a repeating group, a value for each item.
  b          Bundle its list's items by it, in a new list. Each bundle has one
             of its values, and the items that had that value.
  f          Flatten its lists into one, in place of the list around them.
             Each item gets a copy of its outer item's other fields.
  g          Put it in a new group.
  l          Make it a list, or make its list a single value.
  r          Rename it.
  x          Delete it.
  K J        Move it up or down.
  u y        Undo, or redo.

  not tried  The move would copy too much to be tried beforehand.

THE SAMPLES
  n p        Show the next or the previous sample.
  Tab        Show the next sample that doesn't convert back.
  e          Read its whole account, with every value or difference.
  v          Switch between its converted form and its original.
  PgUp PgDn  Scroll it.

  ✓          It converts back exactly.
  ≠          It's converted, but something is lost on the way back.
  ✗          It's held back, since converting it would need a guess.

THE RESULT
  m          Show the field mapping, and every sample that's harmed.
  w          Write the mapping and the converted samples.
  q          Quit.
