# Notes

## Open questions about the spec
- **What does "exactly" cover?** Here: the same fields, the same list items in the same order, the
  same characters in each text, and each number as it was written (`1.0` isn't `1`). The order of
  the fields in a group belongs to the layout and not to a sample, and spacing and escapes
  (`\u00f5` for `õ`) aren't content, so those aren't compared.
- **Which message format?** The spec names none. Messages are JSON, and the outline is worked out
  from the samples, so "optional" means that some sample lacks the field.
- **May a move that loses information be made?** Yes, since the spec asks to reveal such moves and
  not to forbid them. The screen and the written mapping name every sample that it harms.

## Rules that must always hold
1. A change is called lossless only if converting back reproduces every sample exactly. Converting
   back sees only the converted sample and the mapping.
2. When values conflict, the program never picks one. It holds the sample back and shows them all.
3. A missing field, `null`, `""`, `{}` and `[]` stay distinct, from reading to writing.
4. Every sample is accounted for: it's either converted, or held back with a reason.
5. The written mapping tells the truth about the samples that are written beside it.
6. The analyst's samples file is never changed, and undo gives back exactly what was there.
