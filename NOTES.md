# Notes

## Open questions about the spec
1. **Does a row that disagrees with the reference stay in the output?** The spec only says that it's
   reported and not corrected. We leave it out, so that every record that's written has been checked.
   The caller still has the row, and gets the reason.
2. **What does a call of another alternative become when a row is split?** We write 0, so 1/2 becomes
   1/0 and 0/1. There 0 means "not this alternative", and doesn't show that the bird has the
   reference's letters. Writing `.` would make known calls look unknown, and disagree with AN.

## Rules that must always hold
1. A rewritten variant gives exactly the same sequence as the original, when applied to the reference.
2. The same difference always comes out the same way, however it was written: trimmed, and as far
   left as it goes.
3. A value that's declared per alternative, allele or genotype stays with its own alternative, and
   with its own bird.
4. An unknown call stays unknown, and a known one keeps its number of copies of each alternative.
5. A row that disagrees with the reference is reported, and is never corrected.
6. No row is lost silently. It gives one record for each alternative, or it's reported and gives none.
7. Records come out sorted.
