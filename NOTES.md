# Notes

## Open questions about the spec
- **Does a folded branch's total include the process at its head?** Here it does. Folding replaces
  the head's own row and all the rows below it with one row, which shows their sum.
- **Do departed processes count in a folded total?** Here they do while they linger, since they're
  among the rows that it hides. Their old readings never move a row, though.
- **How long are "sustained" and "briefly"?** Here they're four samples in a row, a second apart,
  and five seconds. So a spike of up to two seconds moves nothing, wherever it falls.
- **Where does the selection go when its process has gone?** Here it goes nowhere. No row is
  selected until the user moves, and she carries on from where the row was.

## Rules that must always hold
1. A folded branch's totals equal the sum of the rows it hides, to the last digit on the screen.
2. The selection stays with the same process through every sort and every sample.
3. A newcomer with a reused number gets nothing of the old process: not its selection, its fold, its
   readings or its place on the watch list.
4. One brief spike never reorders the list. Rows trade places only after a sustained difference, or
   when I ask for a sort.
5. A departed process lingers briefly with its last readings, and then goes.
6. I see each process that I chose, and each of its descendants, exactly once, and no others.
