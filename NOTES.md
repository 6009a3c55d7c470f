# Notes

## Open questions about the spec
- **What does the CSV look like?** The spec doesn't say. README.md gives the format that we chose.
- **Are there refunds, or unequal shares?** We assume not. A negative amount is refused, since a
  thread can't have a negative thickness, and a bill is split evenly.
- **What if a share is too small to see on the one scale?** "One scale" and "can be followed by eye"
  then disagree. The thread keeps its true thickness, and a trail of dots marks its way.

## Rules that must always hold
1. Making the repayments squares everybody, to the penny.
2. Whatever enters a truffle leaves it: a bill's shares add up to the bill, and nobody's share is
   more than a penny above anyone else's.
3. Thickness means money, on one scale for every thread and cord.
4. Any thread can be followed by eye, from the right tree to the right truffle, in its payer's colour.
5. No thread or cord crosses a label.
6. Someone who spent more never wears a smaller crown.
7. A file that can't be understood is refused, with its line. No bill is skipped or guessed at.
