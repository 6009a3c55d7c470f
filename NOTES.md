# Notes

## Open questions about the spec
- **What does the CSV look like?** The spec doesn't say. README.md gives the format that we chose.
- **Are there refunds, or unequal shares?** We assume not. A negative amount is refused, since a
  thread can't have a negative thickness, and a bill is split evenly.
- **What if a share is too small to see on the one scale?** "One scale" and "can be followed by eye"
  then disagree. The thread keeps its true thickness, and a trail of dots marks its way.
- **Is `Ann & Bob` two people, or a couple with one purse?** We refuse it, and `everyone except Cy`
  too. They could be understood instead. This also refuses a real name such as Jo But.

## Rules that must always hold
1. Making the repayments squares everybody, to the penny.
2. Whatever enters a truffle leaves it: a bill's shares add up to the bill, and nobody's share is
   more than a penny above anyone else's.
3. Thickness means money, on one scale for every thread and cord.
4. Any thread can be followed by eye, from the right tree to the right truffle, in its payer's colour.
   Arrows point the way that the money goes.
5. No thread or cord crosses a label, the title or the key.
6. Someone who spent more never wears a smaller crown.
7. A file that can't be understood is refused, with its line. No bill is skipped or guessed at.
8. Each row is one bill, with that row's amount, payer and sharers, and `everyone` leaves nobody out.
9. The picture never replaces the expenses. `-o` only replaces a file that's empty, or that starts
   with `<svg` or `<?xml`.

## Other rules that a user would notice
- Odd pennies go to the sharers who have had the fewest so far, and then in the order they're listed.
- Names match whatever their case, extra spaces, invisible characters, or shape of apostrophe or
  hyphen, and are shown as first written, less any control characters or direction marks.
- `everybody` and `all` mean `everyone`.
- `;`, `,`, `|` or a line break separates names, as does a Chinese, Japanese or Arabic comma or semicolon.
- A name is refused if it has `&`, `+` or `/`, starts with `-`, or is all punctuation. So is one with
  any of these words: and, plus, with, apart, but, except, excl, excluding, minus, not, without, both,
  nobody, none, or a word for everyone.
- Headings match whatever their case, with `_` for a space. `item`, `description` or `bill` can stand
  for `what`; `cost` or `price` for `amount`; `payer` or `who paid` for `paid by`; and `sharers`,
  `who shared` or `split between` for `shared by`.
- Cells may be separated by commas, semicolons, tabs or bars, whichever the header uses. Rows of empty
  cells are passed over, wherever they are. Any other row needs as many cells as the header.
- `12,50` has a decimal comma and `1,250` has a thousands mark. `1.250` is refused, and so is a file
  that uses commas both ways. A bill may be 0. An amount with no sign takes the file's currency.
- These are refused: a file with no bills, a bill with no description, one with no payer or several,
  a sharer listed twice, and a total above 2^63 - 1 pence.
- The same file, title and seed always give the same picture.
- The biggest spender is the only oak, and stands in the middle. Someone who paid nothing still has
  a small crown. Colours are easy to tell apart for up to ten payers, and less so beyond that.
- Bills go downward in the file's order, in beds of up to eight. Each bed has fresh roots, with
  everyone's name repeated.
- A line of a label with a character that the chalk lettering lacks is set in the viewer's font.
