# Notes

## Open questions about the spec
None.

## Rules that must always hold
1. Making the repayments squares everybody, to the penny.
2. However a bill is split, its shares add up to it, so whatever enters a truffle leaves it. Whoever has
   an exact amount is charged exactly that, and someone with `x0` is charged nothing. Every other share
   is less than a penny from its true proportion of the rest, and at most a penny above another with
   equal portions.
3. Each row is one bill, with that row's amount, payer, sharers and marks, or else the file is refused,
   with the line where the row starts. No bill is skipped or guessed at, and no text is dropped for
   having a blank heading, unless it's before the first heading.
4. `everyone` leaves out nobody but those marked `x0`. With a guest list, everyone is exactly those on
   it, and nobody else is drawn, pays or is paid.
5. Names that differ by a letter or an accent, such as Rene and René, are different people.
6. A file whose `currency` column names two currencies is never settled, whatever invisible characters
   its heading has.
7. Thickness means money, on one scale for every thread and cord.
8. Any thread can be followed by eye, from the right tree to the right truffle, in its payer's colour.
   Arrows point the way that the money goes. No thread or cord crosses a label, the title or the key.
9. Someone who spent more never wears a smaller crown.
10. Every share in the statement is the one that the picture shows for the same file and guest list, and
    each balance is just what the repayments square.
11. Neither the picture nor the statement ever replaces the expenses, even if they reach that file while
    the program is reading them. `-o` only replaces a file that's empty, one that starts with `<svg` or
    `<?xml`, or, with `--statement`, an earlier statement.

## Other rules that a user would notice
- Odd pennies go to the sharers who lost the largest fraction, then to those who have had the fewest so
  far, and then in the order they're listed. Beside `everyone`, that's the order of the whole party.
- An `x` starts a word if a space or nothing is before it, so `Bobx2` and `Bob (x2)` are names. A number
  follows it if a numeral of any script does, after any spaces, signs or points, so `Bob x½` is a bad
  number. `×`, `*` and `=` are marks wherever they are, so `Bob*` is refused. Invisible characters
  change no mark.
- Portions have no mark for thousands, so `x1,000` is refused. Their comma doesn't count toward the
  file's one use of commas.
- The sign on an exact amount can be the one that gives the file its currency.
- `Bob = 0`, or a share that comes to nothing, still has a thread, and counts toward `split unevenly`.
  Someone with `x0` doesn't.
- A bill that nobody shares is refused even if it's 0.
- Without a guest list, only the whole file says who `everyone` is. So if a bill for everyone has nobody
  to share it or to take the rest, a mistake on a later line is reported first.
- Names match whatever their case, extra spaces, invisible characters, or shape of apostrophe or
  hyphen, and are shown as first written, less any control characters or direction marks.
- `everybody` and `all` mean `everyone`.
- `;`, `,`, `|` or a line break separates names, as does a Chinese, Japanese or Arabic comma or semicolon.
- A name is refused if it has `&`, `+` or `/`, or is all punctuation. So is one with any of these words:
  and, plus, with, apart, but, except, excl, excluding, minus, not, without, both, nobody, none, or a
  word for everyone. Punctuation is what Unicode calls so.
- A dash is any of Unicode's dashes, or one of `˗ ⁃ ⁒ ➖ ⎯ ─ ━ ー ｰ`. A name with no letter or digit
  can't have one anywhere, so `🦊-🐻` is refused.
- Headings match whatever their case, with `_` for a space. `item`, `description` or `bill` can stand
  for `what`; `cost` or `price` for `amount`; `payer` or `who paid` for `paid by`; and `sharers`,
  `who shared` or `split between` for `shared by`.
- In a heading, the invisible characters are Unicode's ignorable, control and format characters that
  aren't spaces, and U+2800, U+FFFC and U+1D159. A heading of only those and spaces is blank, and `_` isn't.
- If several columns are headed `currency`, each is checked by itself. They aren't compared with each
  other, or with the signs beside the amounts.
- Cells may be separated by commas, semicolons, tabs or bars, whichever the header uses. Rows of empty
  cells are passed over, wherever they are. Any other row needs as many cells as the header.
- A ditto mark is refused in the header too, and in a row that's otherwise empty. For that rule, a line
  break is a line feed or a carriage return.
- `1.250` is refused. A bill may be 0. An amount with no sign takes the file's currency.
- These are refused: a file with no bills, a bill with no description, one with no payer or several,
  a sharer listed twice, and a total above 2^63 - 1 pence.
- The same file, title and seed always give the same picture.
- The biggest spender is the only oak, and stands in the middle. Someone who paid nothing still has
  a small crown.
- Bills fill beds of up to eight, in the file's order. Within a bed each lies as high as it fits, which
  may be above an earlier one. Each bed has fresh roots, with everyone's name repeated.
- A line of a label with a character that the chalk lettering lacks is set in the viewer's font.
- An earlier statement is known by its shape, whatever the file is called: the three headings and at
  least one person, at least one bill, and then `Had`, `Paid` and `Balance` with no payer. Its amounts
  and shares are all numbers or empty. It still counts if a spreadsheet has saved it with other line
  endings, a byte-order mark or fewer decimals, but not with a column of notes or a row after the totals.
- A character that an SVG can't hold, such as an escape in a description, is `�` in both the picture
  and the statement.
- In an invented party's statement, the host has the first column.
