# Notes

## Open questions about the spec
None.

## Rules that must always hold
1. Making the repayments squares everybody, to the penny.
2. However a bill is split, its shares add up to it, so whatever enters a truffle leaves it. Whoever has
   an exact amount is charged exactly that, and someone with `x0` is charged nothing. Every other share
   is less than a penny from its true proportion of the rest, and at most a penny above another with
   equal portions.
3. Each row is one bill, with that row's amount, payer, sharers and marks, or else the file is refused,
   with the line where the row starts. No bill is skipped or guessed at, and no text is dropped for
   having a blank heading, unless it's before the first heading.
4. `everyone` leaves out nobody but those marked `x0`. With a guest list, everyone is exactly those on
   it, and nobody else is drawn, pays or is paid.
5. Names that differ by a letter or an accent, such as Rene and René, are different people.
6. A file whose `currency` column names two currencies is never settled, whatever invisible characters
   its heading has.
7. Thickness means money, on one scale for every thread and cord.
8. Any thread can be followed by eye, from the right tree to the right truffle, in its payer's colour.
   Arrows point the way that the money goes. No thread or cord crosses a label, the title or the key.
9. Someone who spent more never wears a smaller crown.
10. Every share in the statement is the one that the picture shows for the same file and guest list, and
    each balance is just what the repayments square.
11. Neither the picture nor the statement ever replaces the expenses, even if they reach that file while
    the program is reading them. `-o` only replaces a file that's empty, one that starts with `<svg` or
    `<?xml`, or, with `--statement`, an earlier statement.

## Other rules that a user would notice

### Cells and headings
- Cells may be separated by commas, semicolons, tabs or bars, whichever the header uses. Rows of empty
  cells are passed over, wherever they are. Any other row needs as many cells as the header.
- Headings match whatever their case, with `_` for a space. `item`, `description` or `bill` can stand
  for `what`; `cost` or `price` for `amount`; `payer` or `who paid` for `paid by`; and `sharers`,
  `who shared` or `split between` for `shared by`.
- Invisible characters make no difference to a heading. They're Unicode's ignorable, control and format
  characters that aren't spaces, and U+2800, U+FFFC and U+1D159. A heading of only those and spaces is
  blank, and `_` isn't.
- A ditto mark is a quoted cell of several lines that starts, after any spaces, with a line feed, a
  carriage return or the file's separator. It's refused in the header too, and in a row that's otherwise
  empty.
- These are refused: a file with no bills, a bill with no description, one with no payer or several,
  and a total above 2^63 - 1 pence.

### Amounts
- `1.250` is refused. A bill may be 0. An amount with no sign takes the file's currency.
- The rules on one currency and one use of commas cover exact amounts, and the sign on one can give the
  file its currency.
- The cells of a `currency` column match whatever their case or surrounding spaces, and don't change the
  sign that's printed. If there are several such columns, each is checked by itself.

### Names
- `;`, `,`, `|` or a line break separates names, as does a Chinese, Japanese or Arabic comma or semicolon.
- Names match whatever their case, encoding, extra spaces, invisible characters, or shape of apostrophe
  or hyphen, and are shown as first written, less any control characters or direction marks.
- `everybody` and `all` mean `everyone`.
- A name is a phrase if it has `&`, `+` or `/`, or is all punctuation. So is one with any of these words:
  and, plus, with, apart, but, except, excl, excluding, minus, not, without, both, nobody, none, or a
  word for everyone. A dash parts words as a space does, and so does whatever Unicode calls punctuation.
- A name can't have a dash before its first letter or digit, or at all if it has neither, as `🦊-🐻` does.
  A dash is any of Unicode's dashes, or one of `˗ ⁃ ⁒ ➖ ⎯ ─ ━ ー ｰ`.
- A guest list's names are separated and matched like those in `shared by`. It's a wrong option if it has
  no names, repeats a person, has a word for everyone or a name that a file couldn't use, has `=`, `x0`
  or a bad mark, or is given with no file.

### Marks and shares
- `X`, `×` and `*` work as `x` does, and spaces around a mark are optional. Invisible characters change
  no mark.
- An `x` is only a mark if a space or nothing is before it, and a numeral of any script follows it, after
  any spaces, signs or points. So `Max 2` and `Malcolm X` are names, and `Bob x½` is a bad number. `×`,
  `*` and `=` are marks wherever they are, so `Bob*` is refused.
- Portions run from 0 to 10000, with up to two decimals after a point or comma, so `x1,000` is refused.
  Their comma doesn't count toward the file's one use of commas. After any mark, a comma between two
  digits belongs to the number.
- These are refused: a bill that nobody shares, even if it's 0; a bad number; two marks on one name; a
  mark on a payer, on `everyone` or on no name; and a sharer listed twice, whatever the marks.
- Without a guest list, only the whole file says who `everyone` is. So if a bill for everyone has nobody
  to share it or to take the rest, a mistake on a later line is reported first.
- Shares are rounded down. Odd pennies go one each to the sharers who lost the largest fraction, then to
  those who have had the fewest so far, and then in the order they're listed. Beside `everyone`, that's
  the order of the party.
- The party is in the guest list's order, or else in the order that the file first names people, taking
  a row's payer before its sharers. An invented party starts with its host.
- Someone with `x0` still counts as named.

### The picture
- The same file, title and seed always give the same picture.
- The biggest spender is the only oak, and stands in the middle. Someone who paid nothing still has
  a small crown.
- Bills fill beds of up to eight, in the file's order. Within a bed each lies as high as it fits, which
  may be above an earlier one. Each bed has fresh roots, with everyone's name repeated.
- A truffle whose shares differ by more than a penny says `split unevenly`. `Bob = 0`, or a share that
  comes to nothing, counts toward that and still has a thread. Someone with `x0` does neither.
- A line of a label with a character that the chalk lettering lacks is set in the viewer's font.

### The statement
- Its columns are `what`, `amount`, `paid by` and then the people, in the party's order. A cell is empty
  for someone with no share, and `0.00` for a share that comes to nothing.
- Amounts have a point and two decimals, with no currency sign and nothing between thousands.
- Names and descriptions are spelled as in the picture. A character that an SVG can't hold, such as an
  escape in a description, is `�` in both.
- It's UTF-8, with commas between cells and a line feed after each row. A cell is quoted only if it
  holds a comma or a `"`, which is doubled.
- The repayments are still listed, an invented party has a statement too, and `--title` has no effect.
- An earlier statement is known by its shape, whatever the file is called: the three headings and at
  least one person, at least one bill, and then `Had`, `Paid` and `Balance` with no payer. Its amounts
  and shares are all numbers or empty. It still counts if a spreadsheet has saved it with other line
  endings, a byte-order mark or fewer decimals, but not with a column of notes or a row after the totals.
