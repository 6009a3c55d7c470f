# Reviews

## 2027-01-07, at 3abe199
Three bugs, none of them in the arithmetic or the drawing. Unless it's given, a file's header below is
`what,amount,paid by,shared by`.

### What was tried
- 2,500 random sheets with marks, guest lists, every separator, both decimal marks and amounts up to
  10^17 pence, against an independent model in exact fractions. The same 530 were refused. The other
  1,970 statements matched byte for byte, were squared by their repayments, and each replaced the last
  with `-o`. In 253 of their pictures, every share matched, on one scale.
- 240 uneven parties of up to 20 people, with long names, URLs and shopping lists for labels, through the
  project's own SVG checks. All passed. One picture was looked at in Chromium.
- Odd names, marks and control characters, bills called `Had` or `Balance`, 0 and the largest amount,
  the same row twice, two files joined, and a statement given back as expenses.
- `-o` aimed at the expenses through links and descriptors, at a statement cut short, and by six runs at
  once. Output to a full disk.
- A statement for 5,000 people and 5,000 bills took 3 s. A picture for 30 and 300 took 2 s and is 291 MB.

### Bugs
**1. `-o` replaces the expenses if they reach that file after the program has started.** With any good
`trip.csv`, and no `new.csv`:

    (sleep 1; cat trip.csv) | tee new.csv | underground - --statement -o new.csv

- Right: exit code 2, with the expenses left in `new.csv`, as when they're there from the start. Rule 9
  in NOTES.md says that they're never replaced. For someone who pastes or types into `tee`, that file is
  the only copy.
- Seen: exit code 0, and `new.csv` holds the statement. Without `--statement`, it holds the picture. With
  no `sleep`, the file was still replaced in 17 runs of 20.

**2. Some ways of leaving a person out make a new person, who's billed.**

    Tea,£3,Cy,Bob
    Dinner,£90,Ann,everyone(except Cy)

- Right: refused at line 3, as `everyone (except Cy)` is. README.md says that such phrases are refused, and
  NOTES.md refuses any name with the word `except` or `everyone`.
- Seen: exit code 0, and `everyone(except Cy) pays Ann £90.00`. `everyone-Cy` and `all-but-Cy` do the same.
- `everyone; -Cy` is refused too, but not with an en dash, though NOTES.md says that a hyphen's shape makes
  no difference to a name. `everyone; –Cy` gives `Bob pays Ann £25.50`, `–Cy pays Ann £22.50` and
  `Cy pays Ann £19.50`, so Cy is charged for the dinner. It's also accepted with U+2010, with U+2212, or
  with a zero-width space before a plain `-`.
- A guest list stops these.

**3. Two people who are told apart by the flags of Scotland and Wales become one.**

    Villa,£300,Dave 🏴󠁧󠁢󠁳󠁣󠁴󠁿,everyone
    Taxi,£30,Dave 🏴󠁧󠁢󠁷󠁬󠁳󠁿,everyone; Ann

Each flag is U+1F3F4, then `gbsct` or `gbwls` in tag characters, then U+E007F.
- Right: three people, with Ann paying the first Dave £110.00 and the second paying him £80.00. That's the
  answer with 🇫🇷 and 🇮🇹. The owner's ticket in 546a822 says "Names that look different are different people".
- Seen: exit code 0, two people, and only `Ann pays Dave 🏴󠁧󠁢󠁳󠁣󠁴󠁿 £165.00`. A guest list with both Daves is
  refused, as having one of them twice.

### For the owner to decide
Each of these was seen, with exit code 0 and no warning. The documents allow them, but they could hurt.
- **Should sharers that spill into columns with no heading be refused?** Under
  `what,amount,paid by,shared by,,`, the row `Dinner,90,Ann,Ann,Bob,Cy` charges Ann all 90. A spreadsheet
  pads a header like that when names are typed one to a cell. In the same way, an unquoted `£1,250` is £1
  if its `250` lands in a column of notes.
- **Should a pair of ditto marks be refused?** With a last column `note`, the rows
  `Lunch,£20,Ann,Ann; Bob,"` and `Dinner,£50,Bob,Ann; Bob,"` are well-formed CSV for one bill with a note
  of two lines. The dinner is left out, and Bob is told to pay Ann when she owes him.
- **Should a sign be compared with the `currency` column?** Under `what,amount,currency,paid by,shared by`,
  the rows `Taxi,£30,,Ann,everyone` and `Ramen,3000,JPY,Bob,everyone` give `Ann pays Bob £1,485.00`. So yen
  can still be added to pounds.
- **Should `-o` keep a statement that has been edited?** A late receipt typed in above the totals, as
  `Late taxi,20.00,Bob,10.00,10.00`, is lost on the next run, though the totals no longer add up.
- **Should `-o` replace XML that isn't an SVG?** It replaces a workbook that starts with `<?xml`, with or
  without `--statement`.
- **Are Weiß and Weiss one person?** They're merged, since both are WEISS in capitals.
- **Should more spellings of a mark be read or refused?** `everyone; Bob (x0)`, `Bob = 40; rest`,
  `Bob ＝ 40` with a wide sign and `Bob х2` with a Cyrillic letter each make a new person. A typo beside
  `x0` does double harm: `everyone; Chloe x0` charges Chloé, and Chloe then shares the other bills for
  everyone. A guest list stops these.
- **Should a second `--guests` be refused?** Anyone who's only on the first list, and whom the file never
  names, is dropped from every bill for everyone.
- **Should the statement guard against formulas?** NOTES.md already asks this of `=1+1`. Descriptions such
  as `-5 off` and names such as `@Ann` are written as they are, too.

## 2027-01-07, a second look, at 88d91df
One more bug, which is again in reading the file. The code hasn't changed since the review above, so its
three bugs and its questions are still open. The header is the same as there, unless it's given.

### What was tried
- 200 extreme parties, measured in Chromium: 1 to 70 people, six scripts and emoji, labels of 40 words or
  more, long titles, bills from 0 to 10^17 pence, and `x0.01` beside `x10000`. No thread or cord crossed a
  label or passed under another bill's truffle, and no label overlapped another or left the slate. The
  machine had no Chinese or Thai font. Two pictures were looked at, one with Hebrew and Arabic names.
- Hovering along every thread and cord of `examples/cottage.csv`, by asking Chromium what's at each point.
- 40,739 different characters, each in a name and a description. Only the documented ones were refused,
  and only spaces, control characters and direction marks were changed.
- Odd amounts, headings, quotes and line endings, UTF-16, a file cut short, and the line that's blamed
  after blank rows and cells of several lines.
- 1,000 invented parties, each as a picture and a statement, and odd seeds and titles.
- `-o` aimed at a pipe, a folder, a dangling link and a private file, which stayed private. A run that's
  killed while it writes leaves the old picture whole, with a hidden `.saving~` file beside it.
- Statements for 20,000 people, or 300,000 bills, were written and replaced in under 2 s. A picture of one
  bill for 400 guests took 5 s and 1.5 GB of memory, and is 467 MB.

### Bugs
**4. Yen are added to pounds if the `currency` heading has an invisible character.** Spreadsheets often
start a UTF-8 file with a byte-order mark, so pasting a column from a second file is enough:

    printf 'what,amount,paid by,shared by\nTaxi,30,Ann,everyone\nRamen,3000,Bob,everyone\n' > trip.csv
    printf '\xef\xbb\xbfcurrency\nGBP\nJPY\n' > column.csv
    paste -d, trip.csv column.csv | underground - --statement

- Right: exit code 1, and no statement or picture. The heading reads `currency`, and rule 10 in NOTES.md
  says that a file whose `currency` column names two currencies is never settled. Without the mark, it's
  refused at line 3. With a zero-width space in the `amount` heading, it's refused at line 1.
- Seen: exit code 0, and `Ann pays Bob 1,485.00`, the very answer that the ticket in 546a822 complains of.
  It's the same with U+200B or U+200E in the heading, and when `currency` is the first column of a file
  that starts with two byte-order marks.

### For the owner to decide
Each of these was seen, with exit code 0. The documents allow them.
- **Should other headings for a currency be checked?** Under `Currency code` or `Currency:`, the same two
  bills in GBP and JPY give `Ann pays Bob 1,485.00`, with no warning.
- **Should an invented party replace a real statement?** If the file or the `-` is forgotten, as in
  `cat trip.csv | underground --statement -o owed.csv`, then `owed.csv` gets strangers and their fondue.
  Standard error does say that the party is invented, and the statement can be made again.
- **Should `-o` replace an SVG that this program didn't draw?** `-o logo.svg` replaces someone's own
  drawing, which can't be made again. README.md only speaks of replacing an earlier picture.
- **Should quotes or brackets around a list of names be refused?** With the curly quotes that an editor
  puts in, `Dinner,£90,Ann,“Ann; Bob”` gives `“Ann pays Ann £45.00` and `Bob” pays Ann £45.00`.
  `'Ann; Bob'` and `(Ann; Bob)` do likewise. `no one`, `every one`, `#REF!`, `Bob ¥40`, `Ann ＆ Bob` with
  a wide sign, and two names with a tab between them each make a new person too. A guest list stops these.
- **Should there be a warning for a guest whom the file never names?** Nothing catches a slip in the list
  itself. With `--guests "Ann; Bob; Smith, Jo"` and `Villa,£300,Ann,everyone`, Smith and Jo each pay
  £75.00, and Bob pays £75.00 in place of £100.00.
- **Should a last row with no line ending and no sharers be refused?** A file that's cut off after
  `Dinner,£90,Ann,` charges the dinner to everyone, with no warning.
- **Should a cord show its amount wherever it's hovered over?** In the cottage picture, the pointer
  reaches a cord along only 11 to 21% of its length. The sugar cubes and their glow take the rest. Each
  cord's label does give the amount.
