// Reads a CSV of expenses as a party.
import csv
import unicode
import ./guests { Guests, are_different, is_same_name }
import ./money { Currency, Pence }
import ./party { Bill, Party, Person }

pub data Problem { line: Int, message: Text }

// The headings that each column may have. Messages use the first.
table Column | headings: Str {
  what       | "what|item|description|bill"
  amount     | "amount|cost|price"
  payer      | "paid by|payer|who paid"
  sharers    | "shared by|sharers|who shared|split between"
}

fn Column.heading(self) -> Str { @headings.cut('|').0 }

// The cells that make a bill, as they are in the file.
data Row { what: Text, amount: Text, payer: Text, sharers: Text }

spec fn Row.is_for_everyone(self) -> Bool {
  names_in(@sharers).is_empty() or any name in names_in(@sharers) { means_everyone(name) }
}

// Whether the row has this name, letter for letter, as its payer or as a sharer.
spec fn Row.mentions(self, name: Text) -> Bool {
  not means_everyone(name) and (names_in(@payer).has(name) or names_in(@sharers).has(name))
}

// Whether `names` has everyone who's named in a cell.
spec fn has_all_in(names: [Text], cell: Str) -> Bool {
  every name in names_in(cell) {
    means_everyone(name) or any known in names { is_same_name(known, name) }
  }
}

// A bill as it's written. It can't be split until the whole file has said who "everyone" is.
data Entry { what: Text, amount: Pence, payer: Person, sharers: Sharers }
type Sharers = everyone | only(List<Person>)

// What the rows have said so far.
type Tally {
  guests: Guests,
  currency: Currency = :unmarked,
  total: Pence = 0,
  entries: List<Entry> = [],
}

pub fn decode(bytes: [u8]) -> Str {
  if bytes.utf8() is some(text) { return text }
  line =
    bytes.split('\n').list().find_where(line => line.utf8() is none) else panic("one isn't UTF-8")
  fail Problem { line: line + 1, message: "the file isn't UTF-8 text" }
}

spec fn rows_under(columns: Columns, table: [List<Text>]) -> [Row] {
  table.flat_map(cells => if has_nothing(cells) { [] } else { [columns.row_of(cells)] })
}

spec fn Row.is_shared_by(self, name: Text) -> Bool {
  @is_for_everyone() or any listed in names_in(@sharers) { is_same_name(name, listed) }
}

spec fn Row.became(self, bill: Bill, party: Party) -> Bool {
  bill.what == tidy(@what)
    and @costs(bill.amount, party.currency)
    and @is_paid_by(bill.payer, party.names)
    and every person, name in party.names {
      bill.helpings(person) == if @is_shared_by(name) { 1 } else { 0 }
    }
}

spec fn are_those_named(names: [Text], rows: [Row]) -> Bool {
  are_different(names)
    and (every row in rows {
      has_all_in(names, row.payer) and has_all_in(names, row.sharers)
    })
    and every name in names {
      any row in rows { row.mentions(name) }
    }
}

spec fn is_party_for(party: Party, rows: [Row]) -> Bool {
  opaque
  party.bills.size == rows.size
    and (every at, row in rows { row.became(party.bills[at], party) })
    and are_those_named(party.names, rows)
}

pub fn read(text: Str) -> Party {
  // Each row that isn't blank becomes one bill, with that row's amount, payer and sharers.
  claim if succeeds {
    if csv.rows(text, csv.guess_separator(text)) returns table {
      table.size > 0
        and Columns.find(table[0]) returns columns
        and is_party_for(result, rows_under(columns, table[1..]))
    }
  }

  separator = csv.guess_separator(text)
  var rows = csv.named_reader(text, separator) catch e { fail malformed(e) }
  header_line = rows.line
  columns = Columns.find(rows.names) catch Column(column) {
    fail Problem {
      line: header_line,
      message: "the header needs exactly one '{column.heading()}' column",
    }
  }

  var tally = Tally { guests: Guests.new() }
  spec body = csv.table_of(rows.remaining(), separator)
  spec var seen = List<List<Text>>()
  prove rows_under(columns, seen).size == 0
  while rows.next() catch e { fail malformed(e) } {
    invariant seen.size <= body.size
      and csv.table_of(rows.remaining(), separator) == body[seen.size..]
    invariant csv.has_same_cells(seen, body[..seen.size])
    invariant fits_in_memory(seen)
    invariant tally.is_of(rows_under(columns, seen))

    proof one_more_row(columns, seen, rows.row)
    if not is_blank(rows.row) {
      row = columns.read(rows.row)
      spec before = tally
      tally.add(row, rows.line)
      proof adding_keeps_step(before, tally, rows_under(columns, seen), row)
    }

    spec seen = seen + [rows.row]
  }

  if tally.entries.is_empty() {
    fail Problem { line: header_line, message: "no bills follow the header" }
  }

  party = tally.split_bills()
  proof splitting_keeps_step(tally, party, rows_under(columns, seen))
  party
}

fn malformed(error: csv.ParseError) -> Problem {
  Problem { line: error.line, message: "{error.kind.message()}" }
}

spec fn Tally.is_of(self, rows: [Row]) -> Bool {
  opaque
  @entries.size == rows.size
    and (every at, row in rows { @entries[at].is_for(row, @guests.names, @currency) })
    and every name in @guests.names {
      any row in rows { row.mentions(name) }
    }
}

spec fn fits_in_memory(table: [List<Text>]) -> Bool {
  every cells in table {
    cells.size <= Size.max_items() and every cell in cells { cell.size <= Size.max_items() }
  }
}

proof fn one_more_row(columns: Columns, table: [List<Text>], cells: List<Text>) {
  claim rows_under(columns, table + [cells])
    == rows_under(columns, table) + if has_nothing(cells) { [] } else { [columns.row_of(cells)] }
}

proof fn adding_keeps_step(before: Tally, after: Tally, rows: [Row], row: Row) {
  require before.is_of(rows), after.follows(before, row)
  claim after.is_of(rows + [row])
}

proof fn splitting_keeps_step(tally: Tally, party: Party, rows: [Row]) {
  require tally.is_of(rows), tally.is_split_as(party)
  claim is_party_for(party, rows)
}

spec fn has_nothing(cells: [Text]) -> Bool {
  every cell in cells {
    every each in cell.chars { each.is_space() }
  }
}

fn is_blank(cells: [Text]) -> Bool {
  claim result == has_nothing(cells)

  cells.all(cell => cell.chars.all(each => each.is_space()))
}

data Columns { what: Size, amount: Size, payer: Size, sharers: Size }

fn Columns.find(header: [Text]) -> Columns {
  claim if succeeds {
    Column.what.is_only_at(header, result.what)
      and Column.amount.is_only_at(header, result.amount)
      and Column.payer.is_only_at(header, result.payer)
      and Column.sharers.is_only_at(header, result.sharers)
  }

  Columns {
    what: Column.what.find(header),
    amount: Column.amount.find(header),
    payer: Column.payer.find(header),
    sharers: Column.sharers.find(header),
  }
}

fn Columns.read(self, cells: [Text]) -> Row {
  claim result == @row_of(cells)

  Row { what: cells[@what], amount: cells[@amount], payer: cells[@payer], sharers: cells[@sharers] }
}

spec fn Columns.row_of(self, cells: [Text]) -> Row {
  Row {
    what: cells.get(@what) else "",
    amount: cells.get(@amount) else "",
    payer: cells.get(@payer) else "",
    sharers: cells.get(@sharers) else "",
  }
}

fn Column.is_headed(self, heading: Str) -> Bool {
  @headings.split('|').has(tidy(heading.replace("_", " ")).lower_ascii())
}

spec fn Column.is_only_at(self, header: [Text], position: Size) -> Bool {
  position < header.size and every at, heading in header {
    if @is_headed(heading) returns is_own { is_own == (at == position) }
  }
}

// Fails with this column unless exactly one of the headings is its own.
fn Column.find(self, header: [Text]) -> Size {
  claim if succeeds { @is_only_at(header, result) }

  var found: Size? = none
  for at, heading in header {
    invariant if found is some(earlier) { earlier < at }
    invariant every earlier in 0..at {
      if @is_headed(header[earlier]) returns is_own { is_own == (found == earlier) }
    }

    if not @is_headed(heading) { continue }
    if found is not none { fail self }
    found = at
  }

  found else fail self
}

// Puts the text on one line, with single spaces between its words.
fn tidy(text: Str) -> Text { unicode.words(text).join(" ") }

spec fn Sharers.are_those_in(self, row: Row, names: [Text]) -> Bool {
  match self {
    :everyone => row.is_for_everyone()
    :only(people) => not row.is_for_everyone()
      and people.size == names_in(row.sharers).size
      and (every at, person in people {
        person < names.size and is_same_name(names[person], names_in(row.sharers)[at])
      })
      and every person in people { people.count_of(person) == 1 }
  }
}

spec fn Row.costs(self, amount: Pence, currency: Currency) -> Bool {
  money.parse(tidy(@amount)) is some((pence, sign))
    and pence == amount
    and (sign is :unmarked or sign == currency)
}

spec fn Row.is_paid_by(self, payer: Person, names: [Text]) -> Bool {
  payer < names.size
    and names_in(@payer).size == 1
    and not means_everyone(names_in(@payer)[0])
    and is_same_name(names[payer], names_in(@payer)[0])
}

spec fn Entry.is_for(self, row: Row, names: [Text], currency: Currency) -> Bool {
  @what == tidy(row.what)
    and row.costs(@amount, currency)
    and row.is_paid_by(@payer, names)
    and @sharers.are_those_in(row, names)
    and has_all_in(names, row.sharers)
}

// Whether this is the tally `before`, with one more row.
spec fn Tally.follows(self, before: Tally, row: Row) -> Bool {
  @entries.size == before.entries.size + 1
    and before.entries.is_prefix_of(@entries)
    and @entries[before.entries.size].is_for(row, @guests.names, @currency)
    and before.guests.names.is_prefix_of(@guests.names)
    and (every at in before.guests.names.size..@guests.names.size {
      row.mentions(@guests.names[at])
    })
    and (before.currency is :unmarked or @currency == before.currency)
}

fn Tally.add(edit self, row: Row, line: Int) {
  claim if succeeds { @follows(old self, row) }

  what = tidy(row.what)
  if what.is_empty() {
    fail Problem { line, message: "the bill doesn't say what it was" }
  }

  amount = @read_amount(tidy(row.amount), line)
  payer = read_payer(edit @guests, row, line)
  sharers = read_sharers(edit @guests, row, line)
  @entries.push(Entry { what, amount, payer, sharers })
}

fn Tally.read_amount(edit self, cell: Str, line: Int) -> Pence {
  (amount, currency) = money.parse(cell)
    else fail Problem { line, message: "'{cell}' isn't an amount such as 12.50" }

  if @currency is :unmarked { @currency = currency }
  if currency is not :unmarked and currency != @currency {
    fail Problem {
      line,
      message: "this bill is in {currency.sign}, but an earlier one is in {@currency.sign}",
    }
  }

  // No balance can be larger than the total, so this keeps every later sum from overflowing.
  @total = @total.checked_add(amount)
    else fail Problem { line, message: "the bills add up to more than can be counted" }

  amount
}

const name_separators = ascii_set(";,|\n")

fn names_in(cell: Str) -> List<Text> {
  cell.split_in(name_separators).map(name => tidy(name)).filter(name => not name.is_empty())
}

fn means_everyone(name: Str) -> Bool { name.lower_ascii() is "everyone" | "everybody" | "all" }

fn read_payer(edit guests: Guests, row: Row, line: Int) -> Person {
  names = names_in(row.payer)
  if names.size != 1 or means_everyone(names[0]) {
    fail Problem { line, message: "a bill needs exactly one payer" }
  }

  guests.named(names[0])
}

fn read_sharers(edit guests: Guests, row: Row, line: Int) -> Sharers {
  claim if succeeds {
    result.are_those_in(row, guests.names) and has_all_in(guests.names, row.sharers)
  }

  claim (old guests.names).is_prefix_of(guests.names)
  claim every at in (old guests.names).size..guests.names.size { row.mentions(guests.names[at]) }

  names = names_in(row.sharers)
  var people = List<Person>()
  for done, name in names {
    invariant (old guests.names).is_prefix_of(guests.names)
    invariant every at in (old guests.names).size..guests.names.size {
      row.mentions(guests.names[at])
    }

    invariant every at in 0..done {
      means_everyone(names[at]) or any known in guests.names { is_same_name(known, names[at]) }
    }

    invariant every person in people { people.count_of(person) == 1 }
    invariant if every at in 0..done { not means_everyone(names[at]) } {
      people.size == done and every at, person in people {
        person < guests.names.size and is_same_name(guests.names[person], names[at])
      }
    }

    if means_everyone(name) { continue }
    person = guests.named(name)
    if people.has(person) {
      fail Problem { line, message: "'{name}' shares this bill twice" }
    }

    people.push(person)
  }

  if names.is_empty() or names.any(name => means_everyone(name)) {
    :everyone
  } else {
    :only(people)
  }
}

// How many shares of its bill an entry gives to a person.
spec fn Entry.helpings(self, person: Person) -> Int {
  match @sharers {
    :everyone => 1
    :only(people) => people.count_of(person)
  }
}

spec fn Entry.is_split_as(self, bill: Bill, headcount: Int) -> Bool {
  bill.what == @what
    and bill.amount == @amount
    and bill.payer == @payer
    and every person in 0..headcount { bill.helpings(person) == @helpings(person) }
}

// Odd pennies go to the sharers who have had the fewest so far, so that they don't pile up on one.
fn Entry.split(self, edit odd_pennies: [Int]) -> Bill {
  claim @is_split_as(result, odd_pennies.size)

  sharers = match @sharers {
    :everyone => List.filled_by(odd_pennies.size, person => Person(person))
    :only(people) => people
  }

  bill = Bill.split(@what, @amount, @payer, sharers.sorted_by(person => odd_pennies[person]))
  for share in bill.shares {
    odd_pennies[share.person] += share.amount - @amount / sharers.size
  }

  bill
}

spec fn Tally.is_split_as(self, party: Party) -> Bool {
  party.names == @guests.names
    and party.currency == @currency
    and party.bills.size == @entries.size
    and every at, entry in @entries { entry.is_split_as(party.bills[at], party.names.size) }
}

fn Tally.split_bills(self) -> Party {
  claim @is_split_as(result)

  var party = Party.new(@guests.names, @currency), odd_pennies = List.filled(@guests.names.size, 0)
  for entry in @entries { party.add(entry.split(edit odd_pennies)) }
  party
}
