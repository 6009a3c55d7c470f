// Reads a CSV of expenses as a party.
import csv
import unicode
import ./guests { Guests, is_same_name }
import ./money { Currency, Pence }
import ./party { Bill, Party, Person }

pub data Problem { line: Int, message: Text }

// The headings that each column may have. Messages use the first.
table Column | headings: Str {
  what       | "what|item|description|bill"
  amount     | "amount|cost|price"
  payer      | "paid by|payer|who paid"
  sharers    | "shared by|sharers|who shared|split between"
}

fn Column.heading(self) -> Str { @headings.cut('|').0 }

// The cells that make a bill, as they are in the file.
data Row { what: Text, amount: Text, payer: Text, sharers: Text }

spec fn Row.is_for_everyone(self) -> Bool {
  names_in(@sharers).is_empty() or any name in names_in(@sharers) { means_everyone(name) }
}

// Whether the row has this name, letter for letter, as its payer or as a sharer.
spec fn Row.mentions(self, name: Text) -> Bool {
  not means_everyone(name) and (names_in(@payer).has(name) or names_in(@sharers).has(name))
}

// Whether `names` has everyone who's named in a cell.
spec fn has_all_in(names: [Text], cell: Str) -> Bool {
  every name in names_in(cell) {
    means_everyone(name) or any known in names { is_same_name(known, name) }
  }
}

// A bill as it's written. It can't be split until the whole file has said who "everyone" is.
data Entry { what: Text, amount: Pence, payer: Person, sharers: Sharers }
type Sharers = everyone | only(List<Person>)

// What the rows have said so far.
type Tally {
  guests: Guests,
  currency: Currency = :unmarked,
  total: Pence = 0,
  entries: List<Entry> = [],
}

pub fn decode(bytes: [u8]) -> Str {
  if bytes.utf8() is some(text) { return text }
  line =
    bytes.split('\n').list().find_where(line => line.utf8() is none) else panic("one isn't UTF-8")
  fail Problem { line: line + 1, message: "the file isn't UTF-8 text" }
}

pub fn read(text: Str) -> Party {
  tally = read_rows(text) catch csv.ParseError(e) {
    fail Problem { line: e.line, message: "{e.kind.message()}" }
  }

  tally.split_bills()
}

fn read_rows(text: Str) -> Tally {
  var rows = csv.named_reader(text, csv.guess_separator(text))
  var tally = Tally { guests: Guests.new() }
  header_line = rows.line
  what = find_column(rows.names, header_line, :what)
  amount = find_column(rows.names, header_line, :amount)
  payer = find_column(rows.names, header_line, :payer)
  sharers = find_column(rows.names, header_line, :sharers)
  while rows.next() {
    cells = rows.row
    if cells.all(cell => tidy(cell).is_empty()) { continue }
    tally.add(
      Row {
        what: cells[what],
        amount: cells[amount],
        payer: cells[payer],
        sharers: cells[sharers],
      },
      rows.line,
    )
  }

  if tally.entries.is_empty() {
    fail Problem { line: header_line, message: "no bills follow the header" }
  }

  tally
}

fn find_column(header: [Text], line: Int, column: Column) -> Size {
  var found = List<Size>()
  for at, heading in header {
    if column.headings.split('|').has(tidy(heading.replace("_", " ")).lower_ascii()) {
      found.push(at)
    }
  }

  [at] = found
    else fail Problem { line, message: "the header needs exactly one '{column.heading()}' column" }

  at
}

// Puts the text on one line, with single spaces between its words.
fn tidy(text: Str) -> Text { unicode.words(text).join(" ") }

spec fn Sharers.are_those_in(self, row: Row, names: [Text]) -> Bool {
  match self {
    :everyone => row.is_for_everyone()
    :only(people) => not row.is_for_everyone()
      and people.size == names_in(row.sharers).size
      and (every at, person in people {
        person < names.size and is_same_name(names[person], names_in(row.sharers)[at])
      })
      and every person in people { people.count_of(person) == 1 }
  }
}

spec fn Row.costs(self, amount: Pence, currency: Currency) -> Bool {
  money.parse(tidy(@amount)) is some((pence, sign))
    and pence == amount
    and (sign is :unmarked or sign == currency)
}

spec fn Row.is_paid_by(self, payer: Person, names: [Text]) -> Bool {
  payer < names.size
    and names_in(@payer).size == 1
    and not means_everyone(names_in(@payer)[0])
    and is_same_name(names[payer], names_in(@payer)[0])
}

spec fn Entry.is_for(self, row: Row, names: [Text], currency: Currency) -> Bool {
  @what == tidy(row.what)
    and row.costs(@amount, currency)
    and row.is_paid_by(@payer, names)
    and @sharers.are_those_in(row, names)
    and has_all_in(names, row.sharers)
}

fn Tally.add(edit self, row: Row, line: Int) {
  claim if succeeds {
    @entries.size == (old @entries).size + 1
      and (old @entries).is_prefix_of(@entries)
      and @entries[@entries.size - 1].is_for(row, @guests.names, @currency)
  }

  claim (old @guests.names).is_prefix_of(@guests.names)
  claim every at in (old @guests.names).size..@guests.names.size { row.mentions(@guests.names[at]) }
  claim old @currency is :unmarked or @currency == old @currency

  what = tidy(row.what)
  if what.is_empty() {
    fail Problem { line, message: "the bill doesn't say what it was" }
  }

  amount = @read_amount(tidy(row.amount), line)
  payer = read_payer(edit @guests, row, line)
  sharers = read_sharers(edit @guests, row, line)
  @entries.push(Entry { what, amount, payer, sharers })
}

fn Tally.read_amount(edit self, cell: Str, line: Int) -> Pence {
  (amount, currency) = money.parse(cell)
    else fail Problem { line, message: "'{cell}' isn't an amount such as 12.50" }

  if @currency is :unmarked { @currency = currency }
  if currency is not :unmarked and currency != @currency {
    fail Problem {
      line,
      message: "this bill is in {currency.sign}, but an earlier one is in {@currency.sign}",
    }
  }

  // No balance can be larger than the total, so this keeps every later sum from overflowing.
  @total = @total.checked_add(amount)
    else fail Problem { line, message: "the bills add up to more than can be counted" }

  amount
}

const name_separators = ascii_set(";,|\n")

fn names_in(cell: Str) -> List<Text> {
  cell.split_in(name_separators).map(name => tidy(name)).filter(name => not name.is_empty())
}

fn means_everyone(name: Str) -> Bool { name.lower_ascii() is "everyone" | "everybody" | "all" }

fn read_payer(edit guests: Guests, row: Row, line: Int) -> Person {
  names = names_in(row.payer)
  if names.size != 1 or means_everyone(names[0]) {
    fail Problem { line, message: "a bill needs exactly one payer" }
  }

  guests.named(names[0])
}

fn read_sharers(edit guests: Guests, row: Row, line: Int) -> Sharers {
  claim if succeeds {
    result.are_those_in(row, guests.names) and has_all_in(guests.names, row.sharers)
  }

  claim (old guests.names).is_prefix_of(guests.names)
  claim every at in (old guests.names).size..guests.names.size { row.mentions(guests.names[at]) }

  names = names_in(row.sharers)
  var people = List<Person>()
  for done, name in names {
    invariant (old guests.names).is_prefix_of(guests.names)
    invariant every at in (old guests.names).size..guests.names.size {
      row.mentions(guests.names[at])
    }

    invariant every at in 0..done {
      means_everyone(names[at]) or any known in guests.names { is_same_name(known, names[at]) }
    }

    invariant every person in people { people.count_of(person) == 1 }
    invariant if every at in 0..done { not means_everyone(names[at]) } {
      people.size == done and every at, person in people {
        person < guests.names.size and is_same_name(guests.names[person], names[at])
      }
    }

    if means_everyone(name) { continue }
    person = guests.named(name)
    if people.has(person) {
      fail Problem { line, message: "'{name}' shares this bill twice" }
    }

    people.push(person)
  }

  if names.is_empty() or names.any(name => means_everyone(name)) {
    :everyone
  } else {
    :only(people)
  }
}

// How many shares of its bill an entry gives to a person.
spec fn Entry.helpings(self, person: Person) -> Int {
  match @sharers {
    :everyone => 1
    :only(people) => people.count_of(person)
  }
}

spec fn Entry.is_split_as(self, bill: Bill, headcount: Int) -> Bool {
  bill.what == @what
    and bill.amount == @amount
    and bill.payer == @payer
    and every person in 0..headcount { bill.helpings(person) == @helpings(person) }
}

// Odd pennies go to the sharers who have had the fewest so far, so that they don't pile up on one.
fn Entry.split(self, edit odd_pennies: [Int]) -> Bill {
  claim @is_split_as(result, odd_pennies.size)

  sharers = match @sharers {
    :everyone => List.filled_by(odd_pennies.size, person => Person(person))
    :only(people) => people
  }

  bill = Bill.split(@what, @amount, @payer, sharers.sorted_by(person => odd_pennies[person]))
  for share in bill.shares {
    odd_pennies[share.person] += share.amount - @amount / sharers.size
  }

  bill
}

fn Tally.split_bills(self) -> Party {
  claim result.names == @guests.names and result.currency == @currency
  claim result.bills.size == @entries.size
  claim every at, entry in @entries { entry.is_split_as(result.bills[at], result.names.size) }

  var party = Party.new(@guests.names, @currency), odd_pennies = List.filled(@guests.names.size, 0)
  for entry in @entries { party.add(entry.split(edit odd_pennies)) }
  party
}
