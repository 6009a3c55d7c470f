// Reads a CSV of expenses as a party.
part expenses/records, expenses/rows, expenses/currencies
part expenses/listings, expenses/names, expenses/guest_list
part expenses/rules, expenses/lemmas

import csv
import unicode
import ./cleaning { is_dash_in_phrase, tidy }
import ./division { Misfit, Sharer, Stake, misfit, one_portion }
import ./guests { Guests, are_different, is_same_name, name_key }
import ./marks { Mark, cut_mark }
import ./money { Comma, Currency, Pence }
import ./party { Bill, Party, Person }

pub data Problem { line: Int, message: Text }

// A bill as it's written. It can't be split until the whole file has said who "everyone" is.
data Entry {
  line: Int,
  what: Text,
  amount: Pence,
  payer: Person,
  shared_by: SharedBy,
  stakes: Map<Person, Stake>,  // of those who have a mark
}

type SharedBy = everyone | only(List<Person>)

// What the rows have said so far.
type Tally {
  guests: Guests,
  currency_columns: List<CurrencyColumn>,
  currency: Currency = :unmarked,
  comma: Comma? = none,
  total: Pence = 0,
  entries: List<Entry> = [],
}

pub fn decode(bytes: [u8]) -> Str {
  if bytes.utf8() is some(text) { return text }
  line =
    bytes.split('\n').list().find_where(line => line.utf8() is none) else panic("one isn't UTF-8")
  fail Problem { line: line + 1, message: "the file isn't UTF-8 text" }
}

// If `guests` is a closed list, the file may name nobody else. Only one mistake is reported: bad
// CSV above any ditto mark, or else the first row that's wrong, counting the header, or else a bill
// for everyone that can't be split.
pub fn read(text: Str, guests: Guests = Guests.new()) -> Party {
  // A damaged file is refused, and not read as far as the damage.
  claim if succeeds { is_csv(text, separator_of(text)) }

  // Each row that isn't blank becomes one bill, with that row's amount, payer, sharers and marks.
  claim if succeeds {
    if csv.rows(text, separator_of(text)) returns table {
      filled_rows(table).size > 0
        and Columns.find(filled_rows(table)[0]) returns columns
        and is_party_for(result, rows_under(columns, filled_rows(table)[1..]), guests)
    }
  }

  // A file is refused if a `currency` column names two currencies.
  claim if succeeds {
    if csv.rows(text, separator_of(text)) returns table {
      filled_rows(table).size > 0
        and is_in_one_currency(filled_rows(table)[0], filled_rows(table)[1..])
    }
  }

  // Nothing is passed over for want of a heading, unless it comes before the first.
  claim if succeeds {
    if csv.rows(text, separator_of(text)) returns table {
      filled_rows(table).size > 0 and is_all_headed(filled_rows(table)[0], filled_rows(table)[1..])
    }
  }

  records = records_in(text, separator_of(text)) catch e {
    fail match e {
      csv.ParseError(error) => malformed(error)
      DittoRow(ditto) => ditto.first_mistake(guests)
    }
  }

  header = records.first() else fail lacks(Column.what, 1)
  columns = header.find_columns()
  if records.size == 1 {
    fail Problem { line: header.line, message: "no bills follow the header" }
  }

  tally = tally_rows(records[1..], columns, header.cells, guests)
  party = tally.split_bills()
  proof splitting_keeps_step(tally, party, rows_under(columns, cells_of(records[1..])), guests)
  party
}

// A ditto mark is refused in its turn, after any mistake in the rows above it.
fn DittoRow.first_mistake(self, guests: Guests) -> Problem {
  if @above.first() is some(header) {
    _ = tally_rows(@above[1..], header.find_columns(), header.cells, guests) catch e { return e }
  }

  Problem { line: @line, message: "a \" looks like a ditto mark; write out what it stands for" }
}

fn Record.find_columns(self) -> Columns {
  Columns.find(@cells) catch Column(column) { fail lacks(column, @line) }
}

fn tally_rows(records: [Record], columns: Columns, header: [Text], guests: Guests) -> Tally {
  claim if succeeds { result.is_of(rows_under(columns, cells_of(records)), guests) }
  claim if succeeds { is_in_one_currency(header, cells_of(records)) }
  claim if succeeds { is_all_headed(header, cells_of(records)) }

  var tally = Tally { guests, currency_columns: currency_columns(header) }
  spec rows = rows_under(columns, cells_of(records))
  for done, record in records {
    // The tally has one entry for each row so far, and just the people that they and the list name.
    invariant tally.is_of(rows[..done], guests)
    invariant have_checked(tally.currency_columns, header, records[..done])

    spec before = tally
    tally.add_row(record, columns, header)
    proof adding_keeps_step(before, tally, rows[..done], rows[done], guests)
  }

  tally
}

// What a row has to pass, in the order that its mistakes are reported.
fn Tally.add_row(edit self, record: Record, columns: Columns, header: [Text]) {
  claim if succeeds { has_headings(header, record.cells) }
  claim if succeeds {
    have_passed(old @currency_columns, @currency_columns, record)
  }

  claim if succeeds { @follows(old self, columns.row_of(record.cells)) }

  record.check_width(header)
  record.check_headings(header)
  for edit column in @currency_columns { column.check(record) }
  @add_bill(columns.read(record.cells), record.line)
}

fn lacks(column: Column, line: Int) -> Problem {
  Problem { line, message: "the header needs exactly one '{column.heading()}' column" }
}

fn malformed(error: csv.ParseError) -> Problem {
  Problem { line: error.line, message: "{error.kind.message()}" }
}

fn not_an_amount(text: Str) -> Text { "'{text}' isn't an amount such as 12.50" }

fn stranger(name: Str, line: Int) -> Problem {
  Problem { line, message: "'{name}' isn't on the guest list" }
}

fn Tally.add_bill(edit self, row: Row, line: Int) {
  claim if succeeds { @follows(old self, row) }

  what = tidy(row.what)
  if what.is_empty() {
    fail Problem { line, message: "the bill doesn't say what it was" }
  }

  amount = @read_amount(tidy(row.amount), line, :bill)

  // No balance can be larger than the total, so this keeps every later sum from overflowing.
  @total = @total.checked_add(amount)
    else fail Problem { line, message: "the bills add up to more than can be counted" }

  check_names(row.payer, line)
  check_names(row.sharers, line)
  payer = read_payer(edit @guests, row, line)
  sharers = read_sharers(edit @guests, row, line)
  stakes = @read_stakes(row, line)
  entry = Entry { line, what, amount, payer, shared_by: sharers, stakes }

  // Until everyone is known, someone who's named later may yet take the rest.
  if misfit(amount, entry.sharers_among(@guests)) is some(reason)
      and (reason is :over(_) or sharers is :only(_) or @guests.is_closed) {
    fail entry.refusal(reason, @currency)
  }

  @entries.push(entry)
}

// The row's names and marks have been checked, and its sharers are among the guests.
fn Tally.read_stakes(edit self, row: Row, line: Int) -> Map<Person, Stake> {
  claim if succeeds {
    are_marks_in(result, listings_in(row.sharers), @guests.names)
  }

  claim if succeeds { are_priced_in(listings_in(row.sharers), @currency) }
  claim old @currency is :unmarked or @currency == old @currency

  listings = listings_in(row.sharers)
  var stakes = Map<Person, Stake>()
  for done, listing in listings {
    invariant are_marks_in(stakes, listings[..done], @guests.names)

    mark = listing.mark else continue
    if mark.is_exact { _ = @read_amount(mark.number, line, :share) }
    person = @guests.find(listing.name) else panic("the sharers have been read")
    stakes[person] = mark.stake() else panic("the marks have been checked")
  }

  stakes
}

// What an amount is for, and what a message compares it with.
table Purpose | precedent: Str {
  bill        | "an earlier one"
  share       | "an earlier amount"
}

// Holds an amount to the file's one currency, and its one use of commas.
fn Tally.read_amount(edit self, text: Str, line: Int, purpose: Purpose) -> Pence {
  (amount, currency) = money.parse(text) else fail Problem { line, message: not_an_amount(text) }
  if @currency is :unmarked { @currency = currency }
  if currency is not :unmarked and currency != @currency {
    fail Problem {
      line,
      message: "this {purpose.name} is in {currency.sign}, but {purpose.precedent} is in {@currency.sign}",
    }
  }

  // Beside "2,50", the amount "33,333" is far more likely to be unrounded than to be thousands.
  if money.comma_in(text) is some(comma) {
    if @comma is some(earlier) and earlier != comma {
      fail Problem {
        line,
        message: "'{text}' has a {comma.name} comma, but an earlier amount has a {earlier.name} comma",
      }
    }

    @comma = comma
  }

  amount
}

fn read_payer(edit guests: Guests, row: Row, line: Int) -> Person {
  names = names_in(row.payer)
  if names.size != 1 or means_everyone(names[0]) {
    fail Problem { line, message: "a bill needs exactly one payer" }
  }

  if listings_in(row.payer)[0].mark is not none {
    fail Problem { line, message: "a payer can't have a mark; put it among the sharers" }
  }

  guests.named(names[0]) else fail stranger(names[0], line)
}

fn read_sharers(edit guests: Guests, row: Row, line: Int) -> SharedBy {
  claim if succeeds {
    result.are_those_in(row, guests.names) and has_all_in(guests.names, row.sharers)
  }

  claim guests.grew_from(old guests)
  claim every at in (old guests.names).size..guests.names.size { row.mentions(guests.names[at]) }

  names = names_in(row.sharers)
  var people = List<Person>()
  for done, name in names {
    invariant every at in 0..done {
      means_everyone(names[at]) or any known in guests.names { is_same_name(known, names[at]) }
    }

    invariant every person in people { people.count_of(person) == 1 }
    invariant if every at in 0..done { not means_everyone(names[at]) } {
      people.size == done and every at, person in people {
        person < guests.names.size and is_same_name(guests.names[person], names[at])
      }
    }

    if means_everyone(name) { continue }
    person = guests.named(name) else fail stranger(name, line)
    if people.has(person) {
      fail Problem { line, message: "'{name}' shares this bill twice" }
    }

    people.push(person)
  }

  if names.is_empty() or names.any(name => means_everyone(name)) {
    :everyone
  } else {
    :only(people)
  }
}

fn Entry.stake_of(self, person: Person, guests: Guests) -> Stake {
  @stakes.get(person) else guests.usual_stake(person)
}

fn Entry.sharers_among(self, guests: Guests) -> List<Sharer> {
  claim every each in result { each.stake == @stake_of(each.person, guests) }
  claim every person in 0..guests.names.size {
    result.count(each => each.person == person) == @helpings(person)
  }

  people = match @shared_by {
    :everyone => List.filled_by(guests.names.size, person => Person(person))
    :only(people) => people
  }

  people.map(person => Sharer { person, stake: @stake_of(person, guests) })
}

fn Entry.refusal(self, reason: Misfit, currency: Currency) -> Problem {
  message: Text = match reason {
    :nobody => "nobody shares this bill"
    :over(excess) => "the exact amounts are {currency.format(excess)} more than the bill"
    :short(rest) =>
      "the exact amounts are {currency.format(rest)} less than the bill, and nobody takes the rest"
  }

  Problem { line: @line, message }
}

// In a tie, odd pennies go to those who have had the fewest so far, so that they don't pile up on
// one.
fn Entry.split(self, guests: Guests, currency: Currency, edit odd_pennies: [Int]) -> Bill {
  claim if succeeds { @is_split_as(result, guests) }

  sharers = @sharers_among(guests).sorted_by(each => odd_pennies[each.person])
  if misfit(@amount, sharers) is some(reason) { fail @refusal(reason, currency) }
  bill = Bill.divide(@what, @amount, @payer, sharers)
  proof dividing_keeps_step(self, guests, sharers, bill)
  for share in bill.shares {
    if share.has_odd_penny { odd_pennies[share.person] += 1 }
  }

  bill
}

fn Tally.split_bills(self) -> Party {
  claim if succeeds { @is_split_as(result) }

  var party = Party.new(@guests.names, @currency), odd_pennies = List.filled(@guests.names.size, 0)

  // allow(slow-guard): it checks each share once.
  for entry in @entries { party.add(entry.split(@guests, @currency, edit odd_pennies)) }
  party
}
