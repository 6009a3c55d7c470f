// How a tally keeps in step with the rows that it has read.
part of expenses

spec fn Sharers.are_those_in(self, row: Row, names: [Text]) -> Bool {
  match self {
    :everyone => row.is_for_everyone()
    :only(people) => not row.is_for_everyone()
      and people.size == names_in(row.sharers).size
      and (every at, person in people {
        person < names.size and is_same_name(names[person], names_in(row.sharers)[at])
      })
      and every person in people { people.count_of(person) == 1 }
  }
}

spec fn Entry.is_for(self, row: Row, names: [Text], currency: Currency) -> Bool {
  @what == tidy(row.what)
    and row.costs(@amount, currency)
    and row.is_paid_by(@payer, names)
    and row.names_no_amount()
    and @sharers.are_those_in(row, names)
    and has_all_in(names, row.sharers)
}

spec fn Tally.is_of(self, rows: [Row], listed: Guests) -> Bool {
  opaque
  @entries.size == rows.size
    and (every at, row in rows { @entries[at].is_for(row, @guests.names, @currency) })
    and @guests.grew_from(listed)
    and every name in @guests.names {
      listed.names.has(name) or any row in rows { row.mentions(name) }
    }
}

// Whether this is the tally `before`, with one more row.
spec fn Tally.follows(self, before: Tally, row: Row) -> Bool {
  @entries.size == before.entries.size + 1
    and before.entries.is_prefix_of(@entries)
    and @entries[before.entries.size].is_for(row, @guests.names, @currency)
    and @guests.grew_from(before.guests)
    and (every at in before.guests.names.size..@guests.names.size {
      row.mentions(@guests.names[at])
    })
    and (before.currency is :unmarked or @currency == before.currency)
}

// How many shares of its bill an entry gives to a person.
spec fn Entry.helpings(self, person: Person) -> Int {
  match @sharers {
    :everyone => 1
    :only(people) => people.count_of(person)
  }
}

spec fn Entry.is_split_as(self, bill: Bill, headcount: Int) -> Bool {
  bill.what == @what
    and bill.amount == @amount
    and bill.payer == @payer
    and every person in 0..headcount { bill.helpings(person) == @helpings(person) }
}

spec fn Tally.is_split_as(self, party: Party) -> Bool {
  party.names == @guests.names
    and party.currency == @currency
    and party.bills.size == @entries.size
    and every at, entry in @entries { entry.is_split_as(party.bills[at], party.names.size) }
}

// Whether a row's cell in this column is blank, or has the column's currency.
spec fn CurrencyColumn.allows(self, cells: [Text]) -> Bool {
  @position < cells.size
    and (unicode.name_key(cells[@position]).is_empty()
      or (@currency is some(currency)
        and unicode.name_key(cells[@position]) == unicode.name_key(currency)))
}

spec fn cells_of(records: [Record]) -> [List<Text>] { records.map(record => record.cells) }

proof fn adding_keeps_step(before: Tally, after: Tally, rows: [Row], row: Row, listed: Guests) {
  require before.is_of(rows, listed), after.follows(before, row)
  claim after.is_of(rows + [row], listed)
}

proof fn splitting_keeps_step(tally: Tally, party: Party, rows: [Row], listed: Guests) {
  require tally.is_of(rows, listed), tally.is_split_as(party)
  claim is_party_for(party, rows, listed)
}
