// How a tally keeps in step with the rows that it has read.
part of expenses

spec fn SharedBy.are_those_in(self, row: Row, names: [Text]) -> Bool {
  match self {
    :everyone => row.is_for_everyone()
    :only(people) => not row.is_for_everyone()
      and people.size == names_in(row.sharers).size
      and (every at, person in people {
        person < names.size and is_same_name(names[person], names_in(row.sharers)[at])
      })
      and every person in people { people.count_of(person) == 1 }
  }
}

// Whether `stakes` has those of the people who are marked, and no others.
spec fn are_marks_in(stakes: Map<Person, Stake>, listings: [Listing], names: [Text]) -> Bool {
  (every person, stake in stakes {
    person < names.size
      and any each in listings { each.marks(names[person]) and each.stake() == stake }
  })
    and every each in listings {
      each.mark is none or any person, name in names { each.marks(name) and stakes.has(person) }
    }
}

spec fn Entry.is_for(self, row: Row, names: [Text], currency: Currency) -> Bool {
  @what == tidy(row.what)
    and row.costs(@amount, currency)
    and row.is_paid_by(@payer, names)
    and row.names_no_amount()
    and @shared_by.are_those_in(row, names)
    and has_all_in(names, row.sharers)
    and are_marks_in(@stakes, listings_in(row.sharers), names)
    and are_priced_in(listings_in(row.sharers), currency)
}

spec fn Tally.is_of(self, rows: [Row], listed: Guests) -> Bool {
  opaque
  @entries.size == rows.size
    and (every at, row in rows { @entries[at].is_for(row, @guests.names, @currency) })
    and @guests.grew_from(listed)
    and every name in @guests.names {
      listed.names.has(name) or any row in rows { row.mentions(name) }
    }
}

// Whether this is the tally `before`, with one more row.
spec fn Tally.follows(self, before: Tally, row: Row) -> Bool {
  @entries.size == before.entries.size + 1
    and before.entries.is_prefix_of(@entries)
    and @entries[before.entries.size].is_for(row, @guests.names, @currency)
    and @guests.grew_from(before.guests)
    and (every at in before.guests.names.size..@guests.names.size {
      row.mentions(@guests.names[at])
    })
    and (before.currency is :unmarked or @currency == before.currency)
}

// How many times a person is among an entry's sharers.
spec fn Entry.helpings(self, person: Person) -> Int {
  match @shared_by {
    :everyone => 1
    :only(people) => people.count_of(person)
  }
}

spec fn Entry.is_split_as(self, bill: Bill, guests: Guests) -> Bool {
  bill.what == @what
    and bill.amount == @amount
    and bill.payer == @payer
    and (every share in bill.shares { share.stake == @stake_of(share.person, guests) })
    and every person in 0..guests.names.size {
      bill.helpings(person)
        == if @stake_of(person, guests).takes_part() { @helpings(person) } else { 0 }
    }
}

spec fn Tally.is_split_as(self, party: Party) -> Bool {
  party.names == @guests.names
    and party.currency == @currency
    and party.bills.size == @entries.size
    and every at, entry in @entries { entry.is_split_as(party.bills[at], @guests) }
}

proof fn adding_keeps_step(before: Tally, after: Tally, rows: [Row], row: Row, listed: Guests) {
  require before.is_of(rows, listed), after.follows(before, row)
  claim after.is_of(rows + [row], listed)
}

proof fn dividing_keeps_step(entry: Entry, guests: Guests, sharers: [Sharer], bill: Bill) {
  require bill.what == entry.what, bill.amount == entry.amount, bill.payer == entry.payer
  require division.are_those_of(bill.shares, sharers)
  require every each in sharers { each.stake == entry.stake_of(each.person, guests) }
  require every person in 0..guests.names.size {
    sharers.count(each => each.person == person) == entry.helpings(person)
  }

  claim entry.is_split_as(bill, guests)
}

proof fn stake_is_given(entry: Entry, row: Row, guests: Guests, listed: Guests, person: Person) {
  require are_marks_in(entry.stakes, listings_in(row.sharers), guests.names)
  require person < guests.names.size, guests.grew_from(listed)
  claim row.gives(guests.names[person], entry.stake_of(person, guests), listed.usual_stake(person))
}

proof fn sharer_is_served(
  entry: Entry,
  row: Row,
  bill: Bill,
  guests: Guests,
  listed: Guests,
  person: Person,
) {
  require entry.shared_by.are_those_in(row, guests.names), entry.is_split_as(bill, guests)
  require person < guests.names.size
  require row.gives(
    guests.names[person],
    entry.stake_of(person, guests),
    listed.usual_stake(person),
  )
  claim row.serves(guests.names[person], bill.helpings(person), listed.usual_stake(person))

  prove entry.helpings(person) == if row.is_shared_by(guests.names[person]) { 1 } else { 0 }
}

proof fn entry_becomes_bill(
  entry: Entry,
  row: Row,
  bill: Bill,
  party: Party,
  guests: Guests,
  listed: Guests,
) {
  require entry.is_for(row, party.names, party.currency), entry.is_split_as(bill, guests)
  require party.names == guests.names, guests.grew_from(listed), bill.is_among(party.names.size)
  claim row.became(bill, party, listed)

  prove every person, name in party.names {
    row.gives(name, entry.stake_of(person, guests), listed.usual_stake(person))
  } by {
    stake_is_given(entry, row, guests, listed, person)
  }

  prove every person, name in party.names {
    row.serves(name, bill.helpings(person), listed.usual_stake(person))
  } by {
    sharer_is_served(entry, row, bill, guests, listed, person)
  }
}

proof fn splitting_keeps_step(tally: Tally, party: Party, rows: [Row], listed: Guests) {
  require tally.is_of(rows, listed), tally.is_split_as(party)
  claim is_party_for(party, rows, listed)

  prove tally.entries.size == rows.size and tally.guests.grew_from(listed)
  prove every at, row in rows { tally.entries[at].is_for(row, party.names, party.currency) }
  prove every at, row in rows { row.became(party.bills[at], party, listed) } by {
    entry_becomes_bill(tally.entries[at], row, party.bills[at], party, tally.guests, listed)
  }
}
