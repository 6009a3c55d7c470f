// What it means for a party to be the one in a file. `read` is proved to return such a party.
part of expenses

// There's one bill for each row, in order. With a guest list, the people are exactly those on it.
spec fn is_party_for(party: Party, rows: [Row], listed: Guests) -> Bool {
  opaque
  party.bills.size == rows.size
    and (every at, row in rows { row.became(party.bills[at], party, listed) })
    and are_those_named(party.names, rows, listed.names)
    and (not listed.is_closed or party.names == listed.names)
}

// Each sharer has exactly one share, unless they have no portions, and nobody else has any. A share
// has the stake that the row gives it, and `Bill` claims that its amount is what that calls for.
spec fn Row.became(self, bill: Bill, party: Party, listed: Guests) -> Bool {
  opaque
  bill.what == tidy(@what)
    and @costs(bill.amount, party.currency)
    and @is_paid_by(bill.payer, party.names)
    and @names_no_amount()
    and are_priced_in(listings_in(@sharers), party.currency)
    and (every share in bill.shares {
      share.person < party.names.size
        and @gives(party.names[share.person], share.stake, listed.usual_stake(share.person))
    })
    and every person, name in party.names {
      @serves(name, bill.helpings(person), listed.usual_stake(person))
    }
}

// Whether this is how many shares the row calls for someone to have.
spec fn Row.serves(self, name: Text, helpings: Int, usual: Stake) -> Bool {
  opaque
  if helpings == 0 {
    not @is_shared_by(name) or @gives(name, :portions(0), usual)
  } else {
    helpings == 1 and @is_shared_by(name)
  }
}

// Someone's stake is what their mark says, or their usual one if they have no mark.
spec fn Row.gives(self, name: Text, stake: Stake, usual: Stake) -> Bool {
  if any each in listings_in(@sharers) { each.marks(name) } {
    any each in listings_in(@sharers) { each.marks(name) and each.stake() == stake }
  } else {
    stake == usual
  }
}

spec fn Listing.marks(self, name: Text) -> Bool { @mark is not none and is_same_name(name, @name) }

spec fn Listing.stake(self) -> Stake? { @mark?.stake() }

// Whether this is what an item of the guest list takes of a bill that gives it no mark.
spec fn Listing.is_usually(self, stake: Stake) -> Bool {
  stake is :portions(portions)
    and portions > 0
    and if @mark is none { portions == one_portion } else { @stake() == stake }
}

// No exact amount has the sign of another currency.
spec fn are_priced_in(listings: [Listing], currency: Currency) -> Bool {
  every each in listings {
    if each.mark is some(mark) and mark.is_exact {
      money.parse(mark.number) is some((_, sign)) and (sign is :unmarked or sign == currency)
    }
  }
}

spec fn Row.costs(self, amount: Pence, currency: Currency) -> Bool {
  money.parse(tidy(@amount)) is some((pence, sign))
    and pence == amount
    and (sign is :unmarked or sign == currency)
}

spec fn Row.is_paid_by(self, payer: Person, names: [Text]) -> Bool {
  payer < names.size
    and names_in(@payer).size == 1
    and not means_everyone(names_in(@payer)[0])
    and is_same_name(names[payer], names_in(@payer)[0])
}

// Neither the payer nor any sharer has a name that would be accepted as an amount.
spec fn Row.names_no_amount(self) -> Bool { has_no_amount(@payer) and has_no_amount(@sharers) }

spec fn has_no_amount(cell: Str) -> Bool {
  every name in names_in(cell) { money.parse(name_key(name)) is none }
}

spec fn Row.is_shared_by(self, name: Text) -> Bool {
  @is_for_everyone() or any listed in names_in(@sharers) { is_same_name(name, listed) }
}

spec fn Row.is_for_everyone(self) -> Bool {
  names_in(@sharers).is_empty() or any name in names_in(@sharers) { means_everyone(name) }
}

// "Everyone" is everyone who's named in the file or on the guest list, once each, and nobody else.
spec fn are_those_named(names: [Text], rows: [Row], listed: [Text]) -> Bool {
  are_different(names)
    and (every row in rows {
      has_all_in(names, row.payer) and has_all_in(names, row.sharers)
    })
    and every name in names {
      listed.has(name) or any row in rows { row.mentions(name) }
    }
}

// Whether `names` has everyone who's named in a cell.
spec fn has_all_in(names: [Text], cell: Str) -> Bool {
  every name in names_in(cell) {
    means_everyone(name) or any known in names { is_same_name(known, name) }
  }
}

// Whether the row has this name, letter for letter, as its payer or as a sharer.
spec fn Row.mentions(self, name: Text) -> Bool {
  not means_everyone(name) and (names_in(@payer).has(name) or names_in(@sharers).has(name))
}

// No two rows disagree in any column that's headed `currency`.
spec fn is_in_one_currency(header: [Text], table: [List<Text>]) -> Bool {
  opaque
  every at, heading in header {
    if heading_key(heading) returns key and key == "currency" {
      every a in table {
        every b in table { at < a.size and at < b.size and may_be_added(a[at], b[at]) }
      }
    }
  }
}

// Whether two currencies are the same but for case and surrounding spaces, or one is blank.
spec fn may_be_added(a: Str, b: Str) -> Bool {
  if max(a.size, b.size) > Size.max_items() { return false }  // Only a proof has such a string.
  (first, second) = (unicode.name_key(a), unicode.name_key(b))
  first == second or first.is_empty() or second.is_empty()
}

// From the first heading on, each cell has a heading or holds nothing but spaces.
spec fn is_all_headed(header: [Text], table: [List<Text>]) -> Bool {
  opaque
  every cells in table { has_headings(header, cells) }
}

spec fn has_headings(header: [Text], cells: [Text]) -> Bool {
  cells.size == header.size and every at, heading in header {
    if not is_heading(heading) and any earlier in 0..at { is_heading(header[earlier]) } {
      // Only a proof has a larger string.
      cells[at].size <= Size.max_items() and every char in cells[at].chars { char.is_space() }
    }
  }
}

// Whether the whole text is well-formed CSV, which is just when `csv.rows` succeeds.
spec fn is_csv(text: Str, separator: csv.Separator) -> Bool {
  csv.is_table(csv.without_bom(text, true), separator, Size.largest())
}

// Only a row with nothing in any cell is passed over.
spec fn filled_rows(table: [List<Text>]) -> [List<Text>] {
  table.filter(cells => not has_nothing(cells))
}

spec fn rows_under(columns: Columns, table: [List<Text>]) -> [Row] {
  table.map(cells => columns.row_of(cells))
}

spec fn has_nothing(cells: [Text]) -> Bool {
  every cell in cells {
    every each in cell.chars { each.is_space() }
  }
}

spec fn Columns.row_of(self, cells: [Text]) -> Row {
  Row {
    what: cells.get(@what) else "",
    amount: cells.get(@amount) else "",
    payer: cells.get(@payer) else "",
    sharers: cells.get(@sharers) else "",
  }
}
