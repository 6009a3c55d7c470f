// Checks that each `currency` column names just one currency.
part of expenses

// `currency` is the column's first cell that isn't blank, once there has been one.
data CurrencyColumn { position: Size, currency: Text? = none }

fn currency_columns(header: [Text]) -> List<CurrencyColumn> {
  claim every column in result { column.position < header.size }
  claim every at, heading in header {
    if heading_key(heading) returns key and key == "currency" {
      any column in result { column.position == at }
    }
  }

  var columns = List<CurrencyColumn>()
  for position, heading in header {
    if heading_key(heading) == "currency" { columns.push(CurrencyColumn { position }) }
  }

  columns
}

fn CurrencyColumn.check(edit self, record: Record) {
  claim @position == old @position
  claim old @currency is none or @currency == old @currency
  claim if succeeds { @allows(record.cells) }

  cell = record.cells[@position]
  key = unicode.name_key(cell)
  if key.is_empty() { return }
  earlier = @currency else {
    @currency = cell
    return
  }

  if key != unicode.name_key(earlier) {
    fail Problem {
      line: record.line,
      message: "this bill is in '{unicode.trim(cell)}', but an earlier one is in '{unicode.trim(earlier)}'",
    }
  }
}

// Whether a row's cell in this column is blank, or has the column's currency.
spec fn CurrencyColumn.allows(self, cells: [Text]) -> Bool {
  @position < cells.size
    and (unicode.name_key(cells[@position]).is_empty()
      or (@currency is some(currency)
        and unicode.name_key(cells[@position]) == unicode.name_key(currency)))
}

// Whether these take in every column that's headed `currency`, and each allows all of the records.
spec fn have_checked(columns: [CurrencyColumn], header: [Text], records: [Record]) -> Bool {
  (every at, heading in header {
    if heading_key(heading) returns key and key == "currency" {
      any column in columns { column.position == at }
    }
  })
    and every column in columns {
      every record in records { column.allows(record.cells) }
    }
}

// Whether the columns `after` are those `before`, once each has allowed one more record.
spec fn have_passed(before: [CurrencyColumn], after: [CurrencyColumn], record: Record) -> Bool {
  after.size == before.size and every at, column in after {
    column.position == before[at].position
      and (before[at].currency is none or column.currency == before[at].currency)
      and column.allows(record.cells)
  }
}
