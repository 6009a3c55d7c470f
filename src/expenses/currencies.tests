// A file has one currency, and one use of commas.
import ../sheets { header }

// --- Signs ---

expect problem(header + "Tea,£1,Ann,\nTea,$1,Ann,")
  == "3: this bill is in $, but an earlier one is in £"

test "the rule of one currency covers exact amounts" {
  expect read(header + "Tea,3,Ann,Ann; Bob = £1").currency == :pound
  expect problem(header + "Tea,£3,Ann,Ann; Bob = €1")
    == "2: this share is in €, but an earlier amount is in £"
  expect problem(header + "Tea,3,Ann,Ann = $2; Bob = €1")
    == "2: this share is in €, but an earlier amount is in $"
  expect problem(header + "Tea,3,Ann,Ann; Bob = €1\nTea,£3,Ann,")
    == "3: this bill is in £, but an earlier one is in €"
}

// --- The currency column ---

test "yen aren't added to pounds" {
  sheet = "what,amount,currency,paid by,shared by\nTaxi,30,GBP,Ann,everyone\nRamen,3000,JPY,Bob,everyone\n"
  expect problem(sheet) == "3: this bill is in 'JPY', but an earlier one is in 'GBP'"
}

table Tender | spellings: Str {
  blank      | "/ /\u{a0}"
  gbp        | "GBP/gbp/ Gbp\u{a0}"
  pound      | "£/ £/£ "
  zloty      | "zł/ZŁ/ Zł"
}

data CurrencyCell { tender: Tender, spelling: Choice }
type CurrencyCells = List<CurrencyCell> where 1 <= it.size <= 6

fn CurrencyCell.text(self) -> Str { @tender.spellings.split('/').list()[@spelling] }

test "a currency column changes nothing, or is refused where it first differs" (
  cells: CurrencyCells,
  manner: Manner,
) {
  heading = each("currency", "CURRENCY", " Currency_")
  var text = manner.line(["what", "amount", "paid by", "shared by", heading])
  for cell in cells {
    text.add("\n" + manner.line(["Tea", "3", "Ann", "Bob", cell.text()]))
  }

  named = cells.filter(cell => cell.tender != :blank)
  if cells.find_where(cell => cell.tender != :blank and cell.tender != named[0].tender)
      is some(at) {
    (first, other) = (unicode.trim(named[0].text()), unicode.trim(cells[at].text()))
    expect problem(text)
      == "{2 * at + 3}: this bill is in '{other}', but an earlier one is in '{first}'"
  } else {
    expect read(text) == read(header + "Tea,3,Ann,Bob\n".repeat(cells.size))
  }
}

test "every currency column is checked by itself, and no other column is" {
  start = "currency,what,amount,paid by,shared by,Currency,old currency\nGBP,Tea,£3,Ann,,EUR,USD\n"
  expect problem(start + "GBP,Tea,3,Ann,,EUR,JPY") == "accepted"
  expect problem(start + "USD,Tea,$3,Ann,,EUR,USD")
    == "3: this bill is in 'USD', but an earlier one is in 'GBP'"
  expect problem(start + "GBP,Tea,3,Ann,,JPY,USD\nJPY,Tea,3,Ann,,EUR,USD")
    == "3: this bill is in 'JPY', but an earlier one is in 'EUR'"
}

// --- Commas ---

test "an unrounded amount with a decimal comma isn't taken for thousands" {
  expect read(
    "what;amount;paid by;shared by\nTee;2,50;Ann;Bob\nBenzin;33,333;Ann;Bob"
  ) fails Problem { line: 3, .. }
}

type Thousandths = Int where 0 <= it <= 2_000_000
type Prices = List<Thousandths> where it.size <= 4

test "a sheet that shows its decimal point is read to the penny, or has too many places" (
  prices: Prices,
) {
  point = each(",", ".")
  var all = copy prices, text = "what;amount;paid by;shared by\n"
  all.insert(each(0..=prices.size), 2500)
  for price in all {
    places = if price % 10 == 0 {
      (price % 1000 / 10).zero_pad(2)
    } else {
      (price % 1000).zero_pad(3)
    }

    text.add("Tea;{price / 1000}{point}{places} €;Ann;Bob\n")
  }

  if all.any(price => price % 10 != 0) {
    expect read(text) fails Problem(_)
  } else {
    expect read(text).bills.map(bill => bill.amount * 10) == all.map(price => Int(price))
  }
}

expect problem(header + "Tea,2.50,Ann,\nVilla,\"£1,250\",Ann,\nBoat,\"1,000.50\",Ann,")
  == "accepted"

test "the rule of one use of commas covers exact amounts, but not portions" {
  expect problem(header + "Villa,\"2,000\",Ann,\"Ann; Bob = 1,50\"")
    == "2: '1,50' has a decimal comma, but an earlier amount has a thousands comma"
  expect problem(header + "Tea,3,Ann,\"Ann; Bob = 1,50\"\nVilla,\"2,000\",Ann,")
    == "3: '2,000' has a thousands comma, but an earlier amount has a decimal comma"
  expect problem(header + "Villa,\"2,000\",Ann,\"Ann; Bob x1,50\"") == "accepted"
}
