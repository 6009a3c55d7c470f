expect parse("12") == (1200, :unmarked)
expect parse("0.5") == (50, :unmarked)
expect parse("£1,234.05") == (123_405, :pound)
expect parse("$ 1,234") == (123_400, :dollar)
expect parse("12,5 €") == (1250, :euro)
expect parse("1.234,50") == (123_450, :unmarked)
expect parse("92233720368547758.07") == (Int.max_value(), :unmarked)

expect Currency.pound.format(123_405) == "£1,234.05"
expect Currency.unmarked.format(7) == "0.07"

expect plain(0) == "0.00"
expect plain(123_405) == "1234.05"
expect plain(-7) == "-0.07"

test "what isn't plainly an amount is refused" {
  expect parse(each("", "£", "-3", "+3", "1.-5", "3.", "1e3", "ten", "£3€", "1 2")) is none
}

test "a fraction of a penny, or a misplaced separator, is refused" {
  expect parse(each("1.234", "0,125", "1,2,3", "1.2.3", "12,34.50", "1234,567")) is none
}

expect parse("92233720368547758.08") is none

test "an amount reads back as it was written" (amount: Pence, currency: Currency) {
  expect parse(currency.format(amount)) == (amount, currency)
}

test "a plain amount reads back, and a debt only adds a minus sign" (amount: Pence) {
  expect parse(plain(amount)) == (amount, :unmarked)
  if amount > 0 { expect plain(-amount) == "-{plain(amount)}" }
}
