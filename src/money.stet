// Amounts of money, as people write them.

pub type Pence = Int where it >= 0

// The sign that a file writes beside its amounts, if any.
pub table Currency | sign: Str {
  unmarked         | ""
  pound            | "£"
  dollar           | "$"
  euro             | "€"
}

// It takes sums that are too large to be a bill, so that a refusal can show them.
pub fn Currency.format(self, amount: i128) -> Text {
  require amount >= 0

  "{@sign}{(amount / 100).text().with_commas()}.{Int(amount % 100).zero_pad(2)}"
}

// Writes an amount for a spreadsheet, as in "-1234.50".
pub fn plain(pence: Int) -> Text {
  "{if pence < 0 { "-" } else { "" }}{(pence / 100).abs()}.{(pence % 100).abs().zero_pad(2)}"
}

// Reads an amount such as "12", "£1,234.50" or "12,5 €".
pub fn parse(text: Str) -> (Pence, Currency)? {
  for currency in Currency.all {
    if currency is :unmarked { continue }
    if (text.strip_prefix(currency.sign) else text.strip_suffix(currency.sign)) is some(number) {
      return (try parse_number(number.trim()), currency)
    }
  }

  (try parse_number(text), :unmarked)
}

pub type Comma = decimal | thousands

// A comma is a decimal comma if one or two digits follow it, and otherwise it marks thousands.
pub fn comma_in(amount: Str) -> Comma? {
  tail = try amount.cut_last(',').1
  if tail.bytes.count(byte => byte.is_digit()) <= 2 { :decimal } else { :thousands }
}

fn parse_number(text: Str) -> Pence? {
  has_decimal_comma = comma_in(text) == :decimal
  (whole, fraction) = if has_decimal_comma { text.cut_last(',') } else { text.cut_last('.') }
  pounds = try parse_grouped(whole, if has_decimal_comma { '.' } else { ',' })
  digits = fraction else "00"
  if not (1 <= digits.size <= 2) { return none }
  pennies = try digits.pad_end(2, '0').parse_digits(10)
  Pence.of(try (try pounds.checked_mul(100)).checked_add(pennies))
}

// Reads a whole number, which may have `separator` between its thousands.
fn parse_grouped(text: Str, separator: Ascii) -> Int? {
  groups = text.split(separator).list()
  if groups.size > 1 {
    if not (1 <= groups[0].size <= 3) or groups[0].starts_with("0") { return none }
    if groups[1..].any(group => group.size != 3) { return none }
  }

  groups.join("").parse_digits(10)
}
