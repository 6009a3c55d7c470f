// Sheets of expenses for tests to read.
import ./expenses
import ./guests { Guests }
import ./party { Party }

pub const header = "what,amount,paid by,shared by\n"

// Reads some rows under the usual header.
pub fn party_from(rows: Str, guests: Guests = Guests.new()) -> Party {
  expenses.read(header + rows, guests)
}
