// The command: reads a CSV of expenses, and lists the repayments.
import cli
import io
import system
import ./expenses
import ./invent
import ./party { Party }
import ./settle { Repayment }

// Works out who should pay whom back.
data Options {
  file: cli.FileOrDash?,  // a CSV of what, amount, paid by and shared by (default: invent a party)
  seed: Int?,             // invent the same party again
}

Options is cli.Cli { file as "FILE" }

data Failure { exit_code: u8, message: Text }

fn read_party(file: cli.FileOrDash) -> Party {
  bytes = io.reader_or_stdin(file.path()).read_all() catch e {
    fail Failure { exit_code: 2, message: "{e}" }
  }

  text = bytes.utf8() else fail Failure { exit_code: 1, message: "the file isn't UTF-8 text" }
  expenses.read(text) catch e {
    fail Failure { exit_code: 1, message: "line {e.line}: {e.message}" }
  }
}

fn invent_party(chosen_seed: Int?) -> Party {
  seed = chosen_seed else Random.below(1_000_000)
  io.print_error("This party is invented. To meet it again, use --seed {seed}")
  invent.party(seed)
}

fn list_repayments(party: Party, repayments: [Repayment]) {
  if repayments.is_empty() { io.print_error("Everyone is square already.") }
  for each in repayments {
    amount = party.currency.format(each.amount)
    io.print_error("{party.names[each.from]} pays {party.names[each.to]} {amount}")
  }
}

fn run(options: Options) {
  party = if options.file is some(file) { read_party(file) } else { invent_party(options.seed) }
  list_repayments(party, settle.repayments(party))
}

fn main() -> u8 {
  options = cli.read<Options>("underground") catch e { return cli.report(e) }
  run(options) catch e {
    return io.report(e.exit_code, "underground: {system.unquoted_line(e.message)}")
  }

  0
}
