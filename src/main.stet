// The command: reads a CSV of expenses, draws it or writes its statement, and lists the repayments.
import cli
import io
import system
import ./expenses
import ./guests { Guests }
import ./invent
import ./party { Party }
import ./picture
import ./settle { Repayment }
import ./statement

// Draws shared expenses as a chalk forest in SVG, and works out who should pay whom back.
data Options {
  file: cli.FileOrDash?,  // a CSV of what, amount, paid by and shared by (default: invent a party)
  out: cli.File?,  // save the picture or the statement here (default: print it)
  guests: Text?,  // everyone who was there, as in "Ann; Bob x2" (default: whoever the file names)
  statement: Bool,  // make a CSV of everyone's shares, in place of the picture
  title: Text = "Settling Up Underground",  // the heading on the slate
  seed: Int?,  // choose the invented party and the scenery
}

Options is cli.Cli { file as "FILE", out as "-o --out" }

fn Options.product(self) -> Str {
  if @statement { "the statement" } else { "the picture" }
}

data Failure { exit_code: u8, message: Text }

fn not_written(options: Options, error: io.Error) -> Failure {
  Failure { exit_code: 3, message: "{options.product()} wasn't written: {error}" }
}

fn read_guests(options: Options) -> Guests {
  list = options.guests else return Guests.new()
  if options.file is none {
    fail Failure { exit_code: 2, message: "--guests needs a file of expenses" }
  }

  expenses.read_guest_list(list) catch e {
    fail Failure { exit_code: 2, message: "--guests: {e.message}" }
  }
}

fn read_party(file: cli.FileOrDash, guests: Guests) -> Party {
  bytes = io.reader_or_stdin(file.path()).read_all() catch e {
    fail Failure { exit_code: 2, message: "{e}" }
  }

  expenses.read(expenses.decode(bytes), guests) catch e {
    fail Failure { exit_code: 1, message: "line {e.line}: {e.message}" }
  }
}

fn invent_party(seed: Int) -> Party {
  io.print_error("This party is invented. To meet it again, use --seed {seed}")
  invent.party(seed)
}

fn list_repayments(party: Party, repayments: [Repayment]) {
  if repayments.is_empty() { io.print_error("Everyone is square already.") }
  for each in repayments {
    amount = party.currency.format(each.amount)
    io.print_error("{party.names[each.from]} pays {party.names[each.to]} {amount}")
  }
}

// This goes by what's in the file and not by its name, since the expenses may come down a pipe.
fn holds_other_data(path: Path, options: Options) -> Bool {
  if io.stat(path)?.kind != :file { return false }
  start = io.reader(path).next() else return false
  if start.starts_with("<svg") or start.starts_with("<?xml") { return false }
  not (options.statement and statement.may_start_with(start) and statement.is_one(io.read(path)))
}

fn refuse_to_lose_data(options: Options) {
  out = options.out else return
  would_lose = holds_other_data(out.path(), options) catch e { fail not_written(options, e) }

  if would_lose {
    replaceable = if options.statement { "a statement or an SVG" } else { "an SVG" }
    fail Failure {
      exit_code: 2,
      message: "{options.product()} would overwrite a file that isn't {replaceable}",
    }
  }
}

fn run(options: Options) {
  // A file is only replaced if a look at it, after all the reading, found nothing to lose.
  claim before io.save_or_print(out, _) {
    if out is some(path) {
      last holds_other_data(path, _) returned false
        and after read_party(_, _) returned _ { holds_other_data called }
    }
  }

  claim never uses files except [files.read, io.save_or_print]

  guests = read_guests(options)

  // The second look is the one that keeps the file safe. This one reports a wrong -o at once,
  // before anyone has typed in their expenses or waited for a picture, and ahead of any mistake in
  // them.
  refuse_to_lose_data(options)

  // A file always gives the same picture, but each invented party is a new one.
  seed = options.seed else if options.file is none { Random.below(1_000_000) } else { 0 }
  party = if options.file is some(file) { read_party(file, guests) } else { invent_party(seed) }
  repayments = settle.repayments(party)
  text = if options.statement {
    statement.write(party)
  } else {
    picture.draw(party, repayments, options.title, seed)
  }

  // The expenses may have reached the file since the first look, as they do through `tee`.
  refuse_to_lose_data(options)
  io.save_or_print(options.out?.path(), add => add(text)) catch e { fail not_written(options, e) }

  list_repayments(party, repayments)
}

fn main() -> u8 {
  options = cli.read<Options>("underground") catch e { return cli.report(e) }
  run(options) catch e {
    return io.report(e.exit_code, "underground: {system.unquoted_line(e.message)}")
  }

  0
}
