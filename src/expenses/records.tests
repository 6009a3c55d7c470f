// Splitting a file into rows and cells.
import ../sheets { header }

// --- Separators, empty rows and bad CSV ---

test "a spreadsheet's export is understood" {
  party =
    read("\u{feff}Date;Paid_By;Item;Who shared;Cost\r\n1 May;Ann;Käse;Ann, Bob;12,50 €\r\n;;;;\r\n")
  expect party.bills.size == 1 and party.currency == :euro
  expect shares(party, 0) == ["Ann 625", "Bob 625"]
}

expect problem(",,,\n" + header + "Tea,3,Ann,Bob") == "accepted"
expect problem(header + "Tea,3,Ann,Bob\n \n") == "accepted"

data EmptyRow { before_line: u8, cells: CellCount, spaces: Choice }
type CellCount = Int where 1 <= it <= 9
type EmptyRows = List<EmptyRow> where it.size <= 25

test "empty rows and extra columns change nothing, wherever they are" (
  empty_rows: EmptyRows,
  first_column: u8,
) {
  (separator, other) = each((",", ";"), (";", ","), ("\t", ","), ("|", ";"))
  extra = each("", " ", "note", "a{other}".repeat(9))
  var lines = List<Text>()
  for row in ["what/amount/paid by/shared by", "Tea/3/Ann/Bob{other}Cy", "Wine/9/Bob/"] {
    cells = "{row}/{extra}/{extra}".split('/').map(cell => "{cell}")
    lines.push(List.filled_by(6, at => cells[(at + Int(first_column)) % 6]).join(separator))
  }

  for row in empty_rows {
    cells = List.filled(row.cells, " ".repeat(row.spaces))
    lines.insert(Int(row.before_line) % (lines.size + 1), cells.join(separator))
  }

  expect read(lines.join("\n")) == read(header + "Tea,3,Ann,Bob;Cy\nWine,9,Bob,")
}

expect problem(header + "Tea,1,Ann,Bob,Cy").starts_with("2: ")

test "a bill with too few cells or too many is refused, at its line" {
  row = each("Tea", "Tea,3,Ann", "Tea,3,Ann,Bob,", "Tea,3,Ann,Bob,Cy")
  expect read(" \n{header},\n{row}") fails Problem { line: 4, .. }
}

test "a stray quote is refused, at its line" {
  row = each("\"Pizza,9,Ann,Bob", "12\" pizza,9,Ann,Bob")
  expect read("{header}Tea,3,Ann,Bob\n{row}\nWine,9,Bob,Ann") fails Problem { line: 3, .. }
}

test "bad CSV is reported ahead of a mistake above it" {
  expect problem(header + "Tea,lots,Ann,Bob\n\"Pizza,9,Ann,Bob") == "3: a quote isn't closed"
}

// --- Ditto marks ---

const ditto_message = "a \" looks like a ditto mark; write out what it stands for"

// Lone quotes down one column of a sheet. A bit of `rows` picks each row, and the first is the
// header.
data Ditto { rows: RowBits, column: u8, spaces: Choice }
type RowBits = Int where 1 <= it <= 31
type Dittos = List<Ditto> where 1 <= it.size <= 3

test "a sheet with ditto marks is refused, wherever they are" (dittos: Dittos, first_column: u8) {
  (separator, ending) = (each(",", ";", "\t", "|"), each("\n", "\r\n"))
  var table = List.filled_by(5, row => {
    cells: List<Text> = if row == 0 {
      ["what", "amount", "paid by", "shared by", "note"]
    } else {
      ["Tea", "3", "Ann", "Bob", "cash"]
    }

    List.filled_by(5, at => cells[(at + Int(first_column)) % 5])
  })

  for each in dittos {
    ditto = "\"{["", " ", "\u{a0} "][each.spaces]}"
    for row in 0..5 {
      if (each.rows >> row) % 2 == 1 { table[row][each.column % 5] = ditto }
    }
  }

  expect read(table.map(cells => cells.join(separator) + ending).join("")) fails Problem(_)
}

type Piece = space | no_break_space | tab | line_feed | line_ending | comma | semicolon | word
type Pieces = List<Piece> where it.size <= 5

table spelling(piece: Piece) -> Str {
  :space          => " "
  :no_break_space => "\u{a0}"
  :tab            => "\t"
  :line_feed      => "\n"
  :line_ending    => "\r\n"
  :comma          => ","
  :semicolon      => ";"
  :word           => "cash"
}

test "a quoted cell is a ditto mark just when it has several lines and starts like one" (
  pieces: Pieces,
) {
  separator = each(Piece.comma, :semicolon, :tab)
  (between, cell) = (spelling(separator), pieces.map(piece => spelling(piece)).join(""))
  start =
    pieces.first_where(piece => piece == separator or piece is not :space | :no_break_space | :tab)
  is_ditto = cell.has('\n') and (start == separator or start is some(:line_feed | :line_ending))

  // The cell ends the header, or a row that has already run over two lines.
  (line, heading, note) = each((1, "\"{cell}\"", ""), (2, "note", "\"{cell}\""))
  text = ["what", "amount", "paid by", "shared by", heading].join(between)
    + "\n"
    + ["Tea", "3", "Ann", "\"Bob\nCy\"", note].join(between)
  if is_ditto {
    expect problem(text) == "{line}: {ditto_message}"
  } else {
    expect read(text) == read(header + "Tea,3,Ann,Bob;Cy")
  }
}

test "a ditto mark is reported in its turn, whatever it does to the rows after it" {
  rows =
    each("\",1,Ann,Bob\n".repeat(3), "Tea,1,\",Bob\nTea,1,Ann,\"\n", ",,,\"\n\"\nTea,1,Ann,Bob\n")
  expect problem(header + rows) == "2: {ditto_message}"
  expect problem(header + "Tea,lots,Ann,Bob\n" + rows) == "2: 'lots' isn't an amount such as 12.50"
}

test "a ditto mark is reported after a bad header, and before a bill that nobody shares yet" {
  dittos = "\",1,Ann,Bob\n\",1,Ann,Bob\n"
  expect problem("what,amount\n" + dittos) == "1: the header needs exactly one 'paid by' column"
  expect problem(header + "Wine,9,Ann,everyone; Ann x0\n" + dittos) == "3: {ditto_message}"
}
