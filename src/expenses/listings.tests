// Finding the names and marks in a cell.
import ../sheets { header }

// The proof takes this from the code, so it's pinned down here.
test names_in {
  "A;B,C|D\nE\r\nF"       => ["A", "B", "C", "D", "E", "F"]
  " Mary \t Jo ;; O'Neil" => ["Mary Jo", "O'Neil"]
  " ; "                   => []
}

// Ways to write a list. Separators are understood, and words are refused.
const list_separators = ";_, _|_\n_\r_\r\n_\u{b}_\u{c}_\u{85}_\u{2028}_\u{2029}_、_，_；_، _؛ "
const list_words = " and _, and _ AND _ & _&_+_ + _/_ / _ plus _ with "

test "however two people are listed, they're never taken for one" (a: Mention, b: Mention) {
  if a.guest == b.guest { return }
  (separator, word) = (each(list_separators.split('_').list()), each(list_words.split('_').list()))
  people = names_read("Host", "{a.text()};{b.text()}")
  expect people.size == 3 and names_read("Host", "{a.text()}{separator}{b.text()}") == people
  expect names_read("Host", "{a.text()}{word}{b.text()}") fails Problem { line: 2, .. }
  for between in [separator, word] {
    expect names_read("{a.text()}{between}{b.text()}", "Host") fails Problem { line: 2, .. }
  }
}

test "two payers on separate lines of a cell aren't taken for one" {
  expect problem(header + "Tea,1,\"Ann\nBob\",Cy") == "2: a bill needs exactly one payer"
}

test "a comma only belongs to a number between two digits of a mark" {
  expect charges("Tea,3,Ann,\"Ann x0,5,Bob x1,50 ,Cy\"") == ["Ann 50", "Bob 150", "Cy 100"]
  cell = each("Ann x1, 50 Cent,Tom 2", "Ann x1 ,50 Cent,Tom 2", "Ann x1;Tom 2,50 Cent")
  expect charges("Tea,3,Ann,\"{cell}\"") == ["50 Cent 100", "Ann 100", "Tom 2 100"]
  expect names_read("Ann", "Malcolm X,50 Cent") == ["Ann", "Malcolm X", "50 Cent"]
}

test "an invisible character changes no mark" {
  cell = "Max 2 x 0,5,Bob*2"
  at = each(0..=cell.size)
  party = read(header + "Tea,5,Max 2,\"{cell[..at]}{each(invisible.char_list())}{cell[at..]}\"")
  expect party.balances() == [400, -400]
}
