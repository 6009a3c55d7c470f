// Which names are one person, and what counts as a name.
import ../sheets { header }

// --- Which names are the same person ---

test "a name is the same person in any case or spacing" {
  party = read(header + "Tea,1,Zoë  Ng, ZOË NG \nTea,1,zoe\u{308} ng,\n")
  expect party.names == ["Zoë Ng"]
}

test "a phone's apostrophe, or an invisible character, doesn't make a second person" {
  pasted = each("O’Neil", "O'Neil\u{200b}", "\u{2068}O'Neil\u{2069}")
  expect read(header + "Tea,30,O'Neil,everyone\nWine,30,Bob,{pasted}").names == ["O'Neil", "Bob"]
}

test "an invisible character, anywhere among the names, changes nobody's balance" {
  start = header + "Cheese,90,Mary Jo,everyone; Bob; Cy\nWine,30,"
  names = each("mary jo,Bob; Cy;", "Bob,everyone", "Cy,", "Cy,Mary Jo")
  at = each(0..=names.size)
  pasted = "{names[..at]}{each(invisible.char_list())}{names[at..]}"
  expect read(start + pasted).balances() == read(start + names).balances()
}

test "an apostrophe or a hyphen is the same in any of its shapes" {
  name =
    "Jo{each("-", "\u{2010}", "\u{2011}", "–")}Ann O{each("'", "’", "‘", "\u{2bc}", "´", "`")}Neil"
  expect names_read("Jo-Ann O'Neil", name) == ["Jo-Ann O'Neil"]
  expect names_read(name, "Jo-Ann O'Neil") == [name]
}

test "names that look different are different people" {
  other = each("Zoe Ng", "Zoë", "Zoë Ng 2", "Zoë N")
  expect names_read("Zoë Ng", other) == ["Zoë Ng", other]
}

// Every letter and accent that can be seen, in any script. U+02BC is filed as a letter, but it's
// an apostrophe.
fn letters_and_accents() -> List<Char> {
  var chars = List<Char>()
  for code in 0..=0x10_ffff {
    char = Char.of(u32(code)) else continue
    if unicode.is_default_ignorable(char) or char == '\u{2bc}' { continue }
    if unicode.is_letter(char) or unicode.category(char).label.starts_with("M") { chars.push(char) }
  }

  chars
}

test "a letter or an accent makes a different person, and only its case or encoding doesn't" {
  set_time_limit(120s)

  // These are what would be left if an accent were dropped, or spelled out as in "Mueller".
  unaccented: List<Text> = ["Re", "Reae", "Reoe", "Reue"]
  names = unaccented + letters_and_accents().map(char => "Re{char}")
  party = read(header + names.map(name => "Tea,1,{name},{name}\n").join(""))
  var first_spellings = Map<Text, Text>()
  for at, name in names {
    caseless = unicode.nfd(unicode.fold_full(unicode.nfd(name)))
    expect party.names[party.bills[at].payer] == first_spellings.get_or_insert(caseless, name)
  }
}

test "no name can steer a terminal or turn text around" (text: Text) {
  steering = each("", "\u{0}", "\u{8}", "\u{1b}[8m", "\u{7f}", "\u{9b}", "\u{202e}", "\u{2067}")
  cell = "\"A{steering}{text.replace("\"", "")}\""
  row = each("Tea,1,{cell},Bob", "Tea,1,Bob,{cell}")
  party = read(header + row) catch Problem(_) { return }
  for name in party.names { expect not name.chars.any(char => char.is_unsafe_to_print()) }
}

// --- Phrases, and words for everyone ---

// The proof takes this from the code, so it's pinned down here.
test "only three words mean everyone" {
  expect means_everyone(each("everyone", "EVERYONE", "Everybody", "All"))
  expect not means_everyone(each("Al", "Allan", "every", "everyone else", "all but Bob"))
}

test "a phrase isn't taken for a person" {
  sharers = each("Ann, Bob and Cy", "everyone except Bob", "everyone, except Bob", "both", "-")
  expect read(header + "Wine,30,Ann,\"{sharers}\"") fails Problem { line: 2, .. }
  expect read(header + "Wine,30,Ann & Bob,Ann;Bob;Cy") fails Problem { line: 2, .. }
}

test "however someone is left out, the words never become a guest" (left_out: Mention) {
  group = each("everyone ", "Everybody, ", "ALL; ", "")
  words = each("except ", "but ", "(not ", "apart from ", "minus ", "without ", "excl. ", "-", "- ")
  expect names_read("Host", "{group}{words}{left_out.text()}") fails Problem { line: 2, .. }
}

test "a phrase that leaves someone out suggests x0" {
  phrase = each("everyone except Cy", "all but Cy", "not Cy", "-Cy")
  expect problem(header + "Wine,30,Ann,{phrase}")
    == "2: '{phrase}' isn't plainly one person; leave someone out as in 'everyone; Cy x0'"
}

test "words for the whole party, or for nobody, never become a guest" {
  cell = each("all of us", "Everyone!", "everybody else", "Both", "nobody", "none", "n/a", "?", "—")
  expect names_read("Host", cell) fails Problem { line: 2, .. }
  expect names_read(cell, "Host") fails Problem { line: 2, .. }
}

test "a name that only resembles such words is accepted" {
  name = each("Sandy", "Allan Butt", "Mary-Jo", "J. R. O'Neil Jr.", "Tom (2)", "Or", "花子", "🦊")
  expect names_read(name, name) == [name]
}

// Unicode's dashes, and the minuses and short lines that it files elsewhere.
fn dashes() -> List<Char> { chars_with("Dash") + "˗⁃⁒➖⎯─━ーｰ".char_list() }

// Whether it's accepted as a payer, as a sharer beside everyone, and as a guest.
fn acceptance(name: Str) -> [Bool; 3] {
  cell = name.replace("\"", "\"\"")
  [
    problem(header + "Wine,30,\"{cell}\",Host") == "accepted",
    problem(header + "Wine,30,Host,\"everyone; {cell}\"") == "accepted",
    read_guest_list("Host; {name}").is_closed catch _ { false },
  ]
}

const forbidden_words = "and plus with apart but except excl excluding minus not without both nobody none everyone Everybody ALL"

test "any punctuation or dash parts the words of a name as a space does" {
  set_time_limit(120s)
  for char in chars_with("P") + dashes() {
    if ";,、，；،؛".char_list().has(char) { continue }  // These part one name from the next.
    for word in forbidden_words.words() {
      for name in ["{word}{char}Cy", "Cy{char}{word}{char}Jo"] {
        expect (name, acceptance(name)) == (name, [false; 3])
      }
    }

    expect acceptance("Sandy{char}Allan") == [not "&/%:*".char_list().has(char); 3]
  }
}

test "no shape of dash can come before a name's first letter or digit" {
  before = each("", "(", "( ", "\u{200b}", "\u{3164}", "\u{2bc}", "🦊", "~")
  name = each("Cy", " Cy x2", "50 Cent", "花子", "🦊")
  for dash in dashes() {
    expect (dash, acceptance("{before}{dash}{name}")) == (dash, [false; 3])
    for first in ["J", "2", "一"] { expect acceptance("{before}{first}{dash}Cy") == [true; 3] }
  }
}

expect acceptance("Bob (Jr)") == [true; 3] and acceptance("ルーシー") == [true; 3]
expect acceptance("All-Stars") == [false; 3]

// --- Amounts and shares in place of a name ---

test "an amount isn't taken for a person" {
  expect problem(header + "Cake,£12,Bob,everyone\nVilla,£1,250.00,Ann\n")
    == "3: '250.00' is an amount, and can't be a name"
  expect problem(header + "Taxi,£12,Tom 2,Tom 2; 50 Cent\nBus,£12,Ann,4\n")
    == "3: '4' is an amount, and can't be a name"
}

test "however an amount is written, it's never a payer or a sharer" (
  pence: Pence,
  currency: Currency,
) {
  (pounds, pennies) = (pence / 100, (pence % 100).zero_pad(2))
  number = each("{pounds}", "{pounds}.{pennies}", "{pounds},{pennies}", pounds.with_commas())
  amount = each("{currency.sign}{number}", " {number}\u{a0}{currency.sign}\u{200b}")
  expect names_read(amount, "Ann") fails Problem { line: 2, .. }
  for others in ["", "Bob; ", "everyone; "] {
    expect names_read("Ann", "{others}{amount}") fails Problem { line: 2, .. }
  }
}

test "a name may have a number in it" (number: u16) {
  name = each("Tom {number}", "{number} Cent", "R{number}")
  expect names_read(name, name) == [name]
}

test "a share that's written some other way doesn't become a person" {
  name = each("Bob 60%", "Bob: 4", "Bob £4", "$4 Bob", "Bob 4€", "60%")
  expect problem(header + each("Hotel,£90,Ann,Ann; {name}", "Hotel,£90,{name},Ann"))
    == "2: '{name}' can't be a name; write portions as in 'Bob x2', or an exact amount as in 'Bob = £40'"
  expect read_guest_list("Ann; {name}") fails BadGuestList { .. }
}

// --- Bad marks, and which mistake is reported ---

test "a mark that's wrong or out of place is refused, at its line" {
  (cells, message) = each(
    ("Ann,Bob x-1", "'Bob' can't have '-1' portions; write 0 to 10000, with up to two decimals"),
    ("Ann,Bob*", "'Bob' can't have '' portions; write 0 to 10000, with up to two decimals"),
    ("Ann,Bob x2 x3", "'Bob' has two marks"),
    ("Ann,Bob x2 = 1", "'Bob' has two marks"),
    ("Ann,Bob = 1 *2", "'Bob' has two marks"),
    ("Ann,Bob = -1", "'-1' isn't an amount such as 12.50"),
    ("Ann,Bob =", "'' isn't an amount such as 12.50"),
    ("Ann,Bob; = 1", "a mark needs a name before it, as in 'Bob x2'"),
    ("Ann,everyone = 1", "'everyone' can't have a mark; write 'everyone; Bob x2'"),
    ("Ann = 1,Bob", "a payer can't have a mark; put it among the sharers"),
    ("Ann,Bob = 0; Bob x1", "'Bob' shares this bill twice"),
    ("Ann,Bob; x2", "a mark needs a name before it, as in 'Bob x2'"),
    ("Ann,All x1", "'All' can't have a mark; write 'everyone; Bob x2'"),
    ("Ann x1,Bob", "a payer can't have a mark; put it among the sharers"),
    ("Ann,Bob x0; bob", "'bob' shares this bill twice"),
    ("Ann,everyone; Bob x2; bob x2", "'bob' shares this bill twice"),
    ("Ann,7 x2", "'7' is an amount, and can't be a name"),
    ("Ann,Bob x0", "nobody shares this bill"),
    ("Ann,everyone; Ann x0", "nobody shares this bill"),
  )
  expect problem(header + "Tea,1,Ann,\nWine,{each(0, 9)},{cells}\nTea,1,Ann,") == "3: {message}"
}

test "a phrase is a name's last mistake in a file, and its first in a guest list" {
  (listing, name, in_file) = each(
    ("not Cy: £4", "not Cy: £4", "'not Cy: £4' can't be a name;"),
    ("Bob & Cy 60%", "Bob & Cy 60%", "'Bob & Cy 60%' can't be a name;"),
    ("not Cy: £4 x2 x3", "not Cy: £4", "'not Cy: £4' has two marks"),
    ("Bob and not Cy", "Bob and not Cy", "'Bob and not Cy' isn't plainly one person; leave"),
  )
  expect problem(header + "Tea,3,Ann,{listing}").starts_with("2: {in_file}")
  expect read_guest_list("Ann; {listing}") fails BadGuestList(refusal)
    and refusal.message == "'{name}' isn't plainly one person"
}
