test parse_portions {
  "0"        => 0
  "7"        => 700
  "0.5"      => 50
  "1,25"     => 125
  "007"      => 700
  "10000.00" => 1_000_000
}

test "a bad number isn't taken for portions" {
  number =
    each("", "-1", "+1", ".5", "2.", "1.234", "1,000", "1,2.3", "10000.01", "1e3", "1 2", "½")
  expect parse_portions(number) is none
}

expect parse_portions("9".repeat(30)) is none

test "any of the signs marks portions, with spaces or without" {
  (name, mark) = cut_mark("Max {each("x", "X", "×", "*")}{each("", " ", "\u{a0}")}2")
  expect name == "Max " and mark?.stake() == :portions(200)
  expect cut_mark("Max{each("×", "*")}2").0 == "Max"
}

test "an x is a mark before a bad number too" {
  number = each("-1", "−1", "–1", "+1", ".5", "-.5", "½", "２", "2nd")
  expect cut_mark("Bob x{number}").1?.number == number
}

test "an x that's inside a word, or has no number after it, is part of the name" {
  name = each(
    "Max 2",
    "Max2",
    "Malcolm X",
    "Malcolm X.",
    "Xi 2",
    "X-Ray",
    "2x Bob",
    "Bob 2x",
    "Bob (x2)",
  )
  expect cut_mark(name).0 == name and cut_mark(name).1 is none
  expect cut_mark("{name} x3").0 == "{name} "
}
