// Reads the finished SVG back, to check that the money in it is the money in the file.
import ./invent
import ./party { Bill }
import ./settle
import ./sheets { party_from }

data Stroke { tooltip: Text, colour: Text, width: F64, path: Text }

fn text_between(line: Str, before: Str, after: Str) -> Text {
  (line.cut_text(before).1 else panic("the line has that part")).cut_text(after).0
}

fn money_strokes(svg: Str) -> List<Stroke> {
  svg.lines().filter(line => line.contains("class='money'")).map(line => Stroke {
    tooltip: text_between(line, "<title>", "</title>"),
    colour: text_between(line, " stroke='", "'"),
    width: text_between(line, " stroke-width='", "'").to_float() else panic("a width is a number"),
    path: text_between(line, " d='", "'"),
  })
}

fn svg_of(party: Party) -> Text { draw(party, settle.repayments(party), "Test", 0) }

test "each thread is drawn where it was laid, in its payer's colour, and all on one scale" {
  party = invent.party(each(0..5))
  layout = Layout.new(party, settle.repayments(party))
  strokes = money_strokes(svg_of(party))
  var per_penny = List<F64>()
  for at, bill in party.bills {
    truffle = layout.truffles[at]
    payer = layout.stands.first_where(stand => stand.tree.person == bill.payer)
      else panic("they have a tree")
    expect strokes.count(stroke => stroke.tooltip.starts_with("{bill.what}: "))
      == 1 + bill.shares.size
    for thread in [truffle.feed] + truffle.shares {
      stroke = strokes.first_where(stroke => stroke.path == chalk.path_data(thread.path))
        else panic("it's drawn")
      expect stroke.colour == payer.tree.colour
      per_penny.push(stroke.width / F64(thread.amount))
    }
  }

  for cord in layout.cords {
    stroke = strokes.first_where(stroke => stroke.path == chalk.path_data(cord.path))
      else panic("it's drawn")
    per_penny.push(stroke.width / F64(cord.repayment.amount))
  }

  expect per_penny.all(each => (each / per_penny[0] - 1.0).abs() < 1e-12)
}

test "whatever enters a truffle leaves it" {
  strokes = money_strokes(svg_of(party_from("Cheese,10,Ann,Ann;Bob;Cy")))
    .filter(each => each.tooltip.starts_with("Cheese"))
  expect strokes.map(each => (each.tooltip, each.width)).sorted_by(each => each.0) == [
    ("Cheese: Ann had 3.34", 14.696),
    ("Cheese: Ann paid 10.00", 44.0),
    ("Cheese: Bob had 3.33", 14.652),
    ("Cheese: Cy had 3.33", 14.652),
  ]
}

test "a thread that's too thin to see keeps its thickness, and gets a trail of dots" {
  svg = svg_of(party_from("Villa,6000,Ann,Ann\nSweet,0.01,Bob,Bob"))
  expect money_strokes(svg)
      .filter(each => each.tooltip.starts_with("Sweet"))
      .map(each => each.width)
    == [0.00014, 0.00014]
  expect svg.count("class='trail'") == 2
}

test "names and bills can't add markup" {
  var party = Party.new(["<b>'Ann'", "&Bob\u{1}"], :unmarked)
  party.add(Bill.split("<script>x</script>", 100, 0, [1]))
  svg = svg_of(party)
  expect not svg.contains("<script")
    and not svg.contains("<b>")
    and not svg.contains("&Bob")
    and not svg.contains("\u{1}")
}

test "the labels say who paid, who owes and who pays whom" {
  svg = svg_of(party_from("Cheese,£30,Ann,Ann;Bob\nTea,£2,Cy,Cy"))
  words = each(
    "Ann paid £30.00",
    "Bob paid £0.00",
    "Cheese £30.00",
    "Ann is owed £15.00",
    "Bob owes £15.00",
    "Cy is square",
    "Bob pays Ann £15.00",
  )
  expect svg.count("aria-label='{words}'") == 1
}

test "the key shows round amounts on the same scale" {
  samples = money_strokes(svg_of(party_from("Cheese,£100,Ann,Bob")))
    .filter(each => each.tooltip.starts_with("£"))
  expect samples.map(each => (each.tooltip, each.width))
    == [("£10.00", 4.4), ("£20.00", 8.8), ("£50.00", 22.0)]
}

test "most of the picture is underground, for the smallest party and the largest amount" {
  rows = each("Tea,0,Ann,Ann", "Tea,0.01,Ann,Bob", "Moon,92233720368547758.07,Ann,Ann;Bob")
  svg = svg_of(party_from(rows))
  view = text_between(svg, "viewBox='", "'").words().filter_map(each => each.to_float())
  expect -view[1] < view[3] / 2.0
}
