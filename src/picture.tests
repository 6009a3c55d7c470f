// Reads the finished SVG back, to check that the money in it is the money in the file.
import ./invent
import ./party { Bill }
import ./settle
import ./sheets { party_from }
import ./svg { Drawing }

fn svg_of(party: Party) -> Text { draw(party, settle.repayments(party), "Test", 0) }

fn drawing_of(party: Party) -> Drawing { svg.read(svg_of(party)) }

// The tooltip and the width of each thread, cord or sample whose tooltip starts like this.
fn widths_of(drawing: Drawing, start: Str) -> List<(Text, F64)> {
  drawing.parts_of("money")
    .filter(part => part.words.starts_with(start))
    .map(part => (part.words, drawing.first_shape(part).width))
}

test "each thread is drawn where it was laid, in its payer's colour, and all on one scale" {
  party = invent.party(each(0..5))
  layout = Layout.new(party, settle.repayments(party))
  drawing = drawing_of(party)
  lines = drawing.parts_of("money").map(part => drawing.first_shape(part))
  var per_penny = List<F64>()
  for at, bill in party.bills {
    truffle = layout.truffles[at]
    payer = layout.stands.first_where(stand => stand.tree.person == bill.payer)
      else panic("they have a tree")
    expect widths_of(drawing, "{bill.what}: ").size == 1 + bill.shares.size
    for thread in [truffle.feed] + truffle.shares {
      line = lines.first_where(line => line.source == chalk.path_data(thread.path))
        else panic("it's drawn")
      expect line.stroke is some(paint) and svg.colour(payer.tree.colour) == paint.colour
      per_penny.push(line.width / F64(thread.amount))
    }
  }

  for cord in layout.cords {
    line =
      lines.first_where(line => line.source == chalk.path_data(cord.path)) else panic("it's drawn")
    per_penny.push(line.width / F64(cord.repayment.amount))
  }

  expect per_penny.all(each => (each / per_penny[0] - 1.0).abs() < 1e-12)
}

test "whatever enters a truffle leaves it" {
  drawing = drawing_of(party_from("Cheese,10,Ann,Ann;Bob;Cy"))
  expect widths_of(drawing, "Cheese").sorted_by(each => each.0) == [
    ("Cheese: Ann had 3.34", 14.696),
    ("Cheese: Ann paid 10.00", 44.0),
    ("Cheese: Bob had 3.33", 14.652),
    ("Cheese: Cy had 3.33", 14.652),
  ]
}

test "a thread that's too thin to see keeps its thickness, and gets a trail of dots" {
  drawing = drawing_of(party_from("Villa,6000,Ann,Ann\nSweet,0.01,Bob,Bob"))
  expect widths_of(drawing, "Sweet").map(each => each.1) == [0.00014, 0.00014]
  expect drawing.parts_of("trail").size == 2
}

test "names and bills can't add markup" {
  var party = Party.new(["<b>'Ann'", "&Bob\u{1}"], :unmarked)
  party.add(Bill.split("<script>x</script>", 100, 0, [1]))
  source = svg_of(party)
  expect not source.contains("<script")
    and not source.contains("<b>")
    and not source.contains("&Bob")
    and not source.contains("\u{1}")
}

test "the labels say who paid, who owes and who pays whom" {
  source = svg_of(party_from("Cheese,£30,Ann,Ann;Bob\nTea,£2,Cy,Cy"))
  words = each(
    "Ann paid £30.00",
    "Bob paid £0.00",
    "Cheese £30.00",
    "Ann is owed £15.00",
    "Bob owes £15.00",
    "Cy is square",
    "Bob pays Ann £15.00",
  )
  expect source.count("aria-label='{words}'") == 1
}

test "the key shows round amounts on the same scale" {
  expect widths_of(drawing_of(party_from("Cheese,£100,Ann,Bob")), "£")
    == [("£10.00", 4.4), ("£20.00", 8.8), ("£50.00", 22.0)]
}

test "most of the picture is underground, for the smallest party and the largest amount" {
  rows = each("Tea,0,Ann,Ann", "Tea,0.01,Ann,Bob", "Moon,92233720368547758.07,Ann,Ann;Bob")
  view = drawing_of(party_from(rows)).view else panic("the picture has a view")
  expect -view.top < view.height() / 2.0
}
