// Looks at the finished SVG as a person would, knowing nothing of the layout, and checks that it
// can be read and that it tells the truth.
import ./bands { Band }
import ./expenses
import ./forest { Forest, squeezed }
import ./geometry { Rect, area_of, point }
import ./invent
import ./parties { Headcount, Purchase, Purchases, Wording, party_named }
import ./party { Party, Person }
import ./picture
import ./settle { Repayment }
import ./sheets { party_from }
import ./sight
import ./svg { Drawing, Shape, Part, is_inside }

// Whether any of a shape's lines or edges comes within a pixel of the box.
fn crosses(shape: Shape, box: Rect) -> Bool {
  shape.bounds.grown(2.0).overlaps(box)
    and shape.paths.any(path => Band { path, width: shape.width }.touches(box))
}

// This covers every label, including the title and the key. Not even scenery may cross one, unless
// it's then painted out, as a taproot is by a knot.
fn expect_clear_labels(drawing: Drawing) {
  flows = drawing.parts_of("money") + drawing.parts_of("trail")
  for label in drawing.parts_of("label") {
    first = label.shapes.first() else continue
    box = drawing.bounds(label)
    expect is_inside(box, drawing.slate())
    for flow in flows {
      if crosses(drawing.first_shape(flow), box) { panic("'{flow.words}' crosses '{label.words}'") }
    }

    for at, shape in reverse drawing.shapes {
      if not shape.bounds.grown(2.0).overlaps(box) or label.shapes.has(at) { continue }
      if crosses(shape, box) { panic("a shape at {shape.bounds} crosses '{label.words}'") }
      if shape.fill is some(paint) and shape.encloses(box.centre()) {
        if at > first { panic("'{label.words}' is painted over") }
        if paint.opacity == 1.0 { break }
      }
    }
  }
}

fn label_starting(drawing: Drawing, words: Str) -> Part {
  drawing.parts_of("label").first_where(label => label.words.starts_with(words))
    else panic("a label starts with '{words}'")
}

// The title is above every other label, and the key's notes are below every label and thread.
fn expect_title_and_key(drawing: Drawing) {
  labels = drawing.parts_of("label")
  title =
    labels.first_where(label => label.words.ends_with(" in all")) else panic("there's a title")
  notes = label_starting(drawing, "Thickness is money.")
  for part in labels + drawing.parts_of("money") {
    box = drawing.bounds(part)
    expect part == title or drawing.bounds(title).bottom < box.top
    expect part == notes or box.bottom < drawing.bounds(notes).top
  }
}

// Pence, to a hundredth. A float can't hold that much of an enormous amount.
fn measured(pence: F64) -> Text {
  if pence < 1e12 { pence.to_fixed(2) } else { "{(pence / 1e9).to_fixed(0)} billion" }
}

fn flow_text(from: Str, to: Str, pence: F64, tooltip: Str) -> Text {
  squeezed("{from} > {to}: {measured(pence)} ({tooltip})")
}

// Every thread and cord that the party calls for is there, between the right ends and as thick as
// the key says that its money is, and there are no others.
fn expect_true_flows(party: Party, repayments: [Repayment], seen: Forest) {
  var truffles = List<List<Text>>(), cords = List<Text>()
  for bill in party.bills {
    (payer, amount) = (party.names[bill.payer], party.currency.format(bill.amount))
    is_uneven = bill.shares.any(a => bill.shares.any(b => a.amount - b.amount > 1))
    truffle = "{bill.what} {amount}{if is_uneven { " split unevenly" } else { "" }}"
    var threads: List<Text> = [
      flow_text(payer, truffle, F64(bill.amount), "{bill.what}: {payer} paid {amount}"),
    ]
    for share in bill.shares {
      sharer = party.names[share.person]
      tooltip = "{bill.what}: {sharer} had {party.currency.format(share.amount)}"
      threads.push(flow_text(truffle, sharer, F64(share.amount), tooltip))
    }

    truffles.push(threads.sorted())
  }

  for each in repayments {
    (from, to) = (party.names[each.from], party.names[each.to])
    tooltip = "{from} pays {to} {party.currency.format(each.amount)}"
    cords.push(flow_text(from, to, F64(each.amount), tooltip))
  }

  expect seen.truffles.map(truffle => texts(seen, truffle.threads)).sorted() == truffles.sorted()
  expect texts(seen, seen.cords) == cords.sorted()
}

fn texts(seen: Forest, flows: [forest.Flow]) -> List<Text> {
  flows
    .map(flow => flow_text(seen.name(flow.from), seen.name(flow.to), flow.pence, flow.tooltip))
    .sorted()
}

// Money leaves a tree under arrows, which are what `expect_true_flows` took its direction from.
fn expect_arrows(seen: Forest) {
  for flow in seen.flows() {
    if flow.from is :tree(_) { expect flow.arrows is not none }
  }
}

// A truffle and all of its threads have the colour of the tree that feeds it, and of no other.
fn expect_payers_colours(seen: Forest) {
  for truffle in seen.truffles {
    payers = truffle.threads.filter_map(flow => if flow.from is :tree(at) { at } else { none })
    expect seen.trees.filter(tree => tree.colour == truffle.colour) == [seen.trees[payers[0]]]
    for thread in truffle.threads { expect thread.colour == truffle.colour }
  }

  for cord in seen.cords { expect seen.trees.all(tree => tree.colour != cord.colour) }
}

fn tree_of(party: Party, person: Person, seen: Forest) -> forest.Tree {
  seen.trees.first_where(tree => squeezed(tree.name) == squeezed(party.names[person]))
    else panic("everyone has a tree")
}

fn spent(party: Party, person: Person) -> Int {
  party.bills.filter(bill => bill.payer == person).sum(bill => bill.amount)
}

// A tree says what its owner paid, its knots repeat their name, and the last says where they stand.
fn expect_true_trees(party: Party, seen: Forest) {
  expect seen.trees.size == party.names.size
  for person, balance in party.balances() {
    (name, tree) = (party.names[person], tree_of(party, person, seen))
    expect squeezed(tree.words)
      == squeezed("{name} paid {party.currency.format(spent(party, person))}")
    amount = party.currency.format(balance.abs())
    verdict = ["owes {amount}", "is square", "is owed {amount}"][balance.sign() + 1]
    beds = party.bills.size.ceil_div(8)
    expect tree.knots.map(words => squeezed(words))
      == List.filled(beds - 1, squeezed(name)) + [squeezed("{name} {verdict}")]
  }
}

fn expect_crowns_in_order(party: Party, seen: Forest) {
  crowns = List.filled_by(
    party.names.size,
    person => (spent(party, person), tree_of(party, person, seen).crown),
  )
  for (more, larger) in crowns {
    for (less, smaller) in crowns {
      // The SVG rounds to tenths of a pixel, which moves an outline by up to 0.071 of one.
      rounding = 0.071 * (svg.length(larger) + svg.length(smaller))
      if more > less { expect area_of(larger) + rounding > area_of(smaller) }

      // The biggest spender's is plainly the biggest.
      if less < more / 2 and crowns.all(((other, _)) => other <= more) {
        expect area_of(larger) > 1.5 * area_of(smaller)
      }
    }
  }
}

// The nearest cord over a cord's label is its own, and every cord is deeper than every truffle.
fn expect_cords_in_place(drawing: Drawing, seen: Forest) {
  for cord in seen.cords {
    box = drawing.bounds(label_starting(drawing, cord.tooltip))
    over = Rect.around(point(box.centre().x, box.top - 100.0), 40.0, 200.0)
    depths = seen.cords.filter_map(each => {
      spots = drawing.shapes[each.shape].paths[0].filter(at => over.holds(at))
      (try spots.map(at => at.y).max(), each.shape)
    })

    expect depths.max()?.1 == cord.shape
    top = geometry.bounds_of(drawing.shapes[cord.shape].paths[0]).top
    expect seen.truffles.all(truffle => truffle.body.bounds.bottom < top)
  }
}

// Every cord is strung with sugar, and there's none anywhere else.
fn expect_sugar_on_cords(drawing: Drawing, seen: Forest) {
  strung = drawing.parts_of("sugar").map(cube => {
    centre = drawing.bounds(cube).centre()
    seen.cords.find_where(
      cord => bands.heading_near(drawing.shapes[cord.shape].paths[0], centre, 1.0) is not none
    ) else panic("a cube is on a cord")
  })

  expect Set.of(strung).size == seen.cords.size
}

// The title adds up the party, and the key only explains what's there.
fn expect_true_captions(party: Party, title: Str, drawing: Drawing, seen: Forest) {
  (friends, bills) =
    (party.names.size.with_noun("friend", "friends"), party.bills.size.with_noun("bill", "bills"))
  total = party.currency.format(party.bills.sum(bill => bill.amount))
  heading = squeezed("{title} {friends}, {bills}, {total} in all")
  expect drawing.parts_of("label").any(label => squeezed(label.words) == heading)

  notes = label_starting(drawing, "Thickness is money.").words
  expect notes.contains("Pass the sugar") == not seen.cords.is_empty()
  expect notes.contains("Dots mark") == not drawing.parts_of("trail").is_empty()
}

fn expect_well_drawn(party: Party, title: Str = "Settling Up Underground", seed: Int = 0) {
  repayments = settle.repayments(party)
  drawing = svg.read(picture.draw(party, repayments, title, seed))
  expect_clear_labels(drawing)
  expect_title_and_key(drawing)

  seen = forest.read(drawing)
  expect_true_flows(party, repayments, seen)
  expect_arrows(seen)
  expect_payers_colours(seen)
  expect_true_trees(party, seen)
  expect_crowns_in_order(party, seen)
  expect_cords_in_place(drawing, seen)
  expect_sugar_on_cords(drawing, seen)
  expect_true_captions(party, title, drawing, seen)
  sight.expect_visible(drawing, seen)
}

// Everyone's name is different, so that a reader can tell whose tree is whose.
fn numbered_party(people: Int, name: Wording, purchases: [Purchase]) -> Party {
  party_named(List.filled_by(people, person => "{name.text}{person}"), purchases)
}

test "any party is well drawn" (
  people: Headcount,
  name: Wording,
  purchases: Purchases,
  title: Wording,
  seed: u16,
) {
  set_time_limit(120s)
  expect_well_drawn(numbered_party(people, name, purchases), title.text, seed)
}

test "an invented party is well drawn" {
  set_time_limit(120s)
  seed = each(0..8)
  expect_well_drawn(invent.party(seed), seed: seed)
}

// The villa sets the scale, so most of the other threads can only be seen by their trails.
const week_away = """
  The villa,£4200,Marigold,everyone
  Cheese,£26.40,Marigold,everyone
  Petrol,£64.15,Tom,Tom; Anil; Chloé
  Fish and chips,£47.50,Anil,everyone
  Kayaks,£90,Chloé,Chloé; Tom; Bea
  Pub quiz,£12,Bea,Bea; Anil; Marigold
  Wine,£55.80,Tom,Marigold; Tom; Chloé; Bea
  Ice creams,£14.50,Anil,everyone
  Parking,£0.03,Tom,everyone
  Castle tickets,£51,Bea,Bea; Marigold; Anil
  """

test "a week's holiday with one large bill is well drawn" {
  set_time_limit(120s)
  party = party_from(week_away)
  expect_well_drawn(party)
  drawing = svg.read(picture.draw(party, settle.repayments(party), "", 0))
  expect 2 * drawing.parts_of("trail").size > drawing.parts_of("money").size
}

test "the smallest parties and the largest amount are well drawn, with a title or without" {
  rows = each("Tea,0,Ann,Ann", "Tea,0.01,Ann,Bob", "Moon,92233720368547758.07,Ann,Ann;Bob")
  expect_well_drawn(party_from(rows), each("", "Jaw-dropping ".repeat(12)))
}

test "a knot's rim keeps clear of a long name" {
  expect_well_drawn(numbered_party(2, each(:long, :unbroken, :typeset), [
    Purchase { what: :usual, amount: 0, payer: 0, sharers: 0 },
  ]))
}

test "a truffle's specks keep clear of its label" {
  bills: List<(Wording, u32)> = [
    (:typeset, 0),
    (:unbroken, 0),
    (:short, 0),
    (:typeset, 0),
    (:long, 1),
    (:short, 936_171),
    (:usual, 0),
  ]
  purchases = bills.map(((what, amount)) => Purchase { what, amount, payer: 0, sharers: 0 })
  expect_well_drawn(numbered_party(2, :unbroken, purchases), "I", 107)
}

test "beside a huge bill, a few pence change a crown by no more than rounding does" {
  expect_well_drawn(numbered_party(8, :short, [
    Purchase { what: :long, amount: 64, payer: 50, sharers: 134 },
    Purchase { what: :typeset, amount: 119_999_999, payer: 53, sharers: 18 },
    Purchase { what: :usual, amount: 64, payer: 54, sharers: 98 },
  ]))
}

test "a long holiday is well drawn, in every bed" {
  set_time_limit(120s)
  expect_well_drawn(numbered_party(5, :usual, List.filled_by(33, at => Purchase {
    what: :usual,
    amount: u32(500 + 90 * at),
    payer: u8(at),
    sharers: u8(at * 5),
  })))
}

test "a crowd is well drawn, with more payers than there are chalks in the box" {
  set_time_limit(120s)
  expect_well_drawn(numbered_party(24, :short, List.filled_by(24, at => Purchase {
    what: :usual,
    amount: u32(900 + 70 * at),
    payer: u8(at),
    sharers: u8(1 << (at % 8)),
  })))
}

test "a guest whom the file never names has a tree" {
  guests = expenses.read_guest_list("Dev; Bob; Ann")
  party = party_from("Tea,4,ann,{each("bob", "")}", guests)
  expect party.names == ["Dev", "Bob", "Ann"]
  expect_well_drawn(party)
}

test "an uneven bill is one truffle, with no marks on its names and no thread for x0" {
  party =
    party_from("Dinner,£100,Ann,everyone; Bob = £40; Cy x0; Dev x0.5\nTea,£1,Bob,Ann x2; Bob x2")
  expect_well_drawn(party)
  seen = forest.read(svg.read(picture.draw(party, settle.repayments(party), "", 0)))
  expect seen.trees.map(tree => tree.name).sorted() == ["Ann", "Bob", "Cy", "Dev"]
  [tea, dinner] = seen.truffles else panic("there are two bills")
  expect tea.words == "Tea £1.00" and dinner.words == "Dinner £100.00 split unevenly"
  expect dinner.threads.map(flow => flow.tooltip).sorted() == [
    "Dinner: Ann had £40.00",
    "Dinner: Ann paid £100.00",
    "Dinner: Bob had £40.00",
    "Dinner: Dev had £20.00",
  ]
}

test "the most uneven bills are well drawn" {
  sharers = each("Ann x10000; Bob x0.01; Cy", "Ann; Bob; Cy = 0.01", "everyone; Cy x0; Ann x0; Bob")
  expect_well_drawn(party_from("I,{each("0.02", "92233720368547758.07")},Ann,{sharers}"))
}
