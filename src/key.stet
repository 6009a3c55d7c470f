// The key at the foot of the slate, with sample threads on the picture's own scale.
import markup
import ./chalk
import ./geometry { Point, Rect }
import ./layout { Layout }
import ./lettering { Label, Line }
import ./money { Currency, Pence }
import ./scale { Scale, faint }
import ./thread_art { Flow }

data Sample { amount: Pence, label: Label }

pub type Key { scale: Scale, samples: List<Sample>, notes: Label }

const sample_length = 90.0
const sample_margin = 30.0
const row_height = 64.0

pub fn Key.new(layout: Layout, currency: Currency) -> Key {
  var notes: List<Text> = [
    "Thickness is money. A truffle is a bill, in the colour of whoever paid.",
  ]
  notes.push(
    if layout.cords.is_empty() {
      "No sugar is owed: everyone is square."
    } else {
      "Pass the sugar along the cords, and everyone is square."
    }
  )
  amounts = layout.truffles.flat_map(truffle => truffle.shares.map(share => share.amount))
    + layout.cords.map(cord => cord.repayment.amount)
  if amounts.any(amount => layout.scale.pixels(amount) < faint) {
    notes.push("Dots mark a thread that's too thin to see.")
  }

  samples = round_amounts(layout.scale).last_items(3).map(amount => Sample {
    amount,
    label: Label.new([Line { text: currency.format(amount), size: 32.0 }]),
  })

  Key {
    scale: layout.scale,
    samples,
    notes: Label.new(notes.map(text => Line { text, size: 32.0 })),
  }
}

// The amounts 1, 2, 5, 10, 20 and so on, while they fit in the key's row.
fn round_amounts(scale: Scale) -> List<Pence> {
  var amounts: List<Pence> = [1]
  loop {
    last = amounts[amounts.size - 1]
    next = last.checked_add(if amounts.size % 3 == 2 { last + last / 2 } else { last }) else break
    if scale.pixels(next) > 32.0 { break }
    amounts.push(next)
  }

  amounts
}

fn Sample.width(self) -> F64 { sample_length + 14.0 + @label.width + 2.0 * sample_margin }

fn Key.row_width(self) -> F64 { @samples.sum(sample => sample.width()) }

// `top` is the middle of the key's top edge.
pub fn Key.bounds(self, top: Point) -> Rect {
  height = row_height + @notes.height
  Rect.around(top.shifted(0.0, height / 2.0), max(@row_width(), @notes.width), height)
}

pub fn Key.draw(self, top: Point) -> List<Html> {
  var shapes = List<Html>(), left = top.shifted(-@row_width() / 2.0, row_height / 2.0 - 6.0)
  for sample in @samples {
    start = left.shifted(sample_margin, 0.0)
    end = start.shifted(sample_length, 0.0)
    flow = Flow {
      path: [start, end],
      amount: sample.amount,
      colour: chalk.white,
      tooltip: sample.label.text(),
    }

    shapes.append(flow.draw(@scale))
    shapes.push(
      sample.label.at(end.shifted(14.0 + sample.label.width / 2.0, 0.0)).draw(chalk.white)
    )
    left.x += sample.width()
  }

  shapes.push(@notes.at(top.shifted(0.0, row_height + @notes.height / 2.0)).draw("#c3cbc4"))
  shapes
}
