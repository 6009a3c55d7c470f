// Draws a party on a slate.
import random
import ./chalk
import ./geometry { Rect, point }
import ./lettering { Label, wrap }
import ./party { Party }
import ./slate

pub fn draw(party: Party, title: Str, seed: Int) -> Text {
  var rng = random.new(seed)
  summary = "{party.names.size.with_noun("friend", "friends")}, {party.bills.size.with_noun("bill", "bills")}, {party.currency.format(party.total())} in all"
  heading = Label.new(wrap(title, 76.0, 1000.0) + wrap(summary, 32.0, 1000.0)).at(point(0.0, 0.0))
  slate.document(edit rng, heading.bounds().grown(80.0), title, [heading.draw(chalk.white)])
}
