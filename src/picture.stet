// Draws a party on a slate.
import markup
import random
import ./chalk
import ./geometry { Rect, point }
import ./grove
import ./lettering { Label, wrap }
import ./party { Party }
import ./slate
import ./tree_art

pub fn draw(party: Party, title: Str, seed: Int) -> Text {
  var rng = random.new(seed), marks = List<Html>(), x = 0.0, top = 0.0
  for tree in grove.plant(party) {
    foot = point(x + tree.half_width() + 30.0, 0.0)
    x = foot.x + tree.half_width() + 30.0
    name = tree.label.at(tree.label_centre(foot))
    top = min(top, name.bounds().top)
    marks.append(tree_art.draw(edit rng, tree, foot))
    marks.push(name.draw(tree.colour))
  }

  words = caption(party, title)
  marks.push(words.at(point(x / 2.0, top - words.height)).draw(chalk.white))
  area = Rect { left: 0.0, top: top - 2.0 * words.height, right: x, bottom: 0.0 }
  slate.document(edit rng, area.grown(40.0), title, marks)
}

fn caption(party: Party, title: Str) -> Label {
  friends = party.names.size.with_noun("friend", "friends")
  bills = party.bills.size.with_noun("bill", "bills")
  summary = "{friends}, {bills}, {party.currency.format(party.total())} in all"
  Label.new(wrap(title, 76.0, 900.0) + wrap(summary, 32.0, 900.0))
}
