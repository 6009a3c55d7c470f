// Draws a party on a slate.
import markup
import random
import ./chalk
import ./clearings { Clearings }
import ./cord_art
import ./geometry { Rect, point }
import ./key { Key }
import ./layout { Layout }
import ./lettering { Label, wrap }
import ./night_art
import ./party { Party }
import ./settle { Repayment }
import ./slate
import ./soil_art
import ./tree_art
import ./underground_art

const margin = 80.0

pub fn draw(party: Party, repayments: [Repayment], title: Str, seed: Int) -> Text {
  layout = Layout.new(party, repayments)
  forest = layout.bounds()
  middle = forest.centre().x
  words = caption(party, title)
  heading = words.at(point(middle, forest.top - 20.0 - words.height / 2.0))
  legend = Key.new(layout, party.currency)

  // Most of the picture is underground, however few bills there are.
  legend_top = point(middle, max(forest.bottom + 50.0, -heading.bounds().top))
  legend_bounds = legend.bounds(legend_top)
  half_width = max(max(forest.width(), words.width), legend_bounds.width()) / 2.0 + margin
  area = Rect {
    left: middle - half_width,
    top: heading.bounds().top - 30.0,
    right: middle + half_width,
    bottom: legend_bounds.bottom + 36.0,
  }

  var rng = random.new(seed), shapes = List<Html>()
  var clearings = Clearings.around(layout)
  clearings.occupy(heading.bounds().grown(12.0))
  clearings.occupy(legend_bounds.grown(20.0))
  shapes.append(night_art.lanterns(edit rng, edit clearings, area, layout.stands))
  shapes.append(night_art.sky(edit rng, edit clearings, area))
  shapes.append(soil_art.draw(edit rng, edit clearings, area))
  shapes.append(cord_art.draw(edit rng, layout.cords, layout.scale))
  shapes.append(underground_art.draw(edit rng, party, layout))
  for stand in layout.stands {
    shapes.append(tree_art.draw(edit rng, stand.tree, stand.foot))
    shapes.push(stand.name.draw(stand.tree.colour))
  }

  shapes.append(night_art.ground(edit rng, area, layout.stands))
  shapes.append(legend.draw(legend_top))
  shapes.push(heading.draw(chalk.white))
  slate.document(edit rng, area, title, shapes)
}

fn caption(party: Party, title: Str) -> Label {
  friends = party.names.size.with_noun("friend", "friends")
  bills = party.bills.size.with_noun("bill", "bills")
  summary = "{friends}, {bills}, {party.currency.format(party.total())} in all"
  Label.new(wrap(title, 76.0, 900.0) + wrap(summary, 32.0, 900.0))
}
