// Sheets with marks are generated as values, written out, and split by a plain model.
import ./division { Portions }
import ./expenses { Problem }
import ./guests { Guests }
import ./sheets { header }

const names: List<Text> = ["Ann", "Max 2", "Malcolm X", "50 Cent"]

type Friend = Int where 0 <= it <= 3
type Few = Int where 0 <= it <= 4

// Few portions make ties likely, and an amount in quarters of its bill often fits it exactly.
type Marking = plain | few(Few) | hundredths(Portions) | quarters(Few) | pence(u8)

data Diner { friend: Friend, marking: Marking, style: u8 }
type Diners = List<Diner> where it.size <= 4

// Five of the largest still have a total that can be counted.
type Large = Int where 0 <= it <= 1_800_000_000_000_000_000
type Price = small(u8) | large(Large)

data Meal { price: Price, payer: Friend, diners: Diners, is_for_everyone: Bool }
type Meals = List<Meal> where 1 <= it.size <= 5

type Usual = Int where 1 <= it <= 300

fn Meal.pence(self) -> Int {
  match @price {
    :small(pence) => Int(pence)
    :large(pence) => pence
  }
}

// A friend who's drawn twice is listed once.
fn Meal.listed(self) -> List<Diner> { Map.of(@diners, each => (each.friend, each)).values() }

fn Diner.exact(self, bill: Int) -> Int? {
  match @marking {
    :quarters(count) => bill / 4 * count
    :pence(pence) => Int(pence)
    else => none
  }
}

fn Diner.portions(self) -> Int? {
  match @marking {
    :few(count) => 100 * count
    :hundredths(count) => count
    else => none
  }
}

fn decimal(hundredths: Int, point: Str = ".") -> Text {
  "{hundredths / 100}{point}{(hundredths % 100).zero_pad(2)}"
}

fn Diner.text(self, bill: Int) -> Text {
  (name, style) = (names[@friend], Int(@style))
  (space, point) = (["", " "][style % 2], [".", ","][style / 2 % 2])
  if @exact(bill) is some(pence) { return "{name}{space}={space}{decimal(pence, point)}" }
  portions = @portions() else return name
  "{name}{[" x", " X", "×", " *"][style / 4 % 4]}{space}{decimal(portions, point)}"
}

fn Meal.row(self) -> Text {
  var listed = @listed().map(each => each.text(@pence()))
  if @is_for_everyone { listed.push("everyone") }
  "Meal,{decimal(@pence())},{names[@payer]},\"{listed.join(", ")}\"\n"
}

// Each sharer's share, or none if the bill can't be split. `party` has each one's usual portions.
fn Meal.split(self, party: Map<Friend, Int>, edit odd_pennies: [Int]) -> Map<Friend, Int>? {
  var owed = Map<Friend, Int>(), portions = Map<Friend, Int>()
  is_for_all = @is_for_everyone or @diners.is_empty()
  for friend in if is_for_all { party.keys() } else { @listed().map(each => each.friend) } {
    diner = @listed().first_where(each => each.friend == friend)
      else Diner { friend, marking: :plain, style: 0 }
    if diner.exact(@pence()) is some(pence) {
      owed[friend] = pence
    } else if diner.portions() != 0 {
      portions[friend] = diner.portions() else party[friend]
    }
  }

  (rest, whole) = (@pence() - owed.values().sum(), portions.values().sum())
  if rest < 0 or (portions.is_empty() and (rest > 0 or owed.is_empty())) { return none }
  var lost = Map<Friend, Int>()
  for friend, count in portions {
    owed[friend] = rest.mul_div(count, whole, :floor) else panic("it's at most the rest")
    lost[friend] = Int(i128(rest) * count - i128(owed[friend]) * whole)
  }

  while owed.values().sum() < @pence() {
    (_, _, _, lucky) = List
        .filled_by(lost.size, at => {
          friend = lost.keys()[at]
          (-lost[friend], odd_pennies[friend], at, friend)
        })
        .min()
      else panic("someone is left")
    owed[lucky] += 1
    odd_pennies[lucky] += 1
    lost.retain((friend, _) => friend != lucky)
  }

  owed
}

// Reads the meals that can be split, and then each of the others as a last line.
fn expect_split_as_modelled(meals: [Meal], party: Map<Friend, Int>, start: Str, guests: Guests) {
  var sheet = header + start, odd_pennies = [0; 4]
  for meal in meals {
    owed = meal.split(party, edit odd_pennies) else {
      line = sheet.lines().size + 1
      expect expenses.read(sheet + meal.row(), guests) fails Problem(refusal)
        and refusal.line == line
      continue
    }

    sheet.add(meal.row())
    got = expenses.read(sheet, guests)
    expect got.bills[got.bills.size - 1].shares
        .map(share => (got.names[share.person], Int(share.amount)))
        .sorted()
      == owed.map((friend, pence) => (names[friend], pence)).sorted()
  }
}

test "any sheet with marks is split as a plain model splits it" (meals: Meals) {
  party = Map.of_pairs([(Friend(0), 100), (1, 100), (2, 100), (3, 100)])
  expect_split_as_modelled(meals, party, "Hello,0,Ann,{names.join(";")}\n", Guests.new())
}

test "any sheet is split by the guests' usual portions, as a plain model splits it" (
  meals: Meals,
  usual: [Usual?; 4],
) {
  var party = Map<Friend, Int>(), list = ""
  for friend in reverse 0..4 {
    party[friend] = usual[friend] else 100
    list.add("{names[friend]}{usual[friend].map(count => " x{decimal(count)}") else ""};")
  }

  expect_split_as_modelled(meals, party, "", expenses.read_guest_list(list))
}
