// The people that a file or a guest list names, each of them once, however their name was typed.
import unicode
import ./cleaning { is_hyphen_in_name, tidy, visible_name }
import ./division { Portions, Stake, one_portion }
import ./party { Person }

// Phones and word processors choose these shapes without asking.
fn plain_shape(char: Char) -> Char {
  // No letter is turned into another, which would merge two friends' money.
  claim result == char or result is '\'' | '-'

  if char is '’' | '‘' | '\u{2bc}' | '´' | '`' { return '\'' }
  if is_hyphen_in_name(char) { '-' } else { char }
}

// A name without its case, its extra spaces or anything that can't be seen.
pub fn name_key(name: Str) -> Text {
  var plain = ""
  for char in visible_name(name).chars { plain.push_char(plain_shape(char)) }
  unicode.name_key(tidy(plain))
}

pub spec fn is_same_name(a: Str, b: Str) -> Bool { name_key(a) == name_key(b) }

pub spec fn are_different(names: [Text]) -> Bool {
  every a, first in names {
    every b, second in names { a == b or not is_same_name(first, second) }
  }
}

pub type Guests {
  pub readonly names: List<Text>,
  pub readonly is_closed: Bool = false,
  pub readonly usual_portions: Map<Person, Portions> = Map(),
  by_key: Map<Text, Person>,
}
  // Nobody is there twice.
  claim are_different(@names)
  claim every person, name in @names { @by_key.get(name_key(name)) == person }
  claim every key, person in @by_key { person < @names.size and name_key(@names[person]) == key }

pub fn Guests.new() -> Guests {
  claim result.names.is_empty() and not result.is_closed and result.usual_portions.is_empty()

  Guests { names: [], by_key: Map() }
}

// From now on, nobody can be added.
pub fn Guests.close(edit self) { @is_closed = true }

pub fn Guests.set_usual_portions(edit self, person: Person, portions: Portions) {
  @usual_portions[person] = portions
}

// What someone takes of a bill that gives them no mark.
pub fn Guests.usual_stake(self, person: Person) -> Stake {
  :portions(@usual_portions.get(person) else one_portion)
}

pub fn Guests.find(self, name: Str) -> Person? {
  claim if result is some(person) { person < @names.size and is_same_name(@names[person], name) }

  @by_key.get(name_key(name))
}

// Finds a person. Someone new is added, unless the list is closed.
pub fn Guests.named(edit self, name: Str) -> Person? {
  claim if result is some(person) {
    person < @names.size and is_same_name(@names[person], name)
  } else {
    @is_closed
  }

  claim @names == old @names or (not @is_closed and @names == old @names + [name])
  claim @is_closed == old @is_closed and @usual_portions == old @usual_portions

  key = name_key(name)
  if @by_key.get(key) is some(person) { return person }
  if @is_closed { return none }
  @by_key[key] = @names.size
  @names.push(name)
  @names.size - 1
}

// Whether these are the guests `before`, and any who have been let in since.
pub spec fn Guests.grew_from(self, before: Guests) -> Bool {
  @is_closed == before.is_closed
    and @usual_portions == before.usual_portions
    and before.names.is_prefix_of(@names)
    and (not @is_closed or @names == before.names)
}
