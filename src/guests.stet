// The people that a file names, each of them once, however their name is capitalised.
import unicode
import ./party { Person }

pub spec fn is_same_name(a: Str, b: Str) -> Bool { unicode.name_key(a) == unicode.name_key(b) }

pub spec fn are_different(names: [Text]) -> Bool {
  every a, first in names {
    every b, second in names { a == b or not is_same_name(first, second) }
  }
}

pub type Guests { pub readonly names: List<Text>, by_key: Map<Text, Person> }
  // Nobody is there twice.
  claim are_different(@names)
  claim every person, name in @names { @by_key.get(unicode.name_key(name)) == person }
  claim every key, person in @by_key {
    person < @names.size and unicode.name_key(@names[person]) == key
  }

pub fn Guests.new() -> Guests {
  claim result.names.is_empty()

  Guests { names: [], by_key: Map() }
}

// Finds a person, and adds them if they're new.
pub fn Guests.named(edit self, name: Str) -> Person {
  claim result < @names.size and is_same_name(@names[result], name)
  claim @names == old @names or @names == old @names + [name]

  key = unicode.name_key(name)
  if @by_key.get(key) is some(person) { return person }
  @by_key[key] = @names.size
  @names.push(name)
  @names.size - 1
}
