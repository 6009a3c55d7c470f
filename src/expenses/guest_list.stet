// Reads the list that's given with --guests.
part of expenses

pub data BadGuestList { message: Text }

// Reads a list such as "Ann; Chloé; The Smiths x2".
pub fn read_guest_list(text: Str) -> Guests {
  // The guests are those on the list, in its order and as it spells them.
  claim if succeeds { result.is_closed and result.names == names_in(text) }

  // Each has the portions that it gives them, or else one, and never none.
  claim if succeeds {
    every person, listing in listings_in(text) { listing.is_usually(result.usual_stake(person)) }
  }

  listings = listings_in(text)
  if listings.is_empty() { fail BadGuestList { message: "the list has no names" } }
  var guests = Guests.new()
  for at, listing in listings {
    // The guests are the listings so far, each with the portions that the list gives them.
    invariant guests.names == names_in(text)[..at] and not guests.is_closed
    invariant every person in 0..at { listings[person].is_usually(guests.usual_stake(person)) }
    invariant every person, _ in guests.usual_portions { person < at }

    if listing.objection_as_guest() is some(message) { fail BadGuestList { message } }
    if guests.named(listing.name) != at {
      fail BadGuestList { message: "'{listing.name}' is on the list twice" }
    }

    if listing.mark?.stake() is some(:portions(portions)) {
      guests.set_usual_portions(at, portions)
    }
  }

  guests.close()
  guests
}
