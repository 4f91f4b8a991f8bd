// All of the streets, by number.
import ./flight
import ./handmade
import ./outskirts
import ./street { Owners, Street }

pub const street_count = handmade.streets.size + outskirts.count

pub type StreetNumber = Int where 1 <= it <= street_count

pub fn street_at(number: StreetNumber) -> Street {
  handmade.streets.get(number - 1) else outskirts.street_at(number - 1 - handmade.streets.size)
}

pub fn address(number: StreetNumber) -> Href { "/?street={number}" }

// What the list of streets shows of one.
pub data Listing { name: Text, owners: Owners }

pub fn listing_at(number: StreetNumber) -> Listing {
  // The list has to open at once, so it can't wait for the search that picks a street's wishes.
  claim flight.fly never called

  if handmade.streets.get(number - 1) is some(plan) {
    return Listing { name: plan.name, owners: plan.owners }
  }

  index = number - 1 - handmade.streets.size
  Listing { name: outskirts.name_at(index), owners: outskirts.owners_at(index) }
}
