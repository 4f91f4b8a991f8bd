// All of the streets, by number.
import ./handmade
import ./outskirts
import ./street { Owners, Street }

pub const street_count = handmade.streets.size + outskirts.count

pub type StreetNumber = Int where 1 <= it <= street_count

pub fn street_at(number: StreetNumber) -> Street {
  handmade.streets.get(number - 1) else outskirts.street_at(number - 1 - handmade.streets.size)
}

// What the list of streets shows of one.
pub data Listing { name: Text, owners: Owners }

// This doesn't call `street_at`, which takes a search to find the wishes of a street out of town.
pub fn listing_at(number: StreetNumber) -> Listing {
  if handmade.streets.get(number - 1) is some(plan) {
    return Listing { name: plan.name, owners: plan.owners }
  }

  index = number - 1 - handmade.streets.size
  Listing { name: outskirts.name_at(index), owners: outskirts.owners_at(index) }
}
