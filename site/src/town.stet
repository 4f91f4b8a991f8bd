// All of the streets, by number.
import ./handmade
import ./outskirts
import ./street { Street }

pub const street_count = handmade.streets.size + outskirts.count

pub type StreetNumber = Int where 1 <= it <= street_count

pub fn street_at(number: StreetNumber) -> Street {
  handmade.streets.get(number - 1) else outskirts.street_at(number - 1 - handmade.streets.size)
}
