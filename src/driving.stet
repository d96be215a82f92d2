// Where homes are, and how long it takes to drive between them.
import json { Json }

pub type Latitude = F64 where -90.0 <= it <= 90.0
pub type Longitude = F64 where -180.0 <= it <= 180.0
pub data Place is Json { latitude: Latitude, longitude: Longitude }

// Kilometers an hour as the crow flies, so it has to allow for bends and traffic.
pub type Speed = Int where 1 <= it <= 120

const earth_radius_km = 6_371.0
const parking_minutes = 5

// The great-circle distance, by the haversine formula.
fn kilometers(from: Place, to: Place) -> F64 {
  north = ((to.latitude - from.latitude).to_radians() / 2.0).sin()
  east = ((to.longitude - from.longitude).to_radians() / 2.0).sin()
  narrowing = from.latitude.to_radians().cos() * to.latitude.to_radians().cos()

  // Rounding can take this just past 1 for opposite ends of the Earth.
  haversine = min(north * north + narrowing * east * east, 1.0)
  2.0 * earth_radius_km * haversine.sqrt().asin()
}

fn minutes_on_the_road(from: Place, to: Place, speed: Speed) -> Int? {
  (kilometers(from, to) * 60.0 / F64(speed)).ceil().to_int(0, 2_000_000)
}

// The minutes from leaving one home to standing at the door of another. A detour by a third home is
// never quicker, so dropping a stop leaves enough time between its neighbors.
pub fn minutes(from: Place, to: Place, speed: Speed) -> Int {
  claim result == estimate(from, to, speed) and result >= parking_minutes

  parking_minutes
    + (minutes_on_the_road(from, to, speed) else panic("no two places are over 20,100 km apart"))
}

// The same for claims, which can't call code that may panic.
pub spec fn estimate(from: Place, to: Place, speed: Speed) -> Int {
  parking_minutes + (minutes_on_the_road(from, to, speed) else 0)
}
