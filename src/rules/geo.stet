// Where places are, and how far apart.
import sql { Row }

pub type Latitude = F64 where -90.0 <= it <= 90.0
pub type Longitude = F64 where -180.0 <= it <= 180.0

const earth_radius_meters = 6_371_000

type Coordinate = Int where -earth_radius_meters <= it <= earth_radius_meters

// Meters from the Earth's center. Distances between these are whole-number arithmetic, which the
// database repeats exactly, and the poles and the date line need no special case.
pub data Position is Row { x: Coordinate, y: Coordinate, z: Coordinate }

pub fn position(latitude: Latitude, longitude: Longitude) -> Position {
  (north, east) = (latitude.to_radians(), longitude.to_radians())
  Position {
    x: coordinate(north.cos() * east.cos()),
    y: coordinate(north.cos() * east.sin()),
    z: coordinate(north.sin()),
  }
}

fn coordinate(share_of_radius: F64) -> Coordinate {
  meters = (share_of_radius * F64(earth_radius_meters)).round()
  meters.to_int(-earth_radius_meters, earth_radius_meters) else panic("a sine is from -1 to 1")
}

// The distance is a straight line, which over 100 km is a meter shorter than the way over ground.
pub fn Position.meters_to(self, other: Position) -> Int {
  claim result >= 0
    and result * result <= squared_distance(self, other) < (result + 1) * (result + 1)

  @squared_meters_to(other).isqrt()
}

pub fn Position.is_within(self, other: Position, meters: Int) -> Bool {
  claim result == (squared_distance(self, other) <= meters * meters)

  @squared_meters_to(other) <= meters * meters
}

// The distance, as the claims state it.
pub spec fn squared_distance(a: Position, b: Position) -> Int {
  (a.x - b.x) * (a.x - b.x) + (a.y - b.y) * (a.y - b.y) + (a.z - b.z) * (a.z - b.z)
}

pub fn Position.squared_meters_to(self, other: Position) -> Int {
  claim result == squared_distance(self, other)

  (x, y, z) = (@x - other.x, @y - other.y, @z - other.z)
  x * x + y * y + z * z
}

pub type RadiusKm = Int where 1 <= it <= 100

pub data Area { latitude: Latitude, longitude: Longitude, radius_km: RadiusKm }

pub fn Area.center(self) -> Position { position(@latitude, @longitude) }

pub fn Area.radius_meters(self) -> Int { @radius_km * 1000 }

// A search asks the database the same question.
pub fn Area.has(self, place: Position) -> Bool { @center().is_within(place, @radius_meters()) }

test "a hundredth of a degree is 1,112 m, even across the date line or a pole" {
  expect 1110 <= position(43.0, 5.0).meters_to(position(43.01, 5.0)) <= 1114
  expect 1110 <= position(0.0, 179.995).meters_to(position(0.0, -179.995)) <= 1114
  expect 1110 <= position(89.995, 0.0).meters_to(position(89.995, 180.0)) <= 1114
}

// The haversine formula gives the same straight line by another route. Each end is rounded, by
// under a meter.
test "a distance agrees with the haversine formula" (
  a: (Latitude, Longitude),
  b: (Latitude, Longitude),
) {
  north = ((a.0 - b.0).to_radians() / 2.0).sin()
  east = ((a.1 - b.1).to_radians() / 2.0).sin()
  share = north * north + a.0.to_radians().cos() * b.0.to_radians().cos() * east * east
  meters = position(a.0, a.1).meters_to(position(b.0, b.1))
  expect (F64(meters) - 2.0 * 6_371_000.0 * share.sqrt()).abs() < 3.0
}

test "meridians are half as far apart at 60 degrees" {
  expect 554 <= position(-60.0, 5.0).meters_to(position(-60.0, 5.01)) <= 558
}
