// The places that the scenes list. Each name has one price and size, unless a scene changes it.
import json { Json }

// A none is left out of the request, so the server's default applies.
pub data Listing is Json {
  name: Text,
  latitude: F64,
  longitude: F64,
  max_guests: Int,
  amenities: List<Text>,
  nightly_cents: Int,
  cleaning_fee_cents: Int,
  min_nights: Int? = none,
  arrival_days: List<Text>? = none,
  cleaning_days: Int? = none,
  is_listed: Bool? = none,
}

pub const attic = Listing {
  name: "Attic",
  latitude: 43.0,
  longitude: 5.0,
  max_guests: 2,
  amenities: ["wifi", "crib"],
  nightly_cents: 10_000,
  cleaning_fee_cents: 3000,
}

// This is 2.2 km north of Attic.
pub const barn = Listing {
  name: "Barn",
  latitude: 43.02,
  longitude: 5.0,
  max_guests: 4,
  amenities: ["wifi"],
  nightly_cents: 12_000,
  cleaning_fee_cents: 4000,
}

// These are just like Attic, so two nights at any of the three cost 23,000.
pub const cabin = Listing { ..attic, name: "Cabin" }
pub const lodge = Listing { ..attic, name: "Lodge" }

// Attic and Barn as a booking shows them.
pub const attic_place: Str =
  `{"name":"Attic","latitude":43,"longitude":5,"max_guests":2,"amenities":["wifi","crib"]}`

pub const barn_place: Str =
  `{"name":"Barn","latitude":43.02,"longitude":5,"max_guests":4,"amenities":["wifi"]}`
