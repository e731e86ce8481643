import ./samples { couple, open_place, span }

test "a place suits a party if it has the beds and every amenity" {
  place = Place { ..open_place(1), amenities: ["wifi", "pool"] }
  expect place.suits(Party { guests: 2, amenities: ["pool", "wifi"] })
  expect not place.suits(Party { guests: 3, amenities: [] })
  expect not place.suits(Party { guests: 1, amenities: ["wifi", "sauna"] })
}

test "a split stay's total has both cleaning fees" {
  first = open_place(1, cents: 100, fee: 30).leg(couple, span(2, 5))
  second = open_place(2, cents: 200, fee: 7).leg(couple, span(5, 7))
  expect whole(first).total_cents == 330
  expect split(first, second).total_cents == 737 and split(first, second).span() == span(2, 7)
}

test "halves have to follow each other, at two nearby places" {
  first = open_place(1).leg(couple, span(2, 5))
  for stay in [span(4, 7), span(6, 7), span(0, 2)] {
    expect split_refusal(first, open_place(2).leg(couple, stay)) == :not_consecutive
  }

  expect split_refusal(first, open_place(1).leg(couple, span(5, 7))) == :same_listing
  expect split_refusal(first, open_place(2, meters: 25_000).leg(couple, span(5, 7))) is none
  expect split_refusal(first, open_place(2, meters: 25_001).leg(couple, span(5, 7))) == :too_far
}
