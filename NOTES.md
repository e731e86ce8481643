# Notes

## Open questions about the spec
- **Should alternatives appear beside exact matches?** The spec offers them "when nothing fits", so one listing that takes the whole stay hides every shifted and split stay, however much cheaper those are.
- **May a stay be both shifted and split?** The spec says "or", so a split stay keeps the requested dates. A shifted stay keeps the number of nights.
- **How much is a departure from the request worth?** The spec gives no weights. README.md has the ones that I chose.
- **Whose day is "today"?** Listings have no time zone, so it's the date in UTC. West of Greenwich, tonight can't be booked once it's past midnight in UTC.

## Rules that must always hold
1. No two parties get the same listing for the same night, and a new guest always leaves the host their cleaning days, before and after.
2. I'm never offered or sold a stay that breaks its host's rules (closed nights, minimum stay, arrival days), has too few beds, or lacks an amenity that I asked for. That goes for each half of a split stay.
3. A split stay gives me one bed for every night, with no gap and no overlap, in two different places that are near each other.
4. The total is every night's price plus each listing's cleaning fee, and I'm never booked at a total that I didn't agree to.
5. When I book a split stay I get both halves or neither.
6. If a listing takes my whole stay, I'm shown that and no alternatives. An offer that's cheaper and no further from my request is never ranked below the other.
7. Only its host changes a listing, and only I see or cancel my booking.
