# Notes

## Open questions about the spec
- **Should alternatives appear beside exact matches?** The spec offers them "when nothing fits", so one listing that takes the whole stay hides every shifted and split stay, however much cheaper those are.
- **May a stay be both shifted and split?** The spec says "or", so a split stay keeps the requested dates. A shifted stay keeps the number of nights.
- **How much is a departure from the request worth?** The spec gives no weights. README.md has the ones that I chose.
- **Whose day is "today"?** Listings have no time zone, so it's the date in UTC. West of Greenwich, tonight can't be booked once it's past midnight in UTC. Far enough east, a guest can sleep their first night and still cancel in the morning.
- **Should a host be able to work out a split stay's other half?** Any member can see which nights are booked, so a host can look for the nearby place whose booking begins as theirs ends. Hiding `is_booked` would only slow that down, since searches show it too.
- **What does a booking keep of its listing?** Only its id, the dates and the price. If the host unlists the place, its traveler can no longer see its name or where it is. The host can also move it, or remove beds or amenities, and the traveler isn't told. A booking could keep a copy of those instead.
- **Should a host or staff be able to cancel a booking?** Only its traveler can, and booking costs nothing, so one member can hold 100 trips of 90 nights and drop each on its first day.
- **May staff act as any member?** They can issue themselves anyone's token, and so get round rule 7. Staff can add more staff, and no route lists or removes accounts, so after a leak of `ADMIN_TOKEN` the `account` table has to be checked by hand.

## Rules that must always hold
1. No two parties get the same listing for the same night, and a new guest always leaves the host their cleaning days, before and after.
2. I'm never offered or sold a stay that breaks its host's rules (closed nights, minimum stay, arrival days), has too few beds, or lacks an amenity that I asked for. That goes for each half of a split stay.
3. A split stay gives me one bed for every night, with no gap and no overlap, in two different places that are near each other.
4. The total is every night's price plus each listing's cleaning fee, and I'm never booked at a total that I didn't agree to.
5. When I book a split stay I get both halves or neither.
6. If a listing takes my whole stay, I'm shown that and no alternatives. An offer that's cheaper and no further from my request is never ranked below the other.
7. Only its host changes a listing, and only I see or cancel my booking.

## Other rules
- A stay's first night decides its minimum length, and whether a guest may arrive.
- `cleaning_days` is the number of empty nights between one guest's check-out and the next one's check-in. With 0 they may be the same day. Cleaning may fall on closed nights.
- A new booking follows the host's rules as they are then, including the cleaning days after an older booking. A host's later changes, even closing the nights or unlisting the place, leave existing bookings as they are.
- An unlisted listing can't be found or booked, and only its host can see it. Listings aren't deleted.
- Both halves of a split stay are inside the searched area. Distances are straight lines.
- A search shows each shift of a listing's dates as its own offer. It shows two listings once in each order, moving on the cheapest day, or the earliest of those.
- A search holds nothing. A booking is refused if the nights have gone, or if the total has changed in either direction.
- A traveler may book any stay that keeps the rules, whether or not a search offered it.
- A booking can be canceled through its check-in day, and only as a whole. It's then deleted. The service takes no payments.
- A host sees the booking's id, dates and price at their own listing, but isn't told who the traveler is, or the other half. Any member can see which nights are booked at a listed place.
- Nights are on sale for the 1,095 days that begin today, and a trip has at most 90.
- An amenity is 1 to 40 of a-z, 0-9 and _, and is matched exactly. A listing or a search may have 100.
- A night costs at least a cent. A price or a fee is at most 10,000,000,000 cents, a party at most 100 guests, and cleaning at most 30 days.
- A host may have 1,000 listings, and a traveler 100 upcoming bookings.
- Every write that has an `Idempotency-Key` counts toward `KEYS_PER_DAY`, even a retry or one that's refused. Past that, such a write gets 429, even if an earlier try was saved. Writes without a key aren't limited, and a restart resets the count.
- A search that matches over 10,000 listings is refused with `too_broad`, and not answered from some of them. Each copy of the server runs six searches at a time, at most two of them for one member, and one that has waited 15 seconds gets 429.
