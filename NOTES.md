# Notes

## Open questions about the spec
None.

## Rules that must always hold
1. No two parties get the same listing for the same night, and a new guest always leaves the host their cleaning days, before and after.
2. I'm never offered or sold a stay that breaks its host's rules (closed nights, minimum stay, arrival days), has too few beds, or lacks an amenity that I asked for. That goes for each half of a split stay, and even if its host was changing it as I booked.
3. Once my change to a listing is answered, no stay appears there that was sold on the old terms.
4. A split stay gives me one bed for every night, with no gap and no overlap, in two different places that are near each other. When I book one, I get both halves or neither.
5. The total is every night's price plus each listing's cleaning fee, and I'm never booked at a total that I didn't agree to.
6. I'm never offered a trip that begins before my earliest check-in, ends after my latest check-out, or shifts further than I allowed.
7. I'm never booked outside an area that I gave.
8. If a listing takes my whole stay, I'm shown that and no alternatives. An offer that's cheaper and no further from my request is never ranked below the other.
9. I'm never told that there's nothing, when one place, or two near enough, could take my trip on any dates that I allowed. Shifted splits cost me no other offer, unless better ranked offers fill my page.
10. Only its host changes a listing, and only I see my booking. Nobody cancels it but me, or a host whom I booked it with. A host's cancellation never touches another booking, and one that's refused changes nothing.
11. The places on my booking never change once it's made, whatever their hosts do.
12. Once my token has been ended, it changes nothing more, by any route or any copy of the server.

## Other rules
These are the ones that neither SPEC.md nor README.md gives.

### Listings
- A stay's first night decides its minimum length, and whether a guest may arrive.
- `cleaning_days` is the number of empty nights between one guest's check-out and the next one's check-in. With 0 they may be the same day. Cleaning may fall on closed nights.
- An unlisted listing can't be found or booked, and only its host can look it up. Listings aren't deleted.

### Searches
- Both halves of a split stay are inside the searched area. Distances are straight lines. An area's edge is inside it and its `radius_km` is a whole number, for a booking too.
- Each shift of a listing's dates is its own offer, and one of those doesn't hide a split between two other listings. A split moves on the cheapest day, or the earliest of those.
- `earliest_check_in` and `latest_check_out` apply before a pair's best shift is chosen, and before `limit`. They needn't be on sale, and an empty one is like none.

### Bookings
- A search holds nothing, and a traveler may book any stay that keeps the rules, offered or not. A booking is refused if the total has changed in either direction.
- A new booking follows the host's rules as they are then, including the cleaning days after an older booking. Its `place` comes from that one state of the listing. A host's later changes, even closing the nights, leave existing bookings as they are.
- A null `area` is like none. An order that's outside its area and breaks another rule too may get either refusal, but never `outside_area` for an unlisted listing.
- A host sees the booking's id, dates and price at their own listing. It's accepted that they may work out the other half from a listed place's calendar, or learn from `has_begun` that theirs is a second half.

### Cancellations
- A host may cancel at an unlisted listing too. Neither the traveler nor the other host is told which host it was, and the other host isn't told why the stay has gone.
- A member who booked their own listing may cancel by either route, and only the host's leads to `canceled_by_host` and `GET /cancellations`.
- A retry of a booking that has since been canceled, by anyone, gets 409 with `already_done`, and books nothing.

### Limits
- Nights are on sale for the 1,095 days that begin today, and a trip has at most 90.
- An amenity is 1 to 40 of a-z, 0-9 and _, and is matched exactly. A listing or a search may have 100.
- A night costs at least a cent. A price or a fee is at most 10,000,000,000 cents, a party at most 100 guests, and cleaning at most 30 days.
- A host may have 1,000 listings, and a traveler 100 upcoming bookings.
- Every write that has an `Idempotency-Key` counts toward `KEYS_PER_DAY`, even a retry or one that's refused. Past that, such a write gets 429, even if an earlier try was saved. Writes without a key aren't limited, and a restart resets the count.
- Each copy runs at most two searches at a time for one member. A search that has waited 15 seconds for its turn gets 429, with `busy`.
- Adding an account or ending a token, even by hand in the database, waits for the writes that are being saved, and new ones wait for it.
