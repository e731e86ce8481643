# Notes

## Open questions about the spec
None.

## Rules that must always hold
1. No two parties get the same listing for the same night, and a new guest always leaves the host their cleaning days, before and after.
2. I'm never offered or sold a stay that breaks its host's rules (closed nights, minimum stay, arrival days), has too few beds, or lacks an amenity that I asked for. That goes for each half of a split stay.
3. A split stay gives me one bed for every night, with no gap and no overlap, in two different places that are near each other.
4. The total is every night's price plus each listing's cleaning fee, and I'm never booked at a total that I didn't agree to.
5. When I book a split stay I get both halves or neither.
6. If a listing takes my whole stay, I'm shown that and no alternatives. An offer that's cheaper and no further from my request is never ranked below the other.
7. Only its host changes a listing, and only I see my booking. Nobody cancels it but me, or a host whom I booked it with.
8. The places on my booking never change once it's made, whatever their hosts do.
9. When I book, each place on my booking has the beds for my party and every amenity that I required, even if its host was changing it at that moment.
10. I'm never offered a trip that begins before my earliest check-in, ends after my latest check-out, or shifts further than I allowed.
11. I'm never told that there's nothing, when one place, or two near enough, could take my trip on any dates that I allowed.
12. Shifted splits cost me no other offer, unless better ranked offers fill my page.
13. A host's cancellation never touches another booking, and one that's refused changes nothing.
14. Once my token has been ended, it changes nothing more, by any route or any copy of the server.
15. Once my change to a listing is answered, no stay appears there that was sold on the old terms.
16. I'm never booked outside an area that I gave.

## Other rules
- A stay's first night decides its minimum length, and whether a guest may arrive.
- `cleaning_days` is the number of empty nights between one guest's check-out and the next one's check-in. With 0 they may be the same day. Cleaning may fall on closed nights.
- A new booking follows the host's rules as they are then, including the cleaning days after an older booking. A host's later changes, even closing the nights or unlisting the place, leave existing bookings as they are.
- If a booking and a host's change meet, either the stay is on the host's list by the time that their change is answered, or the booking is judged by the changed listing.
- A stay's `place` is its listing's name, latitude, longitude, `max_guests` and all of its amenities, from the one state of the listing that the booking was checked against.
- A booking from before places were kept has its listings' values from when this version first started, listed or not. Those may no longer suit its party.
- A retry gets its first reply unchanged, so one whose booking was made by an older build has no `place`. Looking the booking up shows it.
- An unlisted listing can't be found or booked, and only its host can look it up. A traveler who booked it sees just the `place` on their booking. Listings aren't deleted.
- An exact offer hides every shifted and split stay, however much cheaper those are.
- Every offer has the requested number of nights. A split may be on shifted dates, and then every rule for a split applies on those dates.
- Two listings aren't offered as a split on dates when either would take the whole trip alone. A third listing that takes those shifted dates doesn't hide them.
- `earliest_check_in` and `latest_check_out` only narrow `max_shift_days`, and apply before a pair's best shift is chosen and before `limit`. One that rules out the requested stay gets `bad_dates`. Otherwise any date will do, on sale or not, and an empty one is like none.
- Both halves of a split stay are inside the searched area. Distances are straight lines.
- A search shows each shift of a listing's dates as its own offer. Two listings, in each order, have at most one split on the requested dates, and one on shifted dates. That's their best ranked shift, and it's left out unless it ranks ahead of any split that they have on the requested dates. A split moves on the cheapest day, or the earliest of those.
- A search holds nothing. A booking is refused if the nights have gone, or if the total has changed in either direction.
- A booking's `area` is measured as a search's is, so its edge is inside, and `radius_km` is a whole number. A null `area` is like none. An order that breaks another rule too may get either refusal, but never `outside_area` for an unlisted listing.
- A traveler may book any stay that keeps the rules, whether or not a search offered it.
- A booking can be canceled through its check-in day, only as a whole, by its traveler or the host of either of its listings, listed or not. For both halves of a split stay, that's the day on which the trip begins, though `has_begun` can show a host that theirs is a second half. It's then deleted, and the other host isn't told why. The service takes no payments.
- When a host cancels, the booking's id, traveler, dates and the names of its places are kept for good, so that the traveler gets `canceled_by_host` and finds it among their cancellations. Neither says which host it was. A member who booked their own listing may cancel by either route, and only the host's leads to those.
- A retry of a booking that has since been canceled, by anyone, gets 409 with `already_done`, and books nothing.
- A host sees the booking's id, dates and price at their own listing, but isn't told who the traveler is, or the other half. Any member can see which nights are booked at a listed place, and it's accepted that a host may work out the other half from that.
- A request that's under way when its token is ended either counts as wholly before that, or gets 401. An overloaded server may answer it with 503 instead, with nothing done. A search that's already been accepted may finish. `ADMIN_TOKEN` has ended once every copy that had it has stopped.
- Adding an account or ending a token, even by hand in the database, waits for the writes that are being saved, and new ones wait for it.
- Nights are on sale for the 1,095 days that begin today, and a trip has at most 90.
- An amenity is 1 to 40 of a-z, 0-9 and _, and is matched exactly. A listing or a search may have 100.
- A night costs at least a cent. A price or a fee is at most 10,000,000,000 cents, a party at most 100 guests, and cleaning at most 30 days.
- A host may have 1,000 listings, and a traveler 100 upcoming bookings.
- Every write that has an `Idempotency-Key` counts toward `KEYS_PER_DAY`, even a retry or one that's refused. Past that, such a write gets 429, even if an earlier try was saved. Writes without a key aren't limited, and a restart resets the count.
- A search is answered in full or refused with `too_broad`, and never cut short. One that matches over 10,000 listings is refused. Short of that, it's never refused if it matches at most 2,000, or has at most 14 nights and `max_shift_days` of at most 3, or has `max_shift_days=0`, or has an exact offer.
- Each copy of the server runs six searches at a time, at most two of them for one member, and one that has waited 15 seconds gets 429. So does one that a crowded server or a slow database keeps from finishing in its 30 seconds.
