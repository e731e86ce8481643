# Reviews

## 2027-01-08, of 21ff69c

One bug, in a race that's a few milliseconds wide.

### Bug: a night is sold after its host has closed it and seen that it's empty

**Input.** Attic is at 10,000 a night and a fee of 3,000, and D is 30 days from today. A traveler sends `POST /bookings` for D to D+4, at 43,000. Within about 2 ms of that, the host sends these, the second once the first is answered:
1. `PATCH /listings/:id/calendar`, with `is_closed: true` for the night of D+1.
2. `GET /listings/:id/stays`, or the calendar for that night.

**Right answer.** Either the booking came first, and the host sees it in step 2, or it gets 409 `closed`. Rule 2 of NOTES.md says that a closed night is never sold, and only bookings that already exist are excepted. A host with a burst pipe closes the nights and then cancels what's on their list, so they'd miss this stay.

**What it did.** The host got 204, and then an empty list, or a night with `is_closed: true` and `is_booked: false`. The booking then got 201, and the night became both closed and booked. On one otherwise idle server, with the requests aimed at each other, that happened in 532 of 1,000 tries with the list, and 37 of 300 with the calendar. Bookings also went through after the host had unlisted the place and seen it unbooked (68 of 300), and at the old total after they'd doubled the price and seen it unbooked (87 of 300). It didn't happen with added cleaning days.

**To see it without a race.** The gap lasts for as long as the booking is held up. In psql, run `begin; select 1 from account where id = TRAVELER for update; select pg_sleep(1.5); commit`. During the sleep, send the booking, and 0.2 s later the host's two requests.

### For the owner to decide

README.md or NOTES.md names each of these, and each can hurt a user. All but the last were tried.
1. **Should a split's second host be able to cancel once the trip has begun?** For a trip that began yesterday, with their half 20 days off, they get 409 `has_begun`, and so does the traveler. A burst pipe there still leaves the stay standing. A traveler can arrange this, by putting 80 nights at their own listing, from today, in front of 10 at someone else's.
2. **Should one host cancel another host's half?** On the trip's first day, the host of its last night canceled the 89 nights before it too, though the guest may have moved in. The other host's list is just empty.
3. **How does a traveler learn that a host has canceled?** The booking leaves their list, and only its id gets them the 410, which names no place or dates. One who doesn't look still finds out at the door.
4. **Should a host be able to keep a canceled guest out?** The same traveler booked the same 90 nights again at once, at no cost.
5. **Should an exact offer at any price hide every alternative?** One new listing at 10,000,000,000 cents a night replaced a split at 106,000 as the only offer. Any member can do that to an area, and no search parameter asks for the alternatives.
6. **Should staff be able to act as a member?** They issued a traveler's token and canceled the booking with it, though the ticket says that nobody cancels but the traveler or a host.
7. **Should a listing have a time zone?** The deadline to cancel is midnight in UTC. In California that's 4 or 5 pm on the check-in day, and in New Zealand a host can cancel after the guest's first night.

### What else was tried, and held
- 6,000 random searches in 60 towns matched a separately written search that tries everything, offer for offer. They included ties, short pages, both poles, the date line, and the first and last nights on sale. Among them were hosts' changes, 1,307 bookings, 487 cancellations by hosts, and 2,361 by the wrong host.
- Odd names, numbers, nulls, dates, ids, query strings and page cursors got no 500. Strangers were refused. So were keys that were used again for another request, and retries booked or canceled once.
- Up to 32 callers wrote at once, and the quotas held. Sixteen travelers booked splits and raced their hosts to cancel them, through two servers, one of which was killed five times. No booking was lost, doubled or halved, and each 404 or 410 agreed with who had won. The server also recovered from losing its database connections.
- With 10,000 listings, two million priced nights and 200,000 stays, a search took about half a second at most, and a booking or a cancellation under 10 ms. slow/hardest_search.py passed.

Upgrading from an older build wasn't tried, and nor was running across midnight.
