# Reviews

Both bugs below have since been fixed, and the owner has answered all eight questions. NOTES.md has the rules as they are today.

## 2027-01-08, of 21ff69c

One bug, in a race that's a few milliseconds wide.

### Bug: a night is sold after its host has closed it and seen that it's empty

**Input.** Attic is at 10,000 a night and a fee of 3,000, and D is 30 days from today. A traveler sends `POST /bookings` for D to D+4, at 43,000. Within about 2 ms of that, the host sends these, the second once the first is answered:
1. `PATCH /listings/:id/calendar`, with `is_closed: true` for the night of D+1.
2. `GET /listings/:id/stays`, or the calendar for that night.

**Right answer.** Either the booking came first, and the host sees it in step 2, or it gets 409 `closed`. Rule 2 of NOTES.md says that a closed night is never sold, and only bookings that already exist are excepted. A host with a burst pipe closes the nights and then cancels what's on their list, so they'd miss this stay.

**What it did.** The host got 204, and then an empty list, or a night with `is_closed: true` and `is_booked: false`. The booking then got 201, and the night became both closed and booked. On one otherwise idle server, with the requests aimed at each other, that happened in 532 of 1,000 tries with the list, and 37 of 300 with the calendar. Bookings also went through after the host had unlisted the place and seen it unbooked (68 of 300), and at the old total after they'd doubled the price and seen it unbooked (87 of 300). It didn't happen with added cleaning days.

**To see it without a race.** The gap lasts for as long as the booking is held up. In psql, run `begin; select 1 from account where id = TRAVELER for update; select pg_sleep(1.5); commit`. During the sleep, send the booking, and 0.2 s later the host's two requests.

### For the owner to decide

README.md or NOTES.md names each of these, and each can hurt a user. All but the last were tried.
1. **Should a split's second host be able to cancel once the trip has begun?** For a trip that began yesterday, with their half 20 days off, they get 409 `has_begun`, and so does the traveler. A burst pipe there still leaves the stay standing. A traveler can arrange this, by putting 80 nights at their own listing, from today, in front of 10 at someone else's.
2. **Should one host cancel another host's half?** On the trip's first day, the host of its last night canceled the 89 nights before it too, though the guest may have moved in. The other host's list is just empty.
3. **How does a traveler learn that a host has canceled?** The booking leaves their list, and only its id gets them the 410, which names no place or dates. One who doesn't look still finds out at the door.
4. **Should a host be able to keep a canceled guest out?** The same traveler booked the same 90 nights again at once, at no cost.
5. **Should an exact offer at any price hide every alternative?** One new listing at 10,000,000,000 cents a night replaced a split at 106,000 as the only offer. Any member can do that to an area, and no search parameter asks for the alternatives.
6. **Should staff be able to act as a member?** They issued a traveler's token and canceled the booking with it, though the ticket says that nobody cancels but the traveler or a host.
7. **Should a listing have a time zone?** The deadline to cancel is midnight in UTC. In California that's 4 or 5 pm on the check-in day, and in New Zealand a host can cancel after the guest's first night.

### What else was tried, and held
- 6,000 random searches in 60 towns matched a separately written search that tries everything, offer for offer. They included ties, short pages, both poles, the date line, and the first and last nights on sale. Among them were hosts' changes, 1,307 bookings, 487 cancellations by hosts, and 2,361 by the wrong host.
- Odd names, numbers, nulls, dates, ids, query strings and page cursors got no 500. Strangers were refused. So were keys that were used again for another request, and retries booked or canceled once.
- Up to 32 callers wrote at once, and the quotas held. Sixteen travelers booked splits and raced their hosts to cancel them, through two servers, one of which was killed five times. No booking was lost, doubled or halved, and each 404 or 410 agreed with who had won. The server also recovered from losing its database connections.
- With 10,000 listings, two million priced nights and 200,000 stays, a search took about half a second at most, and a booking or a cancellation under 10 ms. slow/hardest_search.py passed.

Upgrading from an older build wasn't tried, and nor was running across midnight.

## 2027-01-08, a second review, of dd9d24c

One more bug. The code hasn't changed, so the bug and the questions above still stand.

### Bug: a token that has been ended can still write, and a staff token can undo its own ending

**Input.** Sam is staff, and a thief has Sam's token.
1. The thief sends the headers of `POST /accounts/SAM/token`, with `Content-Type: application/json` and `Content-Length: 2`, and holds back the body.
2. The admin replaces Sam's token, and gets 201. The stolen token now gets 401 on a new request.
3. A second after step 1, the thief sends the body, `{}`.

**Right answer.** The thief gets 401, and the token that the admin issued goes on working. Ending a token is the only way to shut someone out, and README.md relies on it after a leak. Had the two requests run one at a time, in either order, the thief would have no working token.

**What it did.** The thief got 201 and a new staff token, in 20 of 20 tries. That token works, and the one that the admin had just issued gets 401. The body can be held for up to 3 seconds, and later it gets 503.
- **README.md's steps for a leaked admin token don't shut the thief out.** With the leaked token, the thief issued Sam's, and then repeated steps 1 and 3 each second, always with their newest token. They were still staff after `ADMIN_TOKEN` was changed and the server restarted, `update account set token_hash = null`, and new tokens for Sam and a traveler. They then issued themselves that traveler's token, and canceled the booking (5 of 5). They added no account, so the check of the table finds none. Running the update while the server was stopped did shut them out (5 of 5).
- **No held body is needed.** A plain loop of `POST /accounts/SAM/token` kept the account through 297 of 300 replacements.
- **A member's stolen token can write for those 3 seconds too,** against rule 7 of NOTES.md. The old token got 401, and the traveler saw their booking with the new one. A `DELETE /bookings/:id` that was held in the same way then got 204, and the booking was gone (20 of 20). A held `PATCH /listings/:id` set a host's price to 1 cent.

### For the owner to decide

8. **Should a booking be refused if its listing has moved since the search?** NOTES.md says that a search holds nothing. A host moved a listing 1,100 km after it was offered, and the offer was still booked, with 201. Only the coordinates in the booking's `place` show it. An order can insist on the total, the beds and the amenities, but not on where the place is.

### What else was tried, and held
- Upgrades from e79d503, d1b8192 and b0a368f, while six travelers booked splits, retried and canceled through both builds. No booking was lost or doubled, retries across builds were answered as NOTES.md says, and each old build started again afterwards.
- An upgrade with 200,000 stays that had no places took 19 seconds, while the old build went on booking. With about four cancellations a second it gave up after a minute, as README.md warns, and it finished once the old build was stopped.
- A split booking and a host's cancellation that began from 0.1 to 3 seconds before midnight, on a simulated clock with a slow database. The saved stays agreed with the replies, and so did retries on the next day.
- 10,000 listings with the longest names, 100 amenities each and a million stays. A search with an exact offer took up to 1.4 seconds, and six at once took 2.5 seconds and 1.2 GB, while bookings went on.
- Up to 32 hosts rewrote a year of prices at once, among bookings at their listings, and no request failed.
- The limits on searches and keys held on the built server. Abandoned searches stopped computing, and one member's 800 hard searches didn't hold up another's.
- A host who canceled 100 stays while paging through them missed none. Repeated, empty and badly escaped search parameters never dropped an amenity.

A crash of Postgres itself wasn't tried, and nor was restoring a backup.
