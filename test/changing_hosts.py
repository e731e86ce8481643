#!/usr/bin/env python3
"""Hosts change their listings through one copy of the server, while splits are booked through another."""
import sys
import time
from concurrent.futures import ThreadPoolExecutor

sys.dont_write_bytecode = True
from service import PORT, add_listing, add_member, call, day, ok, server, set_nights


def book_split(traveler, listings, first_night=0):
    stays = [{"listing_id": listing, "check_in": day(night), "check_out": day(night + 1)} for night, listing in enumerate(listings, first_night)]
    return call(traveler, "POST", "/bookings", {"guests": 1, "stays": stays, "total_cents": 20_000}, PORT + 1)


def stays_at(host, listing):
    return ok(host, "GET", f"/listings/{listing}/stays")["items"]


with server(), server(PORT + 1), ThreadPoolExecutor(12) as pool:
    ann, bo, traveler = add_member("ann"), add_member("bo"), add_member("traveler")
    for attempt in range(100):
        attic, barn = add_listing(ann), add_listing(bo)
        booking = pool.submit(book_split, traveler, [attic, barn])
        time.sleep(attempt / 20_000)
        set_nights(bo, barn, 1, 1, is_closed=True)
        was_seen = bool(stays_at(bo, barn))
        status, reply = booking.result()
        assert (status, reply.get("code")) == ((201, None) if was_seen else (409, "closed")), (was_seen, status)
        assert bool(stays_at(ann, attic)) == was_seen

    # These changes still suit every booking, so nobody is refused for meeting the others.
    attic, barn = add_listing(ann), add_listing(bo)

    def keep_changing(host, listing):
        for number in range(40):
            set_nights(host, listing, 0, 200, nightly_cents=10_000)
            ok(host, "PATCH", f"/listings/{listing}", {"name": f"Name {number}"})

    def keep_booking(number):
        guest = add_member("guest")
        for night in range(20 * number, 20 * number + 20, 2):
            status, reply = book_split(guest, [attic, barn] if number % 2 else [barn, attic], night)
            assert status == 201, (status, reply)

    changes = pool.map(keep_changing, [ann, bo] * 2, [attic, barn] * 2)
    list(pool.map(keep_booking, range(8)))
    list(changes)
