#!/usr/bin/env python3
"""Runs the largest requests that the limits allow. The slowest search is in slow/hardest_search.py."""
import sys

sys.dont_write_bytecode = True
from service import add_member, call, day, ok, search_path, server, set_nights
from towns import fill, search_and_book, timed

with server():
    host, listings = fill(is_hardest=False)[-1]
    listing = listings[-1]
    assert len(ok(host, "GET", "/listings")["items"]) == 100

    traveler = add_member("traveler")
    search_and_book(traveler)

    # Nothing takes these 90 nights, and there are too many pairs to try on other dates.
    status, reply = call(traveler, "GET", search_path(0, 90, "&radius_km=100&max_shift_days=1"))
    assert status == 422 and reply["code"] == "too_broad", reply

    # The longest calendar, at the highest price.
    set_nights(host, listing, -28, 1063, nightly_cents=10_000_000_000, min_nights=1)
    path = f"/listings/{listing}/calendar?first_night={day(-28)}&last_night={day(1063)}"
    assert len(timed("a whole calendar", host, path)["nights"]) == 1092

    # One past each quota.
    for night in range(100, 200):
        stay = {"listing_id": listing, "check_in": day(night), "check_out": day(night + 1)}
        status, reply = call(traveler, "POST", "/bookings", {"guests": 1, "stays": [stay], "total_cents": 10_000_000_000})
        assert status == 201 if night < 199 else reply["code"] == "too_many_bookings", reply
    assert len(ok(traveler, "GET", "/bookings")["items"]) == 100

    details = {"name": "One more", "latitude": 43, "longitude": 5, "max_guests": 2, "nightly_cents": 1}
    assert call(host, "POST", "/listings", details)[1]["code"] == "too_many_listings"
    ok(traveler, "POST", "/listings", details)
    assert call(traveler, "GET", search_path(0, 90, "&radius_km=100&max_shift_days=0"))[1]["code"] == "too_broad"
