#!/usr/bin/env python3
"""Fills a page with split stays, at places with the longest names and the most amenities, and cancels them."""
import sys

sys.dont_write_bytecode = True
from service import add_listing, add_member, day, ok, server
from towns import AMENITIES, timed

PLACE = {"name": "\N{HOUSE BUILDING}" * 100, "latitude": -89.12345678901234, "longitude": 180, "max_guests": 100, "amenities": AMENITIES}

with server():
    host, traveler = add_member("host"), add_member("traveler")
    listings = [add_listing(host, **PLACE) for _ in range(2)]
    bookings = []
    for night in range(100):
        stays = [{"listing_id": listing, "check_in": day(night + at), "check_out": day(night + at + 1)} for at, listing in enumerate(listings)]
        bookings.append(ok(traveler, "POST", "/bookings", {"guests": 100, "amenities": AMENITIES, "stays": stays, "total_cents": 20_000}))
        assert [stay["place"] for stay in bookings[-1]["stays"]] == [PLACE, PLACE]

    assert timed("one booking", traveler, f"/bookings/{bookings[0]['id']}") == bookings[0]
    assert timed("100 bookings", traveler, "/bookings")["items"] == bookings

    for booking in reversed(bookings):
        ok(host, "DELETE", f"/listings/{listings[0]}/stays/{booking['id']}")
    canceled = timed("100 cancellations", traveler, "/cancellations")["items"]
    assert [(item["id"], item["places"]) for item in canceled] == [(booking["id"], [PLACE["name"]] * 2) for booking in bookings]
