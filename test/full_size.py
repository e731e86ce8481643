#!/usr/bin/env python3
"""Runs the largest requests that the limits allow, on the data that makes a search work hardest."""
import sys
import time
from concurrent.futures import ThreadPoolExecutor

sys.dont_write_bytecode = True
from service import add_listing, add_member, booking_of, call, day, ok, search_path, server, set_nights

AMENITIES = [f"amenity_{number:032}" for number in range(100)]


def timed(label, token, path):
    start = time.monotonic()
    reply = ok(token, "GET", path)
    print(f"{label}: {time.monotonic() - start:.2f} s", flush=True)
    return reply


def fill(number):
    """Adds a host with 1,000 listings, each with its own price for every night that's searched.

    There are two towns, 17 km apart. One lacks the trip's last night and the other its first, so
    any day would do for a move, and a search for a shorter move has to turn down every pair.
    """
    host = add_member(f"host {number}")
    latitude, closed_night = [(43, 89), (43.15, 0)][number % 2]
    for at in range(1000):
        listing = add_listing(host, latitude=latitude + at / 1e6, amenities=AMENITIES)
        set_nights(host, listing, -7, 96, nightly_cents=10_000 + at)
        set_nights(host, listing, closed_night, closed_night, is_closed=True)
    return host, listing


with server():
    with ThreadPoolExecutor(5) as pool:
        host, listing = list(pool.map(fill, range(10)))[-1]
    assert len(ok(host, "GET", "/listings")["items"]) == 100

    traveler = add_member("traveler")
    widest = "&radius_km=100&limit=100" + "".join(f"&amenity={name}" for name in AMENITIES)
    for label, check_in, check_out, more, kind in [
        ("10 nights", 10, 20, "&radius_km=100&limit=100", "exact"),
        ("90 nights, no pair near enough", 0, 90, widest + "&max_shift_days=7", "shifted"),
        ("90 nights, every pair near enough", 0, 90, widest + "&max_shift_days=0&max_move_km=25", "split"),
    ]:
        offers = timed(label, traveler, search_path(check_in, check_out, more))["offers"]
        assert len(offers) == 100 and {offer["kind"] for offer in offers} == {kind}
        assert offers[0]["total_cents"] == 10_000 * (check_out - check_in)

    # A booking gets through while more large searches arrive than may run at once.
    with ThreadPoolExecutor(8) as pool:
        path = search_path(10, 40, "&radius_km=100")
        searches = [pool.submit(timed, "one of 8 at once", add_member("crowd"), path) for _ in range(8)]
        ok(traveler, "POST", "/bookings", booking_of(offers[0]) | {"amenities": AMENITIES})
        assert all(len(search.result()["offers"]) == 20 for search in searches)

    # The longest calendar, at the highest price.
    set_nights(host, listing, -28, 1063, nightly_cents=10_000_000_000)
    path = f"/listings/{listing}/calendar?first_night={day(-28)}&last_night={day(1063)}"
    assert len(timed("a whole calendar", host, path)["nights"]) == 1092

    # One past each quota.
    for night in range(100, 200):
        stay = {"listing_id": listing, "check_in": day(night), "check_out": day(night + 1)}
        status, reply = call(traveler, "POST", "/bookings", {"guests": 1, "stays": [stay], "total_cents": 10_000_000_000})
        assert status == 201 if night < 199 else reply["code"] == "too_many_bookings", reply
    assert len(ok(traveler, "GET", "/bookings")["items"]) == 100

    details = {"name": "One more", "latitude": 43, "longitude": 5, "max_guests": 2, "nightly_cents": 1}
    assert call(host, "POST", "/listings", details)[1]["code"] == "too_many_listings"
    ok(traveler, "POST", "/listings", details)
    assert call(traveler, "GET", search_path(0, 90, "&radius_km=100"))[1]["code"] == "too_broad"
