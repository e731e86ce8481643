#!/usr/bin/env python3
"""Travelers search and book at once, through two copies of the server, until a town is full.

Then each booking is canceled by its traveler and, at the same time, from each of its listings.
"""
import collections
import datetime
import random
import sys
from concurrent.futures import ThreadPoolExecutor

sys.dont_write_bytecode = True
from service import PORT, add_listing, add_member, booking_of, call, ok, search_path, server, set_nights


def travel(number, token):
    """Returns the bookings that this traveler was told they had."""
    rng, port, bookings = random.Random(number), PORT + number % 2, []
    for _ in range(25):
        check_in = rng.randrange(50)
        status, results = call(token, "GET", search_path(check_in, check_in + rng.randint(2, 10)), port=port)
        assert status == 200, results
        for offer in results["offers"][:1]:
            status, reply = call(token, "POST", "/bookings", booking_of(offer), port)
            if status == 201:
                bookings.append(reply)
            else:
                # An offer is only ever refused because someone else was quicker.
                assert status == 409 and reply["code"] in ("booked", "cleaning"), (status, reply)
    return bookings


def cancel_from_all_sides(host, traveler, booking):
    """Only one may succeed, and the traveler has to be told if that was the host."""
    path = f"/bookings/{booking['id']}"
    hosts_paths = [f"/listings/{stay['listing_id']}/stays/{booking['id']}" for stay in booking["stays"]]
    with ThreadPoolExecutor() as pool:
        by_host = pool.map(lambda path: call(host, "DELETE", path, port=PORT + 1)[0], hosts_paths)
        by_traveler = call(traveler, "DELETE", path)[0]

    first, *others = sorted(by_host)
    outcome = (by_traveler, first, call(traveler, "GET", path)[0])
    assert outcome in [(204, 404, 404), (410, 204, 410)] and others in ([], [404]), (outcome, others)


def days_between(first, last):
    return (datetime.date.fromisoformat(last) - datetime.date.fromisoformat(first)).days


with server(), server(PORT + 1):
    host, cleaning_days = add_member("host"), {}
    for number in range(20):
        listing = add_listing(host, cleaning_days=number % 3, cleaning_fee_cents=500 * number, min_nights=2)
        cleaning_days[listing] = number % 3
        for night in range(number % 7, 63, 7):
            set_nights(host, listing, night, night, is_closed=True)

    travelers = [add_member(f"traveler {number}") for number in range(16)]
    with ThreadPoolExecutor(len(travelers)) as pool:
        confirmed = list(pool.map(travel, range(len(travelers)), travelers))

    # What's stored is exactly what was confirmed, so no refused booking left a half behind.
    stays = collections.defaultdict(list)
    for token, bookings in zip(travelers, confirmed):
        assert ok(token, "GET", "/bookings")["items"] == bookings
        for stay in (stay for booking in bookings for stay in booking["stays"]):
            stays[stay["listing_id"]].append((stay["check_in"], stay["check_out"]))

    for listing, gap in cleaning_days.items():
        stored = [(stay["check_in"], stay["check_out"]) for stay in ok(host, "GET", f"/listings/{listing}/stays")["items"]]
        assert stored == sorted(stays[listing])
        assert all(days_between(a[1], b[0]) >= gap for a, b in zip(stored, stored[1:])), stored

    assert any(len(booking["stays"]) == 2 for bookings in confirmed for booking in bookings)

    with ThreadPoolExecutor(len(travelers)) as pool:
        booked = [(token, booking) for token, bookings in zip(travelers, confirmed) for booking in bookings]
        list(pool.map(lambda pair: cancel_from_all_sides(host, *pair), booked))

    assert all(ok(host, "GET", f"/listings/{listing}/stays")["items"] == [] for listing in cleaning_days)
