#!/usr/bin/env python3
"""Searches the data that makes a search work hardest. To run it on an empty database:

    stet build && DATA=$(mktemp -d) PROGRAM=tmp/main PORT=8090 kit/bin/with-database slow/hardest_search.py 2> tmp/slow.log
"""
import collections
import pathlib
import sys
import time
from concurrent.futures import ThreadPoolExecutor

sys.dont_write_bytecode = True
sys.path.insert(0, str(pathlib.Path(__file__).resolve().parent.parent / "test"))
from service import add_member, booking_of, call, day, ok, search_path, server, set_nights
from towns import WIDEST, check_search, fill, search_and_book, timed

NOTHING = {"offers": []}


def with_three_beds(number, listings):
    """This host's share of the 2,721 listings that a search of 90 nights on 15 dates may match."""
    return listings[:273 if number == 0 else 272]


def prepare_shifted_splits(number, host):
    """In three seasons, one town lacks the last night that all the dates share, and the other the first."""
    token, listings = host
    for listing in with_three_beds(number, listings):
        ok(token, "PATCH", f"/listings/{listing}", {"max_guests": 3})
    for some, check_in, check_out, closed_nights in [
        (listings, 200, 214, (210, 203)),
        (listings, 300, 350, (349, 301)),
        (with_three_beds(number, listings), 400, 490, (482, 407)),
    ]:
        closed_night = closed_nights[number % 2]
        for at, listing in enumerate(some):
            set_nights(token, listing, check_in - 7, check_out + 6, nightly_cents=10_000 + at * 617 % 1000)
            set_nights(token, listing, closed_night, closed_night, is_closed=True)


def put_best_pairs_last(number, host):
    """Makes each hamlet of 20, each day to move and each shift beat all that were tried before it."""
    token, listings = host
    is_first = number % 2 == 0
    for at, listing in enumerate(with_three_beds(number, listings)):
        hamlet = at // 2
        fee = hamlet if is_first else 1000 - 2 * hamlet
        ok(token, "PATCH", f"/listings/{listing}", {"latitude": 43 + hamlet / 1e4, "cleaning_fee_cents": fee})
        set_nights(token, listing, 393, 496, nightly_cents=10_000 if is_first else 40_000)
        set_nights(token, listing, 400, 406, nightly_cents=1_010_000_000)
        set_nights(token, listing, 483, 489, nightly_cents=1_000_000_000)


def refuse_arrivals(host):
    """Leaves each listing 14 shifted stays, which is the most offers that a search has to rank."""
    token, listings = host
    for listing in listings:
        set_nights(token, listing, 600, 600, arrival_days=[])


def search_in_a_crowd(path):
    """Sends a search each second, which is more than the server can keep up with."""

    def search(number):
        member = add_member("crowd")
        time.sleep(number)
        start = time.monotonic()
        return call(member, "GET", path)[0], time.monotonic() - start

    with ThreadPoolExecutor(30) as pool:
        statuses, times = zip(*pool.map(search, range(30)))
    print(f"a crowd: {dict(collections.Counter(statuses))}, the slowest in {max(times):.2f} s", flush=True)
    assert statuses[0] == 200 and set(statuses) <= {200, 429}


with server():
    hosts = fill(is_hardest=True)
    traveler = add_member("traveler")
    check_search("10 nights", traveler, 10, 20, "&radius_km=100&limit=100", "exact")
    for label, max_move_km in [("far", 5), ("just", 16)]:
        path = search_path(0, 90, WIDEST + f"&max_move_km={max_move_km}")
        assert timed(f"90 nights, every pair {label} out of reach", traveler, path + "&max_shift_days=0") == NOTHING
        assert call(traveler, "GET", path + "&max_shift_days=7")[1]["code"] == "too_broad"
    search_in_a_crowd(path + "&max_shift_days=0")
    search_and_book(traveler)

    with ThreadPoolExecutor(5) as pool:
        list(pool.map(prepare_shifted_splits, range(10), hosts))
    for label, check_in, nights, more in [
        ("10,000 listings, 14 nights, 7 dates", 200, 14, "&max_shift_days=3"),
        ("10,000 listings, 50 nights, 2 dates", 300, 50, f"&max_shift_days=7&earliest_check_in={day(300)}&latest_check_out={day(351)}"),
        ("2,721 listings, 90 nights, 15 dates", 400, 90, "&max_shift_days=7&guests=3"),
    ]:
        path = search_path(check_in, check_in + nights, WIDEST + more)
        assert timed(f"{label}, out of reach", traveler, path + "&max_move_km=16") == NOTHING
        assert len(timed(f"{label}, near enough", traveler, path + "&max_move_km=25")["offers"]) == 100

    with ThreadPoolExecutor(5) as pool:
        list(pool.map(put_best_pairs_last, range(10), hosts))
    offers = timed(f"{label}, best pairs last", traveler, path + "&max_move_km=0")["offers"]
    assert len(offers) == 100 and {(offer["kind"], offer["shift_days"]) for offer in offers} == {("shifted_split", 7)}
    search_in_a_crowd(path + "&max_move_km=0")
    ok(traveler, "POST", "/bookings", booking_of(offers[0]))

    with ThreadPoolExecutor(5) as pool:
        list(pool.map(refuse_arrivals, hosts))
    check_search("10,000 listings, 6 nights, 15 dates", traveler, 600, 606, WIDEST + "&max_shift_days=7", "shifted")
