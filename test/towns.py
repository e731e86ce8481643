"""The 10,000 listings that full_size.py and slow/hardest_search.py search."""
import time
from concurrent.futures import ThreadPoolExecutor

from service import add_listing, add_member, booking_of, ok, search_path, set_nights

AMENITIES = [f"amenity_{number:032}" for number in range(100)]
WIDEST = "&radius_km=100&limit=100" + "".join(f"&amenity={name}" for name in AMENITIES)


def timed(label, token, path):
    start = time.monotonic()
    reply = ok(token, "GET", path)
    print(f"{label}: {time.monotonic() - start:.2f} s", flush=True)
    return reply


def fill(is_hardest):
    """Adds ten hosts with 1,000 listings each, and returns each host's token and listings.

    There are two towns, 17 km apart. One lacks the trip's last night and the other its first, so
    a search measures nearly every pair on each day that a move could be. At its hardest, that's any
    day, and each night has its own price. Otherwise a long minimum stay leaves 11 such days.
    """

    def add_host(number):
        host = add_member(f"host {number}")
        latitude, closed_night = [(43, 89), (43.15, 0)][number % 2]
        listings = []
        for at in range(1000):
            terms = {} if is_hardest else {"nightly_cents": 10_000 + at, "min_nights": 40}
            listing = add_listing(host, latitude=latitude + at / 1e6, amenities=AMENITIES, **terms)
            if is_hardest:
                set_nights(host, listing, -7, 96, nightly_cents=10_000 + at)
            set_nights(host, listing, closed_night, closed_night, is_closed=True)
            listings.append(listing)
        return host, listings

    with ThreadPoolExecutor(5) as pool:
        return list(pool.map(add_host, range(10)))


def check_search(label, traveler, check_in, check_out, more, kind):
    """Expects 100 offers of this kind, and returns the best."""
    offers = timed(label, traveler, search_path(check_in, check_out, more))["offers"]
    assert len(offers) == 100 and {offer["kind"] for offer in offers} == {kind}
    assert offers[0]["total_cents"] == 10_000 * (check_out - check_in)
    return offers[0]


def search_and_book(traveler):
    check_search("40 nights", traveler, 10, 50, "&radius_km=100&limit=100", "exact")
    any_move = WIDEST + "&max_shift_days=0&max_move_km=25"
    offer = check_search("90 nights, every pair near enough", traveler, 0, 90, any_move, "split")

    # A booking gets through while more large searches arrive than may run at once.
    with ThreadPoolExecutor(8) as pool:
        path = search_path(10, 50, "&radius_km=100")
        searches = [pool.submit(timed, "one of 8 at once", add_member("crowd"), path) for _ in range(8)]
        ok(traveler, "POST", "/bookings", booking_of(offer) | {"amenities": AMENITIES})
        assert all(len(search.result()["offers"]) == 20 for search in searches)
