#!/usr/bin/env python3
"""Searches the data that makes a search work hardest. To run it on an empty database:

    stet build && DATA=$(mktemp -d) PROGRAM=tmp/main PORT=8090 kit/bin/with-database slow/hardest_search.py 2> tmp/slow.log
"""
import pathlib
import sys

sys.dont_write_bytecode = True
sys.path.insert(0, str(pathlib.Path(__file__).resolve().parent.parent / "test"))
from service import add_member, server
from towns import WIDEST, check_search, fill, search_and_book

with server():
    fill(is_hardest=True)
    traveler = add_member("traveler")
    check_search("10 nights", traveler, 10, 20, "&radius_km=100&limit=100", "exact")
    for label, max_move_km in [("far", 5), ("just", 16)]:
        more = WIDEST + f"&max_shift_days=7&max_move_km={max_move_km}"
        check_search(f"90 nights, every pair {label} out of reach", traveler, 0, 90, more, "shifted")
    search_and_book(traveler)
