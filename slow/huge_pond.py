#!/usr/bin/env python3
"""Gives one pond 150,000 sessions with long notes, and checks what an angler who has unlocked it is
sent, and one who hasn't. README.md says how to run this."""
import sys
import time
from concurrent.futures import ProcessPoolExecutor
from functools import partial
from pathlib import Path

sys.path.insert(0, str(Path(__file__).parent.parent / "test"))
from browser import chromium
from built_server import add_listing, call, check_goes_quiet, joined, running, sign_in, wait_for

OTHERS, SESSIONS_EACH = 300, 500


def report(pond, bait, cookie, note="", count=1):
    details = {"bait_id": bait, "day": "2026-07-10", "hours": 2, "fish": 1, "note": note}
    for _ in range(count):
        call(cookie, "sessions/add", pond_id=pond, report=details)


def screens_of(cookie, ponds):
    return [call(cookie, "ponds/cards")] + [
        call(cookie, f"ponds/{query}", pond_id=pond)
        for pond in ponds for query in ("one", "year", "log", "elsewhere")]


def timed(cookie, route, **arguments):
    start = time.monotonic()
    result = call(cookie, route, **arguments)
    print(f"{route} took {time.monotonic() - start:.2f} s.")
    return result


def play(server):
    admin = sign_in("admin")
    mill, lake = add_listing(admin, "pond", "Mill"), add_listing(admin, "pond", "Lake")
    corn = add_listing(admin, "bait", "Corn")
    ann, bo = joined(server, admin, "ann"), joined(server, admin, "bo")
    for pond, cookie in (mill, ann), (lake, ann), (mill, bo):
        report(pond, corn, cookie)
    bos_screens = screens_of(bo, [mill, lake])

    others = [joined(server, admin, f"angler{n}") for n in range(OTHERS)]
    with ProcessPoolExecutor(16) as pool:
        list(pool.map(partial(report, lake, corn, note="🐟" * 300, count=SESSIONS_EACH), others))

    assert screens_of(bo, [mill, lake]) == bos_screens

    bar = {"fish": 150_001, "hours": 300_002, "empty_hours": 0}
    cards = timed(ann, "ponds/cards")
    assert [card["summary"]["session_count"] for card in cards] == [150_001, 2]
    chart = timed(ann, "ponds/one", pond_id=lake)["chart"]
    assert chart["analysis"]["everyone"]["tallies"] == {"Corn": bar}
    year = timed(ann, "ponds/year", pond_id=lake)
    assert [month["total"]["fish"] for month in year] == [0] * 6 + [150_001] + [0] * 5
    assert timed(ann, "ponds/elsewhere", pond_id=mill) == {"Corn": {"tally": bar, "pond_count": 1}}

    assert call(ann, "ponds/log", pond_id=lake, period={"months": [1]}) == []
    with chromium() as browser:
        tab = browser.open_tab(f"/ponds/{lake}", ann)
        wait_for(lambda: "This log is too large to show" in browser.screen(tab))
        assert "150,001 fish in 300,002 h" in browser.screen(tab)
        first_screen = browser.open_tab("/", ann)
        wait_for(lambda: "From 150,001 sessions" in browser.screen(first_screen))
        check_goes_quiet(server)


if __name__ == "__main__":
    with running() as club_server:
        play(club_server)
