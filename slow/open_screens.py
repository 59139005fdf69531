#!/usr/bin/env python3
"""Leaves twelve first screens open on a large club whose server has two cores, and checks that it's
nearly idle, and that they still show a report. README.md says how to run this."""
import random
import re
import sys
import time
from concurrent.futures import ProcessPoolExecutor
from datetime import date, timedelta
from functools import partial
from pathlib import Path

sys.path.insert(0, str(Path(__file__).parent.parent / "test"))
from browser import chromium
from built_server import add_listing, call, check_goes_quiet, joined, running, sign_in, wait_for

ANGLERS, SESSIONS_EACH, PONDS, BAITS, SCREENS = 250, 200, 10, 20, 12


def report(ponds, baits, seed, cookie, count=SESSIONS_EACH):
    draw = random.Random(seed)
    for _ in range(count):
        day = date(2021, 1, 1) + timedelta(draw.randrange(5 * 365))
        details = {"bait_id": draw.choice(baits), "day": str(day), "hours": draw.randint(1, 8),
                   "fish": draw.choice([0, 0, 1, 3, 7]), "note": ""}
        call(cookie, "sessions/add", pond_id=draw.choice(ponds), report=details)


def time_for_cards(cookie):
    start = time.monotonic()
    for _ in range(5):
        call(cookie, "ponds/cards")
    return (time.monotonic() - start) / 5


def counts_on(screen):
    assert "couldn't be brought up to date" not in screen
    return [int(count.replace(",", "")) for count in re.findall(r"From ([\d,]+) sessions", screen)]


def play(server):
    admin = sign_in("admin")
    ponds = [add_listing(admin, "pond", f"Pond {n}") for n in range(PONDS)]
    baits = [add_listing(admin, "bait", f"Bait {n}") for n in range(BAITS)]
    cookies = [joined(server, admin, f"angler{n}") for n in range(ANGLERS)]
    with ProcessPoolExecutor(16) as pool:
        list(pool.map(partial(report, ponds, baits), range(ANGLERS), cookies))

    alone = time_for_cards(cookies[SCREENS])
    with chromium() as browser:
        tabs = [browser.open_tab("/", cookie) for cookie in cookies[:SCREENS]]
        wait_for(lambda: all("Around now" in browser.screen(tab) for tab in tabs))
        check_goes_quiet(server)
        among_screens = time_for_cards(cookies[SCREENS])
        print(f"The cards took {alone:.2f} s alone, and {among_screens:.2f} s with the screens open.")
        assert among_screens < 2 * alone

        counts = counts_on(browser.screen(tabs[0]))
        assert sum(counts) == ANGLERS * SESSIONS_EACH
        counts[0] += 1
        start = time.monotonic()
        report(ponds[:1], baits, ANGLERS, cookies[SCREENS], count=1)
        wait_for(lambda: all(counts_on(browser.screen(tab)) == counts for tab in tabs))
        print(f"A report took {time.monotonic() - start:.1f} s to reach every screen.")
        check_goes_quiet(server)


if __name__ == "__main__":
    with running(launcher=["taskset", "-c", "0,1"]) as club_server:
        play(club_server)
