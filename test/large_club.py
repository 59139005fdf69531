#!/usr/bin/env python3
"""Gives the built server years of a large club's sessions, and checks each pond's charts, months
and baits elsewhere against a plain calculation in exact fractions. Then one angler tries to flood
a pond."""
import json
import random
import time
from concurrent.futures import ThreadPoolExecutor
from datetime import date, timedelta
from fractions import Fraction
from typing import NamedTuple

from built_server import add_listing, call, joined, post, running, sign_in

ANGLERS, PONDS, BAITS, SESSIONS, WITHDRAWN = 60, 3, 15, 9000, 600


class Session(NamedTuple):
    angler: str
    pond: str
    bait: str
    day: date
    hours: Fraction
    fish: int
    is_withdrawn: bool


def totals_and_leader(sessions):
    totals = {}
    for session in sessions:
        total = totals.setdefault(session.bait, {"fish": 0, "hours": 0, "empty_hours": 0})
        total["fish"] += session.fish
        total["hours"] += session.hours
        total["empty_hours"] += 0 if session.fish else session.hours
    rates = sorted(((it["fish"] / it["hours"], bait) for bait, it in totals.items()), reverse=True)
    return totals, rates[0][1] if rates[0][0] > rates[1][0] else None


def checked_leader(count, sessions):
    totals, leader = totals_and_leader(sessions)
    assert (count["tallies"], count.get("leader")) == (totals, leader)
    return leader


def checked_verdict(chart, sessions):
    analysis = chart["analysis"]
    leader, kind = checked_leader(analysis["everyone"], sessions), "recommended"
    assert len(analysis["recounts"]) == len({it.angler for it in sessions})
    for recount in analysis["recounts"]:
        left_out = chart["angler_names"][recount["left_out"]]
        rest = [it for it in sessions if it.angler != left_out]
        if checked_leader(recount["count"], rest) != leader:
            kind = "luck_or_skill"
    assert analysis["verdict"] == ({kind: leader} if leader else "no_leader")
    return analysis["verdict"]


def check_periods(cookie, pond, there):
    period = {"months": [11, 12, 1, 2], "first_day": "2019-12-31", "last_day": "2022-02-28"}
    within_days = [it for it in there if date(2019, 12, 31) <= it.day <= date(2022, 2, 28)]
    winter = [it for it in within_days if it.day.month in period["months"]]
    chart = call(cookie, "ponds/one", pond_id=pond, period=period)["chart"]
    checked_verdict(chart, [it for it in winter if not it.is_withdrawn])
    assert len(call(cookie, "ponds/log", pond_id=pond, period=period)) == len(winter)

    year = call(cookie, "ponds/year", pond_id=pond, period=period)
    assert len(year) == 12
    for month, summary in enumerate(year, 1):
        counted = [it for it in within_days if it.day.month == month and not it.is_withdrawn]
        chart = call(cookie, "ponds/one", pond_id=pond, period=period | {"months": [month]})["chart"]
        assert summary["verdict"] == checked_verdict(chart, counted)
        assert summary["session_count"] == len(counted)
        assert summary["total"]["hours"] == sum(it.hours for it in counted)


def check_elsewhere(cookie, pond, sessions):
    others = [it for it in sessions if it.pond != pond and not it.is_withdrawn]
    for months in [], [12, 1]:
        counted = [it for it in others if not months or it.day.month in months]
        assert call(cookie, "ponds/elsewhere", pond_id=pond, period={"months": months}) == {
            bait: {"tally": tally, "pond_count": len({it.pond for it in counted if it.bait == bait})}
            for bait, tally in totals_and_leader(counted)[0].items()
        }


def check_flood(cookie, pond, bait):
    # JSON takes six bytes for each of these characters.
    report = {"bait_id": bait, "day": "2020-06-16", "note": "\x01" * 300, "hours": 1, "fish": 0}

    def try_to_report(_):
        reply = post(cookie, "sessions/add", pond_id=pond, report=report)
        is_saved = reply.status in (200, 204)
        assert is_saved or "in one day" in reply.value["message"], (reply.status, reply.value)

    with ThreadPoolExecutor(8) as pool:
        list(pool.map(try_to_report, range(3000)))

    log = call(cookie, "ponds/log", pond_id=pond)
    size = len(json.dumps(log, default=float))
    assert log and size < 2_500_000, f"one angler made a pond's log {size:,} bytes"


def play(server):
    admin = sign_in("admin")
    ponds = [add_listing(admin, "pond", f"Pond {n}") for n in range(PONDS)]
    baits = {f"Bait {n}": add_listing(admin, "bait", f"Bait {n}") for n in range(BAITS)}
    cookies = {f"angler{n}": joined(server, admin, f"angler{n}") for n in range(ANGLERS)}

    def report(session):
        details = {"bait_id": baits[session.bait], "day": str(session.day), "hours": session.hours,
                   "fish": session.fish, "note": "Oops" if session.is_withdrawn else "n" * 300}
        call(cookies[session.angler], "sessions/add", pond_id=session.pond, report=details)

    def withdraw_mistakes(cookie):
        for entry in call(cookie, "sessions/mine")["entries"]:
            if entry["report"]["note"] == "Oops":
                call(cookie, "sessions/withdraw", id=entry["id"], seen=entry["report"])

    draw = random.Random(1)
    sessions = [
        Session(draw.choice(list(cookies)), draw.choice(ponds), draw.choice(list(baits)),
                date(2019, 1, 1) + timedelta(draw.randrange(4 * 365)),
                Fraction(draw.randint(1, 168 * 4), 4), draw.choice([0, 0, 1, 7, 9999]),
                is_withdrawn=n >= SESSIONS)
        for n in range(SESSIONS + WITHDRAWN)
    ]
    with ThreadPoolExecutor(8) as pool:
        list(pool.map(report, sessions))
        list(pool.map(withdraw_mistakes, cookies.values()))

    reader, verdicts = cookies["angler0"], {}
    for pond in ponds:
        there = [it for it in sessions if it.pond == pond]
        counted = [it for it in there if not it.is_withdrawn]
        verdicts[pond] = checked_verdict(call(reader, "ponds/one", pond_id=pond)["chart"], counted)
        logged = call(reader, "ponds/log", pond_id=pond)
        assert len(logged) == len(there)
        assert sum(not it["is_withdrawn"] for it in logged) == len(counted)
        check_periods(reader, pond, there)
        check_elsewhere(reader, pond, sessions)

    start = time.monotonic()
    cards = call(reader, "ponds/cards")
    print(f"Summing up {SESSIONS} sessions took {time.monotonic() - start:.2f} s.")
    assert len(cards) == PONDS
    assert {card["listing"]["id"]: card["summary"]["verdict"] for card in cards} == verdicts

    flooder = joined(server, admin, "flooder")
    check_flood(flooder, add_listing(admin, "pond", "Flooded"), baits["Bait 0"])
    check_elsewhere(reader, ponds[0], sessions)  # The reader hasn't unlocked the flooded pond.


with running() as club_server:
    play(club_server)
