#!/usr/bin/env python3
"""Starts the built server on a club that was saved while a day could be changed at any time.

The zip file has the data that commit 6234e57's server wrote, and its reply about Mill. Ann and
Bo have the sessions of `baits_have_seasons` in src/helpers/club.tests. Cy reported 3 empty hours
on Corn for 10 July 2026, and moved them to 10 January once they were too old to withdraw. To
make them that old, the reports were saved by a copy of that server that stamped each with the
evening of its day."""
from built_server import call, refusal_of, sign_in, upgraded


def play(earlier_mill):
    cy, mill = sign_in("cy"), earlier_mill["listing"]["id"]
    assert call(cy, "ponds/one", pond_id=mill)["chart"] == earlier_mill["chart"]

    def empty_hours_on_corn(month):
        chart = call(cy, "ponds/one", pond_id=mill, period={"months": [month]})["chart"]
        return chart["analysis"]["everyone"]["tallies"]["Corn"]["empty_hours"]

    [entry] = call(cy, "sessions/mine")["entries"]
    moving_back = {"was": entry["report"], "now": entry["report"] | {"day": "2026-07-10"}}
    field, message = refusal_of(cy, "sessions/correct", id=entry["id"], change=moving_back)
    assert field == "day" and "its day can't be changed" in message, (field, message)

    noting = {"was": entry["report"], "now": entry["report"] | {"note": "Frozen"}}
    call(cy, "sessions/correct", id=entry["id"], change=noting)
    assert (empty_hours_on_corn(1), empty_hours_on_corn(7)) == (5, 0)

    moved, *anns = call(cy, "ponds/log", pond_id=mill, period={"months": [1]})
    assert [it["angler"] for it in anns] == ["Ann", "Ann"]
    assert (moved["day"], moved["first"]["day"], moved["note"]) == (
        "2026-01-10", "2026-07-10", "Frozen")


with upgraded("upgrade_moved_day.zip") as earlier_reply:
    play(earlier_reply)
