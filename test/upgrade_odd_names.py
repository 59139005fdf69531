#!/usr/bin/env python3
"""Starts the built server on a club whose names would now be refused, and whose invitations have no
recorded sender.

The zip file has the data that commit b32d86b's server wrote, and its reply about Mill. The
baits are Mısır, MISIR and Worm, and the other ponds are İznik, iznik, and Moat followed by U+2800.
One member is Ann, and another is Ann followed by U+2800. At Mill, each has 4 fish in 2 hours on
Mısır, none in 6 on MISIR, and 2 in 2 on Worm. Eve is an admin, and has invited Gus, and Flo under
U+202E followed by olF."""
from built_server import call, refusal_of, sign_in, upgraded


def check_refused_at_name(cookie, route, **arguments):
    field, _ = refusal_of(cookie, route, **arguments)
    assert field == "name", (route, arguments, field)


def renaming(was, now, note=""):
    return {"was": {"name": was, "note": ""}, "now": {"name": now, "note": note}}


def check_lists(admin, anns, earlier_mill):
    ids = {it["details"]["name"]: it["id"]
           for kind in ("pond", "bait") for it in call(admin, "listings/list", kind=kind)}
    assert set(ids) == {"Mill", "İznik", "iznik", "Moat\u2800", "Mısır", "MISIR", "Worm"}
    assert call(anns[0], "ponds/one", pond_id=ids["Mill"]) == earlier_mill
    assert earlier_mill["chart"]["analysis"]["verdict"] == {"recommended": "Mısır"}

    for ann, bait in zip(anns, ("Mısır", "MISIR")):
        report = {"bait_id": ids[bait], "day": "2026-07-11", "hours": 1, "fish": 0, "note": ""}
        call(ann, "sessions/add", pond_id=ids["Mill"], report=report)
    call(admin, "listings/set_retired", id=ids["MISIR"], is_retired=True)
    for name in "iznik", "Moat\u2800":
        call(admin, "listings/update", id=ids[name], change=renaming(name, name, note="Deep"))

    check_refused_at_name(admin, "listings/add", kind="pond", details={"name": "Moat", "note": ""})
    check_refused_at_name(admin, "listings/update", id=ids["MISIR"], change=renaming("MISIR", "Mısır"))
    call(admin, "listings/update", id=ids["MISIR"], change=renaming("MISIR", "Maize"))
    check_refused_at_name(admin, "listings/update", id=ids["MISIR"], change=renaming("Maize", "MISIR"))
    chart = call(anns[0], "ponds/one", pond_id=ids["Mill"])["chart"]
    assert {bait: bar["hours"] for bait, bar in chart["analysis"]["everyone"]["tallies"].items()} == {
        "Mısır": 5, "Maize": 13, "Worm": 4}


def check_invitations(admin):
    def ids():
        return {it["email"].lower().split("@")[0]: it["id"] for it in call(admin, "people/list")}

    # Only Gus's is sent again, so only his has a sender.
    call(sign_in("eve"), "people/invite", name="Gus", email="gus@example.com", role="angler")
    call(admin, "people/set_disabled", id=ids()["eve"], is_disabled=True)
    assert set(ids()) == {"admin", "ann1", "ann2", "eve", "flo"}


def check_members(admin, anns):
    call(admin, "people/invite", name="\u202eolF", email="flo@example.com", role="angler")
    call(anns[0], "account/rename", change={"was": "Ann", "now": "ANN"})

    was = "Ann\u2800"
    for twin in "Ann", "Ann\u2800\u2800":
        check_refused_at_name(anns[1], "account/rename", change={"was": was, "now": twin})
    for name in was, " ANN\u2800", "Bo":
        was = call(anns[1], "account/rename", change={"was": was, "now": name})
    check_refused_at_name(anns[1], "account/rename", change={"was": "Bo", "now": "Ann\u2800"})


with upgraded("upgrade_odd_names.zip") as earlier_reply:
    secretary, namesakes = sign_in("admin"), [sign_in("ann1"), sign_in("ann2")]
    check_lists(secretary, namesakes, earlier_reply)
    check_invitations(secretary)
    check_members(secretary, namesakes)
