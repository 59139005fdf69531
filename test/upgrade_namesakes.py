#!/usr/bin/env python3
"""Starts the built server on a club that was saved before names had to differ, and before first
figures were kept.

The zip file has the data that commit a08feeb's server wrote, and its reply about Mill. Two members
are called Ann, and so is a third who's invited. The first has two sessions at Mill. The second
withdrew one there, and corrected another from no fish to 5."""
from built_server import call, refusal_of, sign_in, upgraded


def first_figures(logged):
    return {name: value for name, value in logged["first"].items() if value is not None}


def play(earlier_mill, renamed):
    anns, mill = [sign_in("ann1"), sign_in("ann2")], earlier_mill["listing"]["id"]
    assert call(anns[0], "ponds/one", pond_id=mill) == earlier_mill

    log = call(anns[0], "ponds/log", pond_id=mill)
    assert [(it["angler"], it["fish"], it["is_corrected"]) for it in log] == [
        ("Ann", 5, True), ("Ann", 2, False), ("Ann", 4, False)]
    assert not any(it["is_withdrawn"] or first_figures(it) for it in log)

    [entry] = call(anns[1], "sessions/mine")["entries"]
    change = {"was": entry["report"], "now": entry["report"] | {"fish": 6}}
    call(anns[1], "sessions/correct", id=entry["id"], change=change)
    corrected = call(anns[0], "ponds/log", pond_id=mill)[0]
    assert (corrected["fish"], first_figures(corrected)) == (6, {"fish": 5})

    for ann in anns:
        call(ann, "sessions/add", pond_id=mill, report=entry["report"])
    call(sign_in("admin"), "people/invite", name="Ann", email="ann3@example.com", role="angler")

    call(anns[renamed], "account/rename", change={"was": "Ann", "now": "Ann B"})
    other = anns[1 - renamed]
    assert refusal_of(other, "account/rename", change={"was": "Ann", "now": "Ann B"}) == (
        "name", "Another member already has that name.")
    assert call(other, "account/my_name") == "Ann"
    assert call(other, "account/rename", change={"was": "Ann", "now": "ANN"}) == "ANN"


for which_ann in (0, 1):
    with upgraded("upgrade_namesakes.zip") as earlier_reply:
        play(earlier_reply, which_ann)
