#!/usr/bin/env python3
"""Plays the largest day on the built server: 12 people, 60 chores and 200 attempts."""
import time

from built_server import Relative, running_server, write_recipe


def play_largest_day():
    family = [Relative(number) for number in range(12)]
    organizer = family[0]
    details = dict(title="The big one", date=None, starts="08:00")
    day = organizer.call("days/start", source="blank", details=details, name="Cook 1")
    link = organizer.call("family/everyone", day_id=day)["invitation"]
    for number, relative in enumerate(family[1:]):
        relative.call("family/join", code=link, name=f"Cousin {number}")
    for chore in write_recipe(organizer, day):
        family[chore % 12].call("lists/claim_chore", day_id=day, chore_id=chore)

    # A new name is enough to make the lists a new attempt.
    for number in range(1, 201):
        assert organizer.call("attempts/play_lists", day_id=day) == number
        organizer.call("family/rename", day_id=day, change=dict(was=f"Cook {number}", now=f"Cook {number + 1}"))
    refusal = organizer.call("attempts/play_lists", status=400, day_id=day)
    assert refusal["message"].startswith("A day holds 200 attempts.")

    began = time.monotonic()
    best = organizer.call("attempts/scoreboard", day_id=day)["best"]
    report = organizer.call("attempts/report", day_id=day, number=200)
    print(f"The scoreboard and a report took {time.monotonic() - began:.3f} seconds.")
    assert (best["number"], best["finish"], len(report["chain"])) == (1, 60 * 480, 60)

    # This chore has many before it and many after it, and is third on a cousin's list.
    board = organizer.call("lists/board", day_id=day)
    chore = board["recipe"]["chores"][29]
    began = time.monotonic()
    organizer.call("chores/delete", day_id=day, seen=chore)
    organizer.call("chores/bring_back", day_id=day, seen=organizer.call("chores/offer", day_id=day))
    family[chore["id"] % 12].call("lists/claim_chore", day_id=day, chore_id=chore["id"])
    print(f"Deleting a chore and having it back took {time.monotonic() - began:.3f} seconds.")
    assert organizer.call("lists/board", day_id=day) == board
    assert all(score["counts"] for score in organizer.call("attempts/scoreboard", day_id=day)["scores"])

    keep_every_place(family, day, board["recipe"]["chores"])


def keep_every_place(family, day, chores):
    """Each cousin in turn has all 60 chores deleted from their list, and the last has them back."""
    organizer, ids, slowest = family[0], [chore["id"] for chore in chores], 0

    def timed(relative, export, **arguments):
        nonlocal slowest
        began = time.monotonic()
        reply = relative.call(export, day_id=day, **arguments)
        slowest = max(slowest, time.monotonic() - began)
        return reply

    for listed in timed(organizer, "lists/board")["lists"]:
        for chore_id in listed["chores"]:
            timed(organizer, "lists/put_back", chore_id=chore_id, owner_id=listed["id"])
    for cousin in family[1:]:
        for chore_id in ids:
            timed(cousin, "lists/claim_chore", chore_id=chore_id)
        for chore in chores:
            timed(organizer, "chores/delete", seen=chore)
            timed(organizer, "chores/bring_back", seen=chore)

    # The first chore goes for good, and the last is edited while one of its earlier chores is away.
    timed(organizer, "chores/delete", seen=chores[0])
    timed(organizer, "chores/delete", seen=chores[1])
    form = dict({key: value for key, value in chores[-1].items() if key != "id"}, after=chores[-1]["after"][1:])
    assert dict(timed(organizer, "chores/forms"))[ids[-1]] == form
    timed(organizer, "chores/update", id=ids[-1], change=dict(was=form, now=dict(form, minutes=479)))
    timed(organizer, "chores/bring_back", seen=chores[1])
    for chore_id in reversed(ids[1:]):
        timed(family[-1], "lists/claim_chore", chore_id=chore_id)

    board = timed(organizer, "lists/board")
    print(f"With a place for every chore on 11 lists, the slowest call took {slowest:.3f} seconds.")
    assert board["lists"][-1]["chores"] == ids[1:]
    assert board["recipe"]["chores"][-1]["after"] == form["after"]


with running_server():
    play_largest_day()
