#!/usr/bin/env python3
"""Fills the built server's memory, and has an admin make room. A scene has no memory limit."""
from built_server import Client, Relative, running_server, write_recipe

NO_ROOM = 507
ADMIN = dict(email="admin@example.com", password="a-long-password")
DETAILS = dict(title="Passata", date=None, starts="08:00")


def copying(day):
    return dict(source=dict(copy_of=day), details=DETAILS, name="Cook 1")


def take_most_of_the_room(vito):
    """Returns the first of ten large days. Playing takes too much memory to fill the last of the room."""
    first = vito.call("days/start", source="blank", details=DETAILS, name="Cook 1")
    chores = write_recipe(vito, first)
    for day in [first] + [vito.call("days/start", **copying(first)) for _ in range(9)]:
        for chore in chores:
            vito.call("lists/claim_chore", day_id=day, chore_id=chore)
        for number in range(1, 71):
            vito.call("attempts/play_lists", day_id=day)
            vito.call("family/rename", day_id=day, change=dict(was=f"Cook {number}", now=f"Cook {number + 1}"))
    return first


def copies_by(strangers, link, day):
    for stranger in strangers:
        yield stranger.send("family/join", code=link, name="Stranger")
        for _ in range(10):
            yield stranger.send("days/start", **copying(day))
        yield stranger.send("family/leave", day_id=day)


def go_on_until_full(replies):
    refusal = next(reply for reply in replies if reply[0] != 200)
    assert refusal[0] == NO_ROOM, refusal


def fill_and_make_room():
    nonna, vito, *strangers = [Relative(number) for number in range(250)]
    day = nonna.call("days/start", source="sample", details=DETAILS, name="Nonna")
    chores = nonna.call("lists/board", day_id=day)["unclaimed"]
    large_day = take_most_of_the_room(vito)
    link = vito.call("family/everyone", day_id=large_day)["invitation"]
    go_on_until_full(copies_by(strangers, link, large_day))
    go_on_until_full(nonna.send("lists/set_ready", day_id=day, is_ready=n % 2 == 0) for n in range(50_000))

    admin = Client()
    admin.call("account/sign_in", **ADMIN)
    largest = max(admin.call("people/list"), key=lambda person: person["holdings"]["attempts"])
    assert largest["holdings"] == dict(days=10, attempts=700)
    admin.call("people/set_disabled", id=largest["id"], is_disabled=True)
    assert admin.call("people/delete_days", id=largest["id"]) is True
    for chore in chores:
        nonna.call("lists/claim_chore", day_id=day, chore_id=chore)
    assert nonna.call("attempts/play_lists", day_id=day) == 1


with running_server(STET_MEMORY="128M", ADMIN_EMAIL=ADMIN["email"], ADMIN_PASSWORD=ADMIN["password"]):
    fill_and_make_room()
