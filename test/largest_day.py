#!/usr/bin/env python3
"""Plays the largest day on the built server: 12 people, 60 chores and 200 attempts."""
import http.client
import json
import os
import re
import subprocess
import time
import uuid


def wait_for_log(pattern, count=1):
    for _ in range(600):
        with open("server.log") as log:
            found = re.findall(pattern, log.read())
        if len(found) >= count:
            return found[-1]
        time.sleep(0.05)
    raise TimeoutError(f"the server never logged {pattern}")


class Relative:
    def __init__(self, number):
        self.cookie = ""
        account = dict(name="Cousin", email=f"cousin{number}@example.com", password="a-long-password")
        self.call("account/join", code=None, **account)
        code = wait_for_log(r"(?<![\w-])\w{4}-\w{4}-\w{4}(?![\w-])", count=number + 1)
        self.call("account/join", code=code, **account)

    def call(self, export, status=200, **arguments):
        connection = http.client.HTTPConnection("127.0.0.1", int(os.environ["PORT"]), timeout=30)
        headers = {"content-type": "application/json", "cookie": self.cookie, "idempotency-key": uuid.uuid4().hex}
        connection.request("POST", f"/_calls/{export}", json.dumps(arguments), headers)
        reply = connection.getresponse()
        self.cookie = reply.getheader("set-cookie", self.cookie).split(";")[0]
        body = reply.read()
        assert reply.status == status, (export, reply.status, body)
        return json.loads(body)


def write_recipe(organizer, day):
    """Every chore needs all the equipment, so they can only go one at a time."""
    kinds, chores = range(1, 13), range(13, 73)
    for kind in kinds:
        organizer.call("chores/add_equipment", day_id=day, kind=dict(name=f"Pot {kind}", count=1))
    for position, chore in enumerate(chores):
        after = list(chores[: max(0, position - 11)])
        form = dict(name=f"Chore {chore}", minutes=480, needs=list(kinds), after=after)
        organizer.call("chores/add", day_id=day, chore=form)
    return chores


def play_largest_day():
    family = [Relative(number) for number in range(12)]
    organizer = family[0]
    details = dict(title="The big one", date=None, starts="08:00")
    day = organizer.call("days/start", source="blank", details=details, name="Cook 1")
    link = organizer.call("family/everyone", day_id=day)["invitation"]
    for number, relative in enumerate(family[1:]):
        relative.call("family/join", code=link, name=f"Cousin {number}")
    for chore in write_recipe(organizer, day):
        family[chore % 12].call("lists/claim_chore", day_id=day, chore_id=chore)

    # A new name is enough to make the lists a new attempt.
    for number in range(1, 201):
        assert organizer.call("attempts/play_lists", day_id=day) == number
        organizer.call("family/rename", day_id=day, change=dict(was=f"Cook {number}", now=f"Cook {number + 1}"))
    refusal = organizer.call("attempts/play_lists", status=400, day_id=day)
    assert refusal["message"].startswith("A day holds 200 attempts.")

    began = time.monotonic()
    best = organizer.call("attempts/scoreboard", day_id=day)["best"]
    report = organizer.call("attempts/report", day_id=day, number=200)
    print(f"The scoreboard and a report took {time.monotonic() - began:.3f} seconds.")
    assert (best["number"], best["finish"], len(report["chain"])) == (1, 60 * 480, 60)


with open("server.log", "w") as output:
    settings = dict(os.environ, SMTP="log", DATA="data")
    server = subprocess.Popen([os.environ["PROGRAM"]], env=settings, stdout=output, stderr=output)
    try:
        wait_for_log("ready ")
        play_largest_day()
    finally:
        server.terminate()
        server.wait()
