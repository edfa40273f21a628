"""What the scripts share, for starting the built server and calling it."""
import contextlib
import http.client
import json
import os
import re
import subprocess
import time
import uuid


def wait_for_log(pattern, count=1):
    for _ in range(600):
        with open("server.log") as log:
            found = re.findall(pattern, log.read())
        if len(found) >= count:
            return found[-1]
        time.sleep(0.05)
    raise TimeoutError(f"the server never logged {pattern}")


@contextlib.contextmanager
def running_server(**more_settings):
    with open("server.log", "w") as output:
        settings = dict(os.environ, SMTP="log", DATA="data", **more_settings)
        server = subprocess.Popen([os.environ["PROGRAM"]], env=settings, stdout=output, stderr=output)
        try:
            wait_for_log("ready ")
            yield
        finally:
            server.terminate()
            server.wait()


class Client:
    cookie = ""

    def send(self, export, **arguments):
        connection = http.client.HTTPConnection("127.0.0.1", int(os.environ["PORT"]), timeout=30)
        headers = {"content-type": "application/json", "cookie": self.cookie, "idempotency-key": uuid.uuid4().hex}
        connection.request("POST", f"/_calls/{export}", json.dumps(arguments), headers)
        reply = connection.getresponse()
        self.cookie = reply.getheader("set-cookie", self.cookie).split(";")[0]
        return reply.status, json.loads(reply.read())

    def call(self, export, status=200, **arguments):
        got, body = self.send(export, **arguments)
        assert got == status, (export, got, body)
        return body


class Relative(Client):
    def __init__(self, number):
        account = dict(name="Cousin", email=f"cousin{number}@example.com", password="a-long-password")
        self.call("account/join", code=None, **account)
        code = wait_for_log(r"(?<![\w-])\w{4}-\w{4}-\w{4}(?![\w-])", count=number + 1)
        self.call("account/join", code=code, **account)


def write_recipe(organizer, day):
    """Every chore needs all the equipment, so they can only go one at a time, though each cooks."""
    kinds, chores = range(1, 13), range(13, 73)
    for kind in kinds:
        organizer.call("chores/add_equipment", day_id=day, kind=dict(name=f"Pot {kind}", count=1))
    for position, chore in enumerate(chores):
        after = list(chores[: max(0, position - 11)])
        form = dict(name=f"Chore {chore}", minutes=480, hands_on=240, needs=list(kinds), after=after)
        organizer.call("chores/add", day_id=day, chore=form)
    return chores
