"""Starts the built server and calls it, for the scripts here and in slow/."""
import http.client
import json
import os
import re
import subprocess
import tempfile
import time
from contextlib import contextmanager
from fractions import Fraction
from pathlib import Path
from typing import NamedTuple, TextIO
from zipfile import ZipFile

PORT, PASSWORD = int(os.environ["PORT"]), "a-long-test-password"


class Reply(NamedTuple):
    status: int
    value: object
    cookie: str


class Server(NamedTuple):
    process: subprocess.Popen
    log: TextIO
    folder: Path


def post(cookie, route, **arguments):
    """Gives the reply, whatever its status. `call` and `refusal_of` check that."""
    connection = http.client.HTTPConnection("127.0.0.1", PORT, timeout=60)
    headers = {"content-type": "application/json", "origin": os.environ["URL"], "cookie": cookie}
    connection.request("POST", f"/_calls/{route}", json.dumps(arguments, default=float), headers)
    reply = connection.getresponse()
    value = json.loads(reply.read() or "null", parse_float=Fraction)
    connection.close()
    return Reply(reply.status, value, reply.getheader("set-cookie", "").split(";")[0])


def call(cookie, route, **arguments):
    """Gives the result of a call that has to succeed."""
    reply = post(cookie, route, **arguments)
    assert reply.status in (200, 204), (route, reply.status, reply.value)
    return reply.value


def refusal_of(cookie, route, **arguments):
    """Gives the field and the message of a call that has to be refused as invalid."""
    reply = post(cookie, route, **arguments)
    assert reply.status == 400, (route, arguments, reply.status, reply.value)
    return reply.value["field"], reply.value["message"]


def sign_in(name):
    reply = post("", "account/sign_in", email=f"{name}@example.com", password=PASSWORD)
    assert reply.status in (200, 204), (name, reply.status, reply.value)
    return reply.cookie


def add_listing(secretary, kind, name):
    return call(secretary, "listings/add", kind=kind, details={"name": name, "note": ""})


def wait_for(find):
    deadline = time.monotonic() + 60
    while not (found := find()):
        assert time.monotonic() < deadline, "the server took over a minute"
        time.sleep(0.02)
    return found


def is_listening():
    try:
        http.client.HTTPConnection("127.0.0.1", PORT).connect()
        return True
    except ConnectionRefusedError:
        return False


def busy_cores(server, seconds):
    """How many cores the server uses on average, over the next `seconds`."""
    def ticks():
        return sum(map(int, Path(f"/proc/{server.process.pid}/stat").read_text().split()[13:15]))

    before = ticks()
    time.sleep(seconds)
    return (ticks() - before) / os.sysconf("SC_CLK_TCK") / seconds


def check_goes_quiet(server):
    wait_for(lambda: busy_cores(server, 3) < 0.05)
    load = busy_cores(server, 30)
    print(f"The open screens keep {load:.3f} cores busy.")
    assert load < 0.05


def joined(server, admin, name):
    """Invites an angler, accepts by the link in the server's log, and gives their cookie."""
    call(admin, "people/invite", name=name, email=f"{name}@example.com", role="angler")
    printed = []

    def link():
        printed.append(server.log.read())  # This can end in the middle of a line.
        return re.search(r"/reset#([\w.-]+)[^\w.-]", "".join(printed))

    code = wait_for(link)[1]
    call("", "reset/set_password", code=code, password=PASSWORD)
    return sign_in(name)


@contextmanager
def running(archive=None, launcher=()):
    """Serves a new club, or the one in that zip file's data/, from a temporary folder."""
    with tempfile.TemporaryDirectory() as folder:
        if archive:
            ZipFile(archive).extractall(folder)
        settings = {"DATA": f"{folder}/data", "SMTP": "log",
                    "ADMIN_EMAIL": "admin@example.com", "ADMIN_PASSWORD": PASSWORD}
        with open(f"{folder}/log", "w") as output, open(f"{folder}/log") as log:
            process = subprocess.Popen(
                [*launcher, os.environ["PROGRAM"]],
                env=os.environ | settings, stdout=output, stderr=output)
            try:
                wait_for(is_listening)
                yield Server(process, log, Path(folder))
            finally:
                process.kill()
                process.wait()


@contextmanager
def upgraded(zip_name):
    """Serves a club that an earlier release saved, and gives that release's reply about Mill."""
    with running(archive=Path(__file__).with_name(zip_name)) as server:
        yield json.loads((server.folder / "mill.json").read_text())
