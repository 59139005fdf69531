"""Starts the built server and calls it, for the scripts beside this file."""
import http.client
import json
import os
import re
import subprocess
import time
from contextlib import contextmanager
from fractions import Fraction
from pathlib import Path

PORT, PASSWORD = int(os.environ["PORT"]), "a-long-test-password"


def post(route, cookie, arguments, refusal=None):
    connection = http.client.HTTPConnection("127.0.0.1", PORT, timeout=60)
    headers = {"content-type": "application/json", "origin": os.environ["URL"], "cookie": cookie}
    connection.request("POST", f"/_calls/{route}", json.dumps(arguments, default=float), headers)
    reply = connection.getresponse()
    body = reply.read()
    connection.close()
    assert reply.status in (200, 204) or (refusal and refusal in body), (route, reply.status, body)
    return reply, json.loads(body or "null", parse_float=Fraction)


def call(cookie, route, **arguments):
    return post(route, cookie, arguments)[1]


def sign_in(name):
    reply, _ = post("account/sign_in", "", {"email": f"{name}@example.com", "password": PASSWORD})
    return reply.getheader("set-cookie").split(";")[0]


def wait_for(find):
    deadline = time.monotonic() + 60
    while not (found := find()):
        assert time.monotonic() < deadline, "the server took over a minute"
        time.sleep(0.02)
    return found


def is_listening():
    try:
        http.client.HTTPConnection("127.0.0.1", PORT).connect()
        return True
    except ConnectionRefusedError:
        return False


def busy_cores(server, seconds):
    """How many cores the server uses on average, over the next `seconds`."""
    def ticks():
        return sum(map(int, Path(f"/proc/{server.pid}/stat").read_text().split()[13:15]))

    before = ticks()
    time.sleep(seconds)
    return (ticks() - before) / os.sysconf("SC_CLK_TCK") / seconds


def check_goes_quiet(server):
    wait_for(lambda: busy_cores(server, 3) < 0.05)
    load = busy_cores(server, 30)
    print(f"The open screens keep {load:.3f} cores busy.")
    assert load < 0.05


def invite(admin, name, log):
    call(admin, "people/invite", name=name, email=f"{name}@example.com", role="angler")
    printed = []

    def link():
        printed.append(log.read())  # This can end in the middle of a line.
        return re.search(r"/reset#([\w.-]+)[^\w.-]", "".join(printed))

    code = wait_for(link)[1]
    call("", "reset/set_password", code=code, password=PASSWORD)
    return sign_in(name)


@contextmanager
def running(folder):
    """Serves the data in `folder`/data, and gives the server's log."""
    with started(folder) as (_, log):
        yield log


@contextmanager
def started(folder, launcher=()):
    """The same, and gives its process too."""
    settings = {"DATA": f"{folder}/data", "SMTP": "log",
                "ADMIN_EMAIL": "admin@example.com", "ADMIN_PASSWORD": PASSWORD}
    with open(f"{folder}/log", "w") as output, open(f"{folder}/log") as log:
        server = subprocess.Popen(
            [*launcher, os.environ["PROGRAM"]],
            env=os.environ | settings, stdout=output, stderr=output)
        try:
            wait_for(is_listening)
            yield server, log
        finally:
            server.kill()
            server.wait()
