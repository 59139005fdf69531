"""Opens the built server's page in Chromium, for the scripts beside this file."""
import fcntl
import json
import os
import subprocess
import tempfile
from contextlib import contextmanager


class Browser:
    def __init__(self, commands, replies):
        self.commands, self.replies, self.unread = commands, replies, b""

    def send(self, method, tab=None, **params):
        command = {"id": 1, "method": method, "params": params} | ({"sessionId": tab} if tab else {})
        os.write(self.commands, json.dumps(command).encode() + b"\0")
        while True:
            while b"\0" not in self.unread:
                more = os.read(self.replies, 1 << 20)
                assert more, "Chromium has quit"
                self.unread += more
            message, self.unread = self.unread.split(b"\0", 1)
            if "id" in (reply := json.loads(message)):
                return reply["result"]

    def open_tab(self, path, cookie):
        """Each tab is in a browser of its own."""
        context = self.send("Target.createBrowserContext")
        target = self.send("Target.createTarget", url="about:blank", **context)
        tab = self.send("Target.attachToTarget", flatten=True, **target)["sessionId"]
        name, value = cookie.split("=", 1)
        self.send("Network.setCookie", tab, name=name, value=value, url=os.environ["URL"])
        self.send("Page.navigate", tab, url=os.environ["URL"] + path)
        return tab

    def screen(self, tab):
        text = "document.body?.innerText ?? ''"
        return self.send("Runtime.evaluate", tab, expression=text)["result"].get("value", "")


@contextmanager
def chromium():
    (its_input, commands), (replies, its_output) = os.pipe(), os.pipe()

    def connect():  # It reads commands from descriptor 3, and replies on 4.
        ends = [fcntl.fcntl(end, fcntl.F_DUPFD, 10) for end in (its_input, its_output)]
        for number, end in enumerate(ends, 3):
            os.dup2(end, number)

    with tempfile.TemporaryDirectory(ignore_cleanup_errors=True) as profile:
        process = subprocess.Popen(
            [os.environ.get("CHROME_PATH", "chromium"), "--headless", "--no-sandbox", "--lang=en-US",
             "--remote-debugging-pipe", f"--user-data-dir={profile}"],
            preexec_fn=connect, close_fds=False, stderr=subprocess.DEVNULL)
        os.close(its_output)
        try:
            yield Browser(commands, replies)
        finally:
            process.terminate()
            process.wait()
