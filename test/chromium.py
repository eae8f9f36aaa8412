"""Serves the built page on the loopback address, and drives it in Chromium, for the scripts."""
import contextlib
import functools
import http.server
import itertools
import json
import os
import shutil
import subprocess
import tempfile
import threading
import time


class Tab:
    """A tab of a Chromium that's driven over the DevTools protocol."""

    def __init__(self, chromium):
        self.chromium, self.ids, self.session, self.unread = chromium, itertools.count(1), {}, bytearray()
        target = self.send("Target.createTarget", url="about:blank")
        self.session = self.send("Target.attachToTarget", flatten=True, **target)

    def send(self, method, **params):
        request = {"id": next(self.ids), "method": method, "params": params, **self.session}
        self.chromium.stdin.write(json.dumps(request).encode() + b"\0")
        self.chromium.stdin.flush()
        while True:
            while b"\0" not in self.unread:
                more = self.chromium.stdout.read1()
                assert more, "Chromium has stopped"
                self.unread += more
            message, self.unread = self.unread.split(b"\0", 1)
            reply = json.loads(message)
            if reply.get("id") == request["id"]:
                assert "error" not in reply, reply
                return reply["result"]

    def call(self, function, *arguments):
        expression = f"({function})(...{json.dumps(arguments)})"
        reply = self.send("Runtime.evaluate", expression=expression, awaitPromise=True, returnByValue=True)
        assert "exceptionDetails" not in reply, reply
        return reply["result"].get("value")

    def wait_for(self, condition, *arguments):
        deadline = time.monotonic() + 60
        while not self.call(condition, *arguments):
            assert time.monotonic() < deadline, f"this never held: {condition} {arguments}"
            time.sleep(0.05)

    def click(self, selector, until):
        self.call("selector => document.querySelector(selector).click()", selector)
        self.wait_for("selector => !!document.querySelector(selector)", until)


@contextlib.contextmanager
def open_browser(kind=Tab):
    """A tab of this kind, in a new browser that has nothing stored."""
    program = os.environ.get("CHROME_PATH") or next(
        filter(shutil.which, ["chromium", "chromium-browser", "google-chrome", "chrome-headless-shell"])
    )
    with tempfile.TemporaryDirectory(ignore_cleanup_errors=True) as profile:
        flags = ["--headless", "--remote-debugging-pipe", "--force-color-profile=srgb"]
        flags += ["--disable-background-networking", f"--user-data-dir={profile}"]
        # Root can't have Chromium's sandbox, and only this project's own page is opened.
        flags += ["--no-sandbox"] if os.geteuid() == 0 else []
        # The protocol's pipes are descriptors 3 and 4.
        command = ["sh", "-c", 'exec "$@" 3<&0 4>&1 </dev/null >/dev/null 2>&1', "sh", program, *flags]
        with subprocess.Popen(command, stdin=subprocess.PIPE, stdout=subprocess.PIPE) as chromium:
            try:
                yield kind(chromium)
            finally:
                chromium.terminate()


def serve_site():
    """Serves the folder that SITE names until the script ends, and returns its address."""

    class Files(http.server.SimpleHTTPRequestHandler):
        def log_message(self, *_):
            pass

    files = functools.partial(Files, directory=os.environ["SITE"])
    server = http.server.ThreadingHTTPServer(("127.0.0.1", 0), files)
    threading.Thread(target=server.serve_forever, daemon=True).start()
    return f"http://127.0.0.1:{server.server_port}"
