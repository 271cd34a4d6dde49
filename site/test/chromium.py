"""Serves the built page and opens it in Chromium, for the scripts beside this file."""
import contextlib
import fcntl
import functools
import http.server
import json
import os
import shutil
import subprocess
import tempfile
import threading


class Chromium:
    """Speaks the DevTools protocol, over the pipes that Chromium expects at 3 and 4."""

    def __init__(self, program, profile):
        (theirs_in, out), (answers, theirs_out) = os.pipe(), os.pipe()
        theirs = [fcntl.fcntl(it, fcntl.F_DUPFD, 10) for it in (theirs_in, theirs_out)]
        flags = ["--headless", "--no-sandbox", "--remote-debugging-pipe", "--window-size=1366,768"]
        flags += ["--disable-background-networking", "--disable-component-update"]
        self.process = subprocess.Popen(
            [program, *flags, f"--user-data-dir={profile}", "about:blank"],
            preexec_fn=lambda: (os.dup2(theirs[0], 3), os.dup2(theirs[1], 4)),
            close_fds=False,
            stderr=subprocess.DEVNULL,
        )
        for it in (theirs_in, theirs_out, *theirs):
            os.close(it)
        self.out, self.answers, self.unread, self.session = out, answers, b"", {}
        self.sent = 0
        target = self.call("Target.createTarget", url="about:blank")
        self.session = self.call("Target.attachToTarget", flatten=True, **target)
        self.call("Page.enable")

    def wait_for(self, is_wanted):
        while True:
            while b"\0" not in self.unread:
                more = os.read(self.answers, 65536)
                assert more, "Chromium has stopped"
                self.unread += more
            message, self.unread = self.unread.split(b"\0", 1)
            if is_wanted(json.loads(message)):
                return json.loads(message)

    def send(self, method, **params):
        self.sent += 1
        message = {"id": self.sent, "method": method, "params": params, **self.session}
        os.write(self.out, json.dumps(message).encode() + b"\0")

    def call(self, method, **params):
        self.send(method, **params)
        return self.wait_for(lambda it: it.get("id") == self.sent)["result"]

    def visit(self, url):
        self.call("Page.navigate", url=url)
        self.wait_for(lambda it: it.get("method") == "Page.loadEventFired")

    def run(self, code):
        answer = self.call("Runtime.evaluate", expression=code, awaitPromise=True, returnByValue=True)
        assert "exceptionDetails" not in answer, answer
        return answer["result"].get("value")


class QuietHandler(http.server.SimpleHTTPRequestHandler):
    def log_message(self, *_):
        pass


@contextlib.contextmanager
def started():
    """Gives a browser and the page's address. The browser is stopped after four minutes at most."""
    program = os.environ.get("CHROME_PATH") or os.environ.get("CHROME") or shutil.which("chromium")
    handler = functools.partial(QuietHandler, directory=os.environ["SITE"])
    server = http.server.ThreadingHTTPServer(("127.0.0.1", 0), handler)
    with tempfile.TemporaryDirectory(ignore_cleanup_errors=True) as profile:
        browser = Chromium(program, profile)
        threading.Thread(target=server.serve_forever, daemon=True).start()
        watchdog = threading.Timer(240, browser.process.terminate)
        watchdog.start()
        try:
            yield browser, f"http://127.0.0.1:{server.server_port}/"
        finally:
            watchdog.cancel()
            browser.process.terminate()
            browser.process.wait()
