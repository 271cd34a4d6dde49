#!/usr/bin/env python3
"""Checks in Chromium that the built page answers within a second, with the most that can be added:
28 builds of ten changes, which leave nothing proven, and with none, half or all of the
requirements marked."""
import fcntl
import functools
import http.server
import json
import os
import shutil
import subprocess
import sys
import tempfile
import threading

LIMIT_MS = 1000
DEEPEST = ["math", "data_bus", "clock", "radio", "flash"]

# A step ends once its frame has been drawn. The best of three counts, since other tests share the
# machine.
STEPS = """async () => {
  const drawn = () => new Promise(done => requestAnimationFrame(() => setTimeout(done)))
  const named = name => document.querySelector(`[aria-label="${name}"]`)
  const tab = name => [...document.querySelectorAll("[role=tab]")].find(it => it.innerText == name)
  const times = {}
  const time = async (step, control) => {
    await new Promise(done => setTimeout(done, 100))
    const start = performance.now()
    control.click()
    await drawn()
    times[step] = Math.min(times[step] ?? Infinity, Math.round(performance.now() - start))
  }

  while (!named("Build 40")) await drawn()
  const proven = () => document.querySelector(".total").innerText
  const before = proven()
  for (const name of ["Reruns", "Tests"]) {
    tab(name).click()
    await drawn()
    for (const outcome of ["passed", "failed", "passed"]) {
      named("Build 1").click()
      await time(`choosing build 40 under ${name}`, named("Build 40"))
      await time(`choosing build 39 under ${name}`, named("Build 39"))
      const button = document.querySelector(`tbody [aria-label$=" ${outcome}"]`)
      await time(`recording under ${name}`, button)
    }
  }

  tab("Reruns").click()
  document.querySelector(".tile").click()
  await drawn()
  for (let count = 0; count < 4; count++) {
    await time("flipping a mark under Reruns", document.querySelector("[role=switch]"))
  }

  const { results, marked } = JSON.parse(localStorage.rig)
  return { before, times, results: results.length, marks: marked.length }
}"""


class Chromium:
    """Speaks the DevTools protocol, over the pipes that Chromium expects at 3 and 4."""

    def __init__(self, program, profile):
        (theirs_in, out), (answers, theirs_out) = os.pipe(), os.pipe()
        theirs = [fcntl.fcntl(it, fcntl.F_DUPFD, 10) for it in (theirs_in, theirs_out)]
        flags = ["--headless", "--no-sandbox", "--remote-debugging-pipe", "--window-size=1366,768"]
        flags += ["--disable-background-networking", "--disable-component-update"]
        self.process = subprocess.Popen(
            [program, *flags, f"--user-data-dir={profile}", "about:blank"],
            preexec_fn=lambda: (os.dup2(theirs[0], 3), os.dup2(theirs[1], 4)),
            close_fds=False,
            stderr=subprocess.DEVNULL,
        )
        for it in (theirs_in, theirs_out, *theirs):
            os.close(it)
        self.out, self.answers, self.unread, self.session = out, answers, b"", {}
        target = self.call("Target.createTarget", url="about:blank")
        self.session = self.call("Target.attachToTarget", flatten=True, **target)
        self.call("Page.enable")

    def wait_for(self, is_wanted):
        while True:
            while b"\0" not in self.unread:
                more = os.read(self.answers, 65536)
                assert more, "Chromium has stopped"
                self.unread += more
            message, self.unread = self.unread.split(b"\0", 1)
            if is_wanted(json.loads(message)):
                return json.loads(message)

    def call(self, method, **params):
        message = {"id": 1, "method": method, "params": params, **self.session}
        os.write(self.out, json.dumps(message).encode() + b"\0")
        return self.wait_for(lambda it: "id" in it)["result"]

    def visit(self, url):
        self.call("Page.navigate", url=url)
        self.wait_for(lambda it: it.get("method") == "Page.loadEventFired")

    def run(self, code):
        answer = self.call("Runtime.evaluate", expression=code, awaitPromise=True, returnByValue=True)
        assert "exceptionDetails" not in answer, answer
        return answer["result"].get("value")


class QuietHandler(http.server.SimpleHTTPRequestHandler):
    def log_message(self, *_):
        pass


def saved_text(touches, marked):
    changes = [{"title": "W" * 80, "touches": touches}] * 10
    builds = [
        {"number": number, "stamp": f"s{number}", "day": "2027-01-09", "changes": changes}
        for number in range(13, 41)
    ]
    rig = {"hours_left": 999, "set_aside": [], "results": [], "builds": builds, "marked": marked}
    return json.dumps(rig)


def measure(browser, url):
    browser.visit(url)
    every_module = browser.run("""(async () => {
      const pause = () => new Promise(done => setTimeout(done, 50))
      while (!document.querySelector("[role=tab]")) await pause()
      document.querySelector("[role=tab]:last-of-type").click()
      while (!document.querySelector(".module-name")) await pause()
      return [...document.querySelectorAll(".module-name")].map(it => it.innerText)
    })()""")
    ids = browser.run("[...document.querySelectorAll('.tile')].map(it => it.ariaLabel.slice(0, 6))")
    backward = every_module[::-1]
    for touches, marked in [(DEEPEST, []), (backward, []), (backward, ids[::2]), (backward, ids)]:
        browser.run(f"localStorage.rig = {json.dumps(saved_text(touches, marked))}")
        browser.visit(url)
        report = browser.run(f"({STEPS})()")
        assert report["before"] == "0" and report["results"] == 6, report
        assert report["marks"] == len(marked), report
        for step, ms in report["times"].items():
            yield f"{step}, with {len(touches)} modules to a change and {len(marked)} marks", ms


program = os.environ.get("CHROME_PATH") or os.environ.get("CHROME") or shutil.which("chromium")
handler = functools.partial(QuietHandler, directory=os.environ["SITE"])
server = http.server.ThreadingHTTPServer(("127.0.0.1", 0), handler)
with tempfile.TemporaryDirectory(ignore_cleanup_errors=True) as profile:
    browser = Chromium(program, profile)
    threading.Thread(target=server.serve_forever, daemon=True).start()
    watchdog = threading.Timer(240, browser.process.terminate)
    watchdog.start()
    try:
        times = dict(measure(browser, f"http://127.0.0.1:{server.server_port}/"))
    finally:
        watchdog.cancel()
        browser.process.terminate()
        browser.process.wait()

for step, ms in times.items():
    print(f"{ms:5} ms for {step}")
if max(times.values()) > LIMIT_MS:
    sys.exit(f"The page should answer within {LIMIT_MS} ms.")
