#!/usr/bin/env python3
"""Checks in Chromium that the built page answers within a second, with the most that can be added:
28 builds of ten changes, which leave nothing proven, and with none, half or all of the
requirements marked."""
import json
import sys

import chromium

LIMIT_MS = 1000
DEEPEST = ["math", "data_bus", "clock", "radio", "flash"]

# A step ends once its frame has been drawn. The best of three counts, since other tests share the
# machine.
STEPS = """async () => {
  const drawn = () => new Promise(done => requestAnimationFrame(() => setTimeout(done)))
  const named = name => document.querySelector(`[aria-label="${name}"]`)
  const tab = name => [...document.querySelectorAll("[role=tab]")].find(it => it.innerText == name)
  const times = {}
  const time = async (step, control) => {
    await new Promise(done => setTimeout(done, 100))
    const start = performance.now()
    control.click()
    await drawn()
    times[step] = Math.min(times[step] ?? Infinity, Math.round(performance.now() - start))
  }

  while (!named("Build 40")) await drawn()
  const proven = () => document.querySelector(".total").innerText
  const before = proven()
  for (const name of ["Reruns", "Tests"]) {
    tab(name).click()
    await drawn()
    for (const outcome of ["passed", "failed", "passed"]) {
      named("Build 1").click()
      await time(`choosing build 40 under ${name}`, named("Build 40"))
      await time(`choosing build 39 under ${name}`, named("Build 39"))
      const button = document.querySelector(`tbody [aria-label$=" ${outcome}"]`)
      await time(`recording under ${name}`, button)
    }
  }

  tab("Reruns").click()
  document.querySelector(".tile").click()
  await drawn()
  for (let count = 0; count < 4; count++) {
    await time("flipping a mark under Reruns", document.querySelector("[role=switch]"))
  }

  const { results, marked } = JSON.parse(localStorage.rig)
  return { before, times, results: results.length, marks: marked.length }
}"""


def saved_text(touches, marked):
    changes = [{"title": "W" * 80, "touches": touches}] * 10
    builds = [
        {"number": number, "stamp": f"s{number}", "day": "2027-01-09", "changes": changes}
        for number in range(13, 41)
    ]
    rig = {"hours_left": 999, "set_aside": [], "results": [], "builds": builds, "marked": marked}
    return json.dumps(rig)


def measure(browser, url):
    browser.visit(url)
    every_module = browser.run("""(async () => {
      const pause = () => new Promise(done => setTimeout(done, 50))
      while (!document.querySelector("[role=tab]")) await pause()
      document.querySelector("[role=tab]:last-of-type").click()
      while (!document.querySelector(".module-name")) await pause()
      return [...document.querySelectorAll(".module-name")].map(it => it.innerText)
    })()""")
    ids = browser.run("[...document.querySelectorAll('.tile')].map(it => it.ariaLabel.slice(0, 6))")
    backward = every_module[::-1]
    for touches, marked in [(DEEPEST, []), (backward, []), (backward, ids[::2]), (backward, ids)]:
        browser.run(f"localStorage.rig = {json.dumps(saved_text(touches, marked))}")
        browser.visit(url)
        report = browser.run(f"({STEPS})()")
        assert report["before"] == "0" and report["results"] == 6, report
        assert report["marks"] == len(marked), report
        for step, ms in report["times"].items():
            yield f"{step}, with {len(touches)} modules to a change and {len(marked)} marks", ms


with chromium.started() as (browser, url):
    times = dict(measure(browser, url))

for step, ms in times.items():
    print(f"{ms:5} ms for {step}")
if max(times.values()) > LIMIT_MS:
    sys.exit(f"The page should answer within {LIMIT_MS} ms.")
