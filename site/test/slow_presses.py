#!/usr/bin/env python3
"""Checks the double presses that presses.tests can't make: taps on a slow phone, and clicks that the
system counts as a double though they're slow. Each tap is given its own time, so that other work
on this machine doesn't move it."""
import json
import time

import chromium

DRAWN = "await new Promise(done => requestAnimationFrame(() => setTimeout(done)))"


def open_tests(browser, url, order):
    """Opens a fresh page at Tests, and returns the middle of T-14's Passed."""
    browser.call("Emulation.setCPUThrottlingRate", rate=1)
    browser.visit(url)
    browser.run("localStorage.clear()")
    browser.visit(url)
    return browser.run(f"""(async () => {{
      const find = async selector => {{
        while (!document.querySelector(selector)) {DRAWN}
        return document.querySelector(selector)
      }}

      (await find("[role=tab]:nth-of-type(3)")).click()
      await find(".tests")
      const sort = await find(".details select")
      sort.value = "{order}"
      sort.dispatchEvent(new Event("change", {{ bubbles: true }}))
      {DRAWN}
      const button = await find("[aria-label='T-14 passed']")
      button.scrollIntoView({{ block: "center" }})
      await new Promise(done => setTimeout(done, 600))
      const box = button.getBoundingClientRect()
      return {{ x: box.x + box.width / 2, y: box.y + box.height / 2 }}
    }})()""")


def tap(browser, point, at):
    """Returns the seconds that the page took to show what the tap did."""
    browser.run(f"""void (window.busy = new Promise(tell => addEventListener("touchend", async event => {{
      {DRAWN}
      tell((performance.now() - event.timeStamp) / 1000)
    }}, {{ once: true }})))""")
    time.sleep(max(0, at - time.time()))
    browser.send("Input.dispatchTouchEvent", type="touchStart", touchPoints=[point], timestamp=at)
    browser.call("Input.dispatchTouchEvent", type="touchEnd", touchPoints=[], timestamp=at + 0.01)
    return browser.run("busy")


def recorded(browser):
    saved = json.loads(browser.run("localStorage.rig"))
    return [it["run"]["test"] for it in saved["results"]], saved["hours_left"]


with chromium.started() as (browser, url):
    phone = {"width": 390, "height": 800, "deviceScaleFactor": 1, "mobile": True}
    browser.call("Emulation.setDeviceMetricsOverride", **phone)
    browser.call("Emulation.setTouchEmulationEnabled", enabled=True)

    # By status, T-15 takes T-14's place. By name, T-14 stays there.
    for order, slowdown, is_late in [("status", 4, False), ("status", 4, True), ("name", 12, True)]:
        point = open_tests(browser, url, order)
        browser.call("Emulation.setCPUThrottlingRate", rate=slowdown)
        first = time.time()
        busy = tap(browser, point, first)

        # A busy device may add the time that it spent on the first tap to that of the second.
        delay = min(busy, 0.4) if is_late else 0
        tap(browser, point, first + 0.45 + delay)
        assert recorded(browser) == ([14], 19), (order, slowdown, is_late, recorded(browser))
        totals = browser.run("[...document.querySelectorAll('.total')].map(it => it.innerText)")
        assert totals == ["21", "21", "3", "3"], totals

        tap(browser, point, max(first + 1.45, time.time()))
        assert len(recorded(browser)[0]) == 2, "a tap a second later should act as usual"

    # A page that's frozen for both taps hears the second finger land before the first one's click.
    for order in ["status", "name"]:
        point = open_tests(browser, url, order)
        freeze = "for (const end = Date.now() + 1500; Date.now() < end; );"
        browser.send("Runtime.evaluate", expression=freeze)
        first = time.time() + 0.1
        for at, x in [(first, point["x"] - 20), (first + 0.45, point["x"] + 20)]:
            time.sleep(max(0, at - time.time()))
            for step, fingers in [("touchStart", [{**point, "x": x}]), ("touchEnd", [])]:
                browser.send("Input.dispatchTouchEvent", type=step, touchPoints=fingers, timestamp=at)
        browser.run("new Promise(done => setTimeout(done, 2000))")
        assert recorded(browser) == ([14], 19), (order, "frozen", recorded(browser))

    # A mouse can be set to allow more than half a second for a double click.
    browser.call("Emulation.setTouchEmulationEnabled", enabled=False)
    for order in ["status", "name"]:
        point = open_tests(browser, url, order)
        for count, results in [(1, 1), (2, 1), (1, 2)]:
            for step in ["mousePressed", "mouseReleased"]:
                click = {**point, "type": step, "button": "left", "clickCount": count}
                browser.call("Input.dispatchMouseEvent", **click)
            browser.run(f"(async () => {{ {DRAWN} }})()")
            time.sleep(1)
            assert len(recorded(browser)[0]) == results, (order, count, recorded(browser))

print("A double press records once, however slow the phone or the mouse.")
