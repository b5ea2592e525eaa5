#!/usr/bin/env python3
"""Leaves the built page in the middle of a run, in Chromium, and comes back.

A browser keeps a page that's left, and wakes it on Back. A page test's tab always loads it afresh.
"""
import functools
import http.server
import json
import os
import shutil
import subprocess
import sys
import tempfile
import threading
import time
from pathlib import Path

CHALK_MARKS = [{"x": 200, "y": 240}, {"x": 300, "y": 415}, {"x": 450, "y": 80}]
FRESH_DAY = "Cloth for 6 bolts · 2 measures of woad | 26.0"


class Site(http.server.SimpleHTTPRequestHandler):
    def do_GET(self):
        if self.path != "/slow":
            return super().do_GET()

        # A page stays up until the next one answers, and this takes longer than a whole run.
        time.sleep(11)
        self.send_error(404)

    def log_message(self, *_):
        pass


class Tab:
    """Chromium's one tab, driven through the DevTools pipe."""

    def __init__(self, chromium, profile):
        flags = ["--headless", "--remote-debugging-pipe", f"--user-data-dir={profile}",
                 "--disable-background-networking", "--disable-features=BackForwardCacheMemoryControls"]
        if os.environ.get("STET_NO_BROWSER_SANDBOX") == "1":
            flags.append("--no-sandbox")

        # The pipe is descriptors 3 and 4, and Chromium ends when it closes.
        self.browser = subprocess.Popen(
            ["sh", "-c", 'exec "$@" 3<&0 4>&1 <&- >&2', "sh", chromium, *flags],
            stdin=subprocess.PIPE, stdout=subprocess.PIPE, stderr=subprocess.DEVNULL,
        )
        self.calls, self.unread, self.session = 0, b"", {}
        target = self.call("Target.createTarget", url="about:blank")
        self.session = self.call("Target.attachToTarget", flatten=True, **target)

    def call(self, method, **params):
        self.calls += 1
        request = {"id": self.calls, "method": method, "params": params, **self.session}
        self.browser.stdin.write(json.dumps(request).encode() + b"\0")
        self.browser.stdin.flush()
        while True:
            while b"\0" not in self.unread:
                self.unread += self.browser.stdout.read1() or sys.exit("Chromium has gone.")
            message, self.unread = self.unread.split(b"\0", 1)
            reply = json.loads(message)
            if reply.get("id") == self.calls:
                return reply.get("result", {})

    def value(self, script):
        """It's None between pages, or if the script throws."""
        reply = self.call("Runtime.evaluate", expression=script, returnByValue=True, awaitPromise=True)
        return reply.get("result", {}).get("value")

    def wait_for(self, script):
        deadline = time.monotonic() + 60
        while not self.value(script):
            assert time.monotonic() < deadline, f"This never came true: {script}"
            time.sleep(0.05)

    def text(self, selector):
        return self.value(f"[...document.querySelectorAll('{selector}')].map(it => it.innerText).join(' | ')")

    def click(self, label):
        self.wait_for(f"!!{button(label)}")
        self.value(f"{button(label)}.click()")

    def visit(self, address):
        self.value("window.isVisited = false")
        self.call("Page.navigate", url=address)
        self.wait_for("window.isVisited === undefined && document.readyState == 'complete'")

    def close(self):
        self.browser.stdin.close()
        self.browser.wait()


def button(label):
    return f"[...document.querySelectorAll('button:enabled')].find(it => it.innerText.trim() == '{label}')"


def open_mill(tab, site, is_day):
    """Opens Milk blue's order or its fresh day, threaded along the chalk marks for 60 cm/s."""
    draft = {"rollers": CHALK_MARKS, "is_tied": True, "speed": 60}
    ledger = json.dumps({"accounts": {"milk": {"draft": draft, "attempts": [], "best": 0}}})
    tab.visit(f"{site}/icon.svg")
    tab.value(f"localStorage.clear(); localStorage['woad-mill'] = '{ledger}'")
    tab.visit(site)
    tab.click("A day’s work" if is_day else "The order")


def start_run(tab):
    tab.click("Run the mill")
    tab.wait_for(f"!!{button('Stop')}")


def go_away_and_back(tab, address, seconds=0):
    tab.value("window.isKept = true")
    tab.visit(address)
    time.sleep(seconds)
    tab.value("history.back()")
    tab.wait_for("!!document.querySelector('#mill')")
    assert tab.value("window.isKept"), "Chromium didn't keep the page, so this shows nothing."


def is_running(tab):
    tab.wait_for(f"!!({button('Run the mill')} ?? {button('Stop')})")
    tab.value("new Promise(requestAnimationFrame)")
    return tab.value(f"!!{button('Stop')}")


def test_a_day_is_as_fresh_after_a_run_that_was_left(tab, site):
    open_mill(tab, site, is_day=True)
    start_run(tab)
    go_away_and_back(tab, f"{site}/icon.svg", seconds=5)
    assert not is_running(tab), "The run went on after Back."
    time.sleep(15)
    assert (tab.text("#stock, #stores b"), tab.text("#daybook")) == (FRESH_DAY, "")

    tab.value("speed.value = 29; speed.dispatchEvent(new Event('input', { bubbles: true }))")
    start_run(tab)
    tab.click("Skip to the bolt")
    tab.wait_for("!!document.querySelector('#report')")
    assert tab.text("#terms li:first-child b, #stores b") == "19.9 ✓ | 24.6"


def go_back_and_forward(tab):
    tab.value("history.back()")
    tab.wait_for("location.pathname == '/icon.svg'")
    tab.value("history.forward()")
    tab.wait_for("!!document.querySelector('#mill')")


def reload(tab):
    tab.value("window.isKept = true; location.reload()")
    tab.wait_for("!window.isKept")


def test_every_way_of_leaving_ends_a_run_just_as_stop_does(tab, site):
    ways = {
        "another address": lambda: go_away_and_back(tab, f"{site}/icon.svg"),
        "Back": lambda: go_back_and_forward(tab),
        "a reload": lambda: reload(tab),
        "a slow address": lambda: go_away_and_back(tab, f"{site}/slow"),
        # Safari on a phone gives no earlier warning.
        "pagehide alone": lambda: tab.value("dispatchEvent(new PageTransitionEvent('pagehide'))"),
    }

    def outcome(is_day, end_run):
        open_mill(tab, site, is_day)
        start_run(tab)
        end_run()
        saves = tab.value("['woad-mill', 'woad-mill-days'].map(key => localStorage[key] ?? '')")
        return is_running(tab), tab.text("main"), saves

    costly = []
    for work, is_day in [("the order", False), ("a day", True)]:
        stopped = outcome(is_day, lambda: tab.click("Stop"))
        assert not stopped[0]
        costly += [f"{way} in {work}" for way in ways if outcome(is_day, ways[way]) != stopped]

    assert not costly, f"These aren't the same as Stop: {', '.join(costly)}."


def main():
    names = [os.environ.get("CHROME"), os.environ.get("CHROME_PATH"), "chromium", "google-chrome"]
    chromium = next(filter(None, map(shutil.which, filter(None, names))), None)
    if not chromium:
        Path(os.environ["SKIP_FILE"]).write_text("It needs Chromium.")
        return

    files = functools.partial(Site, directory=os.environ["SITE"])
    server = http.server.ThreadingHTTPServer(("127.0.0.1", 0), files)
    threading.Thread(target=server.serve_forever, daemon=True).start()
    with tempfile.TemporaryDirectory(ignore_cleanup_errors=True) as profile:
        tab = Tab(chromium, profile)
        try:
            for name, test in globals().items():
                if name.startswith("test_"):
                    test(tab, f"http://127.0.0.1:{server.server_port}")
        finally:
            tab.close()


if __name__ == "__main__":
    main()
