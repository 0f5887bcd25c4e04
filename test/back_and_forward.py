#!/usr/bin/env python3
"""Leaves the built site and comes back to it, in one tab of Chromium.

A page test's Back loads the page afresh, but a real browser wakes the page that was left.
"""
import functools
import http.server
import itertools
import json
import os
import shutil
import signal
import subprocess
import sys
import tempfile
import threading
import time

# The page's frames follow a clock that moves only when it's told to, so a mat lands where it's meant.
PRELUDE = """
  let now = 0, due = 0;
  const nextFrame = requestAnimationFrame.bind(window);
  window.requestAnimationFrame = paint => nextFrame(() => paint(now));
  window.pass = async ms => {
    for (due += ms; now < due; now = Math.min(now + 100, due)) await new Promise(nextFrame);
    for (const _ of [1, 2]) await new Promise(nextFrame);
  };
  addEventListener("pageshow", event => window.arrival = event.persisted ? "woken" : "loaded");
  addEventListener("pagehide", () => window.arrival = null);
"""


class BrowserError(Exception):
    pass


class Tab:
    def __init__(self, browser, site):
        self.browser, self.site, self.calls, self.session = browser, site, 0, None
        target = self.call("Target.createTarget", url="about:blank")
        self.session = self.call("Target.attachToTarget", flatten=True, **target)["sessionId"]
        self.call("Page.enable")
        self.call("Page.addScriptToEvaluateOnNewDocument", source="{%s}" % PRELUDE)

    def call(self, method, **params):
        self.calls += 1
        message = {"id": self.calls, "method": method, "params": params}
        if self.session:
            message["sessionId"] = self.session
        self.browser.stdin.write(json.dumps(message).encode() + b"\0")
        self.browser.stdin.flush()
        while True:
            reply = json.loads(b"".join(iter(self.next_byte, b"\0")))
            if reply.get("id") == self.calls:
                if "error" in reply:
                    raise BrowserError(reply["error"])
                return reply["result"]

    def next_byte(self):
        return self.browser.stdout.read(1) or sys.exit("Chromium has gone.")

    def run(self, code):
        reply = self.call("Runtime.evaluate", expression=code, awaitPromise=True, returnByValue=True)
        assert "exceptionDetails" not in reply, (code, reply)
        return reply["result"].get("value")

    def go(self, code, arrival):
        self.run(f"window.arrival = null; setTimeout(() => {code})")
        while True:
            try:
                if seen := self.run("document.querySelector('canvas') && window.arrival"):
                    break
            except BrowserError:
                pass  # The tab is between two pages.
            time.sleep(0.02)
        assert seen == arrival, f"after {code}, the page was {seen} and not {arrival}"
        self.wait(0)

    def visit(self, query):
        self.go(f"location.assign('{self.site}/{query}')", "loaded")

    def step(self, pages):
        self.go(f"history.go({pages})", "woken")

    def wait(self, ms):
        self.run(f"pass({ms})")

    def click(self, label):
        self.run(
            "[...document.querySelectorAll('button')]"
            f".find(it => (it.ariaLabel ?? it.innerText) == {json.dumps(label)}).click()"
        )
        self.wait(0)

    def lay(self, after=1800):
        self.wait(after)
        self.run("lake.dispatchEvent(new PointerEvent('pointerdown', {bubbles: true}))")
        self.wait(0)

    def shown(self):
        return self.run("document.body.innerText")

    def kept(self):
        saves = self.run("Object.entries(localStorage)")
        return next((text for key, text in saves if key.endswith("fresh-reeds-game")), None)


def back_after_three_more_mats(tab):
    tab.visit("?lake=1")
    tab.click("Start")
    tab.lay(after=2140)
    tab.visit("?lake=42")
    tab.click("Continue")
    for delay in [570, 3130, 3990]:
        tab.lay(after=delay)
    assert "[15,15,10,3]" in tab.kept(), tab.kept()

    tab.step(-1)
    assert "Lake 1, lively pace, 4 mats laid." in tab.shown(), tab.shown()
    tab.click("Continue")
    assert "Widen by 2 columns with this mat to house 1 family." in tab.shown(), tab.shown()


# The buttons to click on the title, while a game is kept. LAY lays a mat.
LAY = "lay"
BEFORE_LEAVING = [[], ["Start"], ["Continue", LAY], ["Continue", "How to play"]]
WHILE_AWAY = [
    ["Continue"], ["Continue", LAY], ["Start", LAY], ["Continue", "Pause", "Give up this island"],
]


def do(tab, steps):
    for step in steps:
        tab.lay(after=0) if step == LAY else tab.click(step)


def keep_a_game(tab):
    tab.visit("?lake=1")
    do(tab, ["Start", LAY])
    tab.visit("?lake=2")


def comes_back_to_the_kept_game(tab, before_leaving, while_away, way_back):
    keep_a_game(tab)
    if way_back == "forward":
        tab.visit("?lake=3")
    do(tab, before_leaving)
    kept_then, island = tab.kept(), tab.run("lake.ariaLabel")

    if way_back == "forward":
        tab.step(-1)
    else:
        tab.visit("?lake=3")
    do(tab, while_away)
    kept_now = tab.kept()

    tab.step(1 if way_back == "forward" else -1)
    shown = tab.shown()
    assert tab.kept() == kept_now
    if before_leaving and kept_now == kept_then:
        assert "Resume" in shown or "Got it" in shown, shown
        assert tab.run("lake.ariaLabel") == island
    else:
        tab.go("location.reload()", "loaded")
        assert shown == tab.shown(), f"it showed {shown!r}, and a reload {tab.shown()!r}"


def an_ending_is_still_there(tab):
    keep_a_game(tab)
    tab.click("Continue")
    while tab.kept():
        tab.lay(after=1700)

    # It's left while the last mat is still settling, and then again on the ending.
    for _ in range(2):
        keep_a_game(tab)
        tab.step(-2)
        tab.wait(2000)
        assert "Play again" in tab.shown(), tab.shown()


class Files(http.server.SimpleHTTPRequestHandler):
    def log_message(self, *_):
        pass


def main():
    named = os.environ.get("CHROME") or os.environ.get("CHROME_PATH")
    chromium = named or shutil.which("chromium") or sys.exit("This test needs Chromium.")
    files = functools.partial(Files, directory=os.environ["SITE"])
    server = http.server.ThreadingHTTPServer(("127.0.0.1", 0), files)
    threading.Thread(target=server.serve_forever, daemon=True).start()
    signal.signal(signal.SIGALRM, lambda *_: sys.exit("Timed out."))
    signal.alarm(300)

    with tempfile.TemporaryDirectory(ignore_cleanup_errors=True) as profile:
        # Chromium takes its commands on file 3, and answers on file 4.
        command = ["sh", "-c", 'exec "$@" 3<&0 4>&1 >/dev/null 2>&1', "sh", chromium]
        flags = [
            "--headless", "--no-sandbox", "--remote-debugging-pipe", "--window-size=520,460",
            "--disable-background-networking", f"--user-data-dir={profile}",
        ]
        with subprocess.Popen(command + flags, stdin=subprocess.PIPE, stdout=subprocess.PIPE) as browser:
            try:
                tab = Tab(browser, f"http://127.0.0.1:{server.server_port}")
                back_after_three_more_mats(tab)
                an_ending_is_still_there(tab)
                for case in itertools.product(BEFORE_LEAVING, WHILE_AWAY, ["back", "forward"]):
                    print(case, flush=True)
                    comes_back_to_the_kept_game(tab, *case)
            finally:
                browser.terminate()


main()
