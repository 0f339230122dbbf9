#!/usr/bin/env python3
"""Drives the built page in Chromium, for the few things that a page test can't do or see."""
import functools
import http.server
import json
import os
import signal
import subprocess
import tempfile
import threading
import time


class Site(http.server.SimpleHTTPRequestHandler):
    def log_message(self, *_):
        pass


class Tab:
    """A tab in a Chromium that reads DevTools commands from its file 3, and answers on its file 4."""

    def __init__(self, profile):
        program = os.environ.get("CHROME_PATH") or os.environ.get("CHROME") or "chromium"
        flags = ["--headless", "--no-sandbox", "--remote-debugging-pipe", f"--user-data-dir={profile}"]
        self.chromium = subprocess.Popen(
            ["sh", "-c", 'exec "$@" 3<&0 4>&1 >/dev/null 2>&1', "sh", program, *flags],
            stdin=subprocess.PIPE, stdout=subprocess.PIPE,
        )
        self.calls, self.session = 0, {}
        target = self.call("Target.createTarget", url="about:blank")
        self.session = self.call("Target.attachToTarget", flatten=True, **target)

    def call(self, method, **params):
        self.calls += 1
        command = {"id": self.calls, "method": method, "params": params, **self.session}
        self.chromium.stdin.write(json.dumps(command).encode() + b"\0")
        self.chromium.stdin.flush()
        while True:
            message = b""
            while (byte := self.chromium.stdout.read(1)) != b"\0":
                assert byte, "Chromium has stopped"
                message += byte
            answer = json.loads(message)
            if answer.get("id") == self.calls:
                assert "error" not in answer, answer
                return answer["result"]

    def run(self, script):
        answer = self.call("Runtime.evaluate", expression=script, returnByValue=True)
        assert "exceptionDetails" not in answer, answer
        return answer["result"].get("value")

    def visit(self, address, width, height):
        self.call("Emulation.setDeviceMetricsOverride",
                  width=width, height=height, deviceScaleFactor=1, mobile=width < 900)
        self.call("Page.navigate", url=address)
        while not self.run("!!document.querySelector('td')"):
            time.sleep(0.1)

    def right_drag(self, start, end):
        for kind, (x, y), held in [("Pressed", start, 2), ("Moved", end, 2), ("Released", end, 0)]:
            self.call("Input.dispatchMouseEvent",
                      type=f"mouse{kind}", x=x, y=y, button="right", buttons=held, clickCount=1)

    def close(self):
        self.chromium.stdin.close()
        self.chromium.wait()


def table_fits_after_hours(tab, address):
    """It would take hours to play up to such counts, so they're written into the cells."""
    for width, height in [(360, 740), (1280, 720)]:
        tab.visit(address, width, height)
        tab.run("""
            for (const row of document.querySelectorAll('tbody tr'))
              ['2888888', '888888', '1888888', '(1888888)', '88888']
                .forEach((count, k) => row.cells[k + 1].textContent = count)
        """)
        spilling = tab.run("""
            [...document.querySelectorAll('html, .notebook, .data-table, th, td')]
              .filter(box => box.scrollWidth > box.clientWidth).map(box => box.tagName)
        """)
        assert spilling == [] and tab.run("innerWidth") == width, (width, spilling)


def opens_menu(tab, x, y):
    """Whether the page lets the browser open its menu for a right-drag that starts here."""
    tab.run("window.asked = null; oncontextmenu = event => { asked = event }")
    tab.right_drag((x, y), (x + 20, y + 10))
    assert tab.run("!!asked"), (x, y)
    return not tab.run("asked.defaultPrevented")


def dish_has_no_menu(tab, address):
    tab.visit(address, 1280, 720)
    assert not opens_menu(tab, 480, 200)


def main():
    signal.alarm(120)
    site = functools.partial(Site, directory=os.environ["SITE"])
    server = http.server.ThreadingHTTPServer(("127.0.0.1", 0), site)
    threading.Thread(target=server.serve_forever, daemon=True).start()
    address = f"http://127.0.0.1:{server.server_port}/"
    with tempfile.TemporaryDirectory(ignore_cleanup_errors=True) as profile:
        tab = Tab(profile)
        try:
            table_fits_after_hours(tab, address)
            dish_has_no_menu(tab, address)
        finally:
            tab.close()


main()
