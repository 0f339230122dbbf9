#!/usr/bin/env python3
"""Drives the built page in Chromium, for the few things that a page test can't do or see."""
import functools
import http.server
import json
import os
import signal
import subprocess
import tempfile
import threading
import time


class Site(http.server.SimpleHTTPRequestHandler):
    def log_message(self, *_):
        pass


class Tab:
    """A tab in a Chromium that reads DevTools commands from its file 3, and answers on its file 4."""

    def __init__(self, *options):
        program = os.environ.get("CHROME_PATH") or os.environ.get("CHROME") or "chromium"
        flags = ["--headless", "--no-sandbox", "--remote-debugging-pipe", *options]
        self.chromium = subprocess.Popen(
            ["sh", "-c", 'exec "$@" 3<&0 4>&1 >/dev/null 2>&1', "sh", program, *flags],
            stdin=subprocess.PIPE, stdout=subprocess.PIPE,
        )
        self.calls, self.session = 0, {}
        target = self.call("Target.createTarget", url="about:blank")
        self.session = self.call("Target.attachToTarget", flatten=True, **target)

    def call(self, method, **params):
        self.calls += 1
        command = {"id": self.calls, "method": method, "params": params, **self.session}
        self.chromium.stdin.write(json.dumps(command).encode() + b"\0")
        self.chromium.stdin.flush()
        while True:
            message = b""
            while (byte := self.chromium.stdout.read(1)) != b"\0":
                assert byte, "Chromium has stopped"
                message += byte
            answer = json.loads(message)
            if answer.get("id") == self.calls:
                assert "error" not in answer, answer
                return answer["result"]

    def run(self, script):
        answer = self.call("Runtime.evaluate", expression=script, returnByValue=True)
        assert "exceptionDetails" not in answer, answer
        return answer["result"].get("value")

    def visit(self, address, width, height):
        self.call("Emulation.setDeviceMetricsOverride",
                  width=width, height=height, deviceScaleFactor=1, mobile=width < 900)
        self.call("Page.navigate", url=address)
        while not self.run("!!document.querySelector('td')"):
            time.sleep(0.1)

    def right_drag(self, start, end):
        for kind, (x, y), held in [("Pressed", start, 2), ("Moved", end, 2), ("Released", end, 0)]:
            self.call("Input.dispatchMouseEvent",
                      type=f"mouse{kind}", x=x, y=y, button="right", buttons=held, clickCount=1)

    def close(self):
        self.chromium.stdin.close()
        self.chromium.wait()


def table_fits_after_hours(tab, address):
    """It would take hours to play up to such counts, so they're written into the cells."""
    for width, height in [(360, 740), (1280, 720)]:
        tab.visit(address, width, height)
        tab.run("""
            for (const row of document.querySelectorAll('.fates tbody tr'))
              ['2888888', '888888', '1888888', '(1888888)', '88888']
                .forEach((count, k) => row.cells[k + 1].textContent = count)
            for (const row of document.querySelectorAll('.record tbody tr:not(.generation)'))
              ['100%', '8888', '18888', '18888', '18888', '(18888)', '888', '8888']
                .forEach((count, k) => row.cells[k + 1].textContent = count)
        """)
        spilling = tab.run("""
            [...document.querySelectorAll('html, .notebook, .data-table, th, td')]
              .filter(box => box.scrollWidth > box.clientWidth).map(box => box.tagName)
        """)
        assert spilling == [] and tab.run("innerWidth") == width, (width, spilling)
        if width == 1280:
            bottom = tab.run("document.querySelector('.fates tbody').getBoundingClientRect().bottom")
            assert bottom <= height, bottom


def opens_menu(tab, start, end):
    """Whether the page lets the browser open its menu for this drag with the right button."""
    time.sleep(0.2)
    tab.run("window.asked = null; oncontextmenu = event => { asked = event }")
    tab.right_drag(start, end)
    assert tab.run("!!asked"), (start, end)
    return not tab.run("asked.defaultPrevented")


def only_the_dish_has_no_menu(tab, address):
    tab.visit(address, 1280, 720)
    middle, hint, corner = (480, 360), (150, 680), (85, 5)
    toolbar, zoom_in, notebook = (40, 380), (792, 696), (1000, 30)
    for start in [middle, hint, corner]:
        for end in [start, (500, 300), toolbar, zoom_in, notebook]:
            assert not opens_menu(tab, start, end), (start, end)
    for place in [toolbar, zoom_in, notebook]:
        assert not opens_menu(tab, middle, middle) and opens_menu(tab, place, place), place


def main():
    signal.alarm(120)
    site = functools.partial(Site, directory=os.environ["SITE"])
    server = http.server.ThreadingHTTPServer(("127.0.0.1", 0), site)
    threading.Thread(target=server.serve_forever, daemon=True).start()
    address = f"http://127.0.0.1:{server.server_port}/"

    # Windows asks for the menu as the button comes up, and other systems as it goes down.
    for on_release in ["false", "true"]:
        with tempfile.TemporaryDirectory(ignore_cleanup_errors=True) as profile:
            tab = Tab(f"--user-data-dir={profile}", f"--blink-settings=showContextMenuOnMouseUp={on_release}")
            try:
                table_fits_after_hours(tab, address)
                only_the_dish_has_no_menu(tab, address)
            finally:
                tab.close()


main()
