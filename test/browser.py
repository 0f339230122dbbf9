#!/usr/bin/env python3
"""Drives the built page in Chromium, for the few things that a page test can't do or see."""
import functools
import http.server
import json
import os
import signal
import subprocess
import tempfile
import threading
import time


class Site(http.server.SimpleHTTPRequestHandler):
    def log_message(self, *_):
        pass


class Tab:
    """A tab in a Chromium that reads DevTools commands from its file 3, and answers on its file 4."""

    def __init__(self, *options):
        program = os.environ.get("CHROME_PATH") or os.environ.get("CHROME") or "chromium"
        flags = ["--headless", "--no-sandbox", "--remote-debugging-pipe", *options]
        self.chromium = subprocess.Popen(
            ["sh", "-c", 'exec "$@" 3<&0 4>&1 >/dev/null 2>&1', "sh", program, *flags],
            stdin=subprocess.PIPE, stdout=subprocess.PIPE,
        )
        self.calls, self.session = 0, {}
        target = self.call("Target.createTarget", url="about:blank")
        self.session = self.call("Target.attachToTarget", flatten=True, **target)

    def send(self, method, **params):
        self.calls += 1
        command = {"id": self.calls, "method": method, "params": params, **self.session}
        self.chromium.stdin.write(json.dumps(command).encode() + b"\0")
        self.chromium.stdin.flush()

    def call(self, method, **params):
        self.send(method, **params)
        while True:
            message = b""
            while (byte := self.chromium.stdout.read(1)) != b"\0":
                assert byte, "Chromium has stopped"
                message += byte
            answer = json.loads(message)
            if answer.get("id") == self.calls:
                assert "error" not in answer, answer
                return answer["result"]

    def run(self, script):
        answer = self.call("Runtime.evaluate", expression=script, returnByValue=True)
        assert "exceptionDetails" not in answer, answer
        return answer["result"].get("value")

    def visit(self, address, width, height):
        self.call("Emulation.setDeviceMetricsOverride",
                  width=width, height=height, deviceScaleFactor=1, mobile=width < 900)
        self.call("Page.navigate", url=address)
        self.wait_until("!!document.querySelector('td')")

    def right_drag(self, start, end):
        for kind, (x, y), held in [("Pressed", start, 2), ("Moved", end, 2), ("Released", end, 0)]:
            self.call("Input.dispatchMouseEvent",
                      type=f"mouse{kind}", x=x, y=y, button="right", buttons=held, clickCount=1)

    def touch(self, kind, *places):
        """Like a real finger, this doesn't wait for the page."""
        self.send("Input.dispatchTouchEvent",
                  type=f"touch{kind}", touchPoints=[{"x": x, "y": y} for x, y in places])
        time.sleep(0.02)

    def tap(self, place):
        self.touch("Start", place)
        self.touch("End")

    def wait_until(self, script):
        while not self.run(script):
            time.sleep(0.1)

    def close(self):
        self.chromium.stdin.close()
        self.chromium.wait()


def table_fits_after_hours(tab, address):
    """It would take hours to play up to such counts, so they're written into the cells."""
    for width, height in [(360, 740), (1280, 720)]:
        tab.visit(address, width, height)
        tab.run("""
            for (const row of document.querySelectorAll('.fates tbody tr'))
              ['2888888', '888888', '1888888', '(1888888)', '88888']
                .forEach((count, k) => row.cells[k + 1].textContent = count)
            for (const row of document.querySelectorAll('.record tbody tr:not(.generation)'))
              ['100%', '8888', '18888', '18888', '18888', '(18888)', '888', '8888']
                .forEach((count, k) => row.cells[k + 1].textContent = count)
        """)
        spilling = tab.run("""
            [...document.querySelectorAll('html, .notebook, .data-table, th, td')]
              .filter(box => box.scrollWidth > box.clientWidth).map(box => box.tagName)
        """)
        assert spilling == [] and tab.run("innerWidth") == width, (width, spilling)
        if width == 1280:
            bottom = tab.run("document.querySelector('.fates tbody').getBoundingClientRect().bottom")
            assert bottom <= height, bottom


def opens_menu(tab, start, end):
    """Whether the page lets the browser open its menu for this drag with the right button."""
    time.sleep(0.2)
    tab.run("window.asked = null; oncontextmenu = event => { asked = event }")
    tab.right_drag(start, end)
    assert tab.run("!!asked"), (start, end)
    return not tab.run("asked.defaultPrevented")


def only_the_dish_has_no_menu(tab, address):
    tab.visit(address, 1280, 720)
    middle, hint, corner = (480, 360), (150, 680), (85, 5)
    toolbar, zoom_in, notebook = (40, 380), (792, 696), (1000, 30)
    for start in [middle, hint, corner]:
        for end in [start, (500, 300), toolbar, zoom_in, notebook]:
            assert not opens_menu(tab, start, end), (start, end)
    for place in [toolbar, zoom_in, notebook]:
        assert not opens_menu(tab, middle, middle) and opens_menu(tab, place, place), place


CHEAT = "document.querySelector('.notebook .strain-cheat input')"


def double_tap_on_a_busy_page_stops_at_the_guide(tab, address):
    """Both taps then land on the guide, and their clicks only come afterward."""
    tab.visit(address, 1280, 720)
    slider = tab.run(f"(box => [box.x + box.width / 2, box.y + 12])({CHEAT}.getBoundingClientRect())")
    tab.run("[...document.querySelectorAll('.toolbar button')].at(-1).click()")
    time.sleep(1)
    tab.send("Runtime.evaluate", expression="for (const end = Date.now() + 1000; Date.now() < end; );")
    time.sleep(0.1)
    tab.tap(slider)
    tab.tap(slider)
    tab.wait_until("!document.querySelector('dialog')")
    time.sleep(0.5)
    assert tab.run(f"{CHEAT}.value") == "2"


def stopping_a_scroll_sets_no_slider(tab, address):
    """The slider is made very tall, so that the finger can't miss it."""
    for _ in range(10):
        tab.visit(address, 360, 740)
        tab.run(f"""
            {CHEAT}.style.height = '9000px'
            scrollTo(0, 2000)
            addEventListener('touchstart', event => window.wasGliding = !event.cancelable)
        """)
        time.sleep(0.5)
        tab.touch("Start", (200, 700))
        for y in range(650, 300, -50):
            tab.touch("Move", (200, y))
        tab.touch("End")
        time.sleep(0.1)
        tab.tap((200, 400))
        time.sleep(0.5)

        # On a slow machine the page may have come to rest, and then that was just a tap.
        if tab.run("window.wasGliding"):
            assert tab.run(f"{CHEAT}.value") == "2"
            return
    assert False, "the page never glided on after a swipe"


def main():
    signal.alarm(240)
    site = functools.partial(Site, directory=os.environ["SITE"])
    server = http.server.ThreadingHTTPServer(("127.0.0.1", 0), site)
    threading.Thread(target=server.serve_forever, daemon=True).start()
    address = f"http://127.0.0.1:{server.server_port}/"

    # Windows asks for the menu as the button comes up, and other systems as it goes down.
    for on_release in ["false", "true"]:
        with tempfile.TemporaryDirectory(ignore_cleanup_errors=True) as profile:
            tab = Tab(f"--user-data-dir={profile}", f"--blink-settings=showContextMenuOnMouseUp={on_release}")
            try:
                table_fits_after_hours(tab, address)
                only_the_dish_has_no_menu(tab, address)
                tab.call("Emulation.setTouchEmulationEnabled", enabled=True)
                double_tap_on_a_busy_page_stops_at_the_guide(tab, address)
                stopping_a_scroll_sets_no_slider(tab, address)
            finally:
                tab.close()


main()
