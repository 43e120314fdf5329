#!/usr/bin/env python3
"""Tries two things on the built page that a test's tab can't do: a drag with the mouse's middle
button, and a browser that won't write to the clipboard."""
import functools
import http.server
import json
import os
import subprocess
import tempfile
import threading
import time


class Tab:
    """Chromium takes commands on file 3 and answers on file 4, with a zero byte after each."""

    def __init__(self, profile):
        command = [
            os.environ.get("CHROME_PATH", "chromium"), "--headless", "--no-sandbox",
            "--remote-debugging-pipe", "--force-prefers-reduced-motion", "--window-size=1280,900",
            f"--user-data-dir={profile}",
        ]
        self.chromium = subprocess.Popen(
            ["sh", "-c", 'exec "$@" 3<&0 4>&1 >/dev/null 2>&1', "sh", *command],
            stdin=subprocess.PIPE, stdout=subprocess.PIPE,
        )
        self.session = {}
        target = self.send("Target.createTarget", url="about:blank")
        self.session = self.send("Target.attachToTarget", flatten=True, **target)

    def send(self, method, **params):
        message = {"id": 1, "method": method, "params": params, **self.session}
        self.chromium.stdin.write(json.dumps(message).encode() + b"\0")
        self.chromium.stdin.flush()
        reply = {}
        while "id" not in reply:
            reply = json.loads(b"".join(iter(self.next_byte, b"\0")))
        assert "error" not in reply, reply
        return reply["result"]

    def next_byte(self):
        byte = self.chromium.stdout.read(1)
        assert byte, "Chromium has gone"
        return byte

    def ask(self, script):
        reply = self.send("Runtime.evaluate", expression=script, returnByValue=True, awaitPromise=True)
        assert "exceptionDetails" not in reply, reply
        return reply["result"].get("value")

    def wait_for(self, text):
        deadline = time.monotonic() + 60
        while not self.ask(f"document.body?.innerText.includes({json.dumps(text)})"):
            assert time.monotonic() < deadline, f"the page never said: {text}"
            time.sleep(0.1)
        self.next_frame()

    def next_frame(self):
        self.ask("new Promise(done => requestAnimationFrame(() => setTimeout(done)))")

    def box(self, element):
        return self.ask(f"{element}.getBoundingClientRect().toJSON()")

    def drag(self, button, start, end):
        for kind, (x, y) in [("mousePressed", start), ("mouseMoved", end), ("mouseReleased", end)]:
            self.send("Input.dispatchMouseEvent", type=kind, button=button, clickCount=1, x=x, y=y)
        self.next_frame()

    def close(self):
        self.chromium.terminate()
        self.chromium.wait()


CANVAS = "document.querySelector('canvas')"


def control(label):
    buttons = "[...document.querySelectorAll('button')]"
    return f"{buttons}.find(it => (it.ariaLabel ?? it.innerText) === {json.dumps(label)})"


def a_link_that_cant_be_copied_is_reported(tab):
    tab.send("Browser.setPermission", permission={"name": "clipboard-write"}, setting="denied")
    before = tab.ask(f"{CANVAS}.toDataURL()")
    box = tab.box(control("Copy link"))
    middle = (box["x"] + box["width"] / 2, box["y"] + box["height"] / 2)
    tab.drag("left", middle, middle)
    tab.wait_for("This browser wouldn't copy the link.")
    assert tab.ask(f"{CANVAS}.toDataURL()") == before, "the picture has changed"


def only_the_main_button_drags(tab):
    sheet = tab.box(CANVAS)
    scale = sheet["width"] / 1000
    start, end = [(sheet["x"] + x * scale, sheet["y"] + y * scale) for x, y in [(165, 470), (270, 260)]]
    key = control("Move the key")
    for button, place, can_undo in [("middle", ["16.5%", "47%"], False), ("left", ["27%", "26%"], True)]:
        tab.drag(button, start, end)
        assert tab.ask(f"[{key}.style.left, {key}.style.top]") == place, button
        assert tab.ask(f"!{control('Undo')}.disabled") == can_undo, button


def main():
    files = functools.partial(http.server.SimpleHTTPRequestHandler, directory=os.environ["SITE"])
    server = http.server.ThreadingHTTPServer(("127.0.0.1", 0), files)
    threading.Thread(target=server.serve_forever, daemon=True).start()
    with tempfile.TemporaryDirectory(ignore_cleanup_errors=True) as profile:
        tab = Tab(profile)
        try:
            tab.send("Page.navigate", url=f"http://127.0.0.1:{server.server_port}/")
            tab.wait_for("Held by arm 2")
            a_link_that_cant_be_copied_is_reported(tab)
            only_the_main_button_drags(tab)
        finally:
            tab.close()


if __name__ == "__main__":
    main()
