#!/usr/bin/env python3
"""A slow double click on Back to Free cut leaves the slider that comes under it alone.

Its second click comes after the shield is down, so it reaches the slider's own guard. A page test
can't send that click, since `double_click` lets no time pass, so this drives Chromium itself.
"""
import functools
import http.server
import json
import os
import shutil
import subprocess
import sys
import tempfile
import threading
import time


class Tab:
    """A tab in a headless Chromium, which takes commands on descriptor 3 and replies on 4."""

    def __init__(self, chromium, profile):
        flags = ["--headless", "--remote-debugging-pipe", f"--user-data-dir={profile}"]
        if os.geteuid() == 0:
            flags.append("--no-sandbox")  # Chromium won't start as root with it.

        self.process = subprocess.Popen(
            ["sh", "-c", 'exec "$@" 3<&0 4>&1 </dev/null >/dev/null 2>&1', "sh", chromium, *flags],
            stdin=subprocess.PIPE,
            stdout=subprocess.PIPE,
        )
        self.sent, self.session = 0, {}
        target = self.call("Target.createTarget", url="about:blank")
        self.session = self.call("Target.attachToTarget", flatten=True, **target)

    def call(self, method, **params):
        self.sent += 1
        command = {"id": self.sent, "method": method, "params": params, **self.session}
        self.process.stdin.write(json.dumps(command).encode() + b"\0")
        self.process.stdin.flush()
        while True:
            reply = self.next_message()
            if reply.get("id") == self.sent:
                assert "result" in reply, reply
                return reply["result"]

    def next_message(self):
        message = bytearray()
        while (byte := self.process.stdout.read(1)) != b"\0":
            assert byte, "Chromium has gone"
            message += byte
        return json.loads(message)

    def wait_for(self, expression):
        """The value of some JavaScript, once it has one."""
        for _ in range(600):
            reply = self.call("Runtime.evaluate", expression=expression, returnByValue=True)
            if value := reply["result"].get("value"):
                return value
            time.sleep(0.1)
        sys.exit(f"the page never had {expression}")

    def middle_of(self, button):
        box = self.wait_for(
            f"""[...document.querySelectorAll("button:enabled")]
                .find(it => it.textContent.trim() == "{button}")
                ?.getBoundingClientRect().toJSON()"""
        )
        return {"x": box["x"] + box["width"] / 2, "y": box["y"] + box["height"] / 2}

    def click(self, at, count=1):
        """Clicks, and waits 700 ms for the shield to go. A double click's second has `count` 2."""
        for kind in ["mousePressed", "mouseReleased"]:
            self.call("Input.dispatchMouseEvent", type=kind, button="left", clickCount=count, **at)
        time.sleep(0.7)
        self.wait_for('!document.querySelector(".shield")')

    def guide_length(self):
        slider = "[aria-label='Guide length']"
        return self.wait_for(f'document.querySelector("{slider}")?.ariaValueText')

    def close(self):
        self.session = {}
        self.call("Browser.close")
        self.process.wait()


def check(tab, address):
    window = {"width": 1024, "height": 768, "deviceScaleFactor": 1, "mobile": False}
    tab.call("Emulation.setDeviceMetricsOverride", **window)
    tab.call("Page.navigate", url=address)
    for button in ["Free cut", "Cut and drop", "Ask for this shape"]:
        tab.click(tab.middle_of(button))

    back = tab.middle_of("Back to Free cut")
    tab.click(back)
    tab.click(back, count=2)
    assert tab.guide_length() == "15 cm", "the double click moved the slider"
    tab.click(back)
    assert tab.guide_length() != "15 cm", "a single click afterward didn't move the slider"


def main():
    names = [os.environ.get("CHROME_PATH", ""), "chromium", "chromium-browser", "google-chrome"]
    chromium = next(filter(None, map(shutil.which, names)), None)
    assert chromium, "no Chromium was found"
    files = functools.partial(http.server.SimpleHTTPRequestHandler, directory=os.environ["SITE"])
    server = http.server.ThreadingHTTPServer(("127.0.0.1", 0), files)
    threading.Thread(target=server.serve_forever, daemon=True).start()
    with tempfile.TemporaryDirectory(ignore_cleanup_errors=True) as profile:
        tab = Tab(chromium, profile)
        try:
            check(tab, f"http://127.0.0.1:{server.server_port}/")
        finally:
            tab.close()


if __name__ == "__main__":
    main()
