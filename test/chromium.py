"""Drives the built page in a real Chromium, for what a page test can't bring about."""
import contextlib
import functools
import http.server
import itertools
import json
import os
import shutil
import signal
import subprocess
import tempfile
import threading
import time

# With reduced motion the stage opens paused, so that each picture stays the same.
STILL = ["--force-prefers-reduced-motion"]


class QuietHandler(http.server.SimpleHTTPRequestHandler):
    def log_message(self, *_):
        pass


class Tab:
    def __init__(self, browser):
        self.browser = browser
        self.calls = 0
        self.errors = []
        target = self.tell_browser("Target.createTarget", url="about:blank")
        self.session = self.tell_browser("Target.attachToTarget", flatten=True, **target)
        self.tell("Runtime.enable")

    def tell_browser(self, method, **params):
        return self.call({"method": method, "params": params})

    def tell(self, method, **params):
        return self.call({"method": method, "params": params, **self.session})

    def call(self, message):
        self.calls += 1
        self.browser.stdin.write(json.dumps({"id": self.calls, **message}).encode() + b"\0")
        self.browser.stdin.flush()
        while True:
            reply = self.next_message()
            if reply.get("id") == self.calls:
                assert "error" not in reply, reply
                return reply["result"]
            event = reply.get("params", {})
            if "exceptionDetails" in event or event.get("type") == "error":
                self.errors.append(event)

    def next_message(self):
        text = bytearray()
        while (byte := self.browser.stdout.read(1)) != b"\0":
            assert byte, "Chromium has gone"
            text += byte
        return json.loads(text)

    def run(self, script):
        reply = self.tell("Runtime.evaluate", expression=script, returnByValue=True, awaitPromise=True)
        assert "exceptionDetails" not in reply, reply
        return reply["result"].get("value")

    def wait_until(self, script, seconds=60):
        deadline = time.monotonic() + seconds
        while not self.run(f"!!({script})"):
            assert time.monotonic() < deadline, f"it never came true that {script}"
            time.sleep(0.05)

    def press(self, name):
        button = f"""[...document.querySelectorAll("button:enabled")]
            .find(it => (it.ariaLabel ?? it.textContent.trim()) == {json.dumps(name)})"""
        self.wait_until(button)
        self.run(f"{button}.click()")


@contextlib.contextmanager
def open_site(flags=()):
    program = os.environ.get("CHROME") or os.environ.get("CHROME_PATH") or shutil.which("chromium")
    assert program, "this needs Chromium"
    handler = functools.partial(QuietHandler, directory=os.environ["SITE"])
    server = http.server.ThreadingHTTPServer(("127.0.0.1", 0), handler)
    threading.Thread(target=server.serve_forever, daemon=True).start()
    with tempfile.TemporaryDirectory(ignore_cleanup_errors=True) as profile:
        # Chromium takes its commands on descriptor 3, and answers on 4.
        browser = subprocess.Popen(
            ["sh", "-c", 'exec "$@" 3<&0 4>&1 >/dev/null 2>&1', "sh", program, "--headless",
             "--no-sandbox", "--remote-debugging-pipe", "--window-size=1280,900",
             f"--user-data-dir={profile}", *flags],
            stdin=subprocess.PIPE, stdout=subprocess.PIPE, start_new_session=True,
        )
        stop = functools.partial(os.killpg, browser.pid, signal.SIGKILL)
        watchdog = threading.Timer(300, stop)
        watchdog.start()
        try:
            tab = Tab(browser)
            tab.tell("Page.navigate", url="http://%s:%d/" % server.server_address)
            tab.wait_until('document.querySelector("#screen")')
            yield tab
        finally:
            watchdog.cancel()
            stop()
            browser.wait()


def keep_scene(tab):
    count = 'document.querySelectorAll(".scene canvas").length'
    before = tab.run(count)
    tab.press("Keep scene")
    tab.wait_until(f"{count} > {before}")


def look(tab, selector):
    """A small copy of each match at the next frame. Reading the canvas would take it off the GPU."""
    return tab.run(f"""new Promise(requestAnimationFrame).then(() =>
        [...document.querySelectorAll("{selector}")].map(canvas => {{
            const pen = new OffscreenCanvas(64, 36).getContext("2d", {{ willReadFrequently: true, alpha: false }})
            pen.imageSmoothingQuality = "high"
            pen.drawImage(canvas, 0, 0, 64, 36)
            return [...pen.getImageData(0, 0, 64, 36).data].filter((_, at) => at % 4 < 3)
        }}))""")


def expect_soon(tab, selector, expected):
    """It allows two seconds or, on a busy machine, five frames."""
    deadline = time.monotonic() + 2
    for frame in itertools.count():
        pairs = zip(look(tab, selector), expected, strict=True)
        errors = [max(abs(a - b) for a, b in zip(seen, right)) for seen, right in pairs]
        if max(errors) <= 12:
            return
        assert time.monotonic() < deadline or frame < 5, f"{selector} is off by {errors}"
