"""Drives the built site in a real Chromium, for the few things that a page test can't do."""
import base64
import contextlib
import functools
import http.server
import json
import os
import shutil
import signal
import subprocess
import tempfile
import threading
import time

from .png import channels_of


@contextlib.contextmanager
def open_site(*flags, profile=None, is_standing=True):
    """Opens the site in a new browser. It's a first visit, unless the profile has been used before."""
    if is_standing:
        flags += ("--force-prefers-reduced-motion",)
    with contextlib.nullcontext(profile) if profile else new_profile() as folder:
        with Browser(folder, *flags) as browser:
            browser.open(serve_site())
            yield browser


def new_profile():
    return tempfile.TemporaryDirectory(ignore_cleanup_errors=True)


class QuietHandler(http.server.SimpleHTTPRequestHandler):
    def log_message(self, *_):
        pass


@functools.cache
def serve_site():
    """Serves the site until the script ends. The address stays the same, as the storage goes by it."""
    handler = functools.partial(QuietHandler, directory=os.environ["SITE"])
    server = http.server.ThreadingHTTPServer(("127.0.0.1", 0), handler)
    threading.Thread(target=server.serve_forever, daemon=True).start()
    return f"http://127.0.0.1:{server.server_port}/"


class Browser:
    """A browser with one tab. It's killed without warning at the end of its `with`."""

    def __init__(self, profile, *flags):
        program = os.environ.get("CHROME_PATH") or shutil.which("chromium")
        assert program, "put chromium on PATH, or set CHROME_PATH"
        command = [program, "--headless", "--remote-debugging-pipe", "--window-size=800,700"]
        command += [f"--user-data-dir={profile}", *flags]
        if os.geteuid() == 0:
            command.append("--no-sandbox")

        # Chromium listens on descriptor 3, and answers on 4.
        self.process = subprocess.Popen(
            ["sh", "-c", 'exec "$@" 3<&0 4>&1 >/dev/null 2>&1', "sh", *command],
            stdin=subprocess.PIPE,
            stdout=subprocess.PIPE,
            start_new_session=True,
        )
        self.calls = 0
        self.tab = {}

    def __enter__(self):
        return self

    def __exit__(self, *_):
        os.killpg(self.process.pid, signal.SIGKILL)
        self.process.wait()

    def call(self, method, **params):
        self.calls += 1
        session = {} if method.startswith(("Browser.", "Target.")) else self.tab
        request = {"id": self.calls, "method": method, "params": params, **session}
        self.process.stdin.write(json.dumps(request).encode() + b"\0")
        self.process.stdin.flush()
        while (reply := self.next_message()).get("id") != self.calls:
            pass
        assert "result" in reply, reply
        return reply["result"]

    def next_message(self):
        message = bytearray()
        while (byte := self.process.stdout.read(1)) != b"\0":
            assert byte, "Chromium has gone"
            message += byte
        return json.loads(message)

    def open(self, address):
        target = self.call("Target.createTarget", url="about:blank")
        self.tab = self.call("Target.attachToTarget", flatten=True, **target)
        self.call("Page.navigate", url=address)
        self.expect_count("#lane", 1)

    def resize(self, width, height):
        self.call("Emulation.setDeviceMetricsOverride", width=width, height=height, deviceScaleFactor=1, mobile=False)

    def evaluate(self, script):
        reply = self.call("Runtime.evaluate", expression=script, returnByValue=True)
        assert "exceptionDetails" not in reply, reply
        return reply["result"].get("value")

    def wait_for_drawing(self):
        """Returns once the page has heard of what's been done so far, and has drawn it."""
        frames = "new Promise(done => requestAnimationFrame(() => requestAnimationFrame(done)))"
        self.call("Runtime.evaluate", expression=frames, awaitPromise=True)

    def expect_value(self, script, wanted):
        """Waits for a script to give this value."""
        deadline = time.monotonic() + 30
        while (found := self.evaluate(script)) != wanted:
            assert time.monotonic() < deadline, f"{script} gives {found}, and not {wanted}"
            time.sleep(0.05)

    def expect_count(self, selector, wanted):
        self.expect_value(f"document.querySelectorAll({selector!r}).length", wanted)

    def click(self, label):
        buttons = "[...document.querySelectorAll('button')]"
        self.evaluate(f"{buttons}.find(it => it.textContent.trim() == {label!r}).click()")

    def press_escape(self):
        for step in ["rawKeyDown", "keyUp"]:
            self.call("Input.dispatchKeyEvent", type=step, key="Escape", windowsVirtualKeyCode=27)

    def draw_dot(self):
        self.expect_count("dialog[open] #pad", 1)
        pad = self.box("#pad")

        # From where gpu.stand_at puts her, this part of the first frame shows through the fence.
        place = {"x": pad["x"] + pad["width"] / 4, "y": pad["y"] + 50}
        for step in ["mousePressed", "mouseReleased"]:
            self.call("Input.dispatchMouseEvent", type=step, button="left", clickCount=1, **place)

    def box(self, selector):
        return self.evaluate(f"document.querySelector({selector!r}).getBoundingClientRect().toJSON()")

    def picture(self, selector):
        """What the screen shows of an element. Reading a canvas itself would take it off the GPU."""
        return self.picture_of(self.box(selector))

    def picture_of(self, box):
        reply = self.call("Page.captureScreenshot", clip={**box, "scale": 1}, optimizeForSpeed=True)
        return channels_of(base64.b64decode(reply["data"]))
