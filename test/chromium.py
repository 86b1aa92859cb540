"""Drives the built site in a real Chromium, in real time, for the scripts beside this file."""
import contextlib
import functools
import http.server
import json
import os
import shutil
import subprocess
import tempfile
import threading
import time

MOVES = "Number(document.querySelector('.figures dd').textContent)"
SAID = "document.querySelector('.speech .words').textContent"


class QuietHandler(http.server.SimpleHTTPRequestHandler):
    def log_message(self, *_):
        pass


@contextlib.contextmanager
def browser(*flags):
    handler = functools.partial(QuietHandler, directory=os.environ["SITE"])
    server = http.server.ThreadingHTTPServer(("127.0.0.1", 0), handler)
    threading.Thread(target=server.serve_forever, daemon=True).start()
    program = os.environ.get("CHROME_PATH") or shutil.which("chromium") or "chrome"
    with tempfile.TemporaryDirectory(ignore_cleanup_errors=True) as profile:
        # Chromium takes commands on file 3, answers on file 4, and ends when the first is closed.
        # Its sandbox can't start in a container, and it's only ever shown this site.
        process = subprocess.Popen(
            ["sh", "-c", 'exec "$@" 3<&0 4>&1 >/dev/null 2>&1', "sh", program, "--headless"]
            + ["--no-sandbox", "--remote-debugging-pipe", f"--user-data-dir={profile}"]
            + ["--disable-background-networking", *flags],
            stdin=subprocess.PIPE,
            stdout=subprocess.PIPE,
        )
        try:
            yield Browser(process, f"http://127.0.0.1:{server.server_port}")
        finally:
            process.stdin.close()
            process.wait(60)
            server.shutdown()


class Browser:
    def __init__(self, process, origin):
        self.process, self.origin, self.sent, self.unread = process, origin, 0, b""

    def call(self, method, **parts):
        self.sent += 1
        command = {"id": self.sent, "method": method, **parts}
        self.process.stdin.write(json.dumps(command).encode() + b"\0")
        self.process.stdin.flush()
        while True:
            while b"\0" not in self.unread:
                more = self.process.stdout.read1()
                assert more, "Chromium has ended"
                self.unread += more
            line, self.unread = self.unread.split(b"\0", 1)
            answer = json.loads(line)
            if answer.get("id") == self.sent:
                assert "error" not in answer, answer
                return answer["result"]

    @contextlib.contextmanager
    def phone(self, desk, script):
        """A touch screen's page that nobody has touched yet. `script` runs before the page's own."""
        target = self.call("Target.createTarget", params={"url": "about:blank"})
        session = self.call("Target.attachToTarget", params={**target, "flatten": True})
        page = Page(self, session)
        page.call("Page.enable")
        page.call("Page.addScriptToEvaluateOnNewDocument", source=script)
        page.call("Emulation.setTouchEmulationEnabled", enabled=True)
        page.resize(390, 844)
        page.call("Page.navigate", url=f"{self.origin}/?desk={desk}")
        page.wait_for("!!document.querySelector('.board')")
        yield page
        self.call("Target.closeTarget", params=target)

    @contextlib.contextmanager
    def laptop(self, desk, script, width, height, **more):
        """The same, with a mouse."""
        with self.phone(desk, script) as page:
            page.call("Emulation.setTouchEmulationEnabled", enabled=False)
            page.resize(width, height, mobile=False, **more)
            yield page


class Page:
    """An open tab, on a phone or a laptop. Columns and rows count from 1."""

    def __init__(self, browser, session):
        self.browser, self.session = browser, session

    def call(self, method, **params):
        return self.browser.call(method, params=params, **self.session)

    def value(self, code):
        answer = self.call("Runtime.evaluate", expression=code, returnByValue=True, awaitPromise=True)
        assert "exceptionDetails" not in answer, answer
        return answer["result"].get("value")

    def wait_for(self, condition):
        deadline = time.monotonic() + 30
        while not self.value(condition):
            assert time.monotonic() < deadline, f"never true: {condition}"
            time.sleep(0.02)

    def box(self, selector):
        element = f"document.querySelector({json.dumps(selector)})"
        self.wait_for(f"!!{element}")
        return self.value(f"{element}.getBoundingClientRect().toJSON()")

    def resize(self, width, height, **more):
        size = {"width": width, "height": height, "deviceScaleFactor": 1, "mobile": True}
        self.call("Emulation.setDeviceMetricsOverride", **{**size, **more})
        self.settle()

    def settle(self):
        self.value("new Promise(done => requestAnimationFrame(() => requestAnimationFrame(done)))")

    def middle_of(self, column, row):
        """Where a square is in the window."""
        point = f"new DOMPoint({column * 100 - 50}, {row * 100 - 50})"
        place = self.value(f"{point}.matrixTransform(document.querySelector('.board').getScreenCTM()).toJSON()")
        return place["x"], place["y"]

    def touch(self, kind, *points):
        touches = [{"x": x, "y": y} for x, y in points]
        self.call("Input.dispatchTouchEvent", type=kind, touchPoints=touches)

    def tap(self, selector):
        box = self.box(selector)
        self.touch("touchStart", (box["x"] + box["width"] / 2, box["y"] + box["height"] / 2))
        self.touch("touchEnd")

    def mouse(self, kind, point, button="none"):
        self.call("Input.dispatchMouseEvent", type=kind, x=point[0], y=point[1], button=button)

    def press(self, key, modifiers=0):
        for kind in ["keyDown", "keyUp"]:
            self.call("Input.dispatchKeyEvent", type=kind, key=key, code=key, modifiers=modifiers)

    def press_all(self, keys):
        for key in keys.split():
            self.press(f"Arrow{key.title()}" if len(key) > 1 else key)

    def await_reply(self):
        """Returns what the stapler says once it has finished thinking."""
        self.wait_for(f"!{SAID}.includes('Hang on.')")
        return self.value(SAID)

    def reply_to(self, key):
        self.press(key)
        return self.await_reply()

    def drag(self, *squares):
        """Takes a finger through the middle of each (column, row)."""
        for i, point in enumerate([self.middle_of(*square) for square in squares]):
            self.touch("touchMove" if i else "touchStart", point)
        time.sleep(0.1)  # Or it's a fling, and the next tap would only stop that.
        self.touch("touchEnd")
