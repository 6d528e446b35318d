"""Drives the built site in Chromium, for the pixels and the settings that a page test can't reach."""
import base64
import contextlib
import functools
import http.server
import json
import os
import shutil
import subprocess
import tempfile
import threading
import time

DRAW = """async png => {
    const picture = await createImageBitmap(new Blob([Uint8Array.from(atob(png), it => it.charCodeAt())]))
    const canvas = new OffscreenCanvas(picture.width, picture.height).getContext('2d', {willReadFrequently: true})
    canvas.drawImage(picture, 0, 0)
    return canvas
}"""


class Files(http.server.SimpleHTTPRequestHandler):
    def log_message(self, *_):
        pass


class Browser:
    """Speaks the DevTools protocol, which Chromium reads from descriptor 3 and writes to 4."""

    def __init__(self, profile, address):
        program = os.environ.get("CHROME_PATH") or os.environ.get("CHROME") or shutil.which("chromium")
        assert program, "Chromium isn't on the PATH, so set CHROME_PATH"
        flags = ["--headless", "--no-sandbox", "--remote-debugging-pipe", f"--user-data-dir={profile}"]
        self.process = subprocess.Popen(
            ["sh", "-c", 'exec "$@" 3<&0 4>&1 </dev/null >/dev/null 2>&1', "sh", program, *flags],
            stdin=subprocess.PIPE,
            stdout=subprocess.PIPE,
        )
        self.address, self.sent, self.unread = address, 0, b""

    def call(self, method, **fields):
        self.sent += 1
        self.process.stdin.write(json.dumps({"id": self.sent, "method": method, **fields}).encode() + b"\0")
        self.process.stdin.flush()
        while True:
            while b"\0" not in self.unread:
                more = self.process.stdout.read1()
                assert more, "Chromium has quit"
                self.unread += more
            text, self.unread = self.unread.split(b"\0", 1)
            reply = json.loads(text)
            if reply.get("id") == self.sent:
                assert "error" not in reply, f"{method} gave {reply['error']}"
                return reply["result"]


class Tab:
    def __init__(self, browser, width, height):
        self.browser = browser
        target = browser.call("Target.createTarget", params={"url": "about:blank"})
        self.session = browser.call("Target.attachToTarget", params={**target, "flatten": True})
        self.call("Page.enable")
        self.call(
            "Emulation.setDeviceMetricsOverride",
            width=width, height=height, deviceScaleFactor=1, mobile=False,
        )
        self.call("Emulation.setScrollbarsHidden", hidden=True)
        self.set_media({})

    def call(self, method, **params):
        return self.browser.call(method, params=params, **self.session)

    def set_media(self, features):
        """Motion is reduced unless these say otherwise, so that nothing is measured on its way in."""
        features = {"prefers-reduced-motion": "reduce", **features}
        self.call(
            "Emulation.setEmulatedMedia",
            features=[{"name": name, "value": value} for name, value in features.items()],
        )

    def run(self, script):
        reply = self.call("Runtime.evaluate", expression=script, awaitPromise=True, returnByValue=True)
        assert "exceptionDetails" not in reply, reply["exceptionDetails"]
        return reply["result"].get("value")

    def wait_for(self, condition):
        deadline = time.monotonic() + 30
        while not self.run(f"Boolean({condition})"):
            assert time.monotonic() < deadline, f"this never came true: {condition}"
            time.sleep(0.02)

    def load(self):
        self.run("window.isOld = true")
        self.call("Page.navigate", url=self.browser.address)
        self.wait_for("!window.isOld && document.querySelector('h1')")

    def open_save(self, saved):
        self.load()
        self.run(f"localStorage.setItem('all-mirrors', {json.dumps(json.dumps(saved))})")
        self.load()

    def open_game(self, moves, booked_week=8):
        self.open_save({"game": {"seed": 7, "booked_week": booked_week, "moves": moves}})

    def click(self, *targets):
        """A target is an id such as "#line-c2", or the name of a button."""
        for target in targets:
            element = f"document.querySelector('{target}')" if target.startswith("#") else f"""
                [...document.querySelectorAll('button')].findLast(
                    it => (it.ariaLabel ?? it.textContent.trim()) == {json.dumps(target)})"""
            self.wait_for(element)
            self.run(f"{element}.click()")
            self.run("new Promise(done => requestAnimationFrame(() => requestAnimationFrame(done)))")

    def read_screenshot(self, name, reader):
        """Gives what `reader` returns, which is a JavaScript function of a canvas with the screenshot.

        The screenshot is also saved in tmp/screenshots, to be looked at.
        """
        png = self.call("Page.captureScreenshot")["data"]
        os.makedirs("tmp/screenshots", exist_ok=True)
        with open(f"tmp/screenshots/{name}.png", "wb") as file:
            file.write(base64.b64decode(png))
        return self.run(f"({DRAW})({json.dumps(png)}).then({reader})")


@contextlib.contextmanager
def open_browser():
    files = functools.partial(Files, directory=os.environ["SITE"])
    with http.server.ThreadingHTTPServer(("127.0.0.1", 0), files) as server:
        threading.Thread(target=server.serve_forever, daemon=True).start()
        with tempfile.TemporaryDirectory(ignore_cleanup_errors=True) as profile:
            browser = Browser(profile, f"http://127.0.0.1:{server.server_port}/")
            try:
                yield browser
            finally:
                browser.process.terminate()
                browser.process.wait()
                server.shutdown()
