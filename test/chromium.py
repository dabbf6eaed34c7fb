"""Drives the built site in Chromium, for what a page test can't set: the browser's font size, high
contrast mode and a restart of its graphics. `stet test --scripts` runs the scripts beside this."""

import base64
import contextlib
import functools
import http.server
import json
import os
import shutil
import subprocess
import tempfile
import threading
import time


class Tab:
    """One tab, which is reached by the DevTools protocol over a pair of pipes."""

    def __init__(self, requests, replies):
        self.requests, self.replies = requests, replies
        self.unread, self.last_id, self.session = b"", 0, None
        target = self.send("Target.createTarget", url="about:blank")["targetId"]
        self.session = self.send("Target.attachToTarget", targetId=target, flatten=True)["sessionId"]

    def send(self, method, **params):
        self.last_id += 1
        request = {"id": self.last_id, "method": method, "params": params}
        if self.session and not method.startswith(("Browser.", "SystemInfo.")):
            request["sessionId"] = self.session
        self.requests.write(json.dumps(request).encode() + b"\0")
        self.requests.flush()
        while True:
            while b"\0" not in self.unread:
                more = self.replies.read1()
                assert more, "Chromium has gone"
                self.unread += more
            text, self.unread = self.unread.split(b"\0", 1)
            reply = json.loads(text)
            if reply.get("id") == self.last_id:
                assert "error" not in reply, (method, reply)
                return reply["result"]

    def run(self, code):
        reply = self.send("Runtime.evaluate", expression=code, returnByValue=True, awaitPromise=True)
        assert "exceptionDetails" not in reply, (code, reply)
        return reply["result"].get("value")

    def wait_for(self, code):
        deadline = time.monotonic() + 120
        while not self.run(f"Boolean({code})"):
            assert time.monotonic() < deadline, f"never came true: {code}"
            time.sleep(0.05)

    def wait_for_drawing(self):
        self.run("new Promise(done => requestAnimationFrame(() => requestAnimationFrame(done)))")

    def resize(self, width, height):
        self.send("Emulation.setDeviceMetricsOverride",
                  width=width, height=height, deviceScaleFactor=1, mobile=False)
        self.wait_for_drawing()

    def set_media(self, features):
        self.send("Emulation.setEmulatedMedia",
                  features=[{"name": name, "value": value} for name, value in features.items()])
        self.wait_for_drawing()

    def texts(self, selector):
        return self.run(f"[...document.querySelectorAll({selector!r})].map(it => it.innerText)")

    def click(self, label):
        """Presses the button or the radio button whose name begins with `label`."""
        self.run(f"""[...document.querySelectorAll('button, input')]
            .find(it => (it.ariaLabel ?? it.innerText).trim().startsWith({label!r})).click()""")
        self.wait_for_drawing()

    def type(self, selector, text):
        self.run(f"""{{
            const field = document.querySelector({selector!r})
            field.value = {str(text)!r}
            field.dispatchEvent(new Event('input', {{ bubbles: true }}))
        }}""")

    def play(self, angle, power):
        """Makes a leap that succeeds, and waits for its card."""
        self.type("[aria-label=Angle]", angle)
        self.type("[aria-label=Power]", power)
        self.click("Leap")
        self.wait_for("document.querySelector('.verdict')")

    def make(self, name, numbers):
        self.click("Make a container")
        for i, number in enumerate(numbers):
            self.type(f".numbers label:nth-child({i + 1}) input", number)
        self.type("#draft-name", name)
        self.click("Save and play")

    def screenshot(self):
        return base64.b64decode(self.send("Page.captureScreenshot")["data"])


class QuietHandler(http.server.SimpleHTTPRequestHandler):
    def log_message(self, *_):
        pass


@contextlib.contextmanager
def open_game(*flags):
    """Opens the site that's in $SITE, with nothing saved."""
    program = (os.environ.get("CHROME_PATH") or shutil.which("chromium")
               or shutil.which("chromium-browser") or shutil.which("google-chrome"))
    assert program, "Chromium isn't on PATH or in CHROME_PATH"
    handler = functools.partial(QuietHandler, directory=os.environ["SITE"])
    with (http.server.ThreadingHTTPServer(("127.0.0.1", 0), handler) as server,
          tempfile.TemporaryDirectory(ignore_cleanup_errors=True) as profile):
        threading.Thread(target=server.serve_forever, daemon=True).start()

        # Chromium takes requests on descriptor 3, and replies on 4. Its sandbox won't run as root.
        browser = subprocess.Popen(
            ["sh", "-c", 'exec "$@" 3<&0 4>&1 >/dev/null', "sh", program, "--headless",
             "--remote-debugging-pipe", f"--user-data-dir={profile}", "--hide-scrollbars",
             "--mute-audio", "--disable-background-networking", *flags,
             *(["--no-sandbox"] if os.geteuid() == 0 else [])],
            stdin=subprocess.PIPE, stdout=subprocess.PIPE, stderr=subprocess.DEVNULL)
        try:
            tab = Tab(browser.stdin, browser.stdout)
            tab.resize(1280, 800)
            tab.send("Page.navigate", url=f"http://127.0.0.1:{server.server_port}/")
            tab.wait_for("document.querySelector('#room')")
            yield tab
        finally:
            browser.terminate()
            browser.wait()
            server.shutdown()
