"""Drives the built site in Chromium, for what a page test can't do: set the browser's font size
(large_text.py), time a pause (pauses.py), and enter text as a phone's keyboard does
(phone_keyboard.py)."""
import contextlib
import functools
import http.server
import json
import os
import shutil
import subprocess
import tempfile
import threading
import time


class QuietHandler(http.server.SimpleHTTPRequestHandler):
    def log_message(self, *_):
        pass


class Tab:
    def __init__(self, browser, origin):
        self.browser, self.origin = browser, origin
        self.session, self.last_id, self.unread = None, 0, b""
        target = self.call("Target.createTarget", url="about:blank")["targetId"]
        self.session = self.call("Target.attachToTarget", targetId=target, flatten=True)["sessionId"]

    def call(self, method, **params):
        self.last_id += 1
        request = {"id": self.last_id, "method": method, "params": params}
        if self.session:
            request["sessionId"] = self.session
        self.browser.stdin.write(json.dumps(request).encode() + b"\0")
        self.browser.stdin.flush()
        while True:
            while b"\0" not in self.unread:
                more = self.browser.stdout.read1()
                assert more, "Chromium has stopped"
                self.unread += more
            text, self.unread = self.unread.split(b"\0", 1)
            reply = json.loads(text)
            if reply.get("id") == self.last_id:
                assert "error" not in reply, reply
                return reply["result"]

    def evaluate(self, code):
        reply = self.call("Runtime.evaluate", expression=code, returnByValue=True, awaitPromise=True)
        assert "exceptionDetails" not in reply, reply
        return reply["result"].get("value")

    def set_screen(self, font_size, width, height):
        self.call("Page.setFontSizes", fontSizes={"standard": font_size})
        self.call("Emulation.setDeviceMetricsOverride",
                  width=width, height=height, deviceScaleFactor=1, mobile=False)

    def visit(self, query):
        # The last page's words mustn't be taken for the next one's.
        self.evaluate("document.body.replaceChildren()")
        self.call("Page.navigate", url=f"{self.origin}/?{query}")

    def report(self):
        """The headline in the bar, and the sentence that follows it."""
        return self.evaluate("[...document.querySelectorAll('.report > *')].map(it => it.innerText)")

    def wait_for(self, words):
        deadline = time.monotonic() + 60
        while words not in " ".join(self.report()):
            assert time.monotonic() < deadline, f"the bar says {self.report()}, and not {words!r}"
            time.sleep(0.02)

    def press(self, key, repeats=0):
        # A dialog closes only for a key that has Escape's number.
        number = 27 if key == "Escape" else 0
        for count in range(repeats + 1):
            self.call("Input.dispatchKeyEvent",
                      type="keyDown", key=key, windowsVirtualKeyCode=number, autoRepeat=count > 0)
        self.call("Input.dispatchKeyEvent", type="keyUp", key=key)

    def find(self, label):
        """The code that gives the control with this label."""
        return f"""[...document.querySelectorAll('button, .move')]
            .find(it => (it.ariaLabel ?? it.innerText) == {json.dumps(label)})"""

    def scroll_to(self, label):
        self.evaluate(f"{self.find(label)}.scrollIntoView({{ block: 'nearest' }})")

    def point_at(self, label):
        self.scroll_to(label)
        box = self.evaluate(f"{self.find(label)}.getBoundingClientRect().toJSON()")
        x, y = box["x"] + box["width"] / 2, box["y"] + box["height"] / 2
        self.call("Input.dispatchMouseEvent", type="mouseMoved", x=x, y=y)
        return x, y

    def click(self, label):
        x, y = self.point_at(label)
        for step in ["mousePressed", "mouseReleased"]:
            self.call("Input.dispatchMouseEvent", type=step, x=x, y=y, button="left", clickCount=1)


@contextlib.contextmanager
def open_tab():
    handler = functools.partial(QuietHandler, directory=os.environ["SITE"])
    server = http.server.ThreadingHTTPServer(("127.0.0.1", 0), handler)
    threading.Thread(target=server.serve_forever, daemon=True).start()
    program = os.environ.get("CHROME_PATH") or shutil.which("chromium")
    assert program, "Chromium isn't on the PATH, or named by CHROME_PATH"

    flags = ["--headless", "--remote-debugging-pipe"]
    if os.environ.get("STET_NO_BROWSER_SANDBOX") == "1":
        flags.append("--no-sandbox")

    # Chromium listens on descriptor 3, and answers on 4.
    command = ["sh", "-c", 'exec "$@" 3<&0 4>&1 >/dev/null 2>&1', "sh", program, *flags]
    with tempfile.TemporaryDirectory(ignore_cleanup_errors=True) as profile:
        with subprocess.Popen([*command, f"--user-data-dir={profile}"],
                              stdin=subprocess.PIPE, stdout=subprocess.PIPE) as browser:
            try:
                yield Tab(browser, f"http://127.0.0.1:{server.server_port}")
            finally:
                browser.terminate()
