"""Drives the built site in Chromium, for what a page test can't do to a browser."""
import contextlib
import functools
import http.server
import json
import os
import shutil
import signal
import subprocess
import sys
import tempfile
import threading
import time


class Files(http.server.SimpleHTTPRequestHandler):
    def log_message(self, *_):
        pass


class Tab:
    def __init__(self, commands, replies, address):
        self.commands, self.replies, self.address = commands, replies, address
        self.count, self.unread, self.session = 0, b"", None
        target = self.send("Target.createTarget", url="about:blank")["targetId"]
        self.session = self.send("Target.attachToTarget", targetId=target, flatten=True)["sessionId"]

    def send(self, method, **params):
        self.count += 1
        message = {"id": self.count, "method": method, "params": params}
        if self.session and not method.startswith("Browser."):
            message["sessionId"] = self.session
        os.write(self.commands, json.dumps(message).encode() + b"\0")
        while True:
            while b"\0" not in self.unread:
                more = os.read(self.replies, 1 << 20)
                assert more, "Chromium has gone"
                self.unread += more
            text, self.unread = self.unread.split(b"\0", 1)
            reply = json.loads(text)
            if reply.get("id") == self.count:
                if "error" in reply:
                    raise RuntimeError(reply["error"])
                return reply["result"]

    def value(self, code):
        reply = self.send("Runtime.evaluate", expression=code, returnByValue=True, awaitPromise=True)
        if "exceptionDetails" in reply:
            raise RuntimeError(reply["exceptionDetails"])
        return reply["result"].get("value")

    def wait_for(self, code):
        for _ in range(300):
            # There's no page to ask while the tab is between two.
            with contextlib.suppress(RuntimeError):
                if self.value(code):
                    return
            time.sleep(0.1)
        raise AssertionError(f"never true: {code}")

    def open_game(self):
        self.send("Page.navigate", url=self.address)
        self.wait_for("document.querySelector('.clock') != null")

    def text(self, selector):
        return self.value(f"document.querySelector('{selector}').textContent")

    def click_at(self, element, across=0.5, down=0.5):
        box = self.value(f"{element}.getBoundingClientRect().toJSON()")
        x, y = box["x"] + box["width"] * across, box["y"] + box["height"] * down
        for kind in ["mousePressed", "mouseReleased"]:
            self.send("Input.dispatchMouseEvent", type=kind, x=x, y=y, button="left", clickCount=1)

    def click(self, label):
        button = f"[...document.querySelectorAll('button')].find(b => b.textContent == '{label}')"
        self.wait_for(f"{button} != null")
        self.click_at(button)

    def toss(self, across, down):
        """Tosses at that share of the way across the yard and down it, and waits for it to stop."""
        lying = int(self.text(".tally > :last-child dd"))
        self.click_at("document.querySelector('canvas')", across, down)
        self.wait_for(f"document.querySelector('.tally > :last-child dd').textContent > {lying}")

    def skip_to_tomorrow(self):
        self.click("Call it a night")
        self.click("Go indoors")
        self.wait_for("document.querySelector('.ending') != null")

        # The results ignore a press in their first second, which a busy machine may stretch.
        while True:
            time.sleep(1.2)
            if self.value("document.querySelector('.ending') == null"):
                return
            self.click("Come back tomorrow")


@contextlib.contextmanager
def tab(*flags):
    names = [os.environ.get("CHROME"), os.environ.get("CHROME_PATH"), "chromium", "google-chrome"]
    program = next(filter(None, (shutil.which(name) for name in names if name)), None)
    assert program, "these tests need Chromium"
    signal.signal(signal.SIGALRM, lambda *_: sys.exit("timed out"))
    signal.alarm(240)

    files = functools.partial(Files, directory=os.environ["SITE"])
    server = http.server.ThreadingHTTPServer(("127.0.0.1", 0), files)
    threading.Thread(target=server.serve_forever, daemon=True).start()

    # Chromium reads its commands from descriptor 3, and replies on 4.
    with tempfile.TemporaryDirectory(ignore_cleanup_errors=True) as profile:
        browser = subprocess.Popen(
            ["sh", "-c", 'exec "$@" 3<&0 4>&1 </dev/null >/dev/null 2>&1', "sh", program]
            + ["--headless", "--no-sandbox", "--remote-debugging-pipe", "--window-size=1000,800"]
            + [f"--user-data-dir={profile}", *flags],
            stdin=subprocess.PIPE,
            stdout=subprocess.PIPE,
        )
        try:
            address = f"http://127.0.0.1:{server.server_port}/"
            yield Tab(browser.stdin.fileno(), browser.stdout.fileno(), address)
        finally:
            browser.terminate()
            browser.wait()
