"""Drives the built site in a real Chromium, for what a page test can't make a browser do."""
import contextlib
import functools
import http.server
import json
import os
import shutil
import subprocess
import tempfile
import threading
import time

# These put 2D canvases on a GPU that's drawn in software, so that a crash wipes them.
FLAGS = [
    "--headless", "--no-sandbox", "--mute-audio", "--remote-debugging-pipe",
    "--use-angle=swiftshader", "--enable-unsafe-swiftshader", "--ignore-gpu-blocklist",
    "--enable-gpu-rasterization",
]


class QuietHandler(http.server.SimpleHTTPRequestHandler):
    def log_message(self, *_):
        pass


class Tab:
    def __init__(self, commands, replies, address):
        self.commands, self.replies, self.address = commands, replies, address
        self.unread, self.last_id, self.session = b"", 0, None
        target = self.send("Target.createTarget", url="about:blank")["targetId"]
        self.session = self.send("Target.attachToTarget", targetId=target, flatten=True)["sessionId"]

    def send(self, method, **params):
        self.last_id += 1
        message = {"id": self.last_id, "method": method, "params": params}
        if not method.startswith(("Browser.", "Target.")):
            message["sessionId"] = self.session
        self.commands.write(json.dumps(message).encode() + b"\0")
        self.commands.flush()
        while True:
            while b"\0" not in self.unread:
                more = self.replies.read1()
                assert more, "Chromium has closed"
                self.unread += more
            text, self.unread = self.unread.split(b"\0", 1)
            reply = json.loads(text)
            if reply.get("id") == self.last_id:
                assert "error" not in reply, (method, reply["error"])
                return reply["result"]

    def run(self, script):
        reply = self.send("Runtime.evaluate", expression=script, returnByValue=True, awaitPromise=True)
        assert "exceptionDetails" not in reply, (script, reply["exceptionDetails"])
        return reply["result"].get("value")

    def wait_until(self, script, seconds=60):
        deadline = time.monotonic() + seconds
        while not self.run(script):
            assert time.monotonic() < deadline, f"never true: {script}"
            time.sleep(0.1)

    def visit(self, path):
        self.send("Page.navigate", url=self.address + path)
        self.wait_until("document.readyState == 'complete'")

    def click(self, label):
        button = f"""[...document.querySelectorAll('button')].findLast(
            it => (it.ariaLabel ?? it.textContent).startsWith({json.dumps(label)}))"""
        self.wait_until(f"!!{button}")
        self.run(f"{button}.click()")

    def text(self, selector):
        return self.run(f"document.querySelector({json.dumps(selector)})?.textContent")


@contextlib.contextmanager
def open_tab():
    """Serves $SITE, and gives a blank tab in a new browser."""
    program = os.environ.get("CHROME_PATH") or shutil.which("chromium") or shutil.which("google-chrome")
    handler = functools.partial(QuietHandler, directory=os.environ["SITE"])
    with http.server.ThreadingHTTPServer(("127.0.0.1", 0), handler) as server:
        threading.Thread(target=server.serve_forever, daemon=True).start()
        with tempfile.TemporaryDirectory(ignore_cleanup_errors=True) as profile:
            # Chromium takes its commands from descriptor 3, and replies on 4.
            browser = subprocess.Popen(
                ["sh", "-c", 'exec "$@" 3<&0 4>&1 </dev/null >/dev/null 2>&1', "sh",
                 program, *FLAGS, f"--user-data-dir={profile}"],
                stdin=subprocess.PIPE, stdout=subprocess.PIPE,
            )
            try:
                yield Tab(browser.stdin, browser.stdout, f"http://127.0.0.1:{server.server_port}")
            finally:
                browser.terminate()
                browser.wait()
                server.shutdown()
