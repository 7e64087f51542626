"""Opens the built page in Chromium, for the few things that a test tab can't do."""
import contextlib
import fcntl
import functools
import http.server
import json
import os
import shutil
import subprocess
import tempfile
import threading
import time

# Frames come only when a test asks for them, so it's the same on a slow machine.
FRAMES = """
let waiting = [], now = 0
window.requestAnimationFrame = callback => waiting.push(callback)
window.passFrames = async (count, ms) => {
  for (let frame = 0; frame < count; frame++) {
    while (!waiting.length) await new Promise(done => setTimeout(done))
    now += ms
    for (const callback of waiting.splice(0)) callback(now)
    await new Promise(done => setTimeout(done))
  }
}
"""


class QuietFiles(http.server.SimpleHTTPRequestHandler):
    def log_message(self, *_):
        pass


class Pipe:
    """The line to a browser, which all its tabs share."""

    def __init__(self, browser):
        self.browser, self.unread, self.last_id = browser, b"", 0

    def next_message(self, is_wanted):
        while True:
            while b"\0" not in self.unread:
                more = self.browser.stdout.read(65536)
                assert more, "Chromium has stopped"
                self.unread += more
            text, self.unread = self.unread.split(b"\0", 1)
            if is_wanted(message := json.loads(text)):
                return message

    def send(self, request):
        self.last_id += 1
        self.browser.stdin.write(json.dumps({"id": self.last_id, **request}).encode() + b"\0")


class Tab:
    """Each has a window of its own."""

    def __init__(self, pipe, site, first_script=""):
        self.pipe, self.site, self.session = pipe, site, {}
        target = self.call("Target.createTarget", url="about:blank", newWindow=True)
        self.session = self.call("Target.attachToTarget", flatten=True, **target)
        self.call("Page.enable")
        self.call("Page.addScriptToEvaluateOnNewDocument", source=FRAMES + first_script)
        self.resize(640, 400)

    def resize(self, width, height):
        self.call(
            "Emulation.setDeviceMetricsOverride",
            width=width, height=height, deviceScaleFactor=1, mobile=False,
        )

    def another(self):
        return Tab(self.pipe, self.site)

    def send(self, method, **params):
        self.pipe.send({"method": method, "params": params, **self.session})

    def call(self, method, **params):
        self.send(method, **params)
        reply = self.pipe.next_message(lambda message: message.get("id") == self.pipe.last_id)
        assert "result" in reply, reply
        return reply["result"]

    def run(self, script):
        reply = self.call("Runtime.evaluate", expression=script, awaitPromise=True, returnByValue=True)
        assert "exceptionDetails" not in reply, reply
        return reply["result"].get("value")

    def words(self):
        return self.run("document.body.innerText")

    def saves(self):
        return self.run("Object.keys(localStorage).filter(key => key.includes('cellar/'))")

    def visit(self, query):
        self.send("Page.navigate", url=self.site + query)
        self.pipe.next_message(lambda message: message.get("method") == "Page.frameNavigated"
                               and message["params"]["frame"]["url"].startswith(self.site))
        self.pipe.next_message(lambda message: message.get("method") == "Page.loadEventFired")
        self.wait(1)

    def wait(self, seconds):
        self.run(f"passFrames({4 * seconds}, 250)")

    def wait_for(self, words):
        for _ in range(40):
            if words in self.words():
                return
            time.sleep(0.25)
            self.wait(0.25)
        raise AssertionError(f"the page says {self.words()!r}, and not {words!r}")

    def hold(self, key, code, seconds):
        """`key` is what's written on the key, and `code` is its place."""
        self.call("Input.dispatchKeyEvent", type="keyDown", key=key, code=code)
        self.wait(seconds)
        self.call("Input.dispatchKeyEvent", type="keyUp", key=key, code=code)


@contextlib.contextmanager
def device(is_timed=False):
    """Gives the site's address, and a folder for the browser to keep things in."""
    files = functools.partial(QuietFiles, directory=os.environ["SITE"])
    server = http.server.ThreadingHTTPServer(("127.0.0.1", 0), files)
    threading.Thread(target=server.serve_forever, daemon=True).start()
    try:
        with tempfile.TemporaryDirectory(ignore_cleanup_errors=True) as profile, open(__file__) as lock:
            # The scripts run side by side, but one that's timed has the machine to itself.
            fcntl.flock(lock, fcntl.LOCK_EX if is_timed else fcntl.LOCK_SH)
            yield f"http://127.0.0.1:{server.server_port}/", profile
    finally:
        server.shutdown()


@contextlib.contextmanager
def open_tab(site, profile, first_script=""):
    command = [
        os.environ.get("CHROME_PATH") or shutil.which("chromium"),
        "--headless",
        "--disable-background-networking",
        "--remote-debugging-pipe",
        f"--user-data-dir={profile}",
    ]
    if os.environ.get("STET_NO_BROWSER_SANDBOX"):
        command.append("--no-sandbox")

    # Chromium listens on file 3, and answers on file 4.
    browser = subprocess.Popen(
        ["sh", "-c", 'exec "$@" 3<&0 4>&1 >/dev/null 2>&1', "sh", *command],
        stdin=subprocess.PIPE,
        stdout=subprocess.PIPE,
        bufsize=0,
    )
    time_limit = threading.Timer(600, browser.kill)
    time_limit.start()
    try:
        yield Tab(Pipe(browser), site, first_script)
    finally:
        time_limit.cancel()
        browser.terminate()
        browser.wait()


@contextlib.contextmanager
def open_wheel(first_script="", is_timed=False):
    with device(is_timed) as (site, profile), open_tab(site, profile, first_script) as tab:
        tab.visit("?wheel=1")
        yield tab
