"""Drives a real Chromium for the scripts here, which do what a page test can't."""
import functools
import http.server
import json
import os
import shutil
import signal
import subprocess
import sys
import tempfile
import threading
import time


class QuietHandler(http.server.SimpleHTTPRequestHandler):
    def log_message(self, *_):
        pass


def serve_site():
    """Serves the built site until the script ends, and returns its address."""
    handler = functools.partial(QuietHandler, directory=os.environ["SITE"])
    server = http.server.ThreadingHTTPServer(("127.0.0.1", 0), handler)
    threading.Thread(target=server.serve_forever, daemon=True).start()
    return f"http://127.0.0.1:{server.server_port}"


def find_chromium():
    names = [os.environ.get("CHROME_PATH"), "chromium", "chromium-browser", "google-chrome"]
    found = next(filter(None, map(shutil.which, filter(None, names))), None)
    return found or sys.exit("This needs Chromium, on PATH or at CHROME_PATH.")


class Browser:
    """The end of its `with` block kills it, with no chance to save."""

    def __init__(self, profile):
        flags = ["--headless", "--no-sandbox", "--remote-debugging-pipe", f"--user-data-dir={profile}"]

        # Chromium takes commands on file 3, and answers on file 4.
        self.process = subprocess.Popen(
            ["sh", "-c", 'exec "$@" 3<&0 4>&1 >/dev/null 2>&1', "sh", find_chromium(), *flags],
            stdin=subprocess.PIPE,
            stdout=subprocess.PIPE,
            start_new_session=True,
        )
        self.calls = 0
        self.unread = b""

    def __enter__(self):
        return self

    def __exit__(self, *_):
        if self.process.poll() is None:
            os.killpg(self.process.pid, signal.SIGKILL)
            self.process.wait()

    def quit(self):
        self.call("Browser.close")
        self.process.wait()

    def call(self, method, session=None, **params):
        self.calls += 1
        command = {"id": self.calls, "method": method, "params": params}
        if session:
            command["sessionId"] = session
        self.process.stdin.write(json.dumps(command).encode() + b"\0")
        self.process.stdin.flush()
        while (reply := self.next_message()).get("id") != self.calls:
            pass
        assert "result" in reply, reply
        return reply["result"]

    def next_message(self):
        while b"\0" not in self.unread:
            self.unread += self.process.stdout.read1() or sys.exit("Chromium has stopped.")
        message, self.unread = self.unread.split(b"\0", 1)
        return json.loads(message)


class Tab:
    def __init__(self, browser, address, first_script=""):
        """`first_script` runs before the page's own."""
        target = browser.call("Target.createTarget", url="about:blank")["targetId"]
        session = browser.call("Target.attachToTarget", targetId=target, flatten=True)["sessionId"]
        self.call = functools.partial(browser.call, session=session)
        self.call("Page.enable")
        self.call("Page.addScriptToEvaluateOnNewDocument", source=first_script)
        self.call("Page.navigate", url=address)
        self.expect("#board")

    def evaluate(self, script):
        reply = self.call("Runtime.evaluate", expression=script, returnByValue=True, awaitPromise=True)
        assert "exceptionDetails" not in reply, reply
        return reply["result"].get("value")

    def expect(self, selector, count=1):
        """Waits until just this many elements match."""
        deadline = time.monotonic() + 20
        while (found := self.evaluate(f"document.querySelectorAll({selector!r}).length")) != count:
            assert time.monotonic() < deadline, f"{found} of {selector}, and not {count}"
            time.sleep(0.05)

    def resize(self, width, height):
        self.call("Emulation.setDeviceMetricsOverride", width=width, height=height, deviceScaleFactor=1, mobile=False)

    def press(self, key):
        code, text = {"Tab": (9, ""), "Enter": (13, "\r"), "Escape": (27, "")}[key]
        self.call("Input.dispatchKeyEvent", type="keyDown", key=key, windowsVirtualKeyCode=code, text=text)
        self.call("Input.dispatchKeyEvent", type="keyUp", key=key, windowsVirtualKeyCode=code)

    def press_in(self, selector, key):
        self.expect(selector)
        self.evaluate(f"document.querySelector({selector!r}).focus()")
        self.press(key)

    def click(self, selector):
        self.expect(selector)
        self.evaluate(clicking(selector))


def clicking(selector):
    """A script that clicks an element as a screen reader would. It's false if there's none."""
    click = "new PointerEvent('click', {bubbles: true})"
    return f"document.querySelector({selector!r})?.dispatchEvent({click})"


def labeled(start):
    return f'[aria-label^="{start}"]'


def run_in_fresh_profiles(*tests):
    """Gives each test an empty folder, for the browsers that it starts."""
    for test in tests:
        with new_profile() as profile:
            test(profile)


def run_in_fresh_browsers(*tests):
    """Gives each test a Browser that has never seen the page."""
    for test in tests:
        with new_profile() as profile, Browser(profile) as browser:
            test(browser)


def new_profile():
    return tempfile.TemporaryDirectory(ignore_cleanup_errors=True)
