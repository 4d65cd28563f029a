"""Opens the built site in Chromium, for what a page test can't do."""
import contextlib
import functools
import http.server
import json
import os
import shutil
import signal
import subprocess
import sys
import tempfile
import threading
import time

# A script gives up after this many seconds, and a wait after this many.
TIME_LIMIT = 300
WAIT_LIMIT = 60


class QuietFiles(http.server.SimpleHTTPRequestHandler):
    def log_message(self, *_):
        pass


class Tab:
    """Speaks the DevTools protocol, over the pipes that Chromium reads and writes."""

    def __init__(self, commands, replies):
        self.commands, self.replies = commands, replies
        self.unread, self.last_id, self.session = b"", 0, {}
        target = self.send("Target.createTarget", url="about:blank")
        self.session = self.send("Target.attachToTarget", flatten=True, **target)

    def send(self, method, **params):
        self.last_id += 1
        command = {"id": self.last_id, "method": method, "params": params, **self.session}
        self.commands.write(json.dumps(command).encode() + b"\0")
        self.commands.flush()
        while True:
            while b"\0" not in self.unread:
                more = self.replies.read1()
                assert more, "Chromium stopped"
                self.unread += more
            text, self.unread = self.unread.split(b"\0", 1)
            reply = json.loads(text)
            if reply.get("id") == self.last_id:
                assert "error" not in reply, reply
                return reply["result"]

    def run(self, code):
        reply = self.send(
            "Runtime.evaluate", expression=code, awaitPromise=True, returnByValue=True, userGesture=True
        )
        assert "exceptionDetails" not in reply, reply
        return reply["result"].get("value")

    def wait_until(self, what, condition):
        deadline = time.monotonic() + WAIT_LIMIT
        while not condition():
            assert time.monotonic() < deadline, f"gave up waiting until {what}"
            time.sleep(0.05)

    def settle(self):
        """Waits until the page has drawn what it has been told."""
        self.run("new Promise(done => requestAnimationFrame(() => requestAnimationFrame(done)))")

    def text(self, selector):
        return self.run(f"document.querySelector({json.dumps(selector)})?.textContent.trim()")

    def click(self, label):
        self.run(f"""[...document.querySelectorAll("button")]
            .find(button => (button.ariaLabel ?? button.textContent.trim()) == {json.dumps(label)})
            .click()""")
        self.settle()

    def choices(self):
        """All that the page says and is set to, which shows whatever the person has chosen."""
        return self.run("""[
            document.querySelector(".time-axis").ariaLabel,
            ...[...document.querySelectorAll("input")]
                .map(field => `${field.ariaLabel}: ${field.value} ${field.checked}`),
            ...[...document.querySelectorAll("[aria-pressed=true], [aria-selected=true], [aria-sort]")]
                .map(control => `${control.textContent} is on ${control.ariaSort}`),
            ...[...document.querySelectorAll("hgroup, .readout, .cell, .recipe, .trial")]
                .map(part => part.textContent),
            `working: ${document.querySelector(".spinner") != null}`,
        ]""")

    def expect_choices(self, expected, after):
        found = self.choices()
        changed = [line for line in found if line not in expected]
        assert found == expected, f"after {after}, the page has {changed}"

    def ignore_the_stretch(self):
        self.click("Ignore its cells")
        self.wait_until("the score is ready", lambda: self.text(".score dd") == "15 cm")
        self.settle()


def skip(why):
    with open(os.environ["SKIP_FILE"], "w") as file:
        file.write(why)
    sys.exit(0)


@contextlib.contextmanager
def open_page(first_script=""):
    """Gives a tab in which the first rat is ready. `first_script` runs before the page's own."""
    names = [os.environ.get("CHROME_PATH", ""), "chromium", "chromium-browser", "google-chrome"]
    program = next(filter(None, map(shutil.which, names)), None) or skip("there's no Chromium")
    signal.signal(signal.SIGALRM, lambda *_: sys.exit("the script took too long"))
    signal.alarm(TIME_LIMIT)

    files = functools.partial(QuietFiles, directory=os.environ["SITE"])
    server = http.server.ThreadingHTTPServer(("127.0.0.1", 0), files)
    threading.Thread(target=server.serve_forever, daemon=True).start()

    # Chromium wants its commands on descriptor 3, and replies on 4. It ends when they're closed.
    # With less motion, the page's glides arrive at once.
    with tempfile.TemporaryDirectory(ignore_cleanup_errors=True) as profile, subprocess.Popen(
        ["sh", "-c", 'exec "$@" 3<&0 4>&1 </dev/null >/dev/null', "sh", program]
        + ["--headless", "--no-sandbox", "--disable-gpu", "--remote-debugging-pipe"]
        + ["--disable-background-networking", "--force-prefers-reduced-motion"]
        + ["--window-size=1280,800", f"--user-data-dir={profile}"],
        stdin=subprocess.PIPE,
        stdout=subprocess.PIPE,
        stderr=subprocess.DEVNULL,
    ) as browser:
        try:
            tab = Tab(browser.stdin, browser.stdout)
            tab.send("Page.enable")
            tab.send("Page.addScriptToEvaluateOnNewDocument", source=first_script)
            tab.send("Page.navigate", url=f"http://127.0.0.1:{server.server_port}/")
            tab.wait_until("the rat is ready", lambda: tab.text(".count strong") not in (None, "0"))
            tab.settle()
            yield tab
        finally:
            browser.terminate()
