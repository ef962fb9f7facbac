"""Opens the page in Chromium, for what a scene can't see: its pixels, and where each letter is."""
import json
import os
import shutil
import subprocess
import sys
import tempfile
import time
from contextlib import contextmanager
from pathlib import Path

from club import URL

FIRST_VISIBLE = "[...document.querySelectorAll(selector)].find(it => it.checkVisibility())"


class Tab:
    """Speaks the DevTools protocol, in which each message ends with a zero byte."""

    def __init__(self, process):
        self.process, self.unread, self.last_id, self.session = process, b"", 0, {}
        target = self.send("Target.createTarget", url="about:blank")
        self.session = self.send("Target.attachToTarget", flatten=True, **target)

    def send(self, method, **params):
        self.last_id += 1
        message = {"id": self.last_id, "method": method, "params": params} | self.session
        self.process.stdin.write(json.dumps(message).encode() + b"\0")
        self.process.stdin.flush()
        while True:
            while b"\0" not in self.unread:
                more = self.process.stdout.read1()
                assert more, "Chromium has stopped"
                self.unread += more
            text, self.unread = self.unread.split(b"\0", 1)
            reply = json.loads(text)
            if reply.get("id") == self.last_id:
                assert "result" in reply, reply
                return reply["result"]

    def run(self, function, *arguments):
        """Calls a JavaScript function in the page, and returns its result."""
        expression = f"({function})(...{json.dumps(arguments)})"
        reply = self.send("Runtime.evaluate", expression=expression, returnByValue=True, awaitPromise=True)
        assert "exceptionDetails" not in reply, reply
        return reply["result"].get("value")

    def wait_until(self, function, *arguments):
        for _ in range(1500):
            if self.run(function, *arguments):
                return
            time.sleep(0.02)
        raise TimeoutError(f"this never came true: {function} of {arguments}")

    def wait_for(self, selector):
        self.wait_until(f"selector => !!{FIRST_VISIBLE}", selector)

    def resize(self, width, height):
        self.send("Emulation.setDeviceMetricsOverride", width=width, height=height, deviceScaleFactor=1, mobile=False)

    def visit(self, person, path, until):
        """Opens a screen as this person, and waits for the element that `until` selects."""
        # An open page that found another person signed in could reload itself, in place of this visit.
        self.send("Page.navigate", url="about:blank")
        self.wait_until("() => location.href == 'about:blank'")
        for cookie in person.cookies:
            self.send("Network.setCookie", url=URL, name=cookie.name, value=cookie.value, secure=cookie.secure)
        self.send("Page.navigate", url=URL + path)

        # The server draws the screen first, and a click is lost until it's painted and its scripts have started.
        self.wait_until("() => performance.getEntriesByType('resource').some(it => it.name.includes('/_calls/live'))")
        self.run("() => new Promise(done => requestAnimationFrame(() => requestAnimationFrame(done)))")
        self.wait_for(until)

    def type(self, selector, text):
        self.run(f"selector => {FIRST_VISIBLE}.focus()", selector)
        self.send("Input.insertText", text=text)

    def click(self, selector, until):
        middle = self.run(
            f"""selector => {{
              const target = {FIRST_VISIBLE}
              target.scrollIntoView({{ block: "nearest", inline: "nearest", behavior: "instant" }})
              const box = target.getBoundingClientRect()
              return {{ x: box.x + box.width / 2, y: box.y + box.height / 2 }}
            }}""",
            selector,
        )
        for kind in ["mousePressed", "mouseReleased"]:
            self.send("Input.dispatchMouseEvent", type=kind, button="left", clickCount=1, **middle)
        self.wait_for(until)


@contextmanager
def open_tab():
    """Skips the script if there's no Chromium."""
    program = next(filter(None, map(shutil.which, ["chromium", "chromium-browser", "google-chrome"])), None)
    if not program:
        Path(os.environ["SKIP_FILE"]).write_text("it needs Chromium")
        sys.exit()

    with tempfile.TemporaryDirectory(ignore_cleanup_errors=True) as profile:
        flags = ["--headless", "--remote-debugging-pipe", "--no-proxy-server", f"--user-data-dir={profile}"]
        if os.environ.get("STET_NO_BROWSER_SANDBOX"):
            flags.append("--no-sandbox")

        # It takes messages on descriptor 3, and answers on 4.
        command = ["sh", "-c", 'exec "$@" 3<&0 4>&1 </dev/null >/dev/null 2>&1', "sh", program, *flags]
        with subprocess.Popen(command, stdin=subprocess.PIPE, stdout=subprocess.PIPE) as process:
            try:
                yield Tab(process)
            finally:
                process.terminate()
