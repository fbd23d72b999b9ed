"""Drives a headless Chromium through its debugging pipe, for what only a real browser can show."""
import contextlib
import json
import os
import pathlib
import shutil
import subprocess
import tempfile


class Tab:
    def __init__(self, process, folder):
        self.process, self.folder, self.unread, self.count, self.session = process, folder, b"", 0, {}
        target = self.call("Target.createTarget", url="about:blank")
        self.session = self.call("Target.attachToTarget", flatten=True, **target)
        self.call("Page.enable")

    def send(self, method, **params):
        self.count += 1
        request = {"id": self.count, "method": method, "params": params, **self.session}
        self.process.stdin.write(json.dumps(request).encode() + b"\0")
        self.process.stdin.flush()

    def receive(self):
        while b"\0" not in self.unread:
            more = self.process.stdout.read1()
            assert more, "Chromium has stopped"
            self.unread += more
        message, _, self.unread = self.unread.partition(b"\0")
        return json.loads(message)

    def call(self, method, **params):
        self.send(method, **params)
        reply = next(each for each in iter(self.receive, None) if each.get("id") == self.count)
        assert "error" not in reply and "exceptionDetails" not in reply["result"], reply
        return reply["result"]

    def open(self, svg, width=1920, height=1080):
        """Opens a picture as a file of its own, in a window of this size."""
        path = pathlib.Path(self.folder, f"{self.count}.svg")
        path.write_bytes(svg.encode())
        self.call("Emulation.setDeviceMetricsOverride", width=width, height=height, deviceScaleFactor=1, mobile=False)
        self.send("Page.navigate", url=path.as_uri())
        while self.receive().get("method") != "Page.loadEventFired" or self.run("location.href") != path.as_uri():
            pass

    def run(self, script):
        """In the script, `svg` is the picture, and `all` lists the elements that match a selector."""
        names = "const svg = document.documentElement, all = (which, where = svg) => [...where.querySelectorAll(which)]"
        return self.call("Runtime.evaluate", expression=f"{{ {names}; {script} }}", returnByValue=True)["result"].get("value")

    def play_to(self, seconds):
        self.run(f"svg.pauseAnimations(); svg.setCurrentTime({seconds})")

    def photograph(self, box):
        return self.call("Page.captureScreenshot", clip={**box, "scale": 1})["data"]


@contextlib.contextmanager
def tab():
    if not shutil.which("chromium"):
        pathlib.Path(os.environ["SKIP_FILE"]).write_text("Chromium isn't installed")
        raise SystemExit

    # It reads from descriptor 3 and writes to 4. Its sandbox can't start as root, and it only opens our own pictures.
    # If it repainted only what had changed, an edge's gray would depend on the frames before.
    flags = "--headless --no-sandbox --remote-debugging-pipe --disable-partial-raster"
    command = f'exec chromium {flags} --user-data-dir="$0" 3<&0 4>&1 >/dev/null 2>&1'
    with tempfile.TemporaryDirectory(ignore_cleanup_errors=True) as folder:
        with subprocess.Popen(["sh", "-c", command, folder], stdin=subprocess.PIPE, stdout=subprocess.PIPE) as process:
            yield Tab(process, folder)  # It quits when the pipe is closed.
