"""Drives the built page in Chromium, for what a page test can't ask of a browser."""
import base64
import functools
import http.server
import json
import os
import shutil
import subprocess
import sys
import tempfile
import threading
import time


class QuietHandler(http.server.SimpleHTTPRequestHandler):
    def log_message(self, *_):
        pass


def find_chromium():
    names = [os.environ.get("CHROME_PATH"), os.environ.get("CHROME"), "chromium", "google-chrome"]
    for name in filter(None, names):
        if path := shutil.which(name):
            return path

    with open(os.environ["SKIP_FILE"], "w") as reason:
        reason.write("Chromium wasn't found.")
    sys.exit(0)


class Tab:
    """A target is a CSS selector, or a control's whole label after an equals sign."""

    def __enter__(self):
        chromium = find_chromium()
        handler = functools.partial(QuietHandler, directory=os.environ["SITE"])
        self.server = http.server.ThreadingHTTPServer(("127.0.0.1", 0), handler)
        threading.Thread(target=self.server.serve_forever, daemon=True).start()

        # Chromium listens on descriptors 3 and 4. It keeps its sandbox unless Stet's own tests don't.
        self.profile = tempfile.mkdtemp()
        flags = ["--headless", "--remote-debugging-pipe", f"--user-data-dir={self.profile}"]
        flags += ["--no-sandbox"] if os.environ.get("STET_NO_BROWSER_SANDBOX") == "1" else []
        command = ["sh", "-c", 'exec "$@" 3<&0 4>&1 >/dev/null 2>&1', "sh", chromium, *flags]
        self.browser = subprocess.Popen(command, stdin=subprocess.PIPE, stdout=subprocess.PIPE)
        self.sent, self.unread, self.session = 0, bytearray(), {}
        target = self.send("Target.createTarget", url="about:blank")
        self.session = self.send("Target.attachToTarget", flatten=True, **target)
        return self

    def __exit__(self, *_):
        self.browser.terminate()
        self.browser.wait()
        self.server.shutdown()
        shutil.rmtree(self.profile, ignore_errors=True)

    def send(self, method, **params):
        self.sent += 1
        message = {"id": self.sent, "method": method, "params": params, **self.session}
        self.browser.stdin.write(json.dumps(message).encode() + b"\0")
        self.browser.stdin.flush()
        while True:
            while b"\0" not in self.unread:
                more = self.browser.stdout.read1(1 << 20)
                assert more, "Chromium has stopped"
                self.unread += more
            text, self.unread = self.unread.split(b"\0", 1)
            reply = json.loads(text)
            if reply.get("id") == self.sent:
                assert "error" not in reply, reply
                return reply["result"]

    def run(self, script):
        reply = self.send("Runtime.evaluate", expression=script, returnByValue=True, awaitPromise=True)
        assert "exceptionDetails" not in reply, reply
        return reply["result"].get("value")

    def wait_until(self, condition):
        deadline = time.monotonic() + 30
        while not self.run(f"Boolean({condition})"):
            assert time.monotonic() < deadline, f"still waiting for {condition}"
            time.sleep(0.02)

    def settle(self):
        self.run("new Promise(done => requestAnimationFrame(() => requestAnimationFrame(done)))")

    def open(self, width, height):
        """Loads the page with no saved work."""
        self.send("Emulation.setDeviceMetricsOverride", width=width, height=height, deviceScaleFactor=1, mobile=False)
        self.run("if (location.host) { localStorage.clear(); sessionStorage.clear(); document.body.remove() }")
        self.send("Page.navigate", url=f"http://127.0.0.1:{self.server.server_port}/?{self.sent}")
        self.wait_until("document.querySelector('.lane')")

    def each(self, target, function):
        """What a JavaScript function gives for each element that matches."""
        if target.startswith("="):
            label = f"(it.ariaLabel ?? it.textContent.trim()) == {json.dumps(target[1:])}"
            matches = f"[...document.querySelectorAll('button, input, label')].filter(it => {label})"
        else:
            matches = f"[...document.querySelectorAll({json.dumps(target)})]"

        results = self.run(f"{matches}.map({function})")
        assert results, f"nothing matches {target}"
        return results

    def boxes(self, target):
        return self.each(target, "it => it.getBoundingClientRect().toJSON()")

    def activate(self, *targets):
        """Presses each target's first match, as a key would."""
        for target in targets:
            self.each(target, "(it, index) => index == 0 && it.click()")
            self.settle()

    def photograph(self):
        """Takes a picture of the window, and has Chromium decode it."""
        png = self.send("Page.captureScreenshot")["data"]
        width, pixels = self.run("""(async () => {
          const image = await createImageBitmap(new Blob([Uint8Array.fromBase64("%s")]))
          const pen = new OffscreenCanvas(image.width, image.height).getContext("2d")
          pen.drawImage(image, 0, 0)
          const { data } = pen.getImageData(0, 0, image.width, image.height)
          return [image.width, new Uint8Array(data).toBase64()]
        })()""" % png)
        return Picture(width, base64.b64decode(pixels))


class Picture:
    def __init__(self, width, pixels):
        self.width, self.pixels = width, pixels

    def colors(self, box):
        """The red, green and blue of each pixel in a box, row by row."""
        starts = (
            4 * (y * self.width + x)
            for y in range(round(box["top"]), round(box["bottom"]))
            for x in range(round(box["left"]), round(box["right"]))
        )
        return [self.pixels[start:start + 3] for start in starts]
