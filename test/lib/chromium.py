"""Opens the built site in Chromium, for the scripts that judge the page by its pixels."""

import contextlib
import functools
import http.server
import json
import os
import shutil
import signal
import subprocess
import sys
import tempfile
import threading
import time


BOXES = """selector => [...document.querySelectorAll(selector)].map(element => {
  const {x, y, width, height} = element.getBoundingClientRect()
  return {text: element.textContent, x: x + scrollX, y: y + scrollY, width, height}
})"""

RESTYLE = """style => {
  const sheet = new CSSStyleSheet()
  sheet.replaceSync("* { transition: none !important; animation: none !important }" + style)
  document.adoptedStyleSheets = [sheet]
  return {width: innerWidth, height: document.documentElement.scrollHeight}
}"""

CONTRASTS = """async (one, other, boxes) => {
  const [first, second] = await Promise.all([one, other].map(async png => {
    const bytes = Uint8Array.from(atob(png), letter => letter.charCodeAt(0))
    const image = await createImageBitmap(new Blob([bytes]))
    const canvas = new OffscreenCanvas(image.width, image.height)
    const context = canvas.getContext("2d", {willReadFrequently: true})
    context.drawImage(image, 0, 0)
    return context
  }))
  const linear = v => v <= 10 ? v / 255 / 12.92 : ((v / 255 + 0.055) / 1.055) ** 2.4
  const light = (p, at) =>
    0.05 + 0.2126 * linear(p[at]) + 0.7152 * linear(p[at + 1]) + 0.0722 * linear(p[at + 2])
  return boxes.map(({x, y, width, height}) => {
    const [left, top] = [x, y].map(edge => Math.floor(edge * devicePixelRatio))
    const [right, bottom] = [x + width, y + height].map(edge => Math.ceil(edge * devicePixelRatio))
    const [a, b] = [first, second].map(context =>
      context.getImageData(left, top, Math.max(1, right - left), Math.max(1, bottom - top)).data)
    let most = 1
    for (let at = 0; at < a.length; at += 4) {
      const ratio = light(a, at) / light(b, at)
      most = Math.max(most, ratio, 1 / ratio)
    }
    return most
  })
}"""


class Tab:
    """One tab, driven by the DevTools protocol over a pair of pipes."""

    def __init__(self, commands, replies, origin):
        self.commands, self.replies, self.origin = commands, replies, origin
        self.sent, self.unread, self.session = 0, b"", {}
        target = self.send("Target.createTarget", url="about:blank")
        self.session = self.send("Target.attachToTarget", **target, flatten=True)

    def send(self, method, **params):
        self.sent += 1
        command = {"id": self.sent, "method": method, "params": params, **self.session}
        self.commands.write(json.dumps(command).encode() + b"\0")
        self.commands.flush()
        while True:
            while b"\0" not in self.unread:
                self.unread += self.replies.read1(1 << 20) or sys.exit("Chromium stopped")
            message, self.unread = self.unread.split(b"\0", 1)
            reply = json.loads(message)
            if reply.get("id") == self.sent:
                assert "error" not in reply, (method, reply)
                return reply["result"]

    def run(self, function, *arguments):
        """Calls a JavaScript function in the page, and waits for its result."""
        call = f"({function})(...{json.dumps(arguments)})"
        reply = self.send("Runtime.evaluate", expression=call, awaitPromise=True, returnByValue=True)
        assert "exceptionDetails" not in reply, reply
        return reply["result"].get("value")

    def settle(self):
        self.run("() => new Promise(done => requestAnimationFrame(() => setTimeout(done)))")

    def resize(self, width, height, pixel_ratio=1):
        self.send("Emulation.setDeviceMetricsOverride",
                  width=width, height=height, deviceScaleFactor=pixel_ratio, mobile=False)
        self.settle()

    def visit(self, link):
        """Opens a link, and waits until the whole winter has been invented."""
        self.send("Page.navigate", url=f"{self.origin}/{link}")
        while not self.run("() => !!document.querySelector('.tour button:enabled')"):
            time.sleep(0.05)
        self.settle()

    def click(self, selector):
        self.run("selector => document.querySelector(selector).click()", selector)
        self.settle()

    def boxes(self, selector):
        """The text and the place of each match, in pixels from the page's top left corner."""
        return self.run(BOXES, selector)

    def picture(self, style=""):
        """A PNG of the whole page, in base 64, with these rules added for the moment."""
        size = self.run(RESTYLE, style)
        self.settle()
        shot = self.send("Page.captureScreenshot", captureBeyondViewport=True, optimizeForSpeed=True,
                         clip={"x": 0, "y": 0, "scale": 1, **size})
        self.run(RESTYLE, "")
        return shot["data"]

    def contrasts(self, one, other, boxes):
        """In each box, the highest contrast ratio of a pixel in one picture to that in the other."""
        return self.run(CONTRASTS, one, other, boxes)


def report(faults):
    """Ends the script, which has passed if there are no faults."""
    for fault in faults[:20]:
        print(fault)
    sys.exit(f"{len(faults)} faults" if faults else 0)


class QuietFiles(http.server.SimpleHTTPRequestHandler):
    def log_message(self, *_):
        pass


@contextlib.contextmanager
def open_tab():
    """Serves the folder that SITE names. It gives up after five minutes."""
    signal.signal(signal.SIGALRM, lambda *_: sys.exit("the script ran out of time"))
    signal.alarm(300)
    program = os.environ.get("CHROME") or os.environ.get("CHROME_PATH") or shutil.which("chromium")
    assert program, "Chromium wasn't found on PATH, or by CHROME or CHROME_PATH"
    files = functools.partial(QuietFiles, directory=os.environ["SITE"])
    server = http.server.ThreadingHTTPServer(("127.0.0.1", 0), files)
    threading.Thread(target=server.serve_forever, daemon=True).start()
    with tempfile.TemporaryDirectory(ignore_cleanup_errors=True) as profile:
        # Chromium reads commands from descriptor 3, and writes its replies to 4.
        browser = subprocess.Popen(
            ["sh", "-c", 'exec "$@" 3<&0 4>&1 </dev/null >/dev/null 2>&1', "sh", program,
             "--headless", "--no-sandbox", "--hide-scrollbars", "--remote-debugging-pipe",
             "--disable-background-networking", f"--user-data-dir={profile}"],
            stdin=subprocess.PIPE, stdout=subprocess.PIPE)
        try:
            tab = Tab(browser.stdin, browser.stdout, f"http://127.0.0.1:{server.server_port}")
            tab.resize(1280, 800)
            yield tab
        finally:
            browser.terminate()
            browser.wait()
