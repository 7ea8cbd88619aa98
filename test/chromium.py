"""Drives the built site in Chromium, for what a page test can't do: a swipe that's still moving
when it ends, a reset of the graphics, two tabs acting at once, and another font."""
import contextlib
import fcntl
import functools
import http.server
import json
import os
import select
import shutil
import subprocess
import sys
import tempfile
import threading
import time


class QuietHandler(http.server.SimpleHTTPRequestHandler):
    def log_message(self, *_):
        pass


class Browser:
    def __init__(self, address, commands, replies):
        self.address, self.commands, self.replies = address, commands, replies
        self.sent, self.unread = 0, b""

    def post(self, method, session=None, **params):
        self.sent += 1
        message = {"id": self.sent, "method": method, "params": params}
        if session:
            message["sessionId"] = session
        self.commands.write(json.dumps(message).encode() + b"\0")
        self.commands.flush()

    def call(self, method, session=None, **params):
        self.post(method, session, **params)
        while True:
            while b"\0" not in self.unread:
                assert select.select([self.replies], [], [], 60)[0], f"{method} got no reply"
                more = os.read(self.replies, 1 << 20)
                assert more, "Chromium has stopped"
                self.unread += more
            text, self.unread = self.unread.split(b"\0", 1)
            reply = json.loads(text)
            if reply.get("id") == self.sent:
                assert "error" not in reply, f"{method}: {reply['error']}"
                return reply["result"]

    @contextlib.contextmanager
    def device(self, width=1280, height=800, touch=False):
        """Gives a function that opens a page in a new tab, on a device with nothing saved."""
        context = self.call("Target.createBrowserContext")
        yield lambda page: Tab(self, context, width, height, touch).visit(page)
        self.call("Target.disposeBrowserContext", **context)


@contextlib.contextmanager
def start(*flags):
    handler = functools.partial(QuietHandler, directory=os.environ["SITE"])
    server = http.server.ThreadingHTTPServer(("127.0.0.1", 0), handler)
    threading.Thread(target=server.serve_forever, daemon=True).start()

    # Chromium reads commands from descriptor 3, and replies on 4. It stops when they're closed.
    (its_input, commands), (replies, its_output) = os.pipe(), os.pipe()

    def connect():
        ends = [fcntl.fcntl(end, fcntl.F_DUPFD, 5) for end in (its_input, its_output)]
        os.dup2(ends[0], 3)
        os.dup2(ends[1], 4)

    with tempfile.TemporaryDirectory(ignore_cleanup_errors=True) as profile:
        program = os.environ.get("CHROME_PATH") or shutil.which("chromium") or "google-chrome"
        sandbox = ["--no-sandbox"] if os.environ.get("STET_NO_BROWSER_SANDBOX") == "1" else []

        # Unlike a phone's, this Chromium would take a swipe across the desk to mean Back.
        as_phone = "--disable-features=OverscrollHistoryNavigation"
        process = subprocess.Popen(
            [program, "--headless", "--remote-debugging-pipe", f"--user-data-dir={profile}",
             "--mute-audio", "--disable-background-networking", as_phone, *sandbox, *flags],
            preexec_fn=connect, close_fds=False, stdout=subprocess.DEVNULL,
            stderr=subprocess.DEVNULL)
        os.close(its_input)
        os.close(its_output)
        with open(commands, "wb") as pipe:
            try:
                yield Browser(f"http://127.0.0.1:{server.server_port}", pipe, replies)
            finally:
                pipe.close()
                process.wait(30)


def button(label):
    return f"[aria-label='{label}']"


def move_button(move):
    """The button for a move that's written as its token shows it, such as C1, C|D or 3|4."""
    if "|" not in move:
        return button(f"Ink {move}")
    lines = "rows" if move[0].isdigit() else "columns"
    return button(f"Fold between {lines} {move.replace('|', ' and ')}")


UNDO = ".controls button:nth-child(1)"
RESTART = ".controls button:nth-child(3)"


class Tab:
    def __init__(self, browser, context, width, height, touch):
        self.browser, self.touch = browser, touch
        target = browser.call("Target.createTarget", url="about:blank", newWindow=True, **context)
        self.session = browser.call("Target.attachToTarget", flatten=True, **target)["sessionId"]
        self.call("Emulation.setTouchEmulationEnabled", enabled=touch, maxTouchPoints=5)
        self.resize(width, height)

    def call(self, method, **params):
        return self.browser.call(method, self.session, **params)

    def resize(self, width, height):
        self.call("Emulation.setDeviceMetricsOverride", width=width, height=height,
                  deviceScaleFactor=1, mobile=self.touch)

    def run(self, script):
        reply = self.call("Runtime.evaluate", expression=script, awaitPromise=True,
                          returnByValue=True)
        assert "exceptionDetails" not in reply, f"{script}: {reply['result']}"
        return reply["result"].get("value")

    def on_all(self, selector, value):
        """Works out `value` for each match, which it calls `it`."""
        matches = f"document.querySelectorAll({json.dumps(selector)})"
        return self.run(f"[...{matches}].map(it => {value})")

    def settle(self):
        self.run("new Promise(done => requestAnimationFrame(() => requestAnimationFrame(done)))")

    def visit(self, page):
        self.run("window.has_been_left = true")
        self.call("Page.navigate", url=f"{self.browser.address}/?page={page}")
        assert eventually(True, lambda: self.run(
            "!window.has_been_left && !!document.querySelector('.spot')")), f"{page} didn't open"
        self.settle()
        return self

    def texts(self, selector):
        return self.on_all(selector, "it.textContent")

    def tokens(self):
        return " ".join(self.texts(".token"))

    def to_fill(self):
        return int(self.texts(".tally dd")[2])

    def wet_for(self, moves):
        squares = self.on_all(f"[aria-description='ink, wet for {moves}']", "it.ariaLabel.slice(4)")
        return " ".join(sorted(squares))

    def box(self, selector):
        [box] = self.on_all(selector, "it.getBoundingClientRect().toJSON()")
        return box

    def middle(self, selector):
        box = self.box(selector)
        return box["x"] + box["width"] / 2, box["y"] + box["height"] / 2

    def press(self, selector):
        """Presses a button as a key would, wherever it is."""
        assert len(self.on_all(selector, "it.click()")) == 1, f"{selector} isn't one button"

    def play(self, moves):
        buttons = json.dumps([move_button(move) for move in moves.split()])
        self.run(f"for (const it of {buttons}) document.querySelector(it).click()")
        self.settle()

    def fingers(self, kind, points, at, waits=True):
        """Each event is dated, so that a busy machine doesn't slow the gesture down."""
        time.sleep(max(at - time.time(), 0))
        send = self.browser.call if waits else self.browser.post
        send("Input.dispatchTouchEvent", self.session, type=f"touch{kind}", timestamp=at,
             touchPoints=[{"id": n, "x": x, "y": y} for n, (x, y) in enumerate(points)])

    def tap(self, point, at=None):
        at = at or time.time()
        self.fingers("Start", [point], at)
        self.fingers("End", [], at + 0.03)

    def double_press(self, point, gap=0.15):
        """A double tap or a double click. It stays where it is, even if the page moves."""
        began = time.time()
        for count, at in [(1, began), (2, began + gap)]:
            if self.touch:
                self.tap(point, at)
            else:
                time.sleep(max(at - time.time(), 0))
                for kind in ["mousePressed", "mouseReleased"]:
                    self.call("Input.dispatchMouseEvent", type=kind, x=point[0], y=point[1],
                              button="left", clickCount=count, timestamp=at)
            self.settle()

    def swipe(self, *paths, seconds=0.1, waits=True):
        """Moves a finger along each (from, to), and lifts them while they're still moving. Unless
        it `waits`, it goes on whether or not the page keeps up."""
        began, steps = time.time(), max(round(seconds / 0.016), 3)
        self.fingers("Start", [origin for origin, _ in paths], began, waits)
        for step in range(1, steps + 1):
            share = step / steps
            points = [(x + (to_x - x) * share, y + (to_y - y) * share)
                      for (x, y), (to_x, to_y) in paths]
            self.fingers("Move", points, began + seconds * share, waits)
        self.fingers("End", [], began + seconds)


def eventually(expected, read, seconds=10):
    deadline = time.monotonic() + seconds
    while (found := read()) != expected and time.monotonic() < deadline:
        time.sleep(0.02)
    return found


failures = []


def expect(what, read, expected, seconds=5):
    found = eventually(expected, read, seconds)
    if found != expected:
        failures.append(what)
        print(f"{what}: expected {expected!r}, found {found!r}", flush=True)
    return found == expected


def finish():
    sys.exit(f"{len(failures)} failed" if failures else 0)
