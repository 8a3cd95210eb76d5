"""Drives the built page in a real Chromium, by the DevTools protocol.

Page tests take one step at a time, on a clock that stands still while the page works. These
scripts are for what they can't do: act while the page is busy, and restart the graphics.
"""
import contextlib
import functools
import http.server
import itertools
import json
import os
import pathlib
import queue
import shutil
import subprocess
import tempfile
import threading
import time
from concurrent.futures import Future, wait

PATIENCE = 120  # Seconds. Only a script that's failing waits this long.


def wait_until(is_so, what):
    deadline = time.time() + PATIENCE
    while not is_so():
        assert time.time() < deadline, f"gave up waiting until {what}"
        time.sleep(0.05)


class Handler(http.server.SimpleHTTPRequestHandler):
    def do_POST(self):
        """This is a page asking to be held up. It's answered once the script lets it go."""
        is_let_go = threading.Event()
        self.server.holds.put(is_let_go)
        is_let_go.wait(PATIENCE)
        self.send_response(204)
        self.end_headers()

    def log_message(self, *_):
        pass


class Browser:
    """A browser with empty storage, and a server for the site. Use it in a `with`."""

    def __init__(self):
        handler = functools.partial(Handler, directory=os.environ["SITE"])
        self.server = http.server.ThreadingHTTPServer(("127.0.0.1", 0), handler)
        self.server.holds = queue.Queue()
        threading.Thread(target=self.server.serve_forever, daemon=True).start()
        self.folder = tempfile.mkdtemp()
        self.ids, self.replies = itertools.count(1), {}

        # Chromium takes commands on descriptor 3 and answers on 4. With a GPU, one painting of a
        # picture could differ a little from the next.
        program = os.environ.get("CHROME_PATH") or os.environ.get("CHROME") or "chromium"
        self.process = subprocess.Popen(
            ["sh", "-c", 'exec "$@" 3<&0 4>&1 </dev/null >/dev/null', "sh", program, "--headless",
             "--no-sandbox", "--disable-gpu", "--remote-debugging-pipe",
             f"--user-data-dir={self.folder}/profile"],
            stdin=subprocess.PIPE, stdout=subprocess.PIPE, stderr=subprocess.DEVNULL)
        threading.Thread(target=self.read_replies, daemon=True).start()
        self.downloads = pathlib.Path(self.folder, "downloads")
        self.call("Browser.setDownloadBehavior", behavior="allow", downloadPath=str(self.downloads))

    def __enter__(self):
        return self

    def __exit__(self, *_):
        self.send("Browser.close")
        try:
            self.process.wait(10)
        except subprocess.TimeoutExpired:
            self.process.kill()
        self.server.shutdown()
        shutil.rmtree(self.folder, ignore_errors=True)

    def read_replies(self):
        unread = b""
        while chunk := self.process.stdout.read1():
            *messages, unread = (unread + chunk).split(b"\0")
            for message in map(json.loads, messages):
                if "id" in message:
                    self.replies.pop(message["id"]).set_result(message)

    def send(self, method, session=None, **params):
        """Sends a command, and doesn't wait for its reply."""
        message = {"id": next(self.ids), "method": method, "params": params}
        if session:
            message["sessionId"] = session
        reply = self.replies[message["id"]] = Future()
        self.process.stdin.write(json.dumps(message).encode() + b"\0")
        self.process.stdin.flush()
        return reply

    def call(self, method, session=None, **params):
        reply = self.send(method, session, **params).result(PATIENCE)
        assert "error" not in reply, (method, reply["error"])
        return reply["result"]

    @contextlib.contextmanager
    def held(self):
        """Waits until a page has called `hold`, and keeps it still until the `with` ends."""
        is_let_go = self.server.holds.get(timeout=PATIENCE)
        yield
        self.call("Browser.getVersion")  # By its reply, every press has been given its time.
        is_let_go.set()


class Tab:
    """The page, in a window of its own. A step waits for it, unless it says that it doesn't."""

    def __init__(self, browser, width=1280, height=800, pixel_ratio=1, has_touch=False, path=""):
        self.browser, self.has_touch = browser, has_touch
        self.address = f"http://127.0.0.1:{browser.server.server_port}/{path}"
        target = browser.call("Target.createTarget", url="about:blank", newWindow=True)
        self.session = browser.call("Target.attachToTarget", flatten=True, **target)["sessionId"]
        self.call("Emulation.setFocusEmulationEnabled", enabled=True)
        self.call("Emulation.setTouchEmulationEnabled", enabled=has_touch)
        self.call("Emulation.setDeviceMetricsOverride", width=width, height=height,
                  deviceScaleFactor=pixel_ratio, mobile=has_touch)
        self.load()

    def send(self, method, **params):
        return self.browser.send(method, self.session, **params)

    def call(self, method, **params):
        return self.browser.call(method, self.session, **params)

    def evaluate(self, script):
        reply = self.call("Runtime.evaluate", expression=script, awaitPromise=True,
                          returnByValue=True)
        assert "exceptionDetails" not in reply, reply
        return reply["result"].get("value")

    def load(self):
        self.call("Page.navigate", url=self.address)
        wait_until(lambda: self.count("svg"), "the page has opened")
        self.settle()

    def close(self):
        self.call("Page.close")

    def settle(self):
        """Waits until the page has drawn a few frames, and any dialog has stopped moving."""
        self.evaluate("""(async () => {
          for (let i = 0; i < 4; i++) await new Promise(requestAnimationFrame)
          await Promise.allSettled(document.getAnimations().map(animation => animation.finished))
        })()""")

    def wait_until_busy(self, seconds):
        """Waits until the page has been too busy to answer for this long."""
        wait_until(lambda: wait([self.send("Runtime.evaluate", expression="0")], seconds).not_done,
                   "the page is busy")

    def arrange_to_hold(self, script):
        """Runs a script that may call `hold`. See `Browser.held`."""
        self.evaluate("""{
          const hold = () => {
            const request = new XMLHttpRequest()
            request.open('POST', '/', false)
            request.send()
          }
          """ + script + "}")

    def count(self, selector):
        return self.evaluate(f"document.querySelectorAll({json.dumps(selector)}).length")

    def text(self, selector):
        return self.evaluate(f"document.querySelector({json.dumps(selector)}).textContent")

    def middle_of(self, label):
        """Where the control with this label is, in pixels of the window."""
        find = f"""[...document.querySelectorAll('button, #card')].find(
          control => (control.ariaLabel ?? control.textContent.trim()) == {json.dumps(label)})"""
        wait_until(lambda: self.evaluate(f"!!{find}"), f"there's a control called {label}")
        box = self.evaluate(f"""{find}.scrollIntoView({{ block: 'nearest' }}),
          {find}.getBoundingClientRect().toJSON()""")
        return box["x"] + box["width"] / 2, box["y"] + box["height"] / 2

    def press(self, *path):
        """Presses at one place, and lets go at the last. It doesn't wait for the page."""
        if self.has_touch:
            for kind, (x, y) in zip(["touchStart"] + ["touchMove"] * len(path), path):
                self.send("Input.dispatchTouchEvent", type=kind, touchPoints=[{"x": x, "y": y}])
            return self.send("Input.dispatchTouchEvent", type="touchEnd", touchPoints=[])
        steps = [("mousePressed", path[0]), *(("mouseMoved", place) for place in path[1:])]
        for kind, (x, y) in [*steps, ("mouseReleased", path[-1])]:
            reply = self.send("Input.dispatchMouseEvent", type=kind, x=x, y=y, button="left",
                              clickCount=1)
        return reply

    def press_key(self, key):
        """This doesn't wait for the page either."""
        code, text = {"Enter": (13, "\r"), "Escape": (27, "")}.get(key) or (ord(key), key)
        which = {"key": key, "windowsVirtualKeyCode": code}
        self.send("Input.dispatchKeyEvent", type="keyDown", text=text, **which)
        return self.send("Input.dispatchKeyEvent", type="keyUp", **which)

    def click(self, *labels):
        for label in labels:
            if self.has_touch:
                time.sleep(0.5)  # Any sooner, and this could be half of a double tap.
            self.press(self.middle_of(label)).result(PATIENCE)
            self.settle()

    def wait_for_the_table(self):
        wait_until(lambda: not self.count("dialog"), "the dialog has closed")
        self.settle()

    def new_card(self, choice):
        self.click("New card", choice)
        self.wait_for_the_table()

    def saved_moves(self):
        return self.evaluate("JSON.parse(localStorage.card).moves")

    def store_moves(self, moves):
        """Makes these moves the present card."""
        card = json.dumps({"moves": moves, "stock": "cream"})
        self.evaluate(f"localStorage.card = {json.dumps(card)}")
        self.load()

    def listed_moves(self):
        """The moves of each earlier card. They're read from storage, since opening one is slow."""
        return self.evaluate("""(async () => {
          const result = asked => new Promise(done => asked.onsuccess = () => done(asked.result))
          const storage = await result(indexedDB.open('stet-files/'))
          const files = await result(storage.transaction('files').objectStore('files').getAll())
          storage.close()
          return Promise.all(files.map(async file => (await new Response(file.body).json()).moves))
        })()""")

    def canvases(self):
        """A hash of what's on each canvas."""
        return self.evaluate("""Promise.all([...document.querySelectorAll('canvas')].map(
          async canvas => {
            const picture = new TextEncoder().encode(canvas.toDataURL())
            return new Uint32Array(await crypto.subtle.digest('SHA-256', picture))[0]
          }))""")

    def wait_until_still(self):
        """Waits until no dot is moving."""
        def is_still():
            before = self.canvases()
            self.settle()
            return self.canvases() == before

        wait_until(is_still, "the dots are at rest")

    @contextlib.contextmanager
    def graphics_away(self):
        """Restarts the browser's graphics, as a driver's reset does. The `with` begins once they've
        gone, and ends once they're back. After three restarts, Chromium gives up."""
        are_lost = """[...document.querySelectorAll('canvas')].some(
          canvas => canvas.getContext('2d').isContextLost())"""
        self.evaluate("""window.wereLost = false
          addEventListener('contextlost', () => wereLost = true, true)""")
        self.browser.send("Browser.crashGpuProcess")
        wait_until(lambda: self.evaluate("wereLost"), "the graphics have gone")
        yield
        wait_until(lambda: not self.evaluate(are_lost), "the graphics are back")
        self.settle()

    def download(self):
        """Presses Download, and gives the file. It's None if the page says that it couldn't."""
        self.click("Download")
        wait_until(lambda: not self.count("[aria-busy=true]"), "the page has made the file")
        notice = self.text("dialog [role=status]")
        file = self.browser.downloads / "confetti-card.png"
        if notice == "This browser couldn't make the file.":
            assert not file.exists()
            return None

        assert notice == "Downloaded as confetti-card.png.", notice
        wait_until(lambda: file.exists() and file.stat().st_size, "the file has been written")
        picture = file.read_bytes()
        file.unlink()
        return picture

    def draw_line(self, down=0):
        """Drags across the card's middle, or this many pixels below it."""
        x, y = self.middle_of("The card")
        self.press((x - 100, y + down), (x + 100, y + down)).result(PATIENCE)


def showers(count):
    """The moves of a card that's slow to open: showers, with a Slow coat before every six."""
    middle, moves = {"x": 525, "y": 375}, []
    for seed in range(count):
        if seed % 6 == 0:
            moves.append({"coat": "slow"})
        moves.append({"throw": {"from": middle, "to": middle, "amount": "shower",
                                "papers": ["cobalt"], "seed": seed}})
    return moves
