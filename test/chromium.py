"""Serves the built site and drives a Chromium, for the scripts beside this."""
import contextlib, functools, http.server, json, os, shutil, signal, subprocess, sys, tempfile, threading, time
import page

PATIENCE = 300  # A script that spends this many seconds on one puzzle has hung.


class Tab:
    """One tab, driven by the DevTools protocol, which Chromium reads from fd 3 and writes to fd 4."""

    def __init__(self, chromium, profile, url):
        self.process = subprocess.Popen(
            ["sh", "-c", 'exec "$@" 3<&0 4>&1 </dev/null >/dev/null 2>&1', "sh", chromium,
             "--headless", "--no-sandbox", "--remote-debugging-pipe", f"--user-data-dir={profile}"],
            stdin=subprocess.PIPE, stdout=subprocess.PIPE)
        self.calls, self.session, self.url = 0, {}, url
        tab = self.call("Target.createTarget", url="about:blank")
        self.session = self.call("Target.attachToTarget", flatten=True, **tab)

    def call(self, method, **params):
        self.calls += 1
        request = {"id": self.calls, "method": method, "params": params, **self.session}
        self.process.stdin.write(json.dumps(request).encode() + b"\0")
        self.process.stdin.flush()
        while True:
            text = bytearray()
            while (byte := self.process.stdout.read(1)) != b"\0":
                assert byte, "Chromium has gone"
                text += byte
            reply = json.loads(text)
            if reply.get("id") == self.calls:
                return reply.get("result", reply)

    def ask(self, script):
        reply = self.call("Runtime.evaluate", expression=script, awaitPromise=True, returnByValue=True)
        assert "exceptionDetails" not in reply, reply["result"]
        return reply.get("result", {}).get("value")

    def wait_for(self, selector):
        while not self.count(selector):
            time.sleep(0.05)

    def settle(self):
        """Waits for each animation that has an end, and then for a few frames."""
        self.ask("""(async () => {
          const frames = async () => { for (let i = 0; i < 3; i++) await new Promise(requestAnimationFrame) }
          await frames()
          const ending = document.getAnimations().filter(it => isFinite(it.effect.getComputedTiming().endTime))
          await Promise.allSettled(ending.map(it => it.finished))
          await frames()
        })()""")

    def open(self, query, width, height, font_size=16, is_phone=True):
        """Opens a puzzle with nothing saved."""
        signal.alarm(PATIENCE)
        self.call("Page.navigate", url="about:blank")
        self.wait_for("body:empty")
        self.call("Storage.clearDataForOrigin", origin=self.url, storageTypes="local_storage")
        self.resize(width, height, is_phone)
        self.call("Page.navigate", url=f"{self.url}/?{query}")
        self.wait_for(page.SQUARE)
        self.ask(f"window.page = {json.dumps(page.SELECTORS)}")
        self.set_font_size(font_size)

    def set_font_size(self, pixels):
        """This is the size in the browser's settings."""
        self.call("Page.setFontSizes", fontSizes={"standard": pixels})
        self.settle()
        assert self.ask("getComputedStyle(document.documentElement).fontSize") == f"{pixels}px"

    def resize(self, width, height, is_phone):
        self.call("Emulation.setTouchEmulationEnabled", enabled=is_phone)
        self.call("Emulation.setDeviceMetricsOverride", width=width, height=height, deviceScaleFactor=1, mobile=is_phone)
        self.height = height

    def click(self, selector, button="left"):
        """Scrolls no further than it takes to reach the control."""
        x, y = self.ask(f"""{{
          const control = document.querySelector({selector!r})
          control.scrollIntoView({{ block: "nearest" }})
          const box = control.getBoundingClientRect();
          [box.x + box.width / 2, box.y + box.height / 2]
        }}""")
        for kind in ["mousePressed", "mouseReleased"]:
            self.call("Input.dispatchMouseEvent", type=kind, x=x, y=y, button=button, clickCount=1)
        self.settle()

    def box(self, selector):
        return self.ask(f"document.querySelector({selector!r}).getBoundingClientRect().toJSON()")

    def count(self, selector):
        return self.ask(f"document.querySelectorAll({selector!r}).length")

    def close(self):
        self.process.stdin.close()  # Chromium ends when its pipe does.
        self.process.wait()


class Site(http.server.SimpleHTTPRequestHandler):
    def log_message(self, *_):
        pass


@contextlib.contextmanager
def open_tab():
    names = [os.environ.get("CHROME"), os.environ.get("CHROME_PATH"), "chromium", "chromium-browser", "google-chrome"]
    chromium = next(filter(None, (shutil.which(name) for name in names if name)), None) or sys.exit("no Chromium")
    signal.alarm(PATIENCE)

    server = http.server.ThreadingHTTPServer(("127.0.0.1", 0), functools.partial(Site, directory=os.environ["SITE"]))
    threading.Thread(target=server.serve_forever, daemon=True).start()
    with tempfile.TemporaryDirectory(ignore_cleanup_errors=True) as profile:
        with contextlib.closing(Tab(chromium, profile, f"http://127.0.0.1:{server.server_port}")) as tab:
            yield tab
