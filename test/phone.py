#!/usr/bin/env python3
"""Plays the built site in a Chromium that acts as a phone.

A page test can resize its window, but it skips animations, and doesn't lay the page out as a phone
does. On a phone, anything that's wider than the screen, even for a moment, makes the window larger.
"""
import functools, http.server, json, os, shutil, signal, subprocess, sys, tempfile, threading, time


class Phone:
    """One tab, driven by the DevTools protocol, which Chromium reads from fd 3 and writes to fd 4."""

    def __init__(self, chromium, profile):
        self.process = subprocess.Popen(
            ["sh", "-c", 'exec "$@" 3<&0 4>&1 </dev/null >/dev/null 2>&1', "sh", chromium,
             "--headless", "--no-sandbox", "--remote-debugging-pipe", f"--user-data-dir={profile}"],
            stdin=subprocess.PIPE, stdout=subprocess.PIPE)
        self.calls, self.session = 0, {}
        tab = self.call("Target.createTarget", url="about:blank")
        self.session = self.call("Target.attachToTarget", flatten=True, **tab)

    def call(self, method, **params):
        self.calls += 1
        request = {"id": self.calls, "method": method, "params": params, **self.session}
        self.process.stdin.write(json.dumps(request).encode() + b"\0")
        self.process.stdin.flush()
        while True:
            text = bytearray()
            while (byte := self.process.stdout.read(1)) != b"\0":
                assert byte, "Chromium has gone"
                text += byte
            reply = json.loads(text)
            if reply.get("id") == self.calls:
                return reply.get("result", reply)

    def ask(self, script):
        reply = self.call("Runtime.evaluate", expression=script, awaitPromise=True, returnByValue=True)
        return reply.get("result", {}).get("value")

    def wait_for(self, selector):
        while not self.ask(f"!!document.querySelector({selector!r})"):
            time.sleep(0.05)

    def settle(self):
        """Waits for each animation that has an end, and then for a few frames."""
        self.ask("""(async () => {
          const frames = async () => { for (let i = 0; i < 3; i++) await new Promise(requestAnimationFrame) }
          await frames()
          const ending = document.getAnimations().filter(it => isFinite(it.effect.getComputedTiming().endTime))
          await Promise.allSettled(ending.map(it => it.finished))
          await frames()
        })()""")

    def open(self, query, width, height):
        """Opens a puzzle with nothing saved."""
        self.call("Page.navigate", url="about:blank")
        self.wait_for("body:empty")
        self.call("Storage.clearDataForOrigin", origin=URL, storageTypes="local_storage")
        self.call("Emulation.setDeviceMetricsOverride", width=width, height=height, deviceScaleFactor=1, mobile=True)
        self.call("Page.navigate", url=f"{URL}/?{query}")
        self.wait_for(".square")
        self.height = height

    def click(self, selector, button="left"):
        """Scrolls no further than it takes to reach the control."""
        x, y = self.ask(f"""{{
          const control = document.querySelector({selector!r})
          control.scrollIntoView({{ block: "nearest" }})
          const box = control.getBoundingClientRect();
          [box.x + box.width / 2, box.y + box.height / 2]
        }}""")
        for kind in ["mousePressed", "mouseReleased"]:
            self.call("Input.dispatchMouseEvent", type=kind, x=x, y=y, button=button, clickCount=1)
        self.settle()

    def box(self, selector):
        return self.ask(f"document.querySelector({selector!r}).getBoundingClientRect().toJSON()")

    def match(self, names):
        for name in names.split():
            self.click(f"[aria-label^='Handle {name[0]}, valve {name[1:]}:']", "right")

    def expect_whole_ending(self):
        box = self.box(".ending")
        assert 0 <= box["top"] and box["bottom"] <= self.height, \
            f"the ending runs from {box['top']} to {box['bottom']}, on a screen {self.height} high"
        assert self.ask("document.activeElement.matches('.ending')"), "the ending hasn't the keyboard"

    def close(self):
        self.process.stdin.close()  # Chromium ends when its pipe does.
        self.process.wait()


UNDO, CLEAR = ".tools > :nth-child(1)", ".tools > :nth-child(3)"
FOREMAN, SETTLE = ".foreman .primary", ".trial .primary"


def test_a_win_shows_the_whole_ending_and_so_does_undoing_a_clear(phone):
    phone.open("size=hamlet&no=3", 390, 844)
    phone.match("A4 B2 C1 D3")
    phone.expect_whole_ending()

    phone.click(CLEAR)
    assert phone.ask("!document.querySelector('.matched, dialog')"), "Clear didn't act at once"
    phone.click(UNDO)
    phone.expect_whole_ending()


def test_nothing_is_ever_wider_than_the_screen(phone):
    """Watches every frame while a way is found, a puzzle is won, and a solved one is opened."""
    for width, height in [(320, 568), (390, 844), (844, 390), (820, 1180)]:
        phone.open("size=hamlet&no=1", width, height)
        phone.ask("""window.widest = 0; (function watch() {
          widest = Math.max(widest, innerWidth, document.documentElement.scrollWidth)
          requestAnimationFrame(watch)
        })()""")

        for valve in [1, 4]:
            phone.click(f"[aria-label='Valve {valve}']")
        phone.match("A3 B1 C2 D4")
        widest = phone.ask("widest")
        assert widest == width, f"the page grew to {widest}, on a screen {width} wide"
        phone.expect_whole_ending()

        phone.click(".ending a")
        phone.click("[aria-label='Previous number']")
        assert phone.ask("[widest, scrollY, !!document.querySelector('.ending')]") == [width, 0, True]


def test_a_hint_shows_its_note_and_then_the_map(phone):
    phone.open("size=city&no=4711", 390, 844)
    phone.click(".slip:nth-child(5) header button")
    assert phone.box(".slip:first-child")["right"] < 0, "note 1 hasn't left the screen"
    phone.click(FOREMAN)
    note = phone.box(".slip.selected:first-child")
    assert 0 <= note["left"] and note["right"] <= 390, f"note 1 is at {note}"

    for _ in ["Tell me more", "Show me"]:
        phone.click(FOREMAN)
    paper = phone.box("#map-paper")
    assert 0 <= paper["top"] and paper["bottom"] <= 844, f"the map is at {paper}"


def test_the_button_that_settles_a_note_fits_and_leaves_the_map_alone(phone):
    phone.open("size=hamlet&no=1", 390, 844)
    before = phone.box(".map")
    for valve in [1, 4]:
        phone.click(f"[aria-label='Valve {valve}']")
    button = phone.box(SETTLE)
    assert 0 <= button["left"] and button["right"] <= 390, f"the button is at {button}"
    assert phone.box(".map") == before, "the map moved as the button came"

    phone.click(SETTLE)
    assert phone.ask("document.querySelectorAll('.crossed').length") == 8
    assert phone.box(".map") == before, "the map moved as the button went"


def test_the_foreman_stays_on_the_screen_as_he_speaks(phone):
    phone.open("size=hamlet&no=1", 390, 844)
    for valve in [1, 4]:
        phone.click(f"[aria-label='Valve {valve}']")
    phone.ask("scrollTo(0, document.documentElement.scrollHeight)")
    for stage in ["Hint", "Tell me more"]:
        phone.click(FOREMAN)
        card = phone.box(".foreman")
        assert 0 <= card["top"] and 842 < card["bottom"] <= 844, f"after {stage}, the card is at {card}"


class Site(http.server.SimpleHTTPRequestHandler):
    def log_message(self, *_):
        pass


names = [os.environ.get("CHROME"), os.environ.get("CHROME_PATH"), "chromium", "chromium-browser", "google-chrome"]
chromium = next(filter(None, (shutil.which(name) for name in names if name)), None) or sys.exit("no Chromium")
signal.alarm(300)

server = http.server.ThreadingHTTPServer(("127.0.0.1", 0), functools.partial(Site, directory=os.environ["SITE"]))
URL = f"http://127.0.0.1:{server.server_port}"
threading.Thread(target=server.serve_forever, daemon=True).start()
with tempfile.TemporaryDirectory(ignore_cleanup_errors=True) as profile:
    phone = Phone(chromium, profile)
    try:
        test_nothing_is_ever_wider_than_the_screen(phone)
        test_a_win_shows_the_whole_ending_and_so_does_undoing_a_clear(phone)
        test_a_hint_shows_its_note_and_then_the_map(phone)
        test_the_button_that_settles_a_note_fits_and_leaves_the_map_alone(phone)
        test_the_foreman_stays_on_the_screen_as_he_speaks(phone)
    finally:
        phone.close()
