#!/usr/bin/env python3
"""Plays the built page on other keyboards. A page test can't say where a key is, only what it types."""
import functools
import http.server
import json
import os
import subprocess
import tempfile
import threading
import time

# The numbers that these scenes are saved under.
FIRST_LIGHT = 0
PASSING_BY = 4_000_000_000


class QuietFiles(http.server.SimpleHTTPRequestHandler):
    def log_message(self, *_):
        pass


class Tab:
    """A tab in Chromium, which takes commands on file descriptor 3 and answers on 4."""

    def __init__(self, address, profile):
        chromium = os.environ.get("CHROME_PATH") or os.environ.get("CHROME") or "chromium"
        flags = ["--headless", "--no-sandbox", "--remote-debugging-pipe", f"--user-data-dir={profile}"]
        command = ["sh", "-c", 'exec "$@" 3<&0 4>&1 >/dev/null 2>&1', "sh", chromium, *flags]
        self.browser = subprocess.Popen(command, stdin=subprocess.PIPE, stdout=subprocess.PIPE)
        self.address, self.session, self.calls = address, {}, 0
        target = self.call("Target.createTarget", url="about:blank")
        self.session = self.call("Target.attachToTarget", flatten=True, **target)
        calm = {"name": "prefers-reduced-motion", "value": "reduce"}
        self.call("Emulation.setEmulatedMedia", features=[calm])
        self.visit()

    def call(self, method, **params):
        self.calls += 1
        request = {"id": self.calls, "method": method, "params": params, **self.session}
        self.browser.stdin.write(json.dumps(request).encode() + b"\0")
        self.browser.stdin.flush()
        while True:
            text = b""
            while (byte := self.browser.stdout.read(1)) != b"\0":
                assert byte, "Chromium has stopped"
                text += byte
            reply = json.loads(text)
            if reply.get("id") == self.calls:
                assert "result" in reply, reply
                return reply["result"]

    def read(self, script):
        reply = self.call("Runtime.evaluate", expression=script, awaitPromise=True, returnByValue=True)
        assert "exceptionDetails" not in reply, reply
        return reply["result"].get("value")

    def visit(self):
        self.call("Page.navigate", url=self.address)
        deadline = time.monotonic() + 60
        while not self.read("document.querySelector('canvas') !== null"):
            assert time.monotonic() < deadline, "the page never opened"
            time.sleep(0.05)

    def open_scene(self, number):
        self.read(f"localStorage.clear(); localStorage.progress = JSON.stringify({{current: {number}}})")
        self.visit()

    def press(self, typed, place, shift=False):
        """Presses the key that's in this letter's place on a US keyboard, and says what then holds."""
        for kind in ["keyDown", "keyUp"]:
            code = "Key" + place.upper()
            self.call("Input.dispatchKeyEvent", type=kind, key=typed, code=code, modifiers=8 * shift)
        return self.read("""new Promise(requestAnimationFrame).then(() => ({
            chosen: document.querySelector('footer .sr-only').textContent,
            view: document.querySelector('.banner span')?.textContent ?? '',
            spot: document.querySelector('.banner input')?.value ?? '',
            angle: JSON.parse(localStorage.unfinished ?? '{}').layouts?.[0]?.[1].her.pose.angle ?? 0,
        }))""")

    def close(self):
        self.session = {}
        self.call("Browser.close")
        self.browser.wait()


def expect(found, wanted, what):
    assert found == wanted, f"{what}: found {found!r}, and wanted {wanted!r}"


def test_russian_and_french(tab):
    tab.open_scene(FIRST_LIGHT)
    expect(tab.press("т", "n")["chosen"], "Anglerfish chosen", "т")
    expect(tab.press("у", "e")["angle"], 5, "у")
    expect(tab.press("Й", "q", shift=True)["angle"], 4, "Й")
    expect(tab.press("ц", "w")["view"], "Through Pip's eyes", "ц")
    expect(tab.press("a", "q")["angle"], 4, "the French a")
    expect(tab.press("q", "a")["angle"], 359, "the French q")


PLACES = "qweadn"

# What the keys in those places type, without Shift and then with it, and the US keys that they should
# act as. X does nothing in the game.
KEYBOARDS = {
    "Russian": ("йцуфвт ЙЦУФВТ", "qweadn QWEADN"),
    "Russian with Caps Lock": ("ЙЦУФВТ йцуфвт", "qweadn QWEADN"),
    "Greek": (";ςεαδν :΅ΕΑΔΝ", "xweadn XXEADN"),
    "Hebrew": ("/'קשגמ QWEADN", "xxeadn QWEADN"),
    "Arabic": ("ضصثشيى \u064e\u064b\u064f\u0650]آ", "qweadn QWEAXN"),
    "Hindi": ("\u094c\u0948\u093e\u094b\u094dल औऐआओअळ", "qweadn QWEADN"),
    "Thai": ('ๆไำฟก\u0e37 ๐"ฎฤฏ\u0e4c', "qweadn XXEADN"),
    "French": ("azeqdn AZEQDN", "azeqdn AZEQDN"),
    "Dvorak": ("',.aeb \"<>AEB", "xxxaeb XXXAEB"),
    "Turkish F": ("fgğuez FGĞUEZ", "fgxuez FGXUEZ"),
}


def play_every_key(tab, press):
    """Starts with her chosen and a swimmer held partway along its route, so that each key shows."""
    tab.open_scene(PASSING_BY)
    for letter in "nwddd":
        tab.press(letter, letter)
    return [(place, shift, press(place, shift)) for shift in [True, False] for place in "qeadnw"]


def test_keyboard(tab, name, types, acts_as):
    def letter(row, place, shift):
        return row.split()[shift][PLACES.index(place)]

    def press_here(place, shift):
        return tab.press(letter(types, place, shift), place, shift)

    def press_on_us(place, shift):
        typed = letter(acts_as, place, shift)
        return tab.press(typed, typed, shift)

    for found, wanted in zip(play_every_key(tab, press_here), play_every_key(tab, press_on_us)):
        expect(found, wanted, name)


def main():
    files = functools.partial(QuietFiles, directory=os.environ["SITE"])
    server = http.server.ThreadingHTTPServer(("127.0.0.1", 0), files)
    threading.Thread(target=server.serve_forever, daemon=True).start()
    with tempfile.TemporaryDirectory(ignore_cleanup_errors=True) as profile:
        tab = Tab(f"http://127.0.0.1:{server.server_port}/", profile)
        try:
            for name, (types, acts_as) in KEYBOARDS.items():
                test_keyboard(tab, name, types, acts_as)
            test_russian_and_french(tab)
        finally:
            tab.close()


main()
