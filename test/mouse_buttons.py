#!/usr/bin/env python3
"""A mouse with several buttons down, on the built site in Chromium.

A page test has only the left button, so this sends the others through Chromium's debugging pipe.
There's no GPU, so the clock stands still, and only the mouse changes the stall.
"""
import fcntl
import functools
import http.server
import itertools
import json
import os
import shutil
import signal
import subprocess
import sys
import tempfile
import threading
import time

BITS = {"left": 1, "right": 2, "middle": 4}
STREET = (8, 6.5)


class Site(http.server.SimpleHTTPRequestHandler):
    def log_message(self, *_):
        pass


class Tab:
    def __init__(self, chromium, profile, address):
        (its_input, commands), (replies, its_output) = os.pipe(), os.pipe()

        # Chromium takes its commands on descriptor 3, and replies on 4.
        def connect():
            ends = [fcntl.fcntl(end, fcntl.F_DUPFD, 5) for end in (its_input, its_output)]
            os.dup2(ends[0], 3)
            os.dup2(ends[1], 4)

        flags = ["--headless", "--no-sandbox", "--disable-gpu", "--disable-background-networking"]
        self.browser = subprocess.Popen(
            [chromium, *flags, "--remote-debugging-pipe", f"--user-data-dir={profile}"],
            preexec_fn=connect,
            close_fds=False,
            stderr=subprocess.DEVNULL,
        )
        os.close(its_input)
        os.close(its_output)
        self.commands, self.replies, self.unread = commands, replies, b""
        self.address, self.session, self.count = address, {}, 0
        self.down, self.at = set(), (0, 0)

        target = self.call("Target.createTarget", url="about:blank", newWindow=True, width=1280, height=800)
        self.session = self.call("Target.attachToTarget", **target, flatten=True)

    def call(self, method, **params):
        self.count += 1
        command = {"id": self.count, "method": method, "params": params, **self.session}
        os.write(self.commands, json.dumps(command).encode() + b"\0")
        while True:
            while b"\0" not in self.unread:
                self.unread += os.read(self.replies, 1 << 16) or sys.exit("Chromium has gone.")
            text, self.unread = self.unread.split(b"\0", 1)
            reply = json.loads(text)
            if reply.get("id") == self.count:
                return reply.get("result") if "error" not in reply else sys.exit(str(reply))

    def ask(self, expression):
        return self.call("Runtime.evaluate", expression=expression, returnByValue=True)["result"].get("value")

    def open_stall(self, tool):
        self.ask("window.isOld = true; localStorage.clear()")
        self.call("Page.navigate", url=self.address)
        while not self.ask("!window.isOld && !!localStorage.stall && !!document.querySelector('.tools')"):
            time.sleep(0.02)
        self.ask(f"[...document.querySelectorAll('.tools button')].find(it => it.innerText == '{tool}').click()")
        self.canvas = self.ask("document.querySelector('canvas').getBoundingClientRect().toJSON()")

    def send(self, kind, button):
        buttons = sum(BITS[name] for name in self.down)
        self.call("Input.dispatchMouseEvent", type=kind, x=self.at[0], y=self.at[1], button=button, buttons=buttons)

    # A place is (row, column), from 1. The numbers are those of site/src/scene/camera.stet.
    def move_to(self, place):
        box, (row, column) = self.canvas, place
        scale = min(box["width"] / 15.7, box["height"] / 11.8)
        self.at = (
            box["x"] + box["width"] / 2 + (column - 0.5 - 5.55) * scale,
            box["y"] + box["height"] / 2 + (row - 0.5 - 2.75) * scale,
        )
        self.send("mouseMoved", next((name for name in BITS if name in self.down), "none"))

    def press(self, button):
        self.down.add(button)
        self.send("mousePressed", button)

    def lift(self, button):
        self.down.remove(button)
        self.send("mouseReleased", button)

    def stall(self):
        return json.loads(self.ask("localStorage.stall"))["market"]["stall"]

    def close(self):
        self.session = {}
        os.write(self.commands, b'{"id":0,"method":"Browser.close"}\0')
        self.browser.wait()


def expect(what, seen, right):
    if seen != right:
        sys.exit(f"{what}: {seen}, and not {right}")


def gaps(stall):
    return [(tray // 12 + 1, tray % 12 + 1) for tray, cover in enumerate(stall["covers"]) if cover == "gap"]


def kind_at(stall, row, column):
    return (stall["trays"][(row - 1) * 12 + column - 1] or {}).get("kind")


def a_stroke_ends_though_the_middle_button_is_down(tab):
    tab.open_stall("Gap")
    tab.move_to((2, 1))
    tab.press("left")
    tab.press("middle")
    tab.lift("left")
    tab.move_to((2, 5))
    tab.lift("middle")
    expect("The gaps", gaps(tab.stall()), [(1, 7), (2, 1), (6, 8)])


def a_fruit_drops_though_the_middle_button_is_down(tab):
    tab.open_stall("Move")
    tab.move_to((2, 2))
    tab.press("left")
    tab.move_to((1, 2))
    tab.press("middle")
    tab.lift("left")
    expect("The dropped fruit", kind_at(tab.stall(), 1, 2), "banana")
    tab.move_to(STREET)
    tab.lift("middle")
    expect("The two trays", [kind_at(tab.stall(), row, 2) for row in (1, 2)], ["banana", "apple"])


# A drag from (2, 1) to (2, 4), on which each of `others` is pressed, or lifted if it's down.
def stall_after_drag(tab, tool, others):
    tab.open_stall(tool)

    # The menu would end the stroke. On Windows it doesn't open until the right button is lifted.
    tab.ask("addEventListener('contextmenu', it => { it.preventDefault(); it.stopPropagation() }, true)")
    tab.move_to((2, 1))
    tab.press("left")
    for column, button in enumerate(others, 2):
        tab.move_to((2, column))
        (tab.lift if button in tab.down else tab.press)(button)
    tab.move_to((2, 4))
    tab.lift("left")
    at_lift = tab.stall()
    for place in [(4, 6), STREET]:
        tab.move_to(place)
    for button in sorted(tab.down):
        tab.lift(button)
    return at_lift, tab.stall()


def other_buttons_make_no_difference_to_a_drag(tab):
    for tool in ["Move", "Bag", "Pear"]:
        plain, _ = stall_after_drag(tab, tool, [])
        for count in [1, 2]:
            for others in itertools.product(["middle", "right"], repeat=count):
                is_alike = [stall == plain for stall in stall_after_drag(tab, tool, others)]
                expect(f"{tool} with {others} is as with neither, at the lift and later", is_alike, [True, True])


def main():
    chromium = os.environ.get("CHROME_PATH") or shutil.which("chromium") or shutil.which("google-chrome")
    if not chromium:
        with open(os.environ["SKIP_FILE"], "w") as reason:
            reason.write("There's no Chromium.")
        return

    signal.signal(signal.SIGALRM, lambda *_: sys.exit("It took too long."))
    signal.alarm(300)
    server = http.server.ThreadingHTTPServer(("127.0.0.1", 0), functools.partial(Site, directory=os.environ["SITE"]))
    threading.Thread(target=server.serve_forever, daemon=True).start()
    with tempfile.TemporaryDirectory(ignore_cleanup_errors=True) as profile:
        tab = Tab(chromium, profile, f"http://127.0.0.1:{server.server_port}/")
        try:
            other_buttons_make_no_difference_to_a_drag(tab)
            a_stroke_ends_though_the_middle_button_is_down(tab)
            a_fruit_drops_though_the_middle_button_is_down(tab)
        finally:
            tab.close()


if __name__ == "__main__":
    main()
