#!/usr/bin/env python3
"""Crashes Chromium's GPU process under the built page, and checks that the picture comes back.

That wipes every canvas, as a driver's reset does, and a page test has no step for it.
"""
import fcntl
import functools
import http.server
import json
import os
import shutil
import signal
import subprocess
import sys
import tempfile
import threading
import time

# This is a GPU in software, since a canvas that isn't on a GPU is never lost.
FLAGS = [
    "--headless",
    "--remote-debugging-pipe",
    "--enable-gpu",
    "--enable-gpu-rasterization",
    "--ignore-gpu-blocklist",
    "--use-angle=swiftshader",
    "--disable-gpu-process-crash-limit",
    "--force-prefers-reduced-motion",  # So that the picture holds still.
]

# The field's pixels, from a small copy of it.
THUMBNAIL = """(() => {
  const pen = new OffscreenCanvas(64, 64).getContext("2d");
  pen.drawImage(document.querySelector("canvas"), 0, 0, 64, 64);
  return [...pen.getImageData(0, 0, 64, 64).data];
})()"""


def skip(reason):
    with open(os.environ["SKIP_FILE"], "w") as file:
        file.write(reason)
    sys.exit(0)


def wait_until(what, condition, give_up=sys.exit):
    deadline = time.monotonic() + 60
    while not condition():
        if time.monotonic() > deadline:
            give_up(f"Gave up waiting until {what}.")
        time.sleep(0.2)


class Tab:
    """A Chromium of its own, which takes DevTools commands on file 3 and replies on file 4."""

    def __init__(self, profile):
        program = os.environ.get("CHROME_PATH") or shutil.which("chromium") or skip("No Chromium.")
        (its_input, commands), (replies, its_output) = os.pipe(), os.pipe()

        def hand_over_pipes():
            ends = [fcntl.fcntl(end, fcntl.F_DUPFD, 10) for end in (its_input, its_output)]
            os.dup2(ends[0], 3)
            os.dup2(ends[1], 4)

        as_root = ["--no-sandbox"] if os.geteuid() == 0 else []
        self.process = subprocess.Popen(
            [program, f"--user-data-dir={profile}", *FLAGS, *as_root],
            preexec_fn=hand_over_pipes,
            close_fds=False,
            stderr=subprocess.DEVNULL,
        )
        os.close(its_input)
        os.close(its_output)
        self.commands, self.replies, self.session = commands, open(replies, "rb"), {}
        target = self.call("Target.createTarget", url="about:blank")
        self.session = self.call("Target.attachToTarget", flatten=True, **target)

    def call(self, method, **params):
        command = {"id": 1, "method": method, "params": params, **self.session}
        os.write(self.commands, json.dumps(command).encode() + b"\0")
        while True:
            reply = json.loads(bytes(iter(lambda: self.replies.read(1)[0], 0)))
            if "id" in reply:
                return reply["result"]

    def run(self, script):
        reply = self.call("Runtime.evaluate", expression=script, returnByValue=True)
        return reply["result"].get("value")

    def has(self, selector):
        return self.run(f"document.querySelector({selector!r}) !== null")

    def click(self, selector):
        wait_until(f"{selector} can be clicked", lambda: self.has(f"{selector}:enabled"))
        self.run(f"document.querySelector({selector!r}).click()")

    def close(self):
        os.close(self.commands)
        self.process.wait()


def check_picture_comes_back(tab, name):
    def is_showing(picture):
        return all(abs(now - was) <= 8 for now, was in zip(tab.run(THUMBNAIL), picture))

    def is_still():
        picture = tab.run(THUMBNAIL)
        time.sleep(2)
        return is_showing(picture)

    wait_until(f"{name} is still", is_still)
    before = tab.run(THUMBNAIL)
    assert min(before[3::4]) > 0, f"Part of {name} was never drawn."

    tab.run("isLost = false; addEventListener('contextlost', () => isLost = true, true)")
    tab.call("Browser.crashGpuProcess")
    wait_until("the canvas is lost", lambda: tab.run("isLost"), give_up=skip)
    wait_until(f"{name} is back", lambda: is_showing(before))


def check_page(tab):
    wait_until("the maze stands", lambda: tab.has("canvas[aria-label='A corn maze']"))
    check_picture_comes_back(tab, "the standing maze")

    tab.click(".gate")
    wait_until("the water settles", lambda: tab.has(".gate.right, .gate.wrong"))
    check_picture_comes_back(tab, "the flood")

    tab.click(".actions .primary")
    wait_until("the mist is down", lambda: tab.has("canvas[aria-label='A field under mist']"))
    check_picture_comes_back(tab, "the mist")


def main():
    signal.alarm(400)
    files = functools.partial(http.server.SimpleHTTPRequestHandler, directory=os.environ["SITE"])
    server = http.server.ThreadingHTTPServer(("127.0.0.1", 0), files)
    threading.Thread(target=server.serve_forever, daemon=True).start()
    with tempfile.TemporaryDirectory(ignore_cleanup_errors=True) as profile:
        tab = Tab(profile)
        try:
            tab.call("Page.navigate", url=f"http://127.0.0.1:{server.server_port}/")
            check_page(tab)
        finally:
            tab.close()


main()
