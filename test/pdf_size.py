#!/usr/bin/env python3
"""Prints the built site's sewing order in Chromium, and checks that the PDF is fit for email.

A page test can see the print styles, but can't make a PDF.
"""
import base64
import functools
import http.server
import json
import os
import shutil
import subprocess
import sys
import tempfile
import threading
import time


class Quiet(http.server.SimpleHTTPRequestHandler):
    def log_message(self, *_):
        pass


class Tab:
    """Drives Chromium over its debugging pipe, and closing that pipe ends it."""

    def __init__(self, process):
        self.process, self.unread, self.session = process, b"", {}
        target = self.call("Target.createTarget", url="about:blank")
        self.session = self.call("Target.attachToTarget", flatten=True, **target)

    def call(self, method, **params):
        request = {"id": 1, "method": method, "params": params, **self.session}
        self.process.stdin.write(json.dumps(request).encode() + b"\0")
        self.process.stdin.flush()
        while True:
            chunks = [self.unread]
            while b"\0" not in chunks[-1]:
                chunks.append(self.process.stdout.read1(1 << 20) or sys.exit("Chromium has gone."))
            message, self.unread = b"".join(chunks).split(b"\0", 1)
            reply = json.loads(message)
            if "id" in reply:
                return reply["result"] if "result" in reply else sys.exit(f"{method}: {reply}")

    def run(self, script):
        return self.call("Runtime.evaluate", expression=script)["result"].get("value")

    def wait_for(self, selector):
        deadline = time.monotonic() + 60
        while not self.run(f"document.querySelector('{selector}') != null"):
            if time.monotonic() > deadline:
                sys.exit(f"The page never showed {selector}.")
            time.sleep(0.05)


def megabytes(tab, address):
    tab.call("Page.navigate", url=address)
    tab.wait_for(".arrange")
    tab.run("document.querySelector('[role=tab]:last-of-type').click()")
    tab.wait_for(".sheet")
    return len(base64.b64decode(tab.call("Page.printToPDF")["data"])) / 1e6


def check(tab, address):
    size = megabytes(tab, address)
    print(f"The sample: {size:.1f} MB, and it may be 3")
    return size <= 3


def main():
    names = [os.environ.get("CHROME_PATH"), "chromium", "chromium-browser", "google-chrome"]
    chromium = next((name for name in names if name and shutil.which(name)), None)
    if chromium is None:
        with open(os.environ["SKIP_FILE"], "w") as reason:
            reason.write("Chromium wasn't found.")
        return

    handler = functools.partial(Quiet, directory=os.environ["SITE"])
    server = http.server.ThreadingHTTPServer(("127.0.0.1", 0), handler)
    threading.Thread(target=server.serve_forever, daemon=True).start()
    with tempfile.TemporaryDirectory(ignore_cleanup_errors=True) as profile:
        flags = ["--headless", "--no-sandbox", "--remote-debugging-pipe", f"--user-data-dir={profile}"]
        command = ["sh", "-c", 'exec "$@" 3<&0 4>&1 >/dev/null 2>&1', "sh", chromium, *flags]
        with subprocess.Popen(command, stdin=subprocess.PIPE, stdout=subprocess.PIPE) as process:
            if not check(Tab(process), f"http://127.0.0.1:{server.server_port}/"):
                sys.exit("A sewing order is too large to send.")


main()
