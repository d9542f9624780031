"""What the scripts share: a tab in Chromium, and quilts to open in it."""
import functools
import http.server
import json
import os
import shutil
import subprocess
import sys
import tempfile
import threading
import time


class Quiet(http.server.SimpleHTTPRequestHandler):
    def log_message(self, *_):
        pass


class Tab:
    """Drives Chromium over its debugging pipe, and closing that pipe ends it."""

    def __init__(self, process):
        self.process, self.unread, self.session = process, b"", {}
        target = self.call("Target.createTarget", url="about:blank")
        self.session = self.call("Target.attachToTarget", flatten=True, **target)

    def call(self, method, **params):
        request = {"id": 1, "method": method, "params": params, **self.session}
        self.process.stdin.write(json.dumps(request).encode() + b"\0")
        self.process.stdin.flush()
        while True:
            chunks = [self.unread]
            while b"\0" not in chunks[-1]:
                chunks.append(self.process.stdout.read1(1 << 20) or sys.exit("Chromium has gone."))
            message, self.unread = b"".join(chunks).split(b"\0", 1)
            reply = json.loads(message)
            if "id" in reply:
                return reply["result"] if "result" in reply else sys.exit(f"{method}: {reply}")

    def run(self, script):
        return self.call("Runtime.evaluate", expression=script, awaitPromise=True)["result"].get("value")

    def wait_for(self, condition):
        deadline = time.monotonic() + 60
        while not self.run(f"!!({condition})"):
            if time.monotonic() > deadline:
                sys.exit(f"This never came true: {condition}")
            time.sleep(0.05)


PATTERNS = """housetop log_cabin bricklayer hourglass sawtooth_star pine_burr pinwheel nine_patch
    flying_geese bars""".split()
PRINTS = ["dots", "calico", "ticking", "gingham", "solid"]


def quilt_of(rows, columns, width, height):
    """A full quilt of uneven blocks, in every pattern and print. Sizes are in eighths."""
    fabrics = [
        [n, {"name": f"Fabric {n}", "print": PRINTS[n % 5],
             "color": {"red": n * 67 % 256, "green": n * 101 % 256, "blue": n * 151 % 256}}]
        for n in range(1, 14)
    ]
    blocks, placed = [], []
    for i in range(rows * columns):
        top, right, bottom, left, center, accent = (1 + (i * 5 + part * 3) % 13 for part in range(6))
        edges = {"top": top, "right": right, "bottom": bottom, "left": left}
        outline = {"width": width - i % 5, "height": height - i % 7, "edges": edges}
        blocks.append([i + 1, {"id": i + 1, "maker": f"Maker {i % 20}", "pattern": PATTERNS[i % 10],
                               "outline": outline, "center": center, "accent": accent}])
        placed.append([{"row": i // columns, "column": i % columns}, {"block": i + 1}])
    return {
        "title": f"{rows} x {columns}, of {width / 8} by {height / 8} inches",
        "rules": {}, "sewing": {}, "layout": {"rows": rows, "columns": columns, "placed": placed},
        "blocks": blocks, "fabrics": fabrics, "filler": 1, "next_block": 65, "next_fabric": 14,
    }


def run(check, complaint):
    """Serves the built site, and calls check with a tab and the site's address."""
    names = [os.environ.get("CHROME_PATH"), "chromium", "chromium-browser", "google-chrome"]
    chromium = next((name for name in names if name and shutil.which(name)), None)
    if chromium is None:
        with open(os.environ["SKIP_FILE"], "w") as reason:
            reason.write("Chromium wasn't found.")
        return

    handler = functools.partial(Quiet, directory=os.environ["SITE"])
    server = http.server.ThreadingHTTPServer(("127.0.0.1", 0), handler)
    threading.Thread(target=server.serve_forever, daemon=True).start()
    with tempfile.TemporaryDirectory(ignore_cleanup_errors=True) as profile:
        flags = ["--headless", "--no-sandbox", "--remote-debugging-pipe", f"--user-data-dir={profile}"]
        command = ["sh", "-c", 'exec "$@" 3<&0 4>&1 >/dev/null 2>&1', "sh", chromium, *flags]
        with subprocess.Popen(command, stdin=subprocess.PIPE, stdout=subprocess.PIPE) as process:
            if not check(Tab(process), f"http://127.0.0.1:{server.server_port}/"):
                sys.exit(complaint)
