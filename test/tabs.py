"""What the scripts share: a tab of the built site, driven through Chromium's debugging pipe."""
import functools
import http.server
import json
import os
import shutil
import subprocess
import sys
import tempfile
import threading
import time


class Files(http.server.SimpleHTTPRequestHandler):
    def log_message(self, *_):
        pass


class Tab:
    def __init__(self, chromium, address):
        self.address, self.session, self.calls, self.unread = address, {}, 0, b""
        self.profile = tempfile.TemporaryDirectory(ignore_cleanup_errors=True)
        flags = ["--headless", "--remote-debugging-pipe", f"--user-data-dir={self.profile.name}"]
        # Chromium has no sandbox for root. It's only shown this project's own page.
        if os.geteuid() == 0 or os.environ.get("STET_NO_BROWSER_SANDBOX"):
            flags.append("--no-sandbox")
        self.browser = subprocess.Popen(
            ["sh", "-c", 'exec "$@" 3<&0 4>&1 >/dev/null 2>&1', "sh", chromium, *flags],
            stdin=subprocess.PIPE,
            stdout=subprocess.PIPE,
        )
        target = self.call("Target.createTarget", url="about:blank")
        self.session = self.call("Target.attachToTarget", flatten=True, **target)
        self.call("Page.enable")

    def __enter__(self):
        return self

    def __exit__(self, *_):
        self.browser.terminate()
        self.browser.wait()
        self.profile.cleanup()

    def call(self, method, **params):
        self.calls += 1
        request = {"id": self.calls, "method": method, "params": params, **self.session}
        self.browser.stdin.write(json.dumps(request).encode() + b"\0")
        self.browser.stdin.flush()
        while True:
            while b"\0" not in self.unread:
                self.unread += self.browser.stdout.read1() or sys.exit("Chromium has stopped.")
            message, self.unread = self.unread.split(b"\0", 1)
            reply = json.loads(message)
            if reply.get("id") == self.calls:
                return reply.get("result", {})

    def run(self, code):
        reply = self.call("Runtime.evaluate", expression=code, returnByValue=True, awaitPromise=True)
        return reply.get("result", {}).get("value")

    def wait_for(self, code):
        deadline = time.monotonic() + 60
        while not self.run(code):
            assert time.monotonic() < deadline, f"Still waiting for {code}"
            time.sleep(0.05)

    def text(self, selector):
        return self.run(f"document.querySelector({selector!r})?.textContent") or ""

    # `fault` is a script that runs before the page's own, on this visit alone.
    def visit(self, query, fault=""):
        # Until its saves are over, the page asks before it's left.
        self.wait_for("dispatchEvent(new Event('beforeunload', { cancelable: true }))")
        script = self.call("Page.addScriptToEvaluateOnNewDocument", source=fault)
        self.run("window.isLeaving = true")
        self.call("Page.navigate", url=self.address + query)
        self.wait_for("!window.isLeaving && !!document.querySelector('h1')")
        self.call("Page.removeScriptToEvaluateOnNewDocument", **script)

    def open_backup(self, scores):
        self.run(f"""{{
          const chosen = new DataTransfer(), field = document.querySelector('input[type=file]')
          chosen.items.add(new File([{backup(scores)!r}], 'a.json', {{ type: 'application/json' }}))
          field.files = chosen.files
          field.dispatchEvent(new Event('change', {{ bubbles: true }}))
        }}""")
        self.wait_for("!!document.querySelector('.toast')")


def backup(scores):
    plots = [{"row": 1, "column": at + 1, "grass": at % 2} for at in range(4)]
    marks = [[101 + at, [{"scored": score}]] for at, score in enumerate(scores)]
    return json.dumps({
        "trial": {"id": "t", "name": "North", "field": {"grasses": ["A", "B"], "plots": plots}},
        "walks": [{"id": "w", "trial_id": "t", "date": "2026-05-04", "rater": "Ada", "marks": marks}],
    })


def open_tab():
    names = [os.environ.get("CHROME_PATH", ""), "chromium", "chromium-browser", "google-chrome"]
    chromium = next(filter(None, map(shutil.which, names)), None) or sys.exit("It needs Chromium.")
    files = functools.partial(Files, directory=os.environ["SITE"])
    server = http.server.ThreadingHTTPServer(("127.0.0.1", 0), files)
    threading.Thread(target=server.serve_forever, daemon=True).start()
    return Tab(chromium, f"http://127.0.0.1:{server.server_port}/")
