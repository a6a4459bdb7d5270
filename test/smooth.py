#!/usr/bin/env python3
"""Surveys all 475 links in the built page, and checks that no frame would wait 0.1 s for that.

A page test has no real worker and no real clock, so it can't show this. It goes by the processor
time of the page's thread, which a busy machine doesn't stretch. Set TRIALS=61 for the whole survey.
"""
import functools, http.server, json, os, shutil, subprocess, sys, tempfile, threading, time

trials = int(os.environ.get("TRIALS", 2))
chromium = os.environ.get("CHROME_PATH") or shutil.which("chromium")
if not chromium:
    open(os.environ["SKIP_FILE"], "w").write("Chromium wasn't found")
    sys.exit()


class Site(http.server.SimpleHTTPRequestHandler):
    def log_message(self, *_):
        pass


class Tab:
    """Speaks Chromium's DevTools protocol, which is JSON on descriptors 3 and 4."""

    def __init__(self, profile):
        flags = ["--headless", "--no-sandbox", "--remote-debugging-pipe", f"--user-data-dir={profile}"]
        self.browser = subprocess.Popen(
            ["sh", "-c", 'exec "$@" 3<&0 4>&1 </dev/null >/dev/null 2>&1', "-", chromium, *flags],
            stdin=subprocess.PIPE, stdout=subprocess.PIPE,
        )
        self.calls, self.session = 0, {}
        target = self.call("Target.createTarget", url="about:blank")
        self.session = self.call("Target.attachToTarget", **target, flatten=True)

    def call(self, method, **params):
        self.calls += 1
        request = {"id": self.calls, "method": method, "params": params, **self.session}
        self.browser.stdin.write(json.dumps(request).encode() + b"\0")
        self.browser.stdin.flush()
        while True:
            message = json.loads(b"".join(iter(lambda: self.browser.stdout.read(1) or b"\0", b"\0")))
            if message.get("id") == self.calls:
                return message["result"]

    def run(self, script):
        return self.call("Runtime.evaluate", expression=script)["result"].get("value")

    def busy_seconds(self):
        metrics = self.call("Performance.getMetrics")["metrics"]
        return next(metric["value"] for metric in metrics if metric["name"] == "TaskDuration")

    def longest_wait_until(self, condition):
        """The most that the page's thread worked between two looks, which it takes in turn."""
        longest, busy, deadline = 0, self.busy_seconds(), time.time() + 120 * trials
        while True:
            is_met = self.run(condition)
            was, busy = busy, self.busy_seconds()
            longest = max(longest, busy - was)
            if is_met:
                return longest
            assert time.time() < deadline, f"it never came true that {condition}"
            time.sleep(0.02)


def full_drawing():
    places = [divmod(2 * peg, 27) for peg in range(176)]
    widths = [
        [{"first": first, "second": second}, "plain"]
        for first, (row, column) in enumerate(places)
        for second, (to_row, to_column) in enumerate(places)
        if (to_row - row, to_column - column) in [(0, 2), (1, -1), (1, 1)]
    ]
    assert len(widths) == 475
    return json.dumps({"widths": widths, "feed": {"spacing": 12, "glazes": 3}, "wanders": False})


site = functools.partial(Site, directory=os.environ["SITE"])
server = http.server.ThreadingHTTPServer(("127.0.0.1", 0), site)
threading.Thread(target=server.serve_forever, daemon=True).start()
with tempfile.TemporaryDirectory(ignore_cleanup_errors=True) as profile:
    tab = Tab(profile)
    try:
        tab.call("Performance.enable", timeDomain="threadTicks")
        tab.call("Page.enable")
        tab.call("Emulation.setDeviceMetricsOverride", width=390, height=800, deviceScaleFactor=1, mobile=True)
        tab.call("Page.addScriptToEvaluateOnNewDocument", source=f"localStorage.drawing = '{full_drawing()}'")
        tab.call("Page.navigate", url=f"http://127.0.0.1:{server.server_port}/")
        tab.longest_wait_until("document.querySelector('#spacing')?.textContent == '0.20 s'")
        time.sleep(1)

        tab.run("setTimeout(() => document.querySelector('#survey-button').click(), 50)")
        longest = tab.longest_wait_until(f"document.querySelectorAll('.entry[aria-disabled=false]').length >= {trials}")
        print(f"In {trials} trials, the page's thread was busy for at most {longest * 1000:.0f} ms on end.")
        assert longest < 0.1
    finally:
        tab.browser.terminate()
        tab.browser.wait()
