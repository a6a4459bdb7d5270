"""Opens the built page in Chromium, for the scripts beside this file."""
import contextlib, functools, http.server, json, os, shutil, subprocess, sys, tempfile, threading, time

chromium = os.environ.get("CHROME_PATH") or shutil.which("chromium")


class Site(http.server.SimpleHTTPRequestHandler):
    def log_message(self, *_):
        pass


class Tab:
    """Speaks Chromium's DevTools protocol, which is JSON on descriptors 3 and 4."""

    def __init__(self, profile, address):
        flags = ["--headless", "--no-sandbox", "--remote-debugging-pipe", f"--user-data-dir={profile}"]
        self.browser = subprocess.Popen(
            ["sh", "-c", 'exec "$@" 3<&0 4>&1 </dev/null >/dev/null 2>&1', "-", chromium, *flags],
            stdin=subprocess.PIPE, stdout=subprocess.PIPE,
        )
        self.address, self.calls, self.session = address, 0, {}
        target = self.call("Target.createTarget", url="about:blank")
        self.session = self.call("Target.attachToTarget", **target, flatten=True)
        self.call("Page.enable")

    def call(self, method, **params):
        self.calls += 1
        request = {"id": self.calls, "method": method, "params": params, **self.session}
        self.browser.stdin.write(json.dumps(request).encode() + b"\0")
        self.browser.stdin.flush()
        while True:
            message = json.loads(b"".join(iter(lambda: self.browser.stdout.read(1) or b"\0", b"\0")))
            if message.get("id") == self.calls:
                return message["result"]

    def run(self, script):
        reply = self.call("Runtime.evaluate", expression=script, awaitPromise=True, returnByValue=True)
        assert "exceptionDetails" not in reply, reply
        return reply["result"].get("value")

    def wait_until(self, condition):
        deadline = time.time() + 600
        while not self.run(f"Boolean({condition})"):
            assert time.time() < deadline, f"it never came true that {condition}"
            time.sleep(0.05)

    def settle(self):
        self.run("new Promise(done => requestAnimationFrame(() => setTimeout(done)))")

    def open(self):
        """With no GPU, the chip stands still."""
        self.call("Emulation.setDeviceMetricsOverride", width=1280, height=800, deviceScaleFactor=1, mobile=False)
        self.call("Page.navigate", url=self.address)
        self.wait_until("document.querySelector('canvas')")

    def texts(self, selector):
        return self.run(f"[...document.querySelectorAll('{selector}')].map(found => found.textContent)")

    def button(self, label):
        """A script that finds it."""
        return f"[...document.querySelectorAll('button')].find(b => (b.ariaLabel ?? b.textContent) == '{label}')"

    def click(self, *labels):
        for label in labels:
            self.run(f"{self.button(label)}.click()")
            self.settle()

    def saved_links(self):
        return self.run("JSON.parse(localStorage.drawing).widths")


@contextlib.contextmanager
def blank_tab():
    """Serves the site, at the tab's `address`, for as long as the tab is open."""
    if not chromium:
        open(os.environ["SKIP_FILE"], "w").write("Chromium wasn't found")
        sys.exit()

    site = functools.partial(Site, directory=os.environ["SITE"])
    server = http.server.ThreadingHTTPServer(("127.0.0.1", 0), site)
    threading.Thread(target=server.serve_forever, daemon=True).start()
    with tempfile.TemporaryDirectory(ignore_cleanup_errors=True) as profile:
        tab = Tab(profile, f"http://127.0.0.1:{server.server_port}/")
        try:
            yield tab
        finally:
            tab.browser.terminate()
            tab.browser.wait()
