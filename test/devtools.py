"""Opens the built page in Chromium, for the scripts beside this file."""
import contextlib, functools, http.server, json, os, shutil, subprocess, sys, tempfile, threading

chromium = os.environ.get("CHROME_PATH") or shutil.which("chromium")


class Site(http.server.SimpleHTTPRequestHandler):
    def log_message(self, *_):
        pass


class Tab:
    """Speaks Chromium's DevTools protocol, which is JSON on descriptors 3 and 4."""

    def __init__(self, profile, address):
        flags = ["--headless", "--no-sandbox", "--remote-debugging-pipe", f"--user-data-dir={profile}"]
        self.browser = subprocess.Popen(
            ["sh", "-c", 'exec "$@" 3<&0 4>&1 </dev/null >/dev/null 2>&1', "-", chromium, *flags],
            stdin=subprocess.PIPE, stdout=subprocess.PIPE,
        )
        self.address, self.calls, self.session = address, 0, {}
        target = self.call("Target.createTarget", url="about:blank")
        self.session = self.call("Target.attachToTarget", **target, flatten=True)
        self.call("Page.enable")

    def call(self, method, **params):
        self.calls += 1
        request = {"id": self.calls, "method": method, "params": params, **self.session}
        self.browser.stdin.write(json.dumps(request).encode() + b"\0")
        self.browser.stdin.flush()
        while True:
            message = json.loads(b"".join(iter(lambda: self.browser.stdout.read(1) or b"\0", b"\0")))
            if message.get("id") == self.calls:
                return message["result"]

    def run(self, script):
        return self.call("Runtime.evaluate", expression=script)["result"].get("value")


@contextlib.contextmanager
def blank_tab():
    """Serves the site, at the tab's `address`, for as long as the tab is open."""
    if not chromium:
        open(os.environ["SKIP_FILE"], "w").write("Chromium wasn't found")
        sys.exit()

    site = functools.partial(Site, directory=os.environ["SITE"])
    server = http.server.ThreadingHTTPServer(("127.0.0.1", 0), site)
    threading.Thread(target=server.serve_forever, daemon=True).start()
    with tempfile.TemporaryDirectory(ignore_cleanup_errors=True) as profile:
        tab = Tab(profile, f"http://127.0.0.1:{server.server_port}/")
        try:
            yield tab
        finally:
            tab.browser.terminate()
            tab.browser.wait()
