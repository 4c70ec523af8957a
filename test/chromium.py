"""Drives the built site in Chromium, for what a page test can't set, such as the size of the text."""
import base64, contextlib, functools, http.server, json, os, shutil, subprocess, tempfile, threading, time
from pathlib import Path


class QuietHandler(http.server.SimpleHTTPRequestHandler):
    def log_message(self, *_):
        pass


class Tab:
    def __init__(self, browser, url):
        self.browser, self.url, self.session, self.last_id = browser, url, None, 0
        self.unread = b""
        target = self.call("Target.createTarget", url="about:blank")["targetId"]
        self.session = self.call("Target.attachToTarget", targetId=target, flatten=True)["sessionId"]
        self.call("Page.enable")

    def call(self, method, **params):
        self.last_id += 1
        message = {"id": self.last_id, "method": method, "params": params}
        if self.session:
            message["sessionId"] = self.session
        self.browser.stdin.write(json.dumps(message).encode() + b"\0")
        self.browser.stdin.flush()
        while True:
            while b"\0" not in self.unread:
                more = self.browser.stdout.read1()
                assert more, "Chromium has gone"
                self.unread += more
            text, self.unread = self.unread.split(b"\0", 1)
            reply = json.loads(text)
            if reply.get("id") == self.last_id:
                assert "error" not in reply, reply
                return reply["result"]

    def run(self, script):
        reply = self.call("Runtime.evaluate", expression=script, returnByValue=True, awaitPromise=True)
        assert "exceptionDetails" not in reply, reply
        return reply["result"].get("value")

    def open(self, save, text_size, is_touch=False, width=390, height=800):
        """Opens the page on a saved game, with the browser's text at so many pixels."""
        self.call("Emulation.setDeviceMetricsOverride", width=width, height=height, deviceScaleFactor=1, mobile=False)
        self.call("Emulation.setTouchEmulationEnabled", enabled=is_touch)
        self.call("Emulation.setEmulatedMedia", features=[{"name": "prefers-reduced-motion", "value": "reduce"}])
        self.call("Page.setFontSizes", fontSizes={"standard": text_size})
        source = f"localStorage.reservoir = {json.dumps(save)}"
        seeding = self.call("Page.addScriptToEvaluateOnNewDocument", source=source)
        self.run("document.querySelector('main')?.remove()")
        self.call("Page.navigate", url=self.url)
        deadline = time.monotonic() + 60
        while not self.run("!!document.querySelector('.console')"):
            assert time.monotonic() < deadline, "the page didn't load"
            time.sleep(0.05)
        self.call("Page.removeScriptToEvaluateOnNewDocument", **seeding)
        assert self.run("getComputedStyle(document.documentElement).fontSize") == f"{text_size}px"
        assert self.run("matchMedia('(pointer: coarse)').matches") == is_touch

    def click(self, selector):
        self.run(f"document.querySelector({json.dumps(selector)}).click(); new Promise(requestAnimationFrame)")

    def screenshot(self, name):
        picture = self.call("Page.captureScreenshot")["data"]
        Path("tmp/screenshots").mkdir(parents=True, exist_ok=True)
        Path(f"tmp/screenshots/{name}.png").write_bytes(base64.b64decode(picture))


@contextlib.contextmanager
def open_tab():
    handler = functools.partial(QuietHandler, directory=os.environ["SITE"])
    server = http.server.ThreadingHTTPServer(("127.0.0.1", 0), handler)
    threading.Thread(target=server.serve_forever, daemon=True).start()
    program = os.environ.get("CHROME_PATH") or shutil.which("chromium") or shutil.which("google-chrome")
    assert program, "Chromium isn't on the PATH, or at CHROME_PATH"
    with tempfile.TemporaryDirectory(ignore_cleanup_errors=True) as profile:
        # Its sandbox can't start in a container, and it opens nothing but this project's own page.
        flags = ["--headless", "--no-sandbox", "--hide-scrollbars", "--remote-debugging-pipe", f"--user-data-dir={profile}"]

        # It takes commands on descriptor 3, and answers on 4.
        command = ["sh", "-c", 'exec "$@" 3<&0 4>&1 </dev/null >/dev/null 2>&1', "sh", program, *flags]
        with subprocess.Popen(command, stdin=subprocess.PIPE, stdout=subprocess.PIPE) as browser:
            try:
                yield Tab(browser, f"http://127.0.0.1:{server.server_port}/")
            finally:
                browser.terminate()
                server.shutdown()
