"""Drives the built page in Chromium, for the scripts here and in slow/."""
import contextlib, functools, http.server, json, os, pathlib, subprocess, tempfile, threading, time


class Tab:
    """A tab of Chromium, driven over its debugging pipe."""

    def __init__(self, chromium):
        self.chromium, self.sent, self.session, self.events = chromium, 0, {}, {}
        target = self.call("Target.createTarget", url="about:blank")
        self.session = self.call("Target.attachToTarget", flatten=True, **target)

    def call(self, method, **params):
        self.sent += 1
        request = dict(id=self.sent, method=method, params=params, **self.session)
        self.chromium.stdin.write(json.dumps(request).encode() + b"\0")
        while True:
            text = b""
            while (byte := self.chromium.stdout.read(1)) not in (b"\0", b""):
                text += byte
            reply = json.loads(text)
            if reply.get("id") == self.sent:
                return reply["result"]
            self.events[reply["method"]] = reply["params"]

    def run(self, script):
        reply = self.call("Runtime.evaluate", expression=script, userGesture=True)
        assert "exceptionDetails" not in reply, reply
        return reply["result"].get("value")

    def wait_for(self, text, seconds=20):
        deadline = time.time() + seconds
        while text not in (shown := self.run("document.body?.innerText") or ""):
            assert time.time() < deadline, shown
            time.sleep(0.2)

    def click(self, label):
        self.run(f"""[...document.querySelectorAll("button")]
            .find(it => (it.ariaLabel ?? it.textContent) == {json.dumps(label)}).click()""")
        time.sleep(0.5)

    def open_house(self, path):
        self.click("Start from")
        self.click("Open a house…")
        self.run("0")  # This collects the events since the click.
        field = self.events.pop("Page.fileChooserOpened")["backendNodeId"]
        self.call("DOM.setFileInputFiles", files=[str(path)], backendNodeId=field)


class QuietHandler(http.server.SimpleHTTPRequestHandler):
    def log_message(self, *_):
        pass


@contextlib.contextmanager
def open_page():
    handler = functools.partial(QuietHandler, directory=os.environ.get("SITE", "site/tmp/site"))
    server = http.server.ThreadingHTTPServer(("127.0.0.1", 0), handler)
    threading.Thread(target=server.serve_forever, daemon=True).start()
    with tempfile.TemporaryDirectory(ignore_cleanup_errors=True) as folder:
        command = f"""exec chromium --headless --no-sandbox --remote-debugging-pipe \
            --force-prefers-reduced-motion --user-data-dir={folder}/profile 3<&0 4>&1 >/dev/null 2>&1"""
        pipe = subprocess.PIPE
        with subprocess.Popen(command, shell=True, bufsize=0, stdin=pipe, stdout=pipe) as chromium:
            try:
                tab = Tab(chromium)
                tab.call("Browser.setDownloadBehavior", behavior="allow", downloadPath=folder)
                tab.call("Page.enable")
                tab.call("Page.setInterceptFileChooserDialog", enabled=True)
                tab.call("Page.navigate", url=f"http://127.0.0.1:{server.server_port}/")
                tab.wait_for("Start from")
                yield tab, pathlib.Path(folder)
            finally:
                chromium.terminate()
