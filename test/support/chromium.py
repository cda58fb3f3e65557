"""Opens the built page in Chromium, for the scripts in test/."""
import fcntl, functools, http.server, json, os, shutil, signal, subprocess, sys, tempfile
import threading, time

HEADING = "document.querySelector('.sign h2')?.textContent ?? ''"


class Browser:
    """Drives Chromium by its DevTools protocol, which it reads from file 3 and writes to file 4."""

    def __init__(self, chromium, profile):
        self.chromium, self.profile = chromium, profile
        self.start()

    def start(self):
        (their_in, self.commands), (self.replies, their_out) = os.pipe(), os.pipe()

        def connect_pipes():
            ends = [fcntl.fcntl(end, fcntl.F_DUPFD, 5) for end in (their_in, their_out)]
            os.dup2(ends[0], 3)
            os.dup2(ends[1], 4)

        self.process = subprocess.Popen(
            [self.chromium, "--headless", "--no-sandbox", "--remote-debugging-pipe",
             "--disable-background-networking", f"--user-data-dir={self.profile}"],
            preexec_fn=connect_pipes, close_fds=False, start_new_session=True,
            stderr=subprocess.DEVNULL)
        os.close(their_in)
        os.close(their_out)
        self.unread, self.last_id = b"", 0

    def kill(self):
        os.killpg(self.process.pid, signal.SIGKILL)
        self.process.wait()

    def send(self, **command):
        self.last_id += 1
        os.write(self.commands, json.dumps({"id": self.last_id, **command}).encode() + b"\0")

    def receive(self):
        while b"\0" not in self.unread:
            self.unread += os.read(self.replies, 65536) or sys.exit("Chromium has gone")
        text, self.unread = self.unread.split(b"\0", 1)
        return json.loads(text)


class Tab:
    """Each has a window of its own, so that none is hidden."""

    def __init__(self, browser):
        self.browser, self.session, self.prompts = browser, {}, []
        target = self.call("Target.createTarget", url="about:blank", newWindow=True)
        self.session = self.call("Target.attachToTarget", flatten=True, **target)
        self.call("Page.enable")

        # The prompt would take the focus, which also pauses the game. Another browser's may not.
        self.call("Emulation.setFocusEmulationEnabled", enabled=True)

    def send(self, method, **params):
        self.browser.send(method=method, params=params, **self.session)

    def receive(self):
        message = self.browser.receive()
        if message.get("method") == "Page.javascriptDialogOpening":
            self.prompts.append(message["params"]["type"])
        return message

    def call(self, method, **params):
        self.send(method, **params)
        while (message := self.receive()).get("id") != self.browser.last_id:
            pass
        return message["result"]

    def read(self, expression):
        # A page may only ask once the person has used it.
        reply = self.call("Runtime.evaluate", expression=expression, userGesture=True,
                          awaitPromise=True, returnByValue=True)
        return reply["result"].get("value")

    def wait_until(self, condition):
        deadline = time.monotonic() + 30
        while not self.read(condition):
            assert time.monotonic() < deadline, f"never true: {condition}, at {self.read(HEADING)}"
            time.sleep(0.02)

    def click(self, label):
        button = f"[...document.querySelectorAll('button:enabled')].find(b => b.textContent == '{label}')"
        self.wait_until(f"{button} != null")
        self.read(f"{button}.click()")

    def leave(self, how):
        if how == "Back":
            history = self.call("Page.getNavigationHistory")
            entry = history["entries"][history["currentIndex"] - 1]
            self.send("Page.navigateToHistoryEntry", entryId=entry["id"])
        else:
            self.send(f"Page.{how}")

    def stay_after(self, seconds):
        while not self.prompts:
            event = self.receive().get("method")
            assert event not in ("Page.frameNavigated", "Inspector.detached"), "it didn't ask"
        assert self.prompts.pop() == "beforeunload"
        time.sleep(seconds)
        self.call("Page.handleJavaScriptDialog", accept=False)


class QuietHandler(http.server.SimpleHTTPRequestHandler):
    def log_message(self, *_):
        pass


def run(*checks, alone=False):
    """Serves the built site, and calls each check with a fresh browser's tab and the address.

    The scripts run side by side, so a check that's timed can ask to wait until it's alone.
    """
    chromium = os.environ.get("CHROME_PATH") or shutil.which("chromium")
    if not chromium:
        with open(os.environ["SKIP_FILE"], "w") as reason:
            reason.write("It needs Chromium, on PATH or in CHROME_PATH.")
        return

    signal.signal(signal.SIGALRM, lambda *_: sys.exit("timed out"))
    handler = functools.partial(QuietHandler, directory=os.environ["SITE"])
    server = http.server.ThreadingHTTPServer(("127.0.0.1", 0), handler)
    threading.Thread(target=server.serve_forever, daemon=True).start()
    for check in checks:
        with open(__file__) as lock, tempfile.TemporaryDirectory(ignore_cleanup_errors=True) as profile:
            fcntl.flock(lock, fcntl.LOCK_EX if alone else fcntl.LOCK_SH)
            signal.alarm(120)
            browser = Browser(chromium, profile)
            try:
                check(Tab(browser), f"http://127.0.0.1:{server.server_port}/")
            finally:
                signal.alarm(0)
                browser.kill()
