"""Serves the built page, and drives it in Chromium, for the scripts in test/."""
import contextlib
import functools
import glob
import http.server
import json
import os
import shutil
import signal
import subprocess
import tempfile
import threading
import time


def until(what, condition, seconds=30):
    deadline = time.monotonic() + seconds
    while not condition():
        assert time.monotonic() < deadline, f"expected {what}"
        time.sleep(0.05)


class Chromium:
    """Speaks the DevTools protocol over a pair of pipes."""

    def __init__(self, folder, is_audible=False):
        names = [os.environ.get("CHROME_PATH"), os.environ.get("CHROME"), "chromium",
                 "chromium-browser", "google-chrome", "chrome-headless-shell"]
        program = next((name for name in names if name and shutil.which(name)), None)
        assert program, "Chromium isn't on PATH, and CHROME_PATH doesn't name it"
        flags = ["--headless", "--remote-debugging-pipe", "--no-first-run",
                 "--disable-background-networking", f"--user-data-dir={folder}/profile"]
        if not is_audible:
            flags.append("--mute-audio")
        if os.environ.get("STET_NO_BROWSER_SANDBOX"):  # As for the page tests
            flags.append("--no-sandbox")

        # It expects the pipes as files 3 and 4.
        self.process = subprocess.Popen(
            ["sh", "-c", 'exec "$@" 3<&0 4>&1 </dev/null >&2', "sh", program, *flags],
            stdin=subprocess.PIPE, stdout=subprocess.PIPE, stderr=subprocess.DEVNULL,
            start_new_session=True)
        self.folder = folder
        self.unread, self.calls, self.events = bytearray(), 0, []

    def call(self, method, session=None, **params):
        self.calls += 1
        request = {"id": self.calls, "method": method, "params": params}
        if session:
            request["sessionId"] = session
        self.process.stdin.write(json.dumps(request).encode() + b"\0")
        self.process.stdin.flush()
        while True:
            while 0 not in self.unread:
                more = self.process.stdout.read1()
                assert more, "Chromium has stopped"
                self.unread += more
            text, _, self.unread = self.unread.partition(b"\0")
            reply = json.loads(text)
            if reply.get("id") == self.calls:
                assert "error" not in reply, reply
                return reply["result"]
            self.events.append((reply.get("sessionId"), reply.get("method")))

    def count_events(self, session, method):
        self.call("Browser.getVersion")  # Events are read on the way to a reply.
        return self.events.count((session, method))

    def close(self):
        self.process.stdin.close()  # It quits when its pipe does.
        self.process.wait()

    def crash(self):
        """Ends this browser and its own helpers, with no chance to save."""
        os.killpg(self.process.pid, signal.SIGKILL)
        self.process.wait()


class Tab:
    def __init__(self, browser, address, script):
        self.browser = browser
        self.target = browser.call("Target.createTarget", url="about:blank")["targetId"]
        attached = browser.call("Target.attachToTarget", targetId=self.target, flatten=True)
        self.session = attached["sessionId"]
        browser.call("Page.enable", self.session)
        browser.call("Page.addScriptToEvaluateOnNewDocument", self.session, source=script)
        browser.call("Page.navigate", self.session, url=address)
        self.wait_for_desk()

    def reload(self):
        # Code that's run while the page is being replaced gets an error, so that's waited out.
        earlier = self.count_visits()
        self.browser.call("Page.reload", self.session)
        until("the page to reload", lambda: self.count_visits() > earlier)
        self.wait_for_desk()

    def count_visits(self):
        return self.browser.count_events(self.session, "Page.frameNavigated")

    def wait_for_desk(self):
        until("the desk to show", lambda: self.run("!!document.querySelector('.counter b')"))

    def run(self, code, is_gesture=False):
        reply = self.browser.call("Runtime.evaluate", self.session, expression=code,
                                  returnByValue=True, awaitPromise=True, userGesture=is_gesture)
        assert "exceptionDetails" not in reply, reply["result"].get("description")
        return reply["result"].get("value")

    def click(self, label):
        self.run(f"""[...document.querySelectorAll("button")]
          .find(it => (it.ariaLabel ?? it.textContent.trim()) == "{label}").click()""", True)

    def type(self, selector, text):
        self.run(f"""{{
          const field = document.querySelector({json.dumps(selector)});
          field.value = {json.dumps(text)};
          field.dispatchEvent(new Event("input", {{ bubbles: true }}));
        }}""")

    def texts(self, selector):
        return self.run(f"[...document.querySelectorAll('{selector}')].map(it => it.textContent)")

    def keep(self):
        """Skips to the end of the growth that's on the desk, and keeps the creature."""
        self.type("[aria-label=Playhead]", "400")
        until("it to hatch", lambda: self.texts(".hatched"))
        self.click("Keep in the nest")
        until("the nest", lambda: self.texts(".perch"))

    def visit_nest(self):
        self.run("document.querySelectorAll('[role=tab]')[1].click()")

    def make_piece(self, name, tempo, parts):
        """`parts` has each singer's bars."""
        self.click("Stage")
        until("the stage", lambda: self.texts(".stage"))
        self.click("New piece")
        until("a new piece", lambda: self.texts(".ticket[aria-pressed=true]") == ["Untitled"])
        self.type(".name input", name)
        self.type(".tempo input", str(tempo))
        for singer, bars in parts.items():
            self.click("Add a singer")
            until("the singers", lambda: self.texts("[role=menuitem]"))
            self.click(singer)
            until(f"{singer}'s row", lambda: singer in self.texts(".stage-row h3"))
            for bar in bars:
                self.click(f"{singer}, bar {bar}")

    def switch_loop(self):
        self.run("document.querySelector('.loop').click()", is_gesture=True)

    def download(self, seconds=30):
        """Downloads the growth or the piece that's showing, and returns the WAV file's path."""
        [name] = self.texts(".incubator h2, .ticket[aria-pressed=true]")
        place = tempfile.mkdtemp(dir=self.browser.folder)
        self.browser.call("Browser.setDownloadBehavior", behavior="allow", downloadPath=place)
        self.click("Download as sound")

        # This leaves out a hidden file, whose name starts with a dot.
        until(f"a WAV file for {name!r}", lambda: glob.glob("*.wav", root_dir=place), seconds)
        return os.path.join(place, *glob.glob("*.wav", root_dir=place))

    def hide(self):
        """Goes to a new tab."""
        self.browser.call("Target.createTarget", url="about:blank")
        until("the tab to be hidden", lambda: self.run("document.hidden"))

    def beat(self):
        return int(self.run("document.querySelector('.counter b').textContent"))

    def close(self):
        self.browser.call("Target.closeTarget", targetId=self.target)


@contextlib.contextmanager
def new_browser(is_audible=False):
    with tempfile.TemporaryDirectory(ignore_cleanup_errors=True) as folder:
        with contextlib.closing(Chromium(folder, is_audible)) as browser:
            yield browser


class QuietFiles(http.server.SimpleHTTPRequestHandler):
    def log_message(self, *_):
        pass


def serve_site(folder=None):
    """Returns the page's address. It's served until the script ends."""
    files = functools.partial(QuietFiles, directory=folder or os.environ["SITE"])
    server = http.server.ThreadingHTTPServer(("127.0.0.1", 0), files)
    threading.Thread(target=server.serve_forever, daemon=True).start()
    return f"http://127.0.0.1:{server.server_port}/"
