"""Drives a real Chromium on the built site, for what a page test can't see.

`stet test --scripts` gives the site's folder in SITE.
"""
import fcntl
import json
import os
import signal
import subprocess
import tempfile
import threading
import time
from contextlib import contextmanager
from http.server import SimpleHTTPRequestHandler, ThreadingHTTPServer


class Site(SimpleHTTPRequestHandler):
    def __init__(self, *request):
        super().__init__(*request, directory=os.environ["SITE"])

    def log_message(self, *_):
        pass


@contextmanager
def new_profile():
    """Serves the site, and gives its address with a folder where a browser keeps what it saves."""
    with ThreadingHTTPServer(("127.0.0.1", 0), Site) as server:
        threading.Thread(target=server.serve_forever, daemon=True).start()
        with tempfile.TemporaryDirectory(ignore_cleanup_errors=True) as folder:
            yield f"http://127.0.0.1:{server.server_port}/", folder

        server.shutdown()


@contextmanager
def open_page(profile):
    """Starts a browser on the page, and afterward kills it without warning."""
    address, folder = profile
    (commands_in, commands), (replies, replies_out) = os.pipe(), os.pipe()

    # Chromium reads commands from file 3, and writes its replies to file 4.
    def connect():
        ends = [fcntl.fcntl(end, fcntl.F_DUPFD_CLOEXEC, 5) for end in (commands_in, replies_out)]
        os.dup2(ends[0], 3)
        os.dup2(ends[1], 4)

    program = os.environ.get("CHROME_PATH", "chromium")
    flags = ["--headless", "--no-sandbox", "--remote-debugging-pipe", "--window-size=1280,900"]
    browser = subprocess.Popen(
        [program, *flags, f"--user-data-dir={folder}"],
        preexec_fn=connect,
        close_fds=False,
        start_new_session=True,
        stderr=subprocess.DEVNULL,
    )
    os.close(commands_in)
    os.close(replies_out)
    with open(commands, "wb") as writer, open(replies, "rb") as reader:
        try:
            yield Page(address, writer, reader)
        finally:
            os.killpg(browser.pid, signal.SIGKILL)
            browser.wait()


class Page:
    def __init__(self, address, commands, replies):
        self.address = address
        self.commands, self.replies, self.unread, self.session = commands, replies, b"", {}
        target = self.send("Target.createTarget", url="about:blank")
        self.session = self.send("Target.attachToTarget", **target, flatten=True)
        self.load()

    def send(self, method, **params):
        """Sends a command of the DevTools protocol, and waits for its result."""
        command = {"id": 1, "method": method, "params": params, **self.session}
        self.commands.write(json.dumps(command).encode() + b"\0")
        self.commands.flush()
        while True:
            while b"\0" not in self.unread:
                more = self.replies.read1()
                assert more, "Chromium has stopped."
                self.unread += more

            message, self.unread = self.unread.split(b"\0", 1)
            reply = json.loads(message)
            if "id" in reply:
                assert "result" in reply, reply
                return reply["result"]

    def evaluate(self, code):
        options = {"awaitPromise": True, "returnByValue": True}
        reply = self.send("Runtime.evaluate", expression=code, **options)
        assert "exceptionDetails" not in reply, reply
        return reply["result"].get("value")

    def becomes_true(self, seconds, condition):
        deadline = time.monotonic() + seconds
        while not self.evaluate(condition):
            if time.monotonic() > deadline:
                return False
            time.sleep(0.05)

        return True

    def load(self):
        self.send("Page.navigate", url=self.address)
        assert self.becomes_true(60, "document.querySelector('#scene') != null")

    def click(self, selector):
        self.act_on(selector, "it.click()")

    def type(self, selector, text):
        event = "new Event('input', { bubbles: true })"
        self.act_on(selector, f"it.value = {json.dumps(text)}; it.dispatchEvent({event})")

    def choose(self, selector, value):
        self.type(selector, value)
        self.act_on(selector, "it.dispatchEvent(new Event('change', { bubbles: true }))")

    def click_text(self, selector, text):
        """Clicks the element that has just this text, of those that match the selector."""
        matches = f"[...it.querySelectorAll({json.dumps(selector)})]"
        self.act_on("body", f"{matches}.find(one => one.textContent == {json.dumps(text)}).click()")

    def choose_from_menu(self, item):
        self.click("#town-menu")
        self.click_text("[role=menuitem]", item)

    def choose_file(self, town):
        self.act_on(
            "input[type=file]",
            f"""const chosen = new DataTransfer()
            chosen.items.add(new File([{json.dumps(json.dumps(town))}], 'town.json'))
            it.files = chosen.files
            it.dispatchEvent(new Event('change', {{ bubbles: true }}))""",
        )

    def act_on(self, selector, code):
        """Runs code on the element `it`, and waits until the page has been drawn again."""
        self.evaluate(f"{{ const it = document.querySelector({json.dumps(selector)}); {code} }}")
        self.evaluate("new Promise(done => requestAnimationFrame(() => setTimeout(done)))")
