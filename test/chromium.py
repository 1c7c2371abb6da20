"""Opens the built site in Chromium, for the scripts beside this file."""
import contextlib
import fcntl
import functools
import http.server
import json
import os
import pathlib
import shutil
import signal
import subprocess
import sys
import tempfile
import threading
import time


class Chromium:
    """One tab, driven by the DevTools protocol over file descriptors 3 and 4."""

    def __init__(self, program, profile):
        (its_input, commands), (replies, its_output) = os.pipe(), os.pipe()

        def attach_pipes():
            spare = [fcntl.fcntl(end, fcntl.F_DUPFD, 5) for end in (its_input, its_output)]
            os.dup2(spare[0], 3)
            os.dup2(spare[1], 4)

        # Chromium's own sandbox can't run as root.
        flags = ["--no-sandbox"] if os.getuid() == 0 else []
        self.process = subprocess.Popen(
            [program, "--headless", "--remote-debugging-pipe", f"--user-data-dir={profile}", *flags],
            preexec_fn=attach_pipes, close_fds=False, stderr=subprocess.DEVNULL)
        os.close(its_input)
        os.close(its_output)
        self.commands, self.replies = open(commands, "wb"), open(replies, "rb")
        self.session, self.last_id = {}, 0
        tab = self.ask("Target.createTarget", url="about:blank")
        self.session = self.ask("Target.attachToTarget", flatten=True, **tab)

    def ask(self, method, **params):
        self.last_id += 1
        command = {"id": self.last_id, "method": method, "params": params, **self.session}
        self.commands.write(json.dumps(command).encode() + b"\0")
        self.commands.flush()
        while True:
            message = json.loads(b"".join(iter(self.next_byte, b"\0")))
            if message.get("id") == self.last_id:
                assert "result" in message, message
                return message["result"]

    def next_byte(self):
        byte = self.replies.read(1)
        assert byte, "Chromium has gone"
        return byte

    def run(self, script):
        reply = self.ask("Runtime.evaluate", expression=script, returnByValue=True)
        assert "exceptionDetails" not in reply, reply
        return reply["result"].get("value")

    def visit(self, address, width, height):
        self.ask("Emulation.setDeviceMetricsOverride",
                 width=width, height=height, deviceScaleFactor=1, mobile=False)
        self.ask("Page.navigate", url=address)
        wait_for(address, lambda: self.run("document.readyState") == "complete")

    def click(self, label):
        button = f"""[...document.querySelectorAll("button:enabled")].find(
            it => (it.ariaLabel ?? it.textContent.trim()) == {json.dumps(label)})"""
        wait_for(label, lambda: self.run(f"!!{button}"))
        self.run(f"{button}.click()")

    def boxes(self, selector):
        return self.run(f"""[...document.querySelectorAll("{selector}")].map(it => (
            {{...it.getBoundingClientRect().toJSON(), text: it.textContent}}))""")

    def texts(self, selector):
        return [box["text"] for box in self.boxes(selector)]

    def hurry(self):
        """Makes each of this page's frames a tenth of a second long, so that a chase is soon over."""
        self.run("""{
            const ask = requestAnimationFrame;
            let real, hurried = 0;
            window.requestAnimationFrame = draw => ask(now => {
                if (now != real) [real, hurried] = [now, hurried + 100];
                draw(hurried);
            });
        }""")

    def fix_deal(self, deal):
        """Has each page that's opened from now on deal this, in place of a random deal."""
        self.ask("Page.enable")

        # A deal is a random number's remainder by 24, and the very smallest numbers are drawn again.
        self.ask("Page.addScriptToEvaluateOnNewDocument",
                 source=f"crypto.getRandomValues = numbers => numbers.fill({2400 + deal})")

    def close(self):
        self.session = {}
        self.ask("Browser.close")
        self.process.wait()


def wait_for(what, find):
    deadline = time.monotonic() + 60
    while not (found := find()):
        assert time.monotonic() < deadline, f"gave up waiting for {what}"
        time.sleep(0.02)
    return found


class Site(http.server.SimpleHTTPRequestHandler):
    def log_message(self, *_):
        pass


@contextlib.contextmanager
def open_site():
    """Gives a browser and the site's address, or skips the script if there's no Chromium."""
    program = os.environ.get("CHROME_PATH") or os.environ.get("CHROME") or shutil.which("chromium")
    if not program:
        pathlib.Path(os.environ["SKIP_FILE"]).write_text("Chromium wasn't found.")
        sys.exit(0)

    # If this hangs, ending it closes the pipes, and that ends Chromium.
    signal.alarm(300)
    with tempfile.TemporaryDirectory() as profile:
        browser = Chromium(program, profile)
        server = http.server.ThreadingHTTPServer(
            ("127.0.0.1", 0), functools.partial(Site, directory=os.environ["SITE"]))
        threading.Thread(target=server.serve_forever, daemon=True).start()
        try:
            yield browser, f"http://127.0.0.1:{server.server_port}"
        finally:
            browser.close()
