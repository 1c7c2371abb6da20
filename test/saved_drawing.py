#!/usr/bin/env python3
"""Saves a drawing of each park from the built site, and opens the file by itself in Chromium.

A page test can't open a download, so this is where the band's words are measured.
"""
import fcntl
import functools
import http.server
import json
import os
import pathlib
import re
import shutil
import signal
import subprocess
import tempfile
import threading
import time

# The reader's machine may not have the file's own font, and these others are wider than it.
FONTS = ["", "DejaVu Serif", "monospace"]

# These have an escape from every park.
LINKS = re.findall(r'"(2-[a-z]+-\d+-\w+)"', pathlib.Path("site/src/rules/links.tests").read_text())

ANSWERS = ["Dash: Runs straight", "Domino: Aims ahead", "Fifi: Cuts off", "Biscuit: Copies"]


class Chromium:
    """One tab, driven by the DevTools protocol over file descriptors 3 and 4."""

    def __init__(self, program, profile):
        (its_input, commands), (replies, its_output) = os.pipe(), os.pipe()

        def attach_pipes():
            spare = [fcntl.fcntl(end, fcntl.F_DUPFD, 5) for end in (its_input, its_output)]
            os.dup2(spare[0], 3)
            os.dup2(spare[1], 4)

        # Chromium's own sandbox can't run as root.
        flags = ["--no-sandbox"] if os.getuid() == 0 else []
        self.process = subprocess.Popen(
            [program, "--headless", "--remote-debugging-pipe", f"--user-data-dir={profile}", *flags],
            preexec_fn=attach_pipes, close_fds=False, stderr=subprocess.DEVNULL)
        os.close(its_input)
        os.close(its_output)
        self.commands, self.replies = open(commands, "wb"), open(replies, "rb")
        self.session, self.last_id = {}, 0
        tab = self.ask("Target.createTarget", url="about:blank")
        self.session = self.ask("Target.attachToTarget", flatten=True, **tab)

    def ask(self, method, **params):
        self.last_id += 1
        command = {"id": self.last_id, "method": method, "params": params, **self.session}
        self.commands.write(json.dumps(command).encode() + b"\0")
        self.commands.flush()
        while True:
            message = json.loads(b"".join(iter(self.next_byte, b"\0")))
            if message.get("id") == self.last_id:
                assert "result" in message, message
                return message["result"]

    def next_byte(self):
        byte = self.replies.read(1)
        assert byte, "Chromium has gone"
        return byte

    def run(self, script):
        reply = self.ask("Runtime.evaluate", expression=script, returnByValue=True)
        assert "exceptionDetails" not in reply, reply
        return reply["result"].get("value")

    def visit(self, address, width, height):
        self.ask("Emulation.setDeviceMetricsOverride",
                 width=width, height=height, deviceScaleFactor=1, mobile=False)
        self.ask("Page.navigate", url=address)
        wait_for(address, lambda: self.run("document.readyState") == "complete")

    def click(self, label):
        button = f"""[...document.querySelectorAll("button:enabled")].find(
            it => (it.ariaLabel ?? it.textContent.trim()) == {json.dumps(label)})"""
        wait_for(label, lambda: self.run(f"!!{button}"))
        self.run(f"{button}.click()")

    def boxes(self, selector):
        return self.run(f"""[...document.querySelectorAll("{selector}")].map(it => (
            {{...it.getBoundingClientRect().toJSON(), text: it.textContent}}))""")

    def close(self):
        self.session = {}
        self.ask("Browser.close")
        self.process.wait()


def wait_for(what, find):
    deadline = time.monotonic() + 60
    while not (found := find()):
        assert time.monotonic() < deadline, f"gave up waiting for {what}"
        time.sleep(0.02)
    return found


def save(browser, address, window, folder):
    browser.ask("Browser.setDownloadBehavior", behavior="allow", downloadPath=str(folder))
    browser.visit(address, *window)
    for label in [*ANSWERS, "Check my answers", "Save drawing"]:
        browser.click(label)
    return wait_for("the download", lambda: next(
        (file for file in folder.glob("*.svg") if file.stat().st_size > 0), None))


def are_apart(a, b):
    return (a["right"] <= b["left"] or b["right"] <= a["left"]
            or a["bottom"] <= b["top"] or b["bottom"] <= a["top"])


def is_inside(a, b):
    return (b["left"] <= a["left"] and a["right"] <= b["right"]
            and b["top"] <= a["top"] and a["bottom"] <= b["bottom"])


def check_layout(browser, file):
    assert not re.search(r"href|url\(|@import|<style|<script", file.read_text()), file.name
    browser.visit(file.as_uri(), 1280, 800)
    assert not browser.boxes("parsererror"), file.name
    [paper], [park] = browser.boxes(".paper"), browser.boxes(".park")
    assert is_inside(park, paper) and paper["top"] > -0.5 and paper["bottom"] < 800.5, file.name
    for font in FONTS:
        browser.run(f"document.querySelector('.band').style.fontFamily = '{font}'")
        words, samples = browser.boxes(".band text"), browser.boxes(".band .sample")
        assert (len(words), len(samples)) == (10, 5) and words[0]["text"] == file.stem, words
        parts = words + samples
        for i, part in enumerate(parts):
            assert part["width"] > 10 and is_inside(part, paper), (file.name, font, part)
            assert part["top"] >= park["bottom"], (file.name, font, part)
            assert all(are_apart(part, other) for other in parts[:i]), (file.name, font, part)


class Site(http.server.SimpleHTTPRequestHandler):
    def log_message(self, *_):
        pass


def main():
    program = os.environ.get("CHROME_PATH") or os.environ.get("CHROME") or shutil.which("chromium")
    if not program:
        pathlib.Path(os.environ["SKIP_FILE"]).write_text("Chromium wasn't found.")
        return

    # If this hangs, ending it closes the pipes, and that ends Chromium.
    signal.alarm(300)
    with tempfile.TemporaryDirectory() as scratch:
        scratch = pathlib.Path(scratch)
        browser = Chromium(program, scratch / "profile")
        server = http.server.ThreadingHTTPServer(
            ("127.0.0.1", 0), functools.partial(Site, directory=os.environ["SITE"]))
        threading.Thread(target=server.serve_forever, daemon=True).start()
        try:
            names = set()
            for i, link in enumerate(LINKS):
                address = f"http://127.0.0.1:{server.server_port}/?escape={link}"
                desktop = save(browser, address, (1280, 800), scratch / f"desktop-{i}")
                phone = save(browser, address, (390, 800), scratch / f"phone-{i}")
                assert phone.read_bytes() == desktop.read_bytes(), desktop.name
                check_layout(browser, desktop)
                names.add(desktop.name)
            assert len(names) == 5, names
        finally:
            browser.close()


main()
