#!/usr/bin/env python3
"""Saves a drawing of each park from the built site, and opens the file by itself in Chromium.

A page test can't open a download, so this is where the band's words are measured.
"""
import pathlib
import re
import tempfile

from chromium import open_site, wait_for
from links import GREEN, MOON, ONE_FOR_EACH_PARK, RIGHT_FOR_GREEN, WITH_CALL

# The reader's machine may not have the file's own font, and these others are wider than it.
FONTS = ["", "DejaVu Serif", "monospace"]


def save(browser, address, window, folder):
    browser.ask("Browser.setDownloadBehavior", behavior="allow", downloadPath=str(folder))
    browser.visit(address, *window)

    # Any four answers will do, since a checked escape's key gives the real habits.
    for label in [*RIGHT_FOR_GREEN, "Check my answers", "Save drawing"]:
        browser.click(label)
    return wait_for("the download", lambda: next(
        (file for file in folder.glob("*.svg") if file.stat().st_size > 0), None))


def are_apart(a, b):
    return (a["right"] <= b["left"] or b["right"] <= a["left"]
            or a["bottom"] <= b["top"] or b["bottom"] <= a["top"])


def is_inside(a, b):
    return (b["left"] <= a["left"] and a["right"] <= b["right"]
            and b["top"] <= a["top"] and a["bottom"] <= b["bottom"])


def check_layout(browser, file):
    assert not re.search(r"href|url\(|@import|<style|<script", file.read_text()), file.name
    browser.visit(file.as_uri(), 1280, 800)
    assert not browser.boxes("parsererror"), file.name
    [paper], [park] = browser.boxes(".paper"), browser.boxes(".park")
    assert is_inside(park, paper) and paper["top"] > -0.5 and paper["bottom"] < 800.5, file.name
    for font in FONTS:
        browser.run(f"document.querySelector('.band').style.fontFamily = '{font}'")
        words, samples = browser.boxes(".band text"), browser.boxes(".band .sample")
        assert (len(words), len(samples)) == (10, 5) and words[0]["text"] == file.stem, words
        parts = words + samples
        for i, part in enumerate(parts):
            assert part["width"] > 10 and is_inside(part, paper), (file.name, font, part)
            assert part["top"] >= park["bottom"], (file.name, font, part)
            assert all(are_apart(part, other) for other in parts[:i]), (file.name, font, part)


def main():
    with tempfile.TemporaryDirectory() as scratch, open_site() as (browser, site):
        scratch = pathlib.Path(scratch)
        names = set()
        for i, link in enumerate([*ONE_FOR_EACH_PARK, WITH_CALL, GREEN, MOON]):
            address = f"{site}/?escape={link}"
            desktop = save(browser, address, (1280, 800), scratch / f"desktop-{i}")
            phone = save(browser, address, (390, 800), scratch / f"phone-{i}")
            assert phone.read_bytes() == desktop.read_bytes(), desktop.name
            check_layout(browser, desktop)
            names.add(desktop.name)
        assert len(names) == 5, names


main()
