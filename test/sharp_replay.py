#!/usr/bin/env python3
"""Zooms in on a replay in Chromium, and compares pictures of it.

A page test can't read an SVG's pixels, so this is where blur is seen.
"""
import base64
import random
import struct
import zlib

from chromium import open_site, wait_for
from links import GREEN


def open_replay(browser, site, window):
    browser.visit(f"{site}/?escape={GREEN}", *window)
    wait_for("the drawing", lambda: browser.boxes(".curve"))
    settle(browser)


def settle(browser):
    """Has the browser paint, and waits for whatever is moving to stop."""
    browser.ask("Page.captureScreenshot")
    wait_for("the animations", lambda: browser.run(
        "document.getAnimations().every(it => it.playState != 'running')"))


def press(browser, label):
    browser.click(label)
    settle(browser)


def go_to(browser, moment):
    browser.run(f"""{{
        const slider = document.querySelector("[aria-label=Moment]");
        slider.value = {moment};
        for (const name of ["input", "change"]) slider.dispatchEvent(new Event(name, {{bubbles: true}}));
    }}""")
    settle(browser)


def picture(browser):
    """How green each pixel is, in a square in the middle of the drawing."""
    [frame] = browser.boxes(".zoomable-frame")
    x = round(frame["x"] + frame["width"] / 2) - 150
    y = round(frame["y"] + frame["height"] / 2) - 150
    png = base64.b64decode(browser.ask("Page.captureScreenshot")["data"])
    return [green for row in green_rows(png, x + 300, y + 300)[y:] for green in row[x:]]


def green_rows(png, width, height):
    """The green of a PNG's top left corner."""
    whole_width, size = struct.unpack(">I", png[16:20])[0], {2: 3, 6: 4}[png[25]]
    packed, at = b"", 8
    while at < len(png):
        length, kind = struct.unpack(">I4s", png[at:at + 8])
        packed += png[at + 8:at + 8 + length] if kind == b"IDAT" else b""
        at += length + 12
    data, stride, rows = zlib.decompress(packed), whole_width * size + 1, [[0] * width]
    for start in range(0, height * stride, stride):
        method, row, left, corner = data[start], [], 0, 0
        for value, up in zip(data[start + 2:start + stride:size], rows[-1]):
            if method == 4:
                guess = min(left, up, corner, key=lambda it: abs(left + up - corner - it))
            else:
                guess = (0, left, up, (left + up) // 2)[method]
            left, corner = (value + guess) % 256, up
            row.append(left)
        rows.append(row)
    return rows[1:]


def expect_alike(one, other, what):
    """Smoothing may differ a little between two paintings, but blur changes every edge."""
    differing = sum(abs(a - b) > 24 for a, b in zip(one, other, strict=True))
    assert differing < 20, f"{differing} pixels differ: {what}"


def check_either_order(browser, site):
    pictures = []
    for zooms_first in [True, False]:
        open_replay(browser, site, (1280, 800))
        if not zooms_first:
            go_to(browser, 220)
        for _ in range(3):
            press(browser, "Zoom in")
        if zooms_first:
            go_to(browser, 220)
        [fox], [frame] = browser.boxes(".snapshot .fox"), browser.boxes(".zoomable-frame")
        assert fox["left"] < frame["x"] + frame["width"] / 2 < fox["right"], fox
        assert fox["top"] < frame["y"] + frame["height"] / 2 < fox["bottom"], fox
        at_220 = picture(browser)
        go_to(browser, 225)
        pictures.append((at_220, picture(browser)))
    for moment, one, other in zip([220, 225], *pictures):
        expect_alike(one, other, f"moment {moment}, with the zooming first and last")


def paint_afresh(browser):
    for display in ["none", ""]:
        browser.run(f"document.querySelector('.board').style.display = '{display}'")
        settle(browser)


def check_any_order(browser, site, window, rng):
    """However the drawing got to its zoom and its moment, it looks as if just painted there."""
    open_replay(browser, site, window)
    steps = []
    for _ in range(6):
        go_to(browser, rng.randrange(215, 226))
        for _ in range(3):
            zooms = [it for it in ["Zoom in", "Zoom in", "Zoom out"] if browser.boxes(
                f"[aria-label='{it}']:enabled:not([aria-disabled=true])")]
            step = rng.choice([*zooms, "Trace Dash", "Dash: Cuts off", rng.randrange(215, 226)])
            (go_to if isinstance(step, int) else press)(browser, step)
            steps.append(step)
        browser.run("scrollTo(0, 0)")
        shown = picture(browser)
        paint_afresh(browser)
        expect_alike(shown, picture(browser), f"a fresh painting at {window}, after {steps}")


def main():
    with open_site() as (browser, site):
        check_either_order(browser, site)

        # Otherwise each fresh painting would spend seconds drawing the curves in.
        browser.ask("Emulation.setEmulatedMedia",
                    features=[{"name": "prefers-reduced-motion", "value": "reduce"}])
        rng = random.Random(1)
        for window in [(1280, 800), (390, 800)]:
            check_any_order(browser, site, window, rng)


main()
