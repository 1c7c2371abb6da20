#!/usr/bin/env python3
"""Reads the colors that Chromium paints, where a page test sees only classes."""
import re

from chromium import open_site, wait_for
from links import GREEN

# In this deal, no dog catches a fox that isn't steered.
UNCAUGHT_DEAL = 7


def is_red(color):
    red, green, blue = map(int, re.fullmatch(r"rgb\((\d+), (\d+), (\d+)\)", color).groups())
    return red > 150 and red > 2 * max(green, blue)


def check_clock(browser, site):
    browser.fix_deal(UNCAUGHT_DEAL)
    browser.visit(site, 1280, 800)
    wait_for("the clock", lambda: browser.boxes(".clock"))
    browser.hurry()
    browser.run("""{
        const clock = document.querySelector(".clock");
        const note = () => readings.push([clock.textContent, getComputedStyle(clock).color]);
        window.readings = [];
        note();
        new MutationObserver(note).observe(
            clock, {attributes: true, characterData: true, childList: true, subtree: true});
    }""")
    browser.click("Run!")
    for seconds in [40, 20, 0]:
        wait_for(f"{seconds} s", lambda: browser.run("readings.length") > 60 - seconds)
    readings = browser.run("readings")
    (_, usual), (_, red) = readings[0], readings[-1]
    assert is_red(red) and not is_red(usual), (usual, red)
    assert readings == [
        [f"Closes in {left} s", usual if left > 10 else red] for left in range(60, -1, -1)], readings


def color_of(browser, selector, name):
    wait_for(selector, lambda: browser.boxes(selector))
    return browser.run(f"getComputedStyle(document.querySelector('{selector}')).{name}")


def check_inks(browser, site):
    """The style sheets get the colors that the drawing has in its attributes."""
    browser.visit(f"{site}/?escape={GREEN}", 1280, 800)
    browser.click("Help")
    pairs = [(("#drawing rect", "fill"), (".question", "backgroundColor")),
             ((".fox-curve", "stroke"), (".fox-dot", "fill"))]
    for breed in ["greyhound", "dalmatian", "poodle", "corgi"]:
        pairs.append(((f".{breed} .curve", "stroke"), (f".{breed} h3", "color")))
    for drawn, styled in pairs:
        assert color_of(browser, *drawn) == color_of(browser, *styled), (drawn, styled)


def main():
    with open_site() as (browser, site):
        check_inks(browser, site)
        check_clock(browser, site)


main()
