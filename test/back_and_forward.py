#!/usr/bin/env python3
"""Goes back and forward in Chromium, which keeps a page that's been left just as it was.

A page test loads this page again instead, so it can't show what's stale in a kept one.
"""
import json
import pathlib
import re

from chromium import open_site, wait_for

LINKS = pathlib.Path("site/src/rules/links.tests").read_text()
OWN, FRIENDS = (re.search(f'{name} = "(.*)"', LINKS)[1] for name in ["green", "moon"])

# These are all wrong for OWN.
ANSWERS = ["Dash: Copies", "Domino: Cuts off", "Fifi: Aims ahead", "Biscuit: Runs straight"]


class Tab:
    """It starts with nothing stored, and a new game as the only page in its history."""

    def __init__(self, browser, site):
        self.browser, self.site = browser, site
        self.visit("/?start")
        browser.run("localStorage.clear(); sessionStorage.clear()")
        self.visit("/")
        browser.ask("Page.resetNavigationHistory")

    def move(self, script):
        """Leaves this page, and says whether the next is one that the browser had kept."""
        self.browser.run(f"""window.isLeft = true;
            addEventListener("pageshow", () => {{ isLeft = false; window.wasKept = true }});
            setTimeout(() => {{ {script} }})""")
        wait_for(script, self.has_arrived)
        self.settle()
        return self.browser.run("window.wasKept ?? false")

    def has_arrived(self):
        # A question that's asked while one page replaces another is refused.
        try:
            return self.browser.run("!window.isLeft && !!document.querySelector('main h2')")
        except AssertionError:
            return False

    def settle(self):
        self.browser.ask("Runtime.evaluate", awaitPromise=True, expression="""
            new Promise(done => requestAnimationFrame(() => requestAnimationFrame(done)))""")

    def visit(self, address):
        self.move(f"open({json.dumps(self.site + address)}, '_self')")

    def click(self, *labels):
        for label in labels:
            self.browser.click(label)
            self.settle()

    def texts(self, selector):
        return [box["text"] for box in self.browser.boxes(selector)]

    def escape(self, code=OWN):
        """Makes this the player's own escape, as if they had just got out."""
        kept = json.dumps({"code": code, "guesses": [], "is_checked": False})
        self.browser.run(f"sessionStorage.escape = {json.dumps(kept)}")
        self.move("location.reload()")

    def go_round(self):
        """Opens a friend's link, and then the plain address."""
        self.visit(f"/?escape={FRIENDS}")
        self.visit("/")

    def go_back_twice(self):
        assert self.move("history.back()") and self.move("history.back()"), "nothing was kept"


def check_no_second_try(tab, goes_on):
    tab.escape()
    tab.go_round()
    tab.click(*ANSWERS, "Check my answers")
    if goes_on:
        tab.click("On to Blossom Walk")
    tab.go_back_twice()
    expected = ["Blossom Walk", "You have the ball. They want it back."] if goes_on else [
        "Escaped from Puppy Green", "You named 0 of 4"]
    assert tab.texts("main h2")[:2] == expected, tab.texts("main h2")
    assert not tab.texts(".choices, .ribbon-insight.won")


def main():
    with open_site() as (browser, site):
        for goes_on in [False, True]:
            check_no_second_try(Tab(browser, site), goes_on)


main()
