#!/usr/bin/env python3
"""Goes back and forward in Chromium, which keeps a page that's been left just as it was.

A page test loads this page again instead, so it can't show what's stale in a kept one.
"""
import itertools
import json

from chromium import open_site, wait_for
from links import GREEN, MOON, WRONG_FOR_GREEN


class Tab:
    """It starts with nothing stored, and a new game as the only page in its history."""

    def __init__(self, browser, site):
        self.browser, self.site = browser, site
        self.visit("/?start")
        browser.run("localStorage.clear(); sessionStorage.clear()")
        self.visit("/")
        browser.ask("Page.resetNavigationHistory")

    def move(self, script):
        """Leaves this page, and says whether the next is one that the browser had kept."""
        self.browser.run(f"""window.isLeft = true;
            addEventListener("pageshow", () => {{ isLeft = false; window.wasKept = true }});
            setTimeout(() => {{ {script} }})""")
        wait_for(script, self.has_arrived)
        self.settle()
        return self.browser.run("window.wasKept ?? false")

    def has_arrived(self):
        # A question that's asked while one page replaces another is refused.
        try:
            return self.browser.run("!window.isLeft && !!document.querySelector('main h2')")
        except AssertionError:
            return False

    def settle(self):
        self.browser.ask("Runtime.evaluate", awaitPromise=True, expression="""
            new Promise(done => requestAnimationFrame(() => requestAnimationFrame(done)))""")

    def visit(self, address):
        self.move(f"open({json.dumps(self.site + address)}, '_self')")

    def click(self, *labels):
        for label in labels:
            self.browser.click(label)
            self.settle()

    def texts(self, selector):
        return self.browser.texts(selector)

    def screen(self):
        """The words, the buttons that are down, the moment, the curves and any dialog."""
        return self.browser.run("""[
            document.querySelector("main").innerText,
            [...document.querySelectorAll("main [aria-pressed=true]")].map(it => it.ariaLabel),
            document.querySelector("[aria-label=Moment]")?.value,
            document.querySelector(".fox-curve")?.getAttribute("d"),
            document.querySelector("dialog[open]")?.innerText]""")

    def stored(self):
        """The escape that's kept, whether it's checked, and its guesses."""
        kept = json.loads(self.browser.run("sessionStorage.escape ?? 'null'"))
        return kept and (kept["code"], kept["is_checked"], list(filter(None, kept["guesses"])))

    def escape(self, code=GREEN):
        """Makes this the player's own escape, as if they had just got out."""
        kept = json.dumps({"code": code, "guesses": [], "is_checked": False})
        self.browser.run(f"sessionStorage.escape = {json.dumps(kept)}")
        self.move("location.reload()")

    def go_round(self):
        """Opens a friend's link, and then the plain address."""
        self.visit(f"/?escape={MOON}")
        self.visit("/")

    def go(self, *steps):
        for step in steps:
            assert self.move(f"history.go({step})"), "the browser didn't keep the page"


def check_no_second_try(tab, goes_on):
    tab.escape()
    tab.go_round()
    tab.click(*WRONG_FOR_GREEN, "Check my answers")
    if goes_on:
        tab.click("On to Blossom Walk")
    tab.go(-1, -1)
    expected = ["Blossom Walk", "You have the ball. They want it back."] if goes_on else [
        "Escaped from Puppy Green", "You named 0 of 4"]
    assert tab.texts("main h2")[:2] == expected, tab.texts("main h2")
    assert not tab.texts(".choices, .ribbon-insight.won")


NEW_ROUND = "Frost Gardens, 0 rosettes"
STUDY = ["Run!", "Pause", "Study the tracks", "Fifi: Copies"]

# How a page can be left: the escape that the tab keeps, the address, and what's been pressed.
LEFT = {
    "a new game": (None, "/", []),
    "a pause": (None, "/", ["Run!", "Pause"]),
    "a question about a call": (None, "/", [*STUDY, "Fifi: Call it"]),
    "an unchecked escape": (GREEN, "/", ["Dash: Cuts off", "Trace Dash"]),
    "a longer escape, and the help": (MOON, "/", ["Help"]),
    "a checked escape": (GREEN, "/", [*WRONG_FOR_GREEN, "Check my answers"]),
    "a question about leaving": (GREEN, "/", [NEW_ROUND]),
    "a damaged link": (GREEN, "/?escape=damaged", []),
    "a friend's link": (None, f"/?escape={GREEN}", ["Dash: Copies", NEW_ROUND]),
}


def leave_escape(tab):
    tab.click(NEW_ROUND)
    if tab.texts("dialog[open]"):
        tab.click("Leave")


# What can happen on a later page.
MEANWHILE = {
    "nothing": lambda tab: None,
    "a new round": leave_escape,
    "another escape": lambda tab: (tab.escape(), tab.click("Biscuit: Copies")),
    "a check": lambda tab: (tab.escape(), tab.click(*WRONG_FOR_GREEN, "Check my answers")),
}


def check_coming_back(tab, left, meanwhile):
    code, address, labels = LEFT[left]
    if code:
        tab.escape(code)
    if address != "/":
        tab.visit(address)
    tab.click(*labels)
    *as_left, _ = tab.screen()
    tab.visit("/?later")
    MEANWHILE[meanwhile](tab)
    stored = tab.stored()
    tab.go(-1)
    shown = tab.screen()
    assert tab.stored() == stored, (left, meanwhile)

    # Playing on over an unchecked escape would lose it. Any other game, or a link, is left alone,
    # but for a question that may no longer be the right one.
    if code or (stored and not stored[1] and left != "a friend's link"):
        tab.move("location.reload()")
        assert shown == tab.screen(), f"Back to {left}, after {meanwhile}, isn't like a reload"
    else:
        assert shown == [*as_left, None], f"Back to {left}, after {meanwhile}, changed it"


def check_forward(tab):
    tab.escape()
    tab.go_round()
    tab.go(-1, -1)
    tab.click(*WRONG_FOR_GREEN, "Check my answers")
    tab.go(1, 1)
    assert "You named 0 of 4" in tab.texts("main h2") and not tab.texts(".choices")


def check_refused_storage(tab):
    """What the browser wouldn't save is all that there is of the answers, so Back leaves it be."""
    tab.escape()
    tab.browser.run("Storage.prototype.setItem = () => { throw new DOMException() }")
    tab.click(*WRONG_FOR_GREEN, "Check my answers")
    tab.visit(f"/?escape={MOON}")
    tab.go(-1)
    assert "You named 0 of 4" in tab.texts("main h2")


def main():
    with open_site() as (browser, site):
        for goes_on in [False, True]:
            check_no_second_try(Tab(browser, site), goes_on)
        for left, meanwhile in itertools.product(LEFT, MEANWHILE):
            check_coming_back(Tab(browser, site), left, meanwhile)
        check_forward(Tab(browser, site))
        check_refused_storage(Tab(browser, site))


main()
