#!/usr/bin/env python3
"""Copies a link in a Chromium that refuses to, which a page test's browser never does."""
from chromium import open_site, wait_for
from links import GREEN


def drawing_and_guesses(browser):
    return browser.run("""[
        document.querySelector("#drawing").innerHTML,
        [...document.querySelectorAll(".choices [aria-pressed=true]")].map(it => it.ariaLabel)]""")


def says(browser, words):
    return words in browser.run("document.body.innerText")


def main():
    with open_site() as (browser, site):
        browser.ask("Browser.setPermission", permission={"name": "clipboard-write"}, setting="denied")
        browser.visit(f"{site}/?escape={GREEN}", 1280, 800)
        browser.click("Dash: Copies")
        wait_for("the guess", lambda: browser.boxes(".choices [aria-pressed=true]"))
        drawing, _ = drawing_and_guesses(browser)
        browser.click("Copy link")
        wait_for("the notice", lambda: says(browser, "This browser wouldn't copy the link."))
        assert not says(browser, "Copied.")
        assert drawing_and_guesses(browser) == [drawing, ["Dash: Copies"]]


main()
