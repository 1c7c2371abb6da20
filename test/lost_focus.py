#!/usr/bin/env python3
"""Takes the focus from a running chase in Chromium, and leaves its window in view.

A page test can only hide the whole tab.
"""
import time

from chromium import open_site, wait_for

CARD = ["Paused", "The dogs are getting their breath back."]


def fox(browser):
    return browser.run("document.querySelector('.fox').getAttribute('transform')")


def main():
    with open_site() as (browser, site):
        browser.visit(site, 1280, 800)
        browser.click("Run!")
        start = fox(browser)
        wait_for("the fox to run", lambda: fox(browser) != start)

        # A frame has a window of its own, so the page's loses the focus to it.
        stopped_at = browser.run("""
            document.body.appendChild(document.createElement("iframe")).contentWindow.focus();
            document.querySelector(".fox").getAttribute("transform")""")
        for next_step in ["window.focus()", ""]:
            time.sleep(1)
            assert browser.run("document.visibilityState") == "visible"
            assert browser.texts(".notice h2, .notice p") == CARD and fox(browser) == stopped_at
            browser.run(next_step)
        assert browser.run("document.hasFocus() && document.activeElement.tagName != 'IFRAME'")


main()
