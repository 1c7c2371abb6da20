#!/usr/bin/env python3
"""Loses a chase in Chromium, and notes each tone that it starts, which a page test can't hear."""
from chromium import open_site, wait_for

ENDING = [392, 370, 349, 262]

# An oscillator is given its pitch just before it's started.
LISTEN = """{
    window.tones = [];
    const {setValueAtTime} = AudioParam.prototype, {start} = OscillatorNode.prototype;
    AudioParam.prototype.setValueAtTime = function (value, time) {
        this.firstValue = value;
        return setValueAtTime.call(this, value, time);
    };
    OscillatorNode.prototype.start = function (time) {
        tones.push(this.frequency.firstValue);
        start.call(this, time);
    };
}"""


def tones_of_a_loss(browser, site, presses_m):
    browser.visit(site, 1280, 800)
    wait_for("the first card", lambda: browser.boxes(".notice"))
    browser.run(LISTEN)
    browser.hurry()
    if presses_m:
        for kind in ["keyDown", "keyUp"]:
            browser.ask("Input.dispatchKeyEvent", type=kind, key="m", code="KeyM")
    browser.click("Run!")
    wait_for("the loss", lambda: browser.texts(".notice h2") == ["Fifi got the ball back"])
    return browser.run("tones")


def main():
    with open_site() as (browser, site):
        browser.fix_deal(0)
        tones = tones_of_a_loss(browser, site, presses_m=False)
        assert tones[-4:] == ENDING, tones
        tones = tones_of_a_loss(browser, site, presses_m=True)
        assert tones == [], tones


main()
