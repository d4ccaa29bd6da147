#!/usr/bin/env python3
"""Checks rule 1 in the first frame after a change. A page test only sees where animations end.

Stone and gold may fade in, but have to go at once. So in a building, nameplate or bar that isn't
solid, nothing but the ghost's outline may be on its way from how it looked before.
"""
import sys

from chromium import new_profile, open_page

YEAR = "[aria-label='Year shown']"
STONE = "getComputedStyle(document.querySelector('#building-6 .masonry')).opacity"
SOLID = "document.querySelectorAll('.plot .is-solid').length"
LINGERING = """document.getAnimations()
  .map(animation => animation.effect.target)
  .filter(part => part.closest('.is-ghost, .is-unbuilt, .is-gone') && !part.closest('.outline'))
  .map(part => part.getAttribute('class'))"""


def changes(page):
    """Each of these starts in a year, and leaves fewer buildings solid."""
    yield 1868, "going back to 1856", lambda: page.type(YEAR, "1856")
    yield 1930, "going back to 1820", lambda: page.type(YEAR, "1820")
    yield 1930, "going back to the start", lambda: page.type(YEAR, "1789")
    yield 1868, "setting a clue aside", lambda: page.click("[aria-label='Trust clue 8']")
    page.click("[aria-label='Trust clue 8']")
    yield 1868, "undoing a clue", lambda: page.click("[aria-label='Undo']")
    page.click("[aria-label='Redo']")
    yield 1930, "losing a building", lambda: toggle_station(page)
    yield 1866, "going on to when it may be down", lambda: page.type(YEAR, "1867")
    toggle_station(page)


def toggle_station(page):
    page.click_text(".row-link", "Station")
    page.click("[aria-label='Edit Station']")
    page.click("dialog [type=checkbox]")
    page.click("dialog .primary")


problems = []
with new_profile() as profile, open_page(profile) as page:
    # Each animation now stays at its first frame, however slow the machine is.
    page.send("Animation.setPlaybackRate", playbackRate=0)
    assert page.evaluate(STONE) == "1"
    page.type(YEAR, "1856")
    if page.evaluate(STONE) != "0":
        problems.append("The bank is still solid in 1856.")

    for view, tab in [("street", ":first-child"), ("timeline", ":last-child")]:
        page.click(f"[role=tab]{tab}")
        assert page.evaluate("document.querySelector('.bar') != null") == (view == "timeline")
        for year, name, change in changes(page):
            page.type(YEAR, str(year))
            page.evaluate("document.getAnimations().forEach(animation => animation.finish())")
            solid = page.evaluate(SOLID)
            change()
            assert page.evaluate(SOLID) < solid, name
            if parts := sorted(set(page.evaluate(LINGERING))):
                problems.append(f"After {name} on the {view}, these linger: {parts}")

sys.exit("\n".join(problems) or 0)
