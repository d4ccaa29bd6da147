#!/usr/bin/env python3
"""Checks rule 1 in the first frame after a change. A page test only sees where animations end."""
from chromium import new_profile, open_page

with new_profile() as profile, open_page(profile) as page:
    # Each animation now stays at its first frame, however slow the machine is.
    page.send("Animation.setPlaybackRate", playbackRate=0)
    stone = "getComputedStyle(document.querySelector('#building-6 .masonry')).opacity"
    assert page.evaluate(stone) == "1"
    page.type("[aria-label='Year shown']", "1856")
    assert page.evaluate(stone) == "0", "The bank is still solid in 1856."
