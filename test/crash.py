#!/usr/bin/env python3
"""Checks that work outlasts a browser that's killed, as by a crash or a phone that needs memory."""
import time

from chromium import new_profile, open_page

SET_ASIDE = "document.querySelectorAll('.aside').length"

with new_profile() as profile:
    with open_page(profile) as page:
        for clue in [1, 2, 3]:
            page.click(f"[aria-label='Trust clue {clue}']")
        assert page.evaluate(SET_ASIDE) == 5

        # Chromium lets its local storage wait five seconds or more before writing it to disk.
        time.sleep(3)

    with open_page(profile) as page:
        assert page.becomes_true(20, f"{SET_ASIDE} == 5"), "The last changes were lost."
