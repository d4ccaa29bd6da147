#!/usr/bin/env python3
"""Checks that the built page can be worked on with 300 buildings and 894 clues."""
import json
import sys

from chromium import new_profile, open_page

BUILDINGS = 300

# This is many times what a step takes, to leave room for a slow machine.
MOST_SECONDS = 8


def large_town():
    """Each building follows the three before it, which makes for the longest chains."""
    ids = range(1, BUILDINGS + 1)
    pairs = [(later, earlier) for later in ids for earlier in range(max(1, later - 3), later)]
    return {
        "name": "Longstreet",
        "period": {"first": 1200, "last": 1900},
        "buildings": [{"id": id, "name": f"Number {id}", "kind": "house"} for id in ids],
        "clues": [
            {"id": id, "subject": later, "fact": {"after": [earlier, {"least": 2}]}}
            for id, (later, earlier) in enumerate(pairs, 1)
        ],
    }


def lost_town():
    """The same, but each building is lost, and the third after it is on its site."""
    town = large_town()
    for building in town["buildings"]:
        building["is_lost"] = True
    for clue in town["clues"]:
        earlier = clue["fact"]["after"][0]
        if earlier == clue["subject"] - 3:
            clue["fact"] = {"on_site_of": earlier}

    return town


def mapped_town():
    """The lost town, with a year when each building was not yet built and one when it was gone."""
    town = lost_town()
    for id in range(1, BUILDINGS + 1):
        for subject, year in [(id, 1200 + 2 * id), (-id, 1300 + 2 * id)]:
            clue = {"subject": subject, "fact": {"not_standing_in": year}}
            town["clues"].append({"id": len(town["clues"]) + 1, **clue})

    return town


def busy_seconds(page):
    """The page's own time on a processor, which leaves out the scripts that run beside this one."""
    metrics = page.send("Performance.getMetrics")["metrics"]
    return next(metric["value"] for metric in metrics if metric["name"] == "ThreadTime")


def check(page, name, step, selector, text):
    """Takes a step, after which an element has to show this text soon enough."""
    # A reload starts the page's clock over.
    start = 0 if step == page.load else busy_seconds(page)
    step()
    shown = f"document.querySelector({json.dumps(selector)})?.textContent.includes('{text}')"
    assert page.becomes_true(60, shown), f"{name} didn't lead to {text}."
    seconds = busy_seconds(page) - start
    print(f"{name} took {seconds:.1f} s.")
    if seconds > MOST_SECONDS:
        sys.exit("That's too slow.")


with new_profile() as profile, open_page(profile) as page:
    last = f"#nameplate-{BUILDINGS}"
    page.send("Performance.enable")
    page.choose_from_menu("Open a file…")
    check(page, "Opening the file", lambda: page.choose_file(large_town()), last, "1798–1900")
    check(page, "Reloading", page.load, last, "1798–1900")
    check(page, "Unticking", lambda: page.click("[aria-label='Trust clue 1']"), last, "1796–1900")
    page.click("[aria-label='Edit clue 3']")
    check(page, "Typing", lambda: page.type("dialog input", "9"), ".forecast", "→ 1803–1900")
    check(page, "Saving", lambda: page.click("dialog .primary"), last, "1803–1900")
    check(page, "Sorting", lambda: page.click("[role=tab]:last-child"), ".caption", "Number 2")
    page.choose_from_menu("Open a file…")
    first, fall = "#caption-1", "came down 1200–1308"
    check(page, "Opening a lost town", lambda: page.choose_file(lost_town()), first, fall)
    page.choose_from_menu("Open a file…")
    fall = "came down 1203–1301"
    check(page, "Opening a mapped town", lambda: page.choose_file(mapped_town()), first, fall)
