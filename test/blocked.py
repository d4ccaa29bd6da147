#!/usr/bin/env python3
"""Checks that every change brings a warning in a browser that allows the page no storage."""
from chromium import new_profile, open_page

BLOCK = """for (const name of ['localStorage', 'sessionStorage', 'indexedDB']) {
  Object.defineProperty(window, name, { get() { throw new DOMException('', 'SecurityError') } })
}"""
WARNED = """document.body.innerText.includes("couldn't be saved")"""
DISMISS = """[...document.querySelectorAll('button')]
  .filter(button => (button.ariaLabel ?? button.textContent) == 'Dismiss')
  .forEach(button => button.click())"""

with new_profile() as profile, open_page(profile) as page:
    page.send("Page.enable")
    page.send("Page.addScriptToEvaluateOnNewDocument", source=BLOCK)
    page.load()
    for button in ["Trust clue 1", "Trust clue 2", "Undo", "Redo"]:
        assert page.becomes_true(20, f"!{WARNED}"), f"There's a warning before {button}."
        page.click(f"[aria-label='{button}']")
        assert page.becomes_true(20, WARNED), f"There's no warning after {button}."
        page.evaluate(DISMISS)
