#!/usr/bin/env python3
"""Checks where each letter lands on the screen, when names are written from right to left."""
import json

from chromium import new_profile, open_page

# Gives each block of text in the elements that match, as a list of [letter, x, top, bottom].
LETTERS = """selector => {
  const blocks = new Map()
  for (const root of document.querySelectorAll(selector)) {
    const texts = document.createTreeWalker(root, NodeFilter.SHOW_TEXT)
    for (let text; text = texts.nextNode(); ) {
      let block = text.parentElement
      while (getComputedStyle(block).display == 'inline') block = block.parentElement
      if (!blocks.has(block)) blocks.set(block, [])
      for (const { 0: letter, index } of text.data.matchAll(/[^\\s\\p{Cf}\\p{Cc}]/gu)) {
        const range = new Range()
        range.setStart(text, index)
        range.setEnd(text, index + letter.length)
        const box = range.getBoundingClientRect()
        if (box.width) blocks.get(block).push([letter, box.x + box.width / 2, box.top, box.bottom])
      }
    }
  }
  return [...blocks.values()]
}"""


def blocks(page, selector):
    return page.evaluate(f"({LETTERS})({json.dumps(selector)})")


def pick(page, building):
    page.act_on(f"#plot-{building}", "it.dispatchEvent(new MouseEvent('click', { bubbles: true }))")


def edit_building(page, building):
    if page.evaluate(f"document.querySelector('#plot-{building}').ariaPressed") != "true":
        pick(page, building)
    page.click("#dossier .subject button")


def fill_absence(page, building, year):
    page.click("[aria-label=Clues] .primary")
    page.choose("dialog select", "not_standing")
    page.choose("dialog .side-by-side select", str(building))
    page.type("dialog .side-by-side input", str(year))


def check_forecast(page):
    chapel, inn = "בית הכנסת", "خان الخليلي"
    for building, name in [(5, chapel), (4, inn)]:
        edit_building(page, building)
        page.type("dialog input", name)
        page.click("dialog .primary")

    fill_absence(page, 5, 1840)
    lines = [
        "".join(letter for letter, *_ in sorted(block, key=lambda it: it[1]))
        for block in blocks(page, ".forecast")
    ]
    for name, years in [(chapel, "1822–1847→1841–1847"), (inn, "1803–1827→1821–1827")]:
        assert f"{name.replace(' ', '')[::-1]}:{years}" in lines, f"{years} isn't in {lines}."
    page.click("dialog .primary")


with new_profile() as profile, open_page(profile) as page:
    check_forecast(page)
