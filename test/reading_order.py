#!/usr/bin/env python3
"""Checks where each letter lands on the screen, when names are written from right to left."""
import json
import sys
from itertools import combinations

from chromium import new_profile, open_page

# Gives each block of text in the elements that match, as a list of [letter, x, top, bottom].
LETTERS = """selector => {
  const blocks = new Map()
  for (const root of document.querySelectorAll(selector)) {
    const texts = document.createTreeWalker(root, NodeFilter.SHOW_TEXT)
    for (let text; text = texts.nextNode(); ) {
      let block = text.parentElement
      while (getComputedStyle(block).display == 'inline') block = block.parentElement
      if (!blocks.has(block)) blocks.set(block, [])
      for (const { 0: letter, index } of text.data.matchAll(/[^\\s\\p{Cf}\\p{Cc}]/gu)) {
        const range = new Range()
        range.setStart(text, index)
        range.setEnd(text, index + letter.length)
        const box = range.getBoundingClientRect()
        if (box.width) blocks.get(block).push([letter, box.x + box.width / 2, box.top, box.bottom])
      }
    }
  }
  return [...blocks.values()]
}"""


def blocks(page, selector):
    return page.evaluate(f"({LETTERS})({json.dumps(selector)})")


def pick(page, building):
    page.act_on(f"#plot-{building}", "it.dispatchEvent(new MouseEvent('click', { bubbles: true }))")


def edit_building(page, building):
    if page.evaluate(f"document.querySelector('#plot-{building}').ariaPressed") != "true":
        pick(page, building)
    page.click("#dossier .subject button")


def fill_absence(page, building, year):
    page.click("[aria-label=Clues] .primary")
    page.choose("dialog select", "not_standing")
    page.choose("dialog .side-by-side select", str(building))
    page.type("dialog .side-by-side input", str(year))


def forecast_problems(page):
    chapel, inn = "בית הכנסת", "خان الخليلي"
    for building, name in [(5, chapel), (4, inn)]:
        edit_building(page, building)
        page.type("dialog input", name)
        page.click("dialog .primary")

    fill_absence(page, 5, 1840)
    lines = [
        "".join(letter for letter, *_ in sorted(block, key=lambda it: it[1]))
        for block in blocks(page, ".forecast")
    ]
    for name, years in [(chapel, "1822–1847→1841–1847"), (inn, "1803–1827→1821–1827")]:
        if f"{name.replace(' ', '')[::-1]}:{years}" not in lines:
            yield f"the forecast of {years}"
    page.click("dialog .primary")


# Ways to write a name, with a place for a Greek letter that tells it from the others. The last
# four have marks that come along unseen when text is pasted.
STYLES = [
    "{} בית הכנסת",
    "خان {} الخليلي",
    "{} ١٢",
    "{} \u202eμύλος",
    "{} \u2069\u202eבית",
    "{} \u2067בית",
    "{}\u2029\u202eבית",
]


def is_the_pages(letter):
    """The page's own letters are Latin ones and punctuation, and the names above have neither."""
    return letter.isascii() or "\u2000" <= letter < "\u2200" or letter in "·×"


def town_named(style):
    """The third building is lost, and the last two clues are in dispute."""
    facts = [
        (1, {"after_year": 1810}),
        (2, {"after": [1, {"least": 5, "most": 15}]}),
        (2, {"on_site_of": 3}),
        (-3, {"within": [1, 9]}),
        (3, {"standing_in": 1805}),
        (2, {"before_year": 1812}),
        (1, {"after": [2, {}]}),
    ]
    return {
        "name": style.format("ω"),
        "period": {"first": 1800, "last": 1900},
        "buildings": [
            {"id": id, "name": style.format(letter), "kind": "house", "is_lost": id == 3}
            for id, letter in enumerate("αβγ", 1)
        ],
        "clues": [
            {"id": id, "subject": subject, "fact": fact, "source": style.format("σ")}
            for id, (subject, fact) in enumerate(facts, 1)
        ],
    }


def show_tooltip(page, selector):
    page.send("Input.dispatchMouseEvent", type="mouseMoved", x=0, y=0)
    page.act_on(selector, "it.scrollIntoView({ block: 'center' })")
    box = page.evaluate(f"document.querySelector('{selector}').getBoundingClientRect().toJSON()")
    x, y = box["x"] + box["width"] / 2, box["y"] + box["height"] / 2
    page.send("Input.dispatchMouseEvent", type="mouseMoved", x=x, y=y)
    assert page.becomes_true(20, "document.querySelector('[role=tooltip]')?.checkVisibility()")


def screens(page, style):
    """Goes through the places where a name is shown, and stops at each with some of its words."""
    town = town_named(style)
    first, _, lost = town["buildings"]
    page.choose_from_menu("Open a file…")
    page.choose_file(town)
    yield "The biggest mystery"
    page.click("[aria-label='Clue 7 is in dispute. See why']")
    yield "itself"
    pick(page, 3)
    page.click(".narrowing input")
    yield "Narrowed to"
    page.click("[role=tab]:last-child")
    show_tooltip(page, ".bead")
    yield "dates from"
    page.click("[role=tab]:first-child")
    fill_absence(page, 3, 1700)
    page.click("dialog .primary")
    yield "is lost, so say"
    page.choose("dialog .fields > label:nth-of-type(2) select", "unbuilt")
    page.type("dialog .side-by-side input", "1801")
    yield "→"
    page.click("dialog .primary")
    yield "went from"
    page.click("[aria-label='Edit clue 3']")
    page.choose("dialog .side-by-side label:last-child select", "1")
    page.click("dialog .primary")
    yield "isn’t lost"
    page.click("dialog footer button:nth-last-child(2)")
    edit_building(page, 3)
    page.click("dialog [type=checkbox]")
    page.click("dialog .primary")
    yield "coming down or its site"
    edit_building(page, 3)
    page.click("dialog .delete")
    yield "and its"
    page.choose_from_menu("Rearrange the street…")
    yield "Drag the buildings"
    page.click("dialog .primary")
    page.choose_from_menu("Open a file…")
    page.choose_file({**town, "buildings": town["buildings"] + [{**first, "id": 4}]})
    yield "two buildings called"
    page.choose_file({**town, "buildings": town["buildings"][:2] + [{**lost, "is_lost": False}]})
    yield "though it isn’t lost"
    page.choose_file({**town, town["name"]: 1})
    yield "a field called"
    page.click("dialog footer button")


def is_in_order(block):
    """Whether each line runs from left to right, apart from the letters within a name."""
    for (one, x, top, bottom), (later, later_x, *later_ends) in combinations(block, 2):
        is_same_line = top < sum(later_ends) / 2 < bottom
        if is_same_line and (is_the_pages(one) or is_the_pages(later)) and later_x < x:
            return False

    return True


problems = set()
with new_profile() as profile, open_page(profile) as page:
    still = [{"name": "prefers-reduced-motion", "value": "reduce"}]
    page.send("Emulation.setEmulatedMedia", features=still)
    problems.update(forecast_problems(page))
    for style in STYLES:
        for words in screens(page, style):
            assert page.becomes_true(20, f"document.body.textContent.includes('{words}')"), words
            for block in blocks(page, "body"):
                if not is_in_order(block):
                    problems.add("".join(it if is_the_pages(it) else "_" for it, *_ in block))

sys.exit("\n".join(f"Out of order: {text}" for text in sorted(problems)) or 0)
