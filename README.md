# When the Roofs Turned Green

A web page for local historians who know that the bank came after the chapel, and not much more. You enter buildings and clues, and it narrows each building's date to a range of years and grows the town's skyline from them.

- **Drag the picture or the slider,** or press Play. A building rises as a ghost in the first year that it might be standing, and turns solid once it has to be. Its copper roof then turns green.
- **Sort by age** lifts the buildings onto a timeline, with the clues strung between them.
- **Pick a building** to follow the clues to each end of its range.
- **Add a clue,** and the form shows what it will do before you save it. Untick one to set it aside. In the example, tick clue 15 to see a contradiction.
- **The town's menu** starts a town of your own, rearranges the street, and downloads or opens a file. The browser keeps one town, and changes can be undone until the page is reloaded or another tab changes it.

It's written in Stet, whose pages are experimental, and has been tried only in Chromium.

    stet run --watch                   # serves the page
    stet prove --thorough              # proves the claims
    stet test --thorough --scripts     # runs the tests, which need Chromium

## The rules that it keeps

1. A building turns solid only once every date allowed by the clues has it standing.
2. Adding a consistent clue never widens a range of years.
3. Contradictory clues are shown as a chain that you can inspect.

Where SPEC.md is silent, the page does this:

- Dates are whole years from 1 to 9999, and a building stands from the year that it's built. "Before" and "after" never mean the same year, and "between" includes both ends. Nothing is ever pulled down.
- A town has a period in which all of its buildings went up. Its two ends count as clues, and can be links in a contradiction.
- A clue is *in force* unless it's set aside, or contradicts the older clues in force. One that does is kept and marked as in dispute, and counts as soon as the contradiction is mended. Only clues in force decide the dates, so there's always a skyline to show.
- A clue counts as the newest once its meaning is changed or it's trusted again.
- Deleting a building deletes the clues that mention it.
- Copper takes 30 years to turn green. A roof is shaded from the least to the most that it can have weathered.

## What's proved

These hold for every town, whenever the calculation finishes. They're judged against `Clue.allows` and [meaning.stet](site/src/meaning.stet), which say plainly what clues mean. The three rules are in [promises.stet](site/src/promises.stet).

- A range holds every year that the clues in force allow for its building, and no other.
- A building counts as solid just when every history that those clues allow has it standing, and as not yet built just when none does.
- Adding a clue never widens a range.
- A contradiction is reported just when the trusted clues can't all be true within the town's period. Its chain is a closed loop that no dates can satisfy, and each link follows from the clue, or the end of the period, that it cites.
- Every trusted clue is either in force or reported as in dispute.
- Sorting by age keeps every building, and never puts one above another whose range both starts and ends earlier.
- No clue names a building that isn't in the town, and deleting a building removes just the clues that mention it.

## What's only tested

- That the calculation finishes. It's compared with trying every history of small towns, and run on a town of 60 buildings and 174 clues.
- That a chain includes the disputed clue, and visits no building twice.
- All that's drawn or said: the street, the timeline, the table, the roofs' colors, and the retelling of a chain in words.
- That the form makes the clue that its words say, and forecasts its effect.
- Dragging, playing, undo, saving, files, two tabs at once, and narrow windows.

The animations aren't tested.

## The code

It's all in site/src.

| Part | Files |
|-|-|
| What's entered | clues, town, clue_draft, sample |
| Working out the dates | links, chain, search, ranges, findings, presence, dated, impact |
| Proofs | meaning, range_proofs, promises |
| Words and geometry | wording, reasoning, axis, layout, threads, shapes, drawings |
| State | notebook, viewing, attention, dragging, editing, clue_actions, town_actions |
| Views | the rest, from app.stet down |

It uses Stet's look, icons, uploads, data_table, sortable, undo, dialog, toasts, tabs, menus, tooltips and shortcuts. It leaves out three parts that might have fitted:

- extra/zoomable, because dragging the picture moves through time, and a long street just scrolls.
- widgets/combobox, because a plain select is enough for one street's buildings, and suits a phone.
- extra/panes, because the panels are part of a page that scrolls, and stack in a narrow window.
