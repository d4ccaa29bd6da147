# When the Roofs Turned Green

This is a web page for local historians who know that the bank came after the chapel, and not much more. You enter buildings and clues, and it narrows each building's dates to a range of years. As you move through time, each building rises as a ghost, turns solid once it has to be standing, and its copper roof slowly turns green.

## Try it

The page is written in Stet. Run this in the project's folder, and open the address that it prints:

    stet run --watch

It opens on Copperwick, a made-up town that you can play with. To date a town of your own:

1. Open the town's menu at the top of the page, and choose "Start your own town…". Call it Millbrook, and give it the years 1800 and 1900.
2. Use "Add a building" to add Chapel, and then Bank.
3. Use "Add a clue" three times, to say that Chapel was built between 1820 and 1860, that Bank was built after Chapel, and that Bank was built before 1850. The form shows what each clue will do before you save it. The table then reads:

   | Building | Built | Roof green |
   |-|-|-|
   | Chapel | 1820–1848 | 1850–1878 |
   | Bank | 1821–1849 | 1851–1879 |

4. Drag the slider to 1848. The chapel is certainly standing, and the bank is still a ghost. In 1849, both are solid.
5. Add a clue that Bank was built in a known year, 1815. That can't be true, so the page shows a chain of clues 1, 2 and 4, which misses by 6 years. No range moves, and Bank is marked as disputed.
6. Choose "Download this town" from the menu, and you get Millbrook.json.

Pick a building to see, under "How we know", the clues that lead to each end of its range. "Sort by age" lifts the buildings onto a timeline, with the clues strung between them. Untick a clue to set it aside. If a building is lost, tick "No longer standing" in its form, and the page narrows the year that it came down too.

## What's proved, and what's only tested

A *history* is one way that things might have gone, with a year for each date. It's *possible* if it fits the town's years and the clues in force, and nothing in it comes down before it's built. A clue is *in force* unless it's set aside or contradicts older clues in force.

The page keeps five main rules. They're proved for every town, as long as memory holds out, and [promises.stet](site/src/promises.stet) has them in this order.

1. A building is solid just when every possible history has it standing, and gone just when every one has it down. It's not yet built just when none has it built. Otherwise it's a ghost, and some possible history has it standing.
2. Adding a consistent clue never widens a range, for either of a building's dates. Nor does trusting a clue that was set aside, or shortening the town's years while the clues in force still fit. Editing a clue can widen one.
3. Contradictory clues are shown as a chain that you can inspect. There's one just when the clues that aren't set aside can't all be true within the town's years. Each clue in dispute has a chain that includes it, can't be true as a whole, and visits no date twice.
4. No building comes down before it's built, and ticking "No longer standing" never moves the range in which any building was built.
5. While a clue that a building "was not standing in" a year is in force, that building is neither solid nor a ghost in that year, and no clue that it was standing then is in force.

These are proved too:

- A range holds every possible year for its date, and no other. Each end has a chain of reasons that uses no clue that isn't in force, and each link of any chain follows from the reason that it cites. Working all this out always finishes, and never crashes.
- A building is marked as disputed just when a clue in dispute names either of its dates. It has "Roof green" years just when it's certainly standing in the last of them, and its roof's least and most weathering are those of the two ends of its range.
- Saving, deleting or moving a building or a clue leaves the others as they were, apart from the clues that name a date that's gone with it. No clue names a date that the town lacks, and no two buildings or clues share a number.
- The form makes a clue only about the buildings and dates that you chose, and never compares a date with itself or puts a building on its own site.
- Comparing a town before and after a change lists just the ranges that moved. "Sort by age" keeps every building, and never puts one above another whose range is earlier at one end and no later at the other.
- A file is accepted just when it reads as a town and passes the checks on names and on clues that refer to themselves. A download is made just when the town passes them, and it reads back as the same town.

The proofs are about the answers that the page works out. The rest is only tested:

- **What you see and press.** Tests read back the sentences, the table and the pictures, down to their pixels, in wide and narrow windows. They check that each control makes the right change, and that the forecast and the messages compare the right two towns. The only animation that's tested is that stone goes at once when a building stops being certain.
- **What you type.** Tests check that a form accepts a good entry, and saves the years and the "before" or "after" that you gave. They also cover which names count as blank or the same, and that a namesake in another town isn't taken for the building that you chose.
- **Saving and files.** Tests cover undo, two tabs at once, storage that's full, blocked or unreadable, and a browser that's killed. They check that a file with an unknown field is refused, and that each refusal gives the right reason.
- **What a clue means.** The proofs take that from `Clue.allows` in [clues.stet](site/src/clues.stet), and from [meaning.stet](site/src/meaning.stet). As a check on those, the answers are compared with trying every history of small towns, with and without lost buildings.
- **Speed, and short chains.** A script times towns of 300 buildings with no disputes. That a contradiction's chain is the shortest is tested on one example.

A few things are checked as the page runs instead. A town that's read from a file or from the browser must have valid years, no shared numbers and no clue about a date that it lacks. A clue that's saved must be about dates that the town has, "Everything lost was gone by" can't be set before the period's last year, and a building can only be moved to a place on the street.

    stet prove --thorough              # proves the claims
    stet test --thorough --scripts     # runs the tests, which need Chromium and Python 3

## The other rules

### Years and clues

- Dates are whole years from 1 to 9999. "Before 1858" and "after 1821" leave those years out, and "between" includes both ends.
- One building is "before" or "after" another by at least 1 year, unless the clue says 0, which allows the same year. The page knows no order within a year, so two such clues that point at each other mean the same year.
- A town has a period in which all of its buildings went up. "Everything lost was gone by" is the last year in which one can have come down. It can't be earlier than the period's last year, which it follows if it's left blank. All three years count as clues, and can be links in a contradiction.
- A clue that contradicts older clues in force is kept and marked as in dispute, and counts as soon as the contradiction is mended. Only clues in force decide the dates and what's solid, so there's always a skyline to show.
- A clue counts as the newest once its meaning is changed or it's trusted again, but not when only its source changes. So making a clue stricter can put it in dispute and widen ranges, which the form shows beforehand.
- A disputed building is marked on its nameplate, on the timeline and in the table, and a screen reader says it. "How we know" names each of its clues in dispute and opens its chain, where the link that's left out is labeled.

### Lost buildings

- A building stands from the year that it's built. A lost one stands through the year that it comes down, which may be the same year, so it may never be solid.
- Either side of a clue about a date can be a lost building's coming down, and a clue can compare a building's own two dates. A chain can pass through both, by a link that says it can't come down before it's built.
- "Was built on the site of" means in the year that the other came down, or later. The other has to be a different building, and lost. Each keeps its own plot, and the clue says nothing of any third building on that site.
- Unticking "No longer standing" deletes the clues about that building's coming down or its site, even those that are set aside. The page says how many, and Undo restores them. Clues that it was standing, or was not yet built, stay.
- No sentence calls a building standing when it may have gone. Of a lost one, and of the period in a town that has one, the page says "built by" in place of "standing by".

### Standing, or not, in a year

- "Was standing in" and "was not standing in" can be said of any building, and of a year outside the period. They're opposites, so they contradict each other if they have the same building and year.
- Of a building that isn't lost, the first says that it was built by that year, and the second that it was built after it.
- A lost building that was not standing was either not yet built or already gone. The form asks which, and never guesses, even where the other clues leave only one answer. The clue then adds "It had not yet been built" or "It had already come down". The second is a clue that it came down before that year.
- Ticking "No longer standing" leaves "was not standing in" meaning "not yet built", as rule 4 requires, and the building's form says so first. It puts "was standing in" in dispute if that year is after everything lost was gone.

### Editing

- A town and its buildings need names, and no two buildings can have the same one. A clue can't compare a date with itself, and one that needs a building to be lost can't be saved unless it is.
- Deleting a building deletes the clues that mention it.
- A new clue gets the number after the highest. If a file has used the largest there is, it gets the lowest that's free.
- A change to a clue, a building or the period says which dates moved. If they were one building's it gives the years, and otherwise it counts the buildings. A date that appears or goes with "No longer standing" doesn't count as having moved.
- If no dates moved, a change to a clue says so, unless it opens a contradiction, and other changes say nothing of dates. Undo, Redo and opening another town never do.

### Saving, and other tabs

- The browser keeps one town, and every change tries to save all of it.
- Each change that isn't saved, because the storage is full or blocked, brings a warning that offers to download the town as you see it. The warning stays until you dismiss it or the town is saved. Until a save works, the tab keeps its own town and doesn't follow another tab's changes, which it will then save over.
- A saved town that can't be read is offered as a download, exactly as it was stored. Each such town has its own warning, which stays through changes and reloads until it's dismissed. The last one that was dismissed stays in the browser's storage as "town.dismissed", where only a programmer can reach it.
- If another tab changes what an open form is editing, the form says so and won't save or delete it. If another tab deletes it, the form closes.
- If another tab deletes, replaces or renames a building that's chosen in a clue's form, that choice goes back to "Choose…", and the rest of the form stays. A namesake in another town counts as a replacement, and a town with another name is another town, unless it has just the same buildings.
- If another tab unticks a building that a new clue needs to be lost, the form keeps all that was entered, and says why it won't save.

### Files

- A file is refused, with the reason, if it holds a town that the forms would have refused. That goes for an early download with a repeated name or a self-comparison too.
- A file is also refused if it has half a surrogate pair, or a field that the page doesn't know, which the reason names. A field that has a default may be left out.
- A town that the browser has already saved opens even with an unknown field, a blank or repeated name, or a self-comparison. Its names and clues have to be mended before it can be downloaded.
- In a file, a clue names a building's coming down by minus its id. So does a clue that it was already gone.

### The picture and the lists

- Copper takes 30 years to turn green, and a roof is shaded from the least to the most that it can have weathered.
- A building that's gone leaves footings, and the tally counts "gone" in a town that has a lost building. The slider runs at least a year past "Everything lost was gone by".
- The timeline is sorted by when buildings were built, and faintly sketches those that are not yet built. On the street, a ghost takes about half a second to sink when you go back to before it was built.
- On the timeline, a clue's thread is faded unless some building's "How we know" cites it, it's in the contradiction on show, or its bead has the pointer or the focus.
- The list of clues can be narrowed to those that name the picked building, and says so. It follows the pick, and is whole again once the building is put away.
- A nameplate and the timeline show a name over as many lines as it needs, and a lot widens if its nameplate needs the room.
- A name or a source in Hebrew, Arabic or another right-to-left script reads from right to left, and doesn't reorder the years or words around it.

### Fingers and small windows

- A mouse moves through time by dragging any picture. A finger does so only if it's dragged more sideways than up or down, on a picture that fits the window. Otherwise it scrolls the street or the page.
- A form's fields scroll if they don't fit. Save and Cancel stay in view below them, and so does the reason that it won't save.
- While a form is open, messages and the warning about unsaved work move to the top of the window, and the form takes the room below. If they're too many for a short window they scroll, with the warning first.

## Limits

- Undo goes back 200 changes. It starts afresh when the page is reloaded, or another tab changes the town.
- You can't say that a lost building was "not yet built or already gone, but I don't know which". That could leave a gap in the middle of a range, or make a contradiction that no single chain shows. Try each answer in the form. If one contradicts what's known, the clues in force leave only the other.
- The picture cuts a name to 30 characters. The widths of names are estimated, and have been tried only in Liberation Serif and its fallbacks.
- The clues' beads keep clear of each other with up to 60 clues about three buildings, but hundreds in one spot would run out of room.
- Stet's pages are experimental, and this one has been tried only in Chromium. Touches were emulated, and no real phone or phone keyboard has been tried. On a phone, the controls above the picture may wrap as the year changes.
- A town can be of any size, but a large one is slow, above all if it has long chains or many disputes. These times were measured in Chromium, where a step is something like unticking a clue or sorting by age.

| Town | Opening it | The slowest step | A key in a clue's source |
|-|-|-|-|
| 300 buildings in one chain | 2 s | 1 s | 0.2 s |
| 600 in one chain | 5 s | 2 s | 1.6 s |
| 600 in one chain, with 600 clues in dispute | 2 minutes | 2 minutes | 2 minutes |
| 2,000 in one chain | 1 minute | 1 minute | 1 minute |
| 2,000 with 6,000 random clues, lost or not | 13 s | 6 s | 2 s |
| 2,000 lost, with 4,000 "was not standing in" clues as well | 19 s | 14 s | 3 s |

## The code

It's all in site/src, and the scripts that drive a real Chromium are in test/.

| Part | Files |
|-|-|
| What's entered | clues, town, checks, sample, choice, typing, clue_draft, town_draft |
| Files | town_file, refusal |
| Working out the dates | links, chain, search, guess, ranges, findings, presence, dated, impact |
| Proofs | meaning, promises, promise_proofs, search_proofs, range_proofs, loss_proofs |
| Words and geometry | wording, direction, reasoning, axis, lettering, layout, threads, shapes, drawings |
| State | notebook, saving, viewing, attention, dragging, editing |
| Changes and their messages | clue_actions, building_actions, town_actions |
| Views | the rest, from app.stet down |
| Helpers for the tests | opening, steps, reading, towns, sketches |

It uses Stet's look, icons, uploads, data_table, sortable, undo, dialog, toasts, tabs, menus, tooltips and shortcuts. It leaves out three parts that might have fitted:

- It leaves extra/zoomable, because dragging the picture moves through time, and a long street just scrolls.
- It leaves widgets/combobox, because a plain select is enough for one street's buildings, and suits a phone.
- It leaves extra/panes, because the panels are part of a page that scrolls, and stack in a narrow window.
