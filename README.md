# When the Roofs Turned Green

A web page for local historians who know that the bank came after the chapel, and not much more. You enter buildings and clues, and it narrows each building's dates to ranges of years and grows the town's skyline from them.

- **Drag the picture or the slider,** or press Play. A building rises as a ghost in the first year that it might be standing, and turns solid once it has to be. Its copper roof then turns green.
- **Sort by age** lifts the buildings onto a timeline, with the clues strung between them.
- **Pick a building** to follow the clues to each end of its range, or to narrow the list to its clues.
- **Tick "No longer standing"** in a building's form, and the year that it came down is narrowed too. "Kind of clue" then lets you say when that was, or what was built on its site.
- **Say what a map leaves out** with the kind of clue "A year when a building was not standing".
- **Add a clue,** and the form shows what it will do before you save it. Untick one to set it aside. In the example, tick clue 15 to see a contradiction, and the two buildings whose dates it disputes.
- **The town's menu** starts a town of your own, rearranges the street, and downloads or opens a file. The browser keeps one town, and the last 200 changes can be undone until the page is reloaded or another tab changes it.

It's written in Stet, whose pages are experimental, and has been tried only in Chromium.

    stet run --watch                   # serves the page
    stet prove --thorough              # proves the claims
    stet test --thorough --scripts     # runs the tests, which need Chromium and Python 3

## The rules that it keeps

1. A building is solid just when every history allowed by the clues has it standing, and gone just when every one has it down.
2. Adding a consistent clue never widens a range of years, for either of a building's dates.
3. Contradictory clues are shown as a chain that you can inspect.
4. No building comes down before it's built, and ticking "No longer standing" never moves the range in which any building was built.
5. While a clue that a building "was not standing in" a year is in force, that building is neither solid nor a ghost in that year.

Where SPEC.md is silent, the page does this:

- Dates are whole years from 1 to 9999, and a building stands from the year that it's built. "Before 1858" and "after 1821" leave those years out, and "between" includes both ends.
- One building is "before" or "after" another by at least 1 year, unless the clue says 0, which allows the same year. The page knows no order within a year, so two such clues that point at each other just mean the same year.
- A town has a period in which all of its buildings went up. Its two ends count as clues, and can be links in a contradiction. So the period alone dates a building that has no clues.
- A clue is *in force* unless it's set aside, or contradicts the older clues in force. One that does is kept and marked as in dispute, and counts as soon as the contradiction is mended. Only clues in force decide the dates, so there's always a skyline to show.
- A building turns solid by the clues in force, even while another clue about it is in dispute. It's marked as disputed just when a clue in dispute names it: on its nameplate, on the timeline, in the table and to a screen reader. "How we know" names each such clue and opens its chain, where the link that's left out is labeled. A clue that's set aside marks nothing.
- A clue counts as the newest once its meaning is changed or it's trusted again. So making a clue stricter can put it in dispute, and widen ranges. The form shows that beforehand.
- Deleting a building deletes the clues that mention it.
- Changing the period or deleting a building says which dates moved, as saving a clue does. If they were one building's, it gives the years, and otherwise it counts the buildings. If none moved, they say nothing of dates. Nor do Undo, Redo and opening another town.
- A town and its buildings need names, no two buildings can have the same one, and a clue can't compare a date with itself. A file that breaks one of these is refused, with the reason. A town that the browser has already saved still opens, but has to be mended before it can be downloaded.
- A file with a field that the page doesn't know is refused, wherever that field is, and the reason names it. A field that has a default may be left out. A town that the browser has already saved still opens with such a field.
- If another tab changes what an open form is editing, the form says so and won't save or delete it. If another tab deletes it, the form closes.
- A clue is only ever saved about the buildings that were chosen for it. If another tab deletes, replaces or renames one of them, that choice goes back to "Choose…", and the rest of the form stays. That goes for a clue that's being edited too. A building of the same name in another town counts as a replacement, and a town with another name is another town, unless it has just the same buildings.
- A new clue gets the number after the highest, or if a file has used the largest there is, the lowest that's free.
- A town can be of any size. The largest street that was timed has 2,000 buildings and about 6,000 clues. It took 12 seconds to open and up to 8 for a step, or 17 and 12 with every building lost. With 4,000 "was not standing in" clues as well, a step took up to 18. When all 2,000 followed one another in a single chain, with none lost, an earlier version took 84 seconds to open.
- **Two limits:** Undo goes back 200 changes and no further. And a town with hundreds of buildings in one chain is slow, even while you type a clue's source. With 600 in a chain, each key took about 1.5 seconds, and with 300 the page about kept up.
- Every change that the browser doesn't save, because its storage is full or blocked, brings a warning that offers to download the town as you see it. The warning stays until you dismiss it or the town is saved, and comes back with the next change that isn't. Each change tries to save the whole town again. Until that works, the tab keeps its own town and doesn't follow another tab's changes, which it will then save over.
- A saved town that can't be read is offered as a download, exactly as it was stored. The warning and its offer stay through changes and reloads, until they're dismissed. If there are several, each has its own warning. The last one that was dismissed stays in the browser's storage as "town.dismissed", where only a programmer can reach it.
- Copper takes 30 years to turn green. A roof is shaded from the least to the most that it can have weathered.

For buildings that are lost:

- One that's "No longer standing" has a second date, when it came down. It stands from the year that it's built through the year that it comes down, which may be the same. So it may never be solid. Once it's gone it leaves footings, and the tally counts "gone" in a town that has a lost building.
- "Everything lost was gone by" is the last year in which one can have come down, and counts as a clue. Left blank, it follows the period's last year, and it can't be earlier. The slider runs at least a year past it.
- Either side of a clue about a date can be a lost building's coming down, and a clue can compare a building's own two dates. A chain can pass through both, by a link that says it can't come down before it's built.
- "Was standing in" is for any building. Of one that isn't lost, it says only that it was built by then. If the year is after everything lost was gone, ticking "No longer standing" puts that clue in dispute.
- "Was built on the site of" means in the year that the other came down, or later. The other has to be another building, and lost. Each keeps its own plot, and the clue says nothing of any third building on that site.
- Unticking "No longer standing" deletes the clues about that building's coming down or its site, even those that are set aside. The page says how many and which dates moved, and Undo restores them. "Was standing in" clues stay. A date that appears or goes with the tick doesn't count as having moved.
- A clue that needs a building to be lost can't be saved unless it is. If another tab unticks it, a new clue's form keeps all that was entered, and says why it won't save.
- A file that breaks one of these is refused, with the reason. In a file, a clue names a building's coming down by minus its id.
- The mark of a dispute is the building's, whichever of its dates the clue names.
- No sentence calls a building standing when it may have gone. Of a lost one, and of the period in a town that has one, the page says "built by" in place of "standing by".
- A lost building's "Roof green" years are given only if it's certainly standing in the last of them. Sorting goes by when buildings were built.

For a building that "was not standing in" a year:

- It's the opposite of "was standing in", so the two contradict each other if they have the same building and year. The year can be outside the town's period.
- Of a building that isn't lost, it means that it was built after that year.
- A lost building was either not yet built or already gone, so the form asks which, and won't save until it's told. The clue then adds "It had not yet been built" or "It had already come down". It never guesses, even where the other clues leave only one answer, since they may change.
- **The limit:** you can't say "one or the other, but I don't know which". That could leave a gap in the middle of a range, or make a contradiction that no single chain shows. If you're unsure, try each answer in the form. When the forecast says that one contradicts what's known, the clues in force leave only the other.
- Ticking "No longer standing" leaves such a clue meaning "not yet built", as rule 4 requires. The building's form says so first, and you can then edit the clue.
- "Already gone" is a clue about the building's coming down, so it means before that year, unticking deletes it, and a file names it by minus the building's id. "Not yet built" stays when the building is unticked.

A finger moves through time only if it's dragged more sideways than up or down, on a picture that fits the window. Otherwise it scrolls the street or the page, and leaves the year alone. A mouse drags any picture.

On a phone, a form's fields scroll if they don't fit. Save and Cancel stay in view below them, and so does the reason that it won't save. In any window, messages and the warning move to the top while a form is open, and the form takes the room below them. If they're too many for a short window they scroll, with the warning first.

To keep a busy town readable:

- On the timeline, a clue's thread is faded unless some building's "How we know" cites it, it's in the contradiction on show, or its bead has the pointer or the focus.
- The list of clues can be narrowed to those that name the picked building, and says so. It follows the pick, and is whole again once the building is put away.
- A name of up to 30 characters is shown in full on its nameplate and on the timeline, over as many lines as it needs. A lot widens if its nameplate needs the room. A longer name is cut to 30.
- A name or a source in Hebrew, Arabic or another right-to-left script reads from right to left, and doesn't reorder the years or words around it.

## What's proved

The proofs hold for every town, as long as memory holds out. A *history* is one way that things might have gone: a year when each building was built, and one when each lost building came down. It's *possible* if it fits the town's period, "Everything lost was gone by" and the clues in force, and nothing in it comes down before it's built. A clue is *trusted* unless it's set aside.

Three gaps apply to all of the proofs, and only tests cover them:

- **What you see and press.** The proofs are about the answers that the page works out. They don't cover its pictures, its sentences, or that a button or tick box makes the right change.
- **What you type.** It isn't proved that a form accepts a good entry, or that it saves the years and the "before" or "after" that you gave.
- **How long it takes.** Each clue in dispute adds to the time. With 600 buildings in one chain and 600 clues in dispute, a step took two minutes.

The dates and the five rules:

- **The dates.** A range holds every possible year for its date, and no other. Each end has a chain of reasons that leads to it, and uses no clue that isn't in force. Working this out always finishes, and never crashes.
- **Rule 1.** A building is solid just when every possible history has it standing, gone just when every one has it down, and not yet built just when none has it built. Otherwise it's a ghost, and some possible history has it standing. Each building is given its own ranges, and has a second one just if it's lost.
- **Rule 2.** Saving a new clue keeps every other clue, and widens no range. Trusting a clue that was set aside widens none either. Nor does shortening the period or making "Everything lost was gone by" earlier, if the clues in force still fit. Editing a clue can widen a range.
- **Rule 3.** A contradiction is found just when the trusted clues can't all be true within the town's years. Every clue in dispute has a chain, and no other clue does. The chain includes that clue, can't be true as a whole, and visits no date twice. Each link follows from the reason that it cites, and is told as one step, in order. That the chain is the shortest is tested on one example.
- **Rule 4.** Neither end of the range in which a building came down is earlier than that end of the range in which it was built. Making a building lost changes no range in which any was built, even if it puts a clue in dispute.
- **Rule 5.** While "was not standing in" is in force, its building counts as not yet built or as gone in that year. The clue is never in force together with "was standing in" for the same building and year. "Not yet built" and "already gone" cover every way of not standing, but a clue says just one of them. The form saves it as this kind of clue, and for a lost building, only with the answer that you chose. The picture does sketch a building that's not yet built faintly on the timeline, and a ghost takes about half a second to sink when you go back to before it was built.
- **The marks.** A building is marked as disputed just when a clue in dispute names either of its dates.

Changing a town:

- No clue names a building that isn't in the town, or the coming down or the site of one that isn't lost. No two buildings or clues share a number, and a new one never gets a number that's in use. "Everything lost was gone by" is never before the period's last year.
- The form makes a clue only about the buildings and the dates that you chose, and only while those buildings keep their names. It never compares a date with itself, or puts a building on its own site. That a building of the same name in another town doesn't count is only tested.
- Saving or deleting a clue leaves the other clues as they were. A clue keeps its place if just its source changes, and otherwise becomes the newest.
- Saving a building leaves the other buildings as they were. Deleting one removes just the clues that mention it, and unticking "No longer standing" just those about its coming down or its site.
- Moving a building puts it in the chosen place, and keeps the others in their order.
- Comparing a town before and after a change lists just the ranges that moved. That the forecast and the messages compare the right two towns is only tested.

Files:

- A file is accepted just when it reads as a town, has no blank name and no two buildings of the same name, and has no clue that compares a date with itself or puts a building on its own site. What counts as blank or the same is only tested. So is that a file with an unknown field doesn't read as a town, and that the reason names the field.
- A download is made just when the town passes those checks, and it reads back as the same town.

The timeline and the roofs:

- "Sort by age" keeps every building, and never puts one above another whose range is earlier at one end and no later at the other.
- A building has "Roof green" years just when every possible history has it standing in the last of them.
- A roof's least and most weathering are those of the latest and earliest years in which it can have been built.

The proofs take what a clue means from `Clue.allows` in [clues.stet](site/src/clues.stet), and from [meaning.stet](site/src/meaning.stet). The five rules are in [promises.stet](site/src/promises.stet).

## What's checked as the page runs

- A town that's read from a file or from the browser has valid years, no shared ids, and no clue about a missing building or about the coming down of one that isn't lost.
- A clue that's saved is about dates that the town has, "Everything lost was gone by" isn't set before the period's last year, and a building is only moved to a place on the street.

## What else is only tested

- That a building, its nameplate, its bar and the tally show the right state on both sides of a range's ends. [test/pictures.py](test/pictures.py) checks the pixels, and [test/fading.py](test/fading.py) that stone and gold go at once when a building stops being certain.
- That the form makes the clue that its words say, forecasts its effect and saves it, and that the forms refuse a blank or repeated name.
- The words and years in "How we know" and in a chain, that "See why" opens the right chain, where the marks of a dispute appear, and where a thread ends.
- Speed, by [test/large_town.py](test/large_town.py), in towns of 300 buildings and up to 1,494 clues, none of them in dispute.
- That each clue's bead is in the picture and clear of the others, with up to 60 clues about three buildings. Hundreds in one spot would run out of room.
- That no bead covers a name, and that names of 30 characters are whole and clear of each other. Their widths are estimated, and have been tried only in Liberation Serif and its fallbacks.
- That no name or source reorders what's around it, by [test/reading_order.py](test/reading_order.py), which measures where each letter lands.
- Which threads are faded, which clues a narrowed list has, and that no sentence calls a lost building standing.
- The rest of what's drawn or said: the street's layout, the timeline, the table and the messages.
- Dragging, playing, rearranging, undo, saving, downloading and opening files, two tabs at once, narrow windows, and that the slider doesn't cover what has the focus.
- That a finger that scrolls leaves the year alone. The touches are emulated, and a real phone hasn't been tried.
- That Save and Cancel are in view and cover no field, for each kind of clue in a window 390 by 800. That no message or warning covers any form, in five sizes of window. A phone's own keyboard hasn't been tried.
- That a saved town that can't be read stays on offer, and downloads as it was stored.
- That each kind of change brings a warning just when it isn't saved. [test/blocked.py](test/blocked.py) tries storage that's blocked.
- That saved work outlasts a browser that's killed, by [test/crash.py](test/crash.py).

As a check on meaning.stet itself, the dates, and what's solid or gone, are compared with trying every history of small towns, with and without lost buildings.

Apart from test/fading.py, the animations aren't tested.

## The code

It's all in site/src.

| Part | Files |
|-|-|
| What's entered | clues, town, choice, clue_draft, checks, file_fields, sample |
| Working out the dates | links, chain, search, guess, ranges, findings, presence, dated, impact |
| Proofs | meaning, search_proofs, range_proofs, loss_proofs, promises |
| Words and geometry | wording, direction, reasoning, axis, lettering, layout, threads, shapes, drawings |
| State | notebook, unreadable, viewing, attention, dragging, editing, clue_actions, town_actions |
| Views | the rest, from app.stet down |

It uses Stet's look, icons, uploads, data_table, sortable, undo, dialog, toasts, tabs, menus, tooltips and shortcuts. It leaves out three parts that might have fitted:

- extra/zoomable, because dragging the picture moves through time, and a long street just scrolls.
- widgets/combobox, because a plain select is enough for one street's buildings, and suits a phone.
- extra/panes, because the panels are part of a page that scrolls, and stack in a narrow window.
