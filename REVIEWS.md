# Reviews

## 2027-01-08, of commit 5a6c6f0

I found no wrong date and no lost work. There are two bugs: one of speed, and a small one on a phone.

### What I tried

All of it was on the built page, in Chromium.

- 600 random steps through the forms, in 30 towns of three buildings: adding, editing, setting aside and deleting every kind of clue, ticking and unticking "No longer standing", and undoing. After each, a separate program read the clues' sentences off the page and tried every history. It agreed on both ranges, the disputes, the marks, what's solid, a ghost or gone in a random year, and whether the forecast had a date move. Every chain was a real contradiction.
- The ticket's cases 1, 4, 6 and 7, and most of 2 and 5. Windows of 390 by 400, 800 by 390 and 320 by 568.
- Replacing a town and getting it back, by Undo and from a download. A file cut short. Double-clicking Save, and Ctrl+Z in an open form.
- Two tabs, with one frozen, or left and returned to by Back, while the other saved.
- Periods of 1–1, 9999–9999 and 1–9999, odd names and sources, and towns of up to 2,000 buildings with about 1,000 clues in dispute.

### Bugs

**1. One wrong year in the period can freeze a large town for two minutes, and again when it's reloaded.**

- Input: open a town with the period 600–1900 and 600 buildings, each at least 2 years after each of the three before it, as in test/large_town.py. After those clues, building *n* has "was standing in" 620 + 2*n*. That's 2,394 clues. Then change "Nothing was built before" to 650, which puts the 600 sightings in dispute.
- Right answer: a few seconds. The town opens in 5, and README.md says that a town can be of any size, and gives 8 seconds for a step in one of 2,000 buildings.
- What it did: the page froze for 120 seconds, and 138 in another run. The change was saved, so a reload took 109 seconds, and Undo was then gone.
- It takes both long chains and many disputes, so few towns will meet it. The same town with 300 buildings took 11 seconds. One of 2,000 with random clues and 1,070 disputes took 18.

**2. On a phone, the message about the last clue hides the next form's Save and Cancel.**

- Input: in a window 390 by 800 with touch, make Heron Inn lost, and save "Observatory was not standing in 1899." Open "Add a clue" again straight away, as when entering several clues from one map.
- Right answer: Save and Cancel are in view. The ticket asks for that for every kind of clue, and README.md says that they stay in view.
- What it did: "Observatory went from 1876–1900 to 1900." lay over both buttons, and hid their labels. After case 1's clue, the shorter message covers their lower halves, and a tap on the middle of Cancel did nothing. It lasts about 5 seconds, or for as long as a mouse rests on it.

### For the owner to decide

1. **Should ticking "No longer standing" ask about "was not standing in"?** Add "Ferry Cottage was not standing in 1880", which is in dispute with clue 1, and then make the cottage lost, which is the natural mend. The clue stays in dispute, and now adds "It had not yet been built", which nobody said. The building's form warns of this, and the clue can be edited.
2. **Is it acceptable that a map's gap can't be entered as just that?** Of a lost building, the form won't save until it's told "not yet built" or "already gone". Where both fit, the historian has to guess or leave the clue out, and a guess narrows the dates as a fact would.
3. **Should Undo stop at 200 changes?** README.md says that changes can be undone until a reload, and gives no limit. I deleted clue 3, and then ticked or unticked clue 14 200 times. Undo ran out with clue 3 still deleted.
4. **Does a building that "was not standing" look too like a ghost?** After case 1, in 1840, the timeline draws the chapel as a fainter copy of the ghost's dashed outline, as it does anything not yet built. On the street, going back from 1843 to 1840 leaves its ghost sinking for about half a second. The tally is right.
5. **Should a thread show that its year is off the timeline?** The ticket says that the thread ends at its year, which may be outside the period. That of "Station was not standing in 1700" runs off the picture's edge.
6. **Should a name that can't be seen count as blank?** A building whose name is just a zero-width space (U+200B) is saved, and its name shows as nothing.

## 2027-01-08, a second look, of commit c813163

I looked where the review above didn't, and found no wrongly worked-out date. There are three more bugs: one on a phone, one of speed, and one in how the forecast is shown. The code hasn't changed, so that review's two bugs and six questions stand.

### What I tried

All of it was on the built page, in Chromium.

- The words of "How we know" and of the chains, in 120 random towns of five buildings, about half of them lost. A separate program checked each step against the sentence that it cites, for 918 ranges and 181 chains. Every year and every "miss by" followed.
- The ticket's cases 2, 3 and 5, in full.
- Towns saved and downloaded by two real earlier builds, 9e3b435 and babdb5e. They opened with the same dates, and a tab still running the old build didn't overwrite the newer town.
- Files with a byte order mark, other encodings, a repeated key or id, huge ids, misspelled fields, HTML in a name, the same town twice, and one town inside another.
- Storage that's full or blocked. Rearranging the street while another tab deletes a building.
- Dragging by mouse and by finger, sorting the table, double-clicking Delete and "Set clue aside", forced colors, oddly typed years, and Hebrew and Arabic names.
- Typing in the forms, in towns of 100 to 2,000 buildings.

### Bugs

**1. On a phone, scrolling along the street also changes the year.**

- Input: open Copperwick in a window 390 by 800 with touch. It shows 1868, and says "The street scrolls sideways". Swipe the picture 150 pixels to the left three times, to see more of the street.
- Right answer: the street scrolls, and it's still 1868. README.md says that "a long street just scrolls", and on a phone the rest of a year's skyline is reached by scrolling.
- What it did: the street scrolled, and the year went to 1859, 1850 and 1841. The tally went from 6 certainly standing to 3, so the buildings that I scrolled to were shown in another year. Each swipe cost 7 to 11 years, by its speed. Scrolling down the page with a slanted swipe on the picture cost 3, on the timeline too.
- The touches were emulated, so the number of years may differ on a real phone.

**2. In a large town, typing a clue's source holds up the page for as long as a minute.**

- Input: open a town with the period 600–1900 and 600 buildings, each at least 2 years after each of the three before it, as in test/large_town.py. That's 1,794 clues, and none is in dispute. Edit clue 3, and in "How do you know?" type "Tithe map of 1840, county record office", at five keys a second.
- Right answer: the 8 seconds that it takes to type. A source changes no date. In the same town, those words go into a building's name in about a second, and saving the clue takes 3.
- What it did: the last letter appeared after 57 seconds, which is about 1.5 for each key. With 2,000 buildings and 6,000 random clues it took 27. With 300 buildings it about kept up.
- Unlike the freeze in the review above, this needs no dispute and no mistake.

**3. For a building with a Hebrew or Arabic name, the forecast reads backwards.**

- Input: in Copperwick, rename Weavers’ Chapel to "בית הכנסת", and fill in the form for case 1, that it was not standing in 1840.
- Right answer: its line shows "1822–1847 → 1841–1847", with the arrow pointing at the new range, as the other lines do.
- What it did: the screen showed "1847–1841 → 1847–1822", and then the name. The arrow points from the new range to the old, so from either direction it says that the clue widens the range. The table is right.

### For the owner to decide

1. **Should the page keep saying that it can't save?** With the browser's storage full, adding a building brought "Your changes couldn't be saved on this device." I dismissed that, and added two more with no warning. A reload lost all three. The notice doesn't suggest downloading the town.
2. **Should a file with a field that the page doesn't know be refused?** In a download edited by hand, "max" in place of "most" opened without a word, and dropped those limits, so Heron Inn became 1803–1852. With "set_aside" in place of "is_set_aside", clues 14 and 15 were trusted.
