# Reviews

## 2027-01-09, at 8ef03e0

One bug was found. The program wasn't changed.

### Bug: the page urges amends that can't save the year

- **Input.** Begin career 40, follow every suggestion, and build nothing. Week 12 of year 2 has one heart and a purse of 378. The lake is A♠ 3♣ 5♠ 7♣ 9♠ 10♥ Q♠ K♦, which has no pair and no run, and the two weeks that are left are sunny. Press "Wait a week".
- **The right answer.** The page shouldn't hold out amends as a way to save the year. Nothing can reach Alderford in week 13 or 14, and those two thirsty weeks take both the last heart and a restored one. All of that is on the screen, and no rain is left to chance. README.md says "unless" is for when amends "could still leave a heart", and said that it's tested "that they could still save" the year.
- **What it did.** It said "The year will be lost unless you make amends in time, for 200", and listed only week 13. After going back and paying, week 12 ends with no question, and week 13 says "The year will be lost". The career ends with a purse of 178, which is saved as the best career. Without amends it ends with the same years and stars, and 378.
- **How often.** In 23 of careers 1 to 120, following every suggestion and building nothing, this question came in a year that no releases and no amends could save. That counts only weeks with no rain to come, where every way to play on was tried.

### For the owner to decide

Each of these was seen, and may be deliberate.

1. **Should a release that leaves too few cards for the dry weeks be asked about?** In monsoon year 12, follow every suggestion to week 12, and release Runs 3♥ 4♥ 5♥. The page says "No overflow next week, and no flood in sight", and asks nothing, but no later play survives. Following the suggestions from that week does survive. The question comes in week 15, when going back can't help. That fits README.md's meaning of "certain".
2. **Should "Make amends" appear just where "Suggest" was?** It asks nothing and can't be taken back. At 390 by 800, follow every suggestion in career 157 to week 13 of year 2, tap "Suggest", and wait a week. A tap on the same spot in week 14 spends 200. On a laptop the two share a place too.
3. **Should a save that can't be read get a second chance?** After a rollback to the build before amends, a save with amends gives the notice, and one week of play replaces it. Going forward again doesn't bring back the career or the bests, though their text is still under "reservoir.unread". An old tab that's merely left open did no harm: it said that it couldn't save, and left the save alone.
4. **Need the Power row be clear on a first visit?** At 390 by 800 the welcome pushes the whole preview out of sight, in a career too, until it's dismissed or a gate is loaded. README.md and the ticket make no exception for it.

### What else was tried, and held

All in Chromium, on the built page, apart from the searches.

- 167 careers, some 8,000 weeks, of suggestions and random releases, works, amends and reloads, at 390 by 800. A separate model checked the preview, hearts, power, purse, stars, endings, the offer of amends and which question was asked. The Power row was measured each week. The slowest suggestion, from a lake of 14, took about a quarter of a second.
- A search of stormy and monsoon years 1 to 900. Once no rain was left to come, no suggestion lost a year that another release could save.
- Double clicks and double taps on "Make amends" and "Begin year 3", and amends in one tab at the same moment as a week in another.
- Saves that are cut short, empty, or name a card or a work that doesn't exist, and amends with the storage full. Each gave a notice.
- Odd numbers for a year or a career, such as 0, 10000, 7.5 and "1,000".

## 2027-01-09, a second review, at 89c6f6a

No new bug was found. The program wasn't changed, so the bug and the questions above are still open. This review looked where that one didn't.

### For the owner to decide

Each of these was seen, and may be deliberate. "By suggestions" means following every suggestion and building nothing.

1. **Should "Make amends" warn when the year is already lost?** Play career 157 by suggestions to week 4 of year 3. Release Runs A♥ 2♠ 3♣ 4♥ 5♣ 6♦ with Suit 3♦ 8♦ K♦, and press "Lose the year". Week 5 offers amends as usual, and no longer says that the year is lost. Paying can't save it, and the best career is saved with a purse of 690 instead of 890. The ticket does ask for the offer in any week.
2. **Should "Suggest" risk an overflow that 200 would avoid?** Play career 111 by suggestions to week 8 of year 2. It suggests five clubs, with one chance in three of an overflow, which comes and ends the career. After amends it suggests a release that can't overflow, and its suggestions survive the year. In careers 1 to 1,500 it took such a risk 334 times, and 156 of those overflowed. README.md allows this, and the page does warn of the overflow.
3. **Should "Suggest" try more than six cards in a gate?** Play stormy year 1253 by suggestions to week 8. It suggests a release with three harms that may also overflow. Pairs 2♠ 2♣ 7♥ 7♣ 8♣ 8♦ Q♥ Q♣ has three harms too, and can't overflow. This came up twice in those 1,500 careers.
4. **Should a game that's given up in its last runoff still count?** End week 16 of a career's fifth year, and begin a new game in the few seconds before the rivers empty. The page has just said "The year is over", and five years' play isn't recorded as a best. The dialog does say that it gives up the career, and README.md names the gap.
5. **Need a phone's layout allow for larger text?** At 390 by 800, with the browser's text at 24 pixels instead of 16 and amends on offer, nearly half of the week's button is past the right edge. Winter's prices run into the next box, or off the edge. At 20 pixels the buttons fit 390 but not 360.
6. **Is it all right that a killed browser takes back a week?** Killed 8 seconds after week 9 ended, it opened at week 9 again, with no notice. README.md names the gap.

### What else was tried, and held

All in Chromium, on the built page, apart from the searches.

- Some 590 jumps among 210 saves, written by another tab after random clicks, with dialogs and questions left open, at both layouts. Each time the page matched a freshly opened one, a stale yes saved nothing, and nothing panicked.
- The keyboard: Enter held on the week's button, Enter again after amends and after winter, shortcuts with Ctrl, Alt or Meta, and shortcuts inside each dialog.
- Double clicks and double taps, at three sizes, on buttons that open or close a dialog or try a game again. On a phone the second tap can land on "Make amends" or "Wait a week", and it's ignored.
- Two tabs watching one runoff, and coming back by the Back button after another tab has played.
- Storage that's blocked, cleared from another tab, or full, then freed, then full again.
- Challenge links as they're copied, with extra or repeated parameters, and over a career in progress. Sorting the logbook.
- The Power row at 390 by 800 through three careers with four-digit numbers, two of them with the highest dam. Phones on their side, high contrast, and a width of 320, where a year's ending is just 2 pixels too wide on each side.
- The lake with the most ways to load the gates, 9,834, that hoarding one suit reached in 1,500 monsoon years. "Suggest" took under 0.2 seconds.
