# A Hand Like a Reservoir

A card game for one, in a web page. Your hand is the lake behind a dam. Each week's rain deals cards into it, and the only way out is through three gates, for pairs, runs and single suits. Released cards travel down the valley for weeks, turning mills and meeting at towns. Get through the wet season without overflowing, and save enough for the dry weeks.

Pick cards in the lake, press a gate that lights up, check the preview, and release. Point at a week in the preview to see it on the map. "Suggest" offers a move, and "How to play" has the rules and the keys. There are three climates with 9,999 years each, and a finished year gives you a link that challenges a friend to it. "New year" also offers a career of five years, in which your power buys works and amends. The game is saved in the browser.

    stet run --watch    # serves it at http://127.0.0.1:8080, and needs Node 22.15 or later
    stet prove          # proves the claims
    stet test           # runs the tests, some of them in Chromium
    stet test --scripts # also tries larger text, and needs Python 3
    stet release        # writes the site to site/dist

It's written in Stet, whose pages are experimental. This one has been tried only in Chromium.

## The rules

The brief, SPEC.md, left the numbers and much else open. These are the choices that were made.

| Gate | Takes | Mills | Reaches Alderford | Reaches Saltmouth |
|-|-|-|-|-|
| Pairs | one or more pairs | 1 | next week | in 3 weeks |
| Runs | 3 or more ranks in a row, with aces low | 2 | in 2 weeks | in 4 weeks |
| Suit | 2 or more cards of one suit | 0 | never | in 2 weeks |

- A gate takes any picked cards that fit it. They join the cards that are waiting if together they fit, and otherwise replace them.
- Each gate takes one combination a week, or none. The gates open, the rivers move, and then the next week's rain falls. The forecast gives a range for each week's rain.
- The lake holds 12 cards. If rain leaves it with more, the year is lost. The page asks before a week in which that could happen.
- Alderford floods if more than 4 cards arrive in one week, and Saltmouth if more than 5 do. Alderford also needs 2 cards in each dry week. Each flood or thirsty week costs one of three hearts, and losing them all ends the year.
- A mill earns the ranks of the cards that reach it, and double in a dry week.
- When the deck runs out, the sea evaporates and becomes the deck.
- After the last week the gates stay shut while the rivers empty. Mills and floods still count then.
- Surviving wins a star. A survivor wins another for harming no town, and another for reaching the climate's goal for power, which is 340 in a gentle year, 470 in a stormy one and 550 in a monsoon.
- The page spells out every danger beside the button, with no cap, the lake's first and then the earliest. The preview also marks thirst that's too far off for this week's release to reach.
- The preview and the logbook mark the weeks after the last as runoff. On a phone, the preview is directly under the gates, above the map. At 390 by 800, its Power row is clear of the buttons while there's one warning line at most, unless the welcome is showing or the text is enlarged.
- With text of up to 24 pixels, a phone's buttons, winter's prices, and the headings of the calendar and the preview are whole, and the page scrolls only downward. Headings wrap, prices go under their work's name, and the offer of amends goes above the other buttons.
- A dismissed keeper's scoreboard and calendar give the week that took the last heart. If that was in the runoff, the scoreboard gives the year's last week, and the calendar marks none.
- If the save can't be read, a notice says that the game and the bests couldn't be, and that a new game has begun. It stays until the player dismisses it, ends a week or begins a year. A first visit has no notice. The unread text is kept, under "reservoir.unread" once a new save takes its place.
  - Dismissing the notice saves nothing, and nor does beginning gentle year 7, which is already showing. So a reload after either finds the same text, and says so again.
  - A tab that already has a game keeps it if the save is spoiled later, and shows no notice.
- A reload empties the gates, and a browser that's killed may lose its last minute of saves.
- A year that's given up during its runoff, after the warning, isn't a best.
- If another tab has changed the saved game, a release that was planned before that is dropped, and the page shows the newer game. Nor does starting a year replace one in progress until this tab has shown it.
- Years are dealt at random. A search that's not among the tests found a way to survive every year of every climate, though it could see the cards to come, and didn't try for the other stars. In a trial of 100 years in each climate, following every suggestion survived 100 gentle years, 92 stormy ones and 50 monsoons.

### The last heart

A harm is *certain* if it's a flood anywhere in the preview, or thirst this week or next. A week is *rainless* if no later week can bring rain, which is from week 9 of a gentle year, week 12 of a stormy one and week 11 of a monsoon.

- A year is *beyond saving* when its certain harms take the last heart whatever is released and whenever amends are made. In a rainless week, it's beyond saving exactly when no releases and no amends can survive it. So the last rain alone may leave a year so.
- While it is, "This year can't be saved." is the first of the warnings, in the runoff too. The page doesn't offer amends, and asks nothing more about the last heart. Play goes on.
- The page asks before the release that would put the year beyond saving, and waiting a week counts as a release. It never asks during the runoff. For a keeper who can afford amends, see also "Amends" below.
- The question says that the year will be lost, and lists each certain harm with its town and week. If those aren't reason enough, it says that too few pairs and runs are kept for the dry weeks. If the release could also overflow the lake, the one question gives both.
- In a rainless week, "Suggest" puts the year beyond saving only if every release would. It then prefers one that could be survived by making amends first.
- Going back keeps the gates as they were, and saves nothing. A yes covers only that release in that game, as it does for an overflow.

### Careers

A career is five years: gentle, stormy, stormy, monsoon, monsoon. Career N plays years N, N+1 and so on, with 1 after 9999. Each has that single year's weather, deal and goal, and no cards carry over. The rules above hold in each, with the lake, the limits and the mills as built, and the hearts that the year began with.

| Work | Each one | First | Second |
|-|-|-|-|
| Raise the dam | The lake holds 1 more | 300 | 600 |
| Alderford levee | Its limit is 1 higher | 150 | 300 |
| Saltmouth levee | Its limit is 1 higher | 250 | 500 |
| Marsh Mill | Earns on Suit cards in the week of their release, as other mills do | 150 | none |

- The purse begins at 0, and gains a year's power once that year is survived. It's always the power of the years survived, less the price of the works and 200 for each time that amends were made, and is never below zero.
- Winter follows each survived year but the last, and only then can works be built. They last for the rest of the career, and never change a year that's been played, or any other game.
  - The player chooses any works that the purse covers together, or none. Both of a kind can be built in one winter, and taking back the first takes back the second too.
  - Beginning the next year pays for them. Until then nothing is saved, so a reload has nothing chosen, and the board, the logbook and "How to play" still show the year that was played.
  - A winter's choice from an out-of-date tab is dropped, as a release is.
- Hearts carry over, and each winter restores one, up to three. "Harm no town" goes by that year's harms alone.
- A career ends with its fifth year, or with any lost year, which adds no power or stars. It can be tried again only from its start.
- The best career is the ended one with the most years survived, then stars, then purse. One that's lost in its first year counts, and one that's given up doesn't. Careers never change the climates' bests, nor single years the best career.
- There's one saved game. Beginning another warns that it gives up the career, from the end of its first week until it ends, winters included.
- A career's link ends in `?career=N`. A link that also names a single year offers that year, as it always has.

### Amends

"Make amends" costs 200 from the purse, and restores one heart at once. Nobody ever has more than three hearts, or makes amends twice in one year.

- It's offered in any week of a career's year, up to the last, to a keeper with fewer than three hearts and a purse of at least 200. That year's power doesn't count. There's none in a year that's beyond saving, in the runoff, in winter, after a career has ended, or in a single year. A save that has amends in a year that was beyond saving still opens with them made.
- A career keeps a place for the offer beside "Suggest", which is empty in other weeks. So its coming and going moves neither "Suggest" nor the week's button, and it's never where they were. On a laptop, a long list of warnings can still push all three down.
- It doesn't end the week, and leaves the picked cards and the gates as they were. It's saved at once, with no question, and can't be taken back. From an out-of-date tab it's dropped, as a release is.
- The restored heart is lost, and carries over, like any other. It doesn't undo a harm, so it never wins back "Harm no town".
- "Suggest" never makes amends. It leaves the last heart to them only if every other release would lose the year.
- A career's ending marks each year in which they were made, lost or not.
- Amends can save a year that no release could, so the question about the last heart allows for them.
  - If a release first makes the certain harms as many as the hearts left, but doesn't put the year beyond saving, it says that the year will be lost *unless* amends are made in time. That takes a later week of the year that begins with one or two hearts.
  - In a rainless week, amends and the right releases will then save it. While rain can still come, the page has counted only the certain harms, and the rain may overflow the lake or deal too little for the dry weeks. So it adds "Even that may not be enough."
  - The page then asks again before the release that would leave it too late, and says that the year will be lost. It adds that amends can be made first, if the release then wouldn't put the year beyond saving.

## What's proved

These hold for every game and every release. In a career they allow for the works that are built, and for hearts that were carried over or restored. "Where the proofs stop" has the gaps that they share.

### The water

- **Every card is in the deck, the lake, a river or the sea,** and in only one of them. The four counts add up to 52.
- **A town floods exactly when the cards arriving together exceed its limit.** The count includes every card that's bound for the town that week, whenever it was released.
- **The preview includes all the water that's already traveling,** as well as the cards at the gates, and nothing arrives after the last week that it shows. The week then goes as previewed. Whatever rain falls, the later weeks do too, until more is released.
- **A gate never refuses picked cards that fit it,** alone or with those that are waiting. It keeps the waiting ones only if they all fit together, and leaves the other gates alone.
- A release is allowed exactly when its cards are in the lake and each gate that's used has a combination that it takes. No card can be released in the runoff, or once the year has ended. Cards leave the lake in no other way, and a refused release changes nothing.
- Each week's rain is within the forecast, and none falls on a dismissed keeper. There are always cards enough for it. They come from the deck, and from the sea only if the deck runs out.

### Winning and losing

- The lake overflows exactly when it has more than 12 cards, plus one for each raising of the dam. It can't if there was room for the most rain that was forecast.
- Each flood and each thirsty week costs a heart, by the limits given above, plus one for each levee. Floods count in the runoff too.
- A keeper survives exactly when the last week is over, the rivers are empty, the lake has held and a heart is left.
- Only a survivor wins stars: one for surviving, one for harming no town, and one for reaching the goal for power.

### Warnings and questions

While rain can still come, the page counts only certain harms, and no later thirst. So a year can be lost some weeks before the page says so.

- The warnings give every flood in the preview, thirst in this week and the next two, and any overflow that the rain could bring. They give no other danger. If they say that the lake will overflow, it does.
- A release that could overflow the lake is played only after a yes to a question about it.
- **When the page says that a year will be lost or can't be saved, no later play can save it,** whatever rain falls, and whatever amends are made afterward. It says "will be lost" for only one of the releases that are played in a year, and never in the runoff.
- **The release that puts a year beyond saving is played only after a yes** to that very release, in that very game. That includes the release that first makes the loss of the last heart certain, unless the year was beyond saving already. Nothing else puts a year beyond saving but its last rain.
- **Nobody is dismissed without having been asked, unless the year was beyond saving as that week began.** That the page then says so is only tested.
- The harms that the question lists are just the certain ones.
- When it says that the year will be lost "unless you make amends", the year can't be survived without them. That it can be with them, in a rainless week, is only tested.

### The save

- After a release, the save holds the game that follows from it, and reads back as it was written. A damaged save that can still be read is played up to its first refused move.
- A release, a winter's choice or amends leave the save as it was if they're refused, or come from an out-of-date tab.
- Starting a game never replaces one in progress that this tab hasn't shown, even in a career's winter.
- Nothing on the page writes the save except to start a game, to end a week or a winter, or to make amends.
- Play never replaces a climate's best year with a worse one, by stars and then power. After a single year is survived, the best is at least as good as that year.

### Careers and amends

These hold even for a career from a damaged save.

- **The purse is the power of the years survived, less the price of the works and 200 for each year with amends, and is never below zero.** The prices are those in the table.
- **Nobody has more than three hearts, or makes amends twice in one year.**
- Amends can be made exactly when a week of a career's year is being played, the year isn't beyond saving, the keeper has fewer than three hearts and a purse of at least 200, and none were made that year. They add one heart and take 200, leave the year not beyond saving, and change nothing else in the career or the bests.
- **Nothing that's built changes a year that's already been played, or any other game.** A single year and a new career both begin with three hearts, and no works or money.
- Works can be built exactly when it's winter and the purse covers them. None is ever pulled down, there's no third of any, and building nothing is always allowed. The purse is then what winter said would be left.
- Each year has the climate and the number given above, and the same weather and opening hand as that single year. It begins with one more heart than the last ended with, up to three.
- Winter follows each survived year but the fifth. A career ends exactly when a year is lost or the fifth is survived. Its score is its years survived, their stars and its purse.
- The best career changes exactly when a career ends with a better score, or is the first to end. No career changes a climate's best.

## Where the proofs stop

- They say nothing of what's drawn. It's only tested that the page plays the release that it previewed, and that it lights and loads the gates by the rule above. So is the wording of its questions, such as the mention of an overflow in a question about the last heart.
- They take the rivers' courses, the year's weather and the power that was made as given.
- They don't cover the browser's storage. A save that can't be read loses the game and the bests, and if two tabs save within a few milliseconds, one change may be lost.
- They don't rule out a panic, and they assume that the page behaves as Stet's experimental model says.
- They trust the four functions that write the save, in session.stet, to change it only by the rules, and to say truly which game the tab was showing.

## What's only tested

- Where each river leads and how long it takes, and what the mills earn, Marsh Mill included. Whole years are checked against a timetable that's written separately, in each of the 54 valleys that can be built.
- The goals for power, on each side of the goal, and that a best is the score of a year that was really played.
- The skies, their ranges and the seasons' lengths. One year in each climate is pinned, since saves and links rely on a year staying the same.
- That in a rainless week, a year that isn't called beyond saving can really be survived, and so can one for which amends are held out. That's checked against a search of every release and every week for amends, in 400 made-up endings, and in the rainless weeks of some 300 dealt years.
- That the gates never hold a release that would be refused, nor winter a choice that can't be built, which is checked after every event of every page test.
- The suggestions. One is sure to lose the year, by an overflow or by certain harms, only if every release is, which is checked against all the releases in 127 years, 27 of them with works and 40 with amends to make first. In 600 rainless endings, it leaves a way to survive whenever any release does. That "Suggest" makes no amends is tested too. That a suggestion is legal is checked on every call.
- Reloading, saves that can't be read and their notice, two tabs at once, links, and that saves from before careers, from before amends, and with amends in a lost year still open.
- That amends leave the picked cards and the gates alone. Which question is asked about the last heart is also checked against the timetable, in 120 years with amends on offer.
- All that the page shows. Its tests play whole years, and read each week's preview, map, score and logbook line back against the timetable, for both towns. They also read the warning that a year can't be saved, winter, the purse, the offer of amends, a career's ending, the week that each kind of ending shows, and each gate's name and description, though no real screen reader has been tried. The scenery, the look of the works, winter's bands and the animation have only been looked at.
- The layout, with the fonts that Chromium had. That includes where the buttons are all through a career, and a phone with each size of text from 16 to 24 pixels, which test/larger_text.py tries.

## The code

| In site/src | What it has |
|-|-|
| rules/ | The game, with its claims, and no vars or views. Begin with water.stet, game.stet and preview.stet, and then career.stet. last_heart.stet and dry_weeks.stet judge whether a year can be saved |
| session.stet | The saved game, and the release or the works that are being planned |
| app.stet, views/ | The page, with a style sheet beside each view that needs one |
| app.tests, *_page.tests | Page tests, whose steps are in player.tests |

The page uses Stet's look, icons, dialogs, toasts, tooltips and shortcuts, and extra/data_table for the logbook. It leaves out these parts:

- extra/data_table for the preview, which is a chart whose columns are buttons, with no rows to sort or filter. Nor is it used for winter's works, which are a form's checkboxes, or for a career's years, which are a list of at most five lines.
- extra/sortable, which moves one row at a time, where a gate has to take a whole combination at once.
- extra/undo, since undoing a week would show the rain in advance. Cards can be taken back from a gate until the week ends.
- A toast for the notice of an unread save, since it would lie over the preview, or over a phone's buttons, for as long as it stayed. The notice is the look's `alert`.
- extra/zoomable, since the map is laid out again for a narrow screen.
