# A Hand Like a Reservoir

This is a card game for one player, in a web page. You keep a dam, and your hand is the lake behind it. Each week's rain deals you cards, and their only way out is through three gates, which take pairs, runs and single suits. Released cards travel down the valley for weeks, turning mills and meeting at towns. You try to get through the wet season without an overflow or a flood, and to save enough cards for the dry weeks.

## Starting and playing

You need Stet, and Node 22.15 or later. Run this in the project's folder, and open http://127.0.0.1:8080.

    stet run --watch

Each week, pick cards in the lake, press a gate that lights up, check the preview, and release. Point at a week in the preview to see it on the map. "Suggest" offers a move, and "How to play" has the rules and the keys.

A first visit opens gentle year 7, which is always dealt the same way. Press "Take the dam", and try these three weeks. If you've played before, choose that year under "New year".

1. The lake holds 2♣ 2♦ 3♣ 4♥ 7♠ 8♥ 9♦. Pick 7♠ 8♥ 9♦, and press the Runs gate. The preview shows three cards at Alderford in week 3, and at Saltmouth in week 5. Press "Release 3 cards". The page says "The mills made 24. Rain dealt 4 cards."
2. Put 2♣ 2♦ in the Pairs gate. They would catch up with the run, so the page warns "Alderford floods in week 3." Take them back with the small button at the gate, and put 2♥ 3♣ 4♥ 5♠ in Runs. The warning becomes "No overflow next week, and no flood in sight." Press "Release 4 cards". The page says "The mills made 38. Rain dealt 1 card."
3. The lake holds only five cards, so press "Wait a week". The page says "The mills made 14. Rain dealt 4 cards." The scoreboard shows week 4 of 11, three hearts and 76 power.

"New year" offers three climates with 9,999 years each, and careers of five years. A finished game gives you a link that challenges a friend to it.

## The rules

The brief, SPEC.md, left most of the rules open, so this is their home. **The rules that are listed as proved hold for every game and every release,** careers included. The others are at most tested. The two sections after this one say where the proofs stop, and what the tests cover.

### The water

| Gate | Takes | Mills | Reaches Alderford | Reaches Saltmouth |
|-|-|-|-|-|
| Pairs | one or more pairs | 1 | next week | in 3 weeks |
| Runs | 3 or more ranks in a row, with aces low | 2 | in 2 weeks | in 4 weeks |
| Suit | 2 or more cards of one suit | 0 | never | in 2 weeks |

Each gate takes one combination a week, or none. The gates open, the rivers move, and then the next week's rain falls. A mill earns the ranks of the cards that reach it as power, and double in a dry week. After the last week comes the *runoff*, in which the rivers empty, and mills and floods still count.

Years are dealt at random. A search that's not among the tests found a way to survive every year of every climate, though it could see the cards to come, and didn't try for the other stars.

These are proved:

- **Each of the 52 cards is in the deck, the lake, a river or the sea,** and in only one of them.
- **A town floods exactly when the cards arriving together exceed its limit,** whenever they were released. With no levees, Alderford's limit is 4 and Saltmouth's is 5.
- **The preview includes all the water that's already traveling,** as well as the cards at the gates, and nothing arrives after the last week that it shows. Whatever rain falls, the weeks go as previewed until more is released.
- A gate takes any picked cards that fit it, alone or with those that are waiting. They join the waiting cards if all fit together, and otherwise replace them. The other gates are left alone.
- A release is allowed exactly when its cards are in the lake and fit their gates, but no card can be released in the runoff or once the year has ended. Cards leave the lake in no other way, and a refused release changes nothing.
- Each week's rain is within the range that the forecast gives, and none falls on a dismissed keeper. There are always cards enough for it. They come from the deck, and the sea becomes the deck only if that runs out.

### Winning and losing

The goal for power is 340 in a gentle year, 470 in a stormy one and 550 in a monsoon.

These are proved:

- The lake holds 12 cards until the dam is raised. It overflows, which loses the year, exactly when it has more. That can't happen if there was room for the most rain that was forecast.
- A single year begins with three hearts. Each flood costs one, and so does each *thirsty* week, which is a dry week in which fewer than 2 cards reach Alderford. A keeper who loses them all is dismissed.
- A keeper survives exactly when the last week is over, the rivers are empty, the lake has held and a heart is left.
- Only a survivor wins stars. There's one for surviving, one for harming no town that year, and one for reaching the goal.

### Warnings and the last heart

A harm is *certain* if it's a flood anywhere in the preview, or thirst this week or next. A week is *rainless* if no later week can bring rain, which is from week 9 of a gentle year, week 12 of a stormy one and week 11 of a monsoon. Waiting a week counts as a release.

A year is *beyond saving* when its certain harms take the last heart, whatever is released and whenever a career's amends are made. Later thirst isn't counted while rain can still come, so a year can be lost some weeks before the page says so. In a rainless week, a year is beyond saving exactly when no releases and no amends can survive it. Play goes on in such a year, but the page asks no more about the last heart, and its first warning is "This year can't be saved.", in the runoff too.

The page asks one question at most before a release, and none in the runoff. If both the last heart and the lake are at risk, that question gives both. If the certain harms aren't reason enough for a loss, it says that too few pairs and runs are kept for the dry weeks. Going back keeps the gates as they were, and saves nothing.

These are proved:

- The warnings give any overflow that the rain could bring, and then, earliest first, every flood in the preview and any thirst in this week and the next two. They give no other danger. If they say that the lake will overflow, it does.
- **A release that could overflow the lake, or that puts the year beyond saving, is played only after a yes** to a question about that danger. A yes covers only that release, in that game.
- Nothing else puts a year beyond saving but its last rain. So **nobody is dismissed without having been asked, unless the year was beyond saving as that week began.**
- **When the page says that a year will be lost or can't be saved, no later play can save it,** whatever rain falls, and whatever amends are made afterward. It says "will be lost" for only one of the releases that are played in a year.
- The harms that a question lists, by town and week, are just the certain ones.

### Careers

A career is five years, in which power fills a purse that buys works and amends. No cards carry over. A lost year adds no power or stars, and a career can be tried again only from its start. Its link ends in `?career=N`, and a link that also names a single year offers that year.

| Work | Each one | First | Second |
|-|-|-|-|
| Raise the dam | The lake holds 1 more | 300 | 600 |
| Alderford levee | Its limit is 1 higher | 150 | 300 |
| Saltmouth levee | Its limit is 1 higher | 250 | 500 |
| Marsh Mill | Earns on Suit cards in the week of their release, as other mills do | 150 | none |

Both of a kind can be built in one winter, and taking back the first takes back the second too. Beginning the next year pays for them. Until then nothing is saved, so a reload has nothing chosen, and the board, the logbook and "How to play" still show the year that was played.

These are proved, even for a career from a damaged save:

- The years are gentle, stormy, stormy, monsoon and monsoon. Career N plays years N, N+1 and so on, with 1 after 9999. Each has the weather, the deal and the goal of that single year.
- A career begins with three hearts, and no works or money. Winter follows each survived year but the fifth. Hearts carry over, and winter restores one, up to three.
- **The purse is the power of the years survived, less the table's price for the works and 200 for each year with amends, and is never below zero.**
- Works can be built exactly when it's winter and the purse covers them together, and the purse is then what winter said would be left. None is ever pulled down, there's no third of any, and building nothing is always allowed.
- **Nothing that's built changes a year that's already been played, or any other game.** A single year has no works or money.
- A career ends exactly when a year is lost or the fifth is survived. It becomes the best career exactly if it's the first to end, or beats the best by years survived, then stars, then purse. So one that's lost in its first year counts, and one that's given up doesn't.

### Amends

"Make amends" is saved at once, asks no question, and can't be taken back. It leaves the picked cards and the gates as they were. The restored heart is lost, and carries over, like any other. It doesn't undo a harm, so it never wins back "Harm no town". A career's ending marks each year with amends, lost or not.

If a release first makes the certain harms as many as the hearts left, but doesn't put the year beyond saving, the question says that the year will be lost *unless* amends are made in time. That takes a later week of the year that begins with one or two hearts. In a rainless week, amends and the right releases will then save it. In earlier weeks the rain may yet overflow the lake or deal too little, so the question adds "Even that may not be enough." The page asks again before the release that would leave it too late, and adds that amends can be made first, if that release then wouldn't put the year beyond saving.

These are proved, even for a career from a damaged save:

- Amends can be made exactly when a week of a career's year is being played, the year isn't beyond saving, the keeper has fewer than three hearts and a purse of at least 200, and none were made that year. That includes the last week, but not the runoff or winter.
- They add one heart and take 200, and leave the year not beyond saving. They don't end the week, or change anything else in the career or the bests. **Nobody ever has more than three hearts.**
- When the page says "unless you make amends", the year can't be survived without them.

### Suggestions

"Suggest" goes by rules of thumb, and sees only what the player can. Its release is sure to lose the year, by an overflow or by certain harms, only if every release is. It never makes amends, and leaves the last heart to them only if every other release would lose the year. In a rainless week, it puts the year beyond saving only if every release would, and then prefers one that could be survived by making amends first.

It has these limits:

- It doesn't always survive. In a trial of 100 years in each climate, following every suggestion survived 100 gentle years, 92 stormy ones and 50 monsoons.
- It may risk an overflow that it would avoid if amends were made first, though the page warns of the overflow. Following it in career 111, with no works, comes to that in week 8 of year 2.
- It tries at most six cards in a gate, or seven once Saltmouth has two levees. Following it in stormy year 1253 risks an overflow in week 8 that four pairs would avoid.

### The save

The browser keeps one game, and the bests. From the end of a game's first week until it ends, winters included, beginning another warns that it gives this one up. A game that's given up isn't a best, even in its last runoff. A reload empties the gates, and a browser that's killed may lose its last minute of saves. Saves from earlier versions open, and one that has amends in a year that was beyond saving opens with them made.

If the save can't be read, a notice says that the game and the bests couldn't be, and that a new game has begun. It stays until the player dismisses it, ends a week or begins a year. The unread text is kept, under "reservoir.unread" once a new save takes its place, though the page doesn't read it from there. Dismissing the notice saves nothing, and nor does beginning gentle year 7, which is already showing, so a reload after either brings the notice back. A first visit has no notice. Nor has a tab whose save is spoiled while it has a game, which it keeps.

A tab is *out of date* if another has changed the save since it was shown. When it tries to save, it shows the newer game.

These are proved:

- After a release, the save holds the game that follows from it, and reads back as it was written. A damaged save that can still be read is played up to its first refused move.
- A release, a winter's choice or amends leave the save as it was if they're refused, or come from an out-of-date tab. Nor does starting a game replace one in progress that this tab hasn't shown, even in winter.
- Nothing on the page writes the save except to start a game, to end a week or a winter, or to make amends.
- A climate's best year goes by stars and then power, and play never replaces it with a worse one. After a single year is survived, the best is at least as good. Careers never change the climates' bests, nor single years the best career.

### The layout

- The warnings are all spelled out beside the week's button. The preview also marks thirst that's too far off for this week's release to reach. It and the logbook mark the weeks after the last as runoff.
- A dismissed keeper's scoreboard and calendar give the week that took the last heart. If that was in the runoff, the scoreboard gives the year's last week, and the calendar marks none.
- A career keeps a place for "Make amends" beside "Suggest", which is empty when there's no offer. So the offer moves neither "Suggest" nor the week's button, and is never where they were. On a laptop, a long list of warnings can push all three down.
- On a phone, the preview is directly under the gates, above the map. At 390 by 800, its Power row is clear of the buttons while there's one warning line at most, unless the welcome is showing or the text is enlarged.
- With text of up to 24 pixels, a phone's buttons, winter's prices, and the headings of the calendar and the preview are whole, and the page scrolls only downward. Headings wrap, prices go under their work's name, and the offer of amends goes above the other buttons.

## Where the proofs stop

- They say nothing of what's drawn. It's only tested that the page plays the release that it previewed, that it lights and loads the gates by the rule, and how it words its warnings and questions.
- They take the rivers' courses, the year's weather and the power that was made as given.
- They don't cover the browser's storage. If two tabs save within a few milliseconds, one change may be lost.
- They trust the four functions that write the save, in session.stet, to change it only by the rules, and to say truly which game the tab was showing.
- They don't rule out a panic, and they assume that the page behaves as Stet's model says. Stet's pages are experimental, and this one has been tried only in Chromium.

## What's only tested

- The rivers' courses and the mills' earnings are checked through whole years against a timetable that's written separately, in each of the 54 valleys that can be built. So is the choice of question about the last heart, which has 120 more years with amends on offer.
- In a rainless week, a year that isn't called beyond saving can really be survived, and so can one for which amends are held out. That's checked against a search of every release and every week for amends, in 400 made-up endings and some 300 dealt years.
- The suggestions are checked against all the releases in 127 years, 27 of them with works and 40 with amends to make first, and in 600 rainless endings. That a suggestion is legal is checked on every call.
- The goals, the skies and the seasons' lengths have tests of their own, as does the rule that a best is the score of a year that was really played. One year in each climate is pinned, since saves and links rely on a year staying the same.
- After every event of every page test, it's checked that the gates hold no release that would be refused, and winter no choice that can't be built.
- Page tests read back what the page shows and what a screen reader would hear, though no real screen reader has been tried. Some play whole years against the timetable. Others cover reloads, links, two tabs at once, old and unreadable saves, and the example above.
- The layout is measured with the fonts that Chromium had, and on a phone with each size of text from 16 to 24 pixels. The scenery, the look of the works, winter's bands and the animation have only been looked at.

## The code

    stet prove          # proves the claims
    stet test           # runs the tests, some of them in Chromium
    stet test --scripts # also tries larger text, and needs Python 3
    stet release        # writes the site to site/dist

| In site/src | What it has |
|-|-|
| rules/ | The game and its claims, with no vars or views. Begin with water.stet, game.stet and preview.stet, and then career.stet. last_heart.stet judges whether a year can be saved, and record.stet is the save |
| rules/proofs/ | The specs and lemmas of the files with the same names |
| session.stet | The saved game, and the release or the works that are being planned |
| question.stet | The question before a release, with its words |
| app.stet, views/ | The page, with a style sheet beside each view that needs one |
| app.tests, *_page.tests | Page tests, whose shared helpers are in player.tests |

The spec functions, rules/timetable.tests and rules/every_way.tests repeat the rules on purpose, numbers included. Keep them apart from the code that they check, since one slip would otherwise change both.

The page uses Stet's look, icons, dialogs, toasts, tooltips and shortcuts, and extra/data_table for the logbook. It leaves out these parts:

- extra/data_table doesn't fit the preview, which is a chart whose columns are buttons, with no rows to sort or filter. Nor does it fit winter's works, which are a form's checkboxes, or a career's years, which are a list of at most five lines.
- extra/sortable moves one row at a time, where a gate has to take a whole combination at once.
- extra/undo would show the rain in advance. Cards can be taken back from a gate until the week ends.
- A toast for the notice of an unread save would lie over the preview, or over a phone's buttons, for as long as it stayed. The notice is the look's `alert`.
- extra/zoomable isn't needed, since the map is laid out again for a narrow screen.
