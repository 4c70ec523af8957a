# A Hand Like a Reservoir

A card game for one, in a web page. Your hand is the lake behind a dam. Each week's rain deals cards into it, and the only way out is through three gates, for pairs, runs and single suits. Released cards travel down the valley for weeks, turning mills and meeting at towns. Get through the wet season without overflowing, and save enough for the dry weeks.

Pick cards in the lake, press a gate that lights up, check the preview, and release. Point at a week in the preview to see it on the map. "Suggest" offers a move, and "How to play" has the rules and the keys. There are three climates with 9,999 years each, and a finished year gives you a link that challenges a friend to it. The game is saved in the browser.

    stet run --watch    # serves it at http://127.0.0.1:8080, and needs Node 22.15 or later
    stet prove          # proves the claims
    stet test           # runs the tests, some of them in Chromium
    stet release        # writes the site to site/dist

It's written in Stet, whose pages are experimental. This one has been tried only in Chromium.

## The rules

The brief, SPEC.md, left the numbers and much else open. These are the choices that were made.

| Gate | Takes | Mills | Reaches Alderford | Reaches Saltmouth |
|-|-|-|-|-|
| Pairs | one or more pairs | 1 | next week | in 3 weeks |
| Runs | 3 or more ranks in a row, with aces low | 2 | in 2 weeks | in 4 weeks |
| Suit | 2 or more cards of one suit | 0 | never | in 2 weeks |

- Each gate takes one combination a week, or none. The gates open, the rivers move, and then the next week's rain falls. The forecast gives a range for each week's rain.
- The lake holds 12 cards. If rain leaves it with more, the year is lost. The page asks before a week in which that could happen.
- Alderford floods if more than 4 cards arrive in one week, and Saltmouth if more than 5 do. Alderford also needs 2 cards in each dry week. Each flood or thirsty week costs one of three hearts, and losing them all ends the year.
- A mill earns the ranks of the cards that reach it, and double in a dry week.
- When the deck runs out, the sea evaporates and becomes the deck.
- After the last week the gates stay shut while the rivers empty. Mills and floods still count then.
- Surviving wins a star. A survivor wins another for harming no town, and another for reaching the climate's goal for power, which is 340 in a gentle year, 470 in a stormy one and 550 in a monsoon.
- Years are dealt at random, and nothing checks that a given one can be won. In a trial of 100 years in each climate, following every suggestion survived 100 gentle years, 92 stormy ones and 48 monsoons.

## What's proved

These hold for every game and every release.

- **Every card is in the deck, the lake, a river or the sea,** and in only one of them. The four counts add up to 52.
- **A town floods exactly when the cards arriving together exceed its limit.** The count includes every card that's bound for the town that week, whenever it was released.
- **The preview includes all the water that's already traveling,** as well as the cards at the gates, and nothing arrives anywhere after the last week that it shows. The week then goes as previewed, with the same floods. Whatever rain falls, the preview of the later weeks still stands until more is released.
- A card leaves the lake only through a gate that accepts its combination, and a release that's refused changes nothing.
- Rain takes cards only from the deck and the sea. It never moves one that's in the lake or a river.
- The lake overflows exactly when it has more than 12 cards, and it can't if there was room for the most that the forecast gave.

## What's only tested

- Which cards make pairs, a run or a suit, and that a legal release is allowed. The gates are compared with a second definition on all 4,096 choices from one full lake.
- Where each river leads and how long it takes, which the proofs take as given, and also thirst, hearts, power and the amount of rain. Whole years are checked against a timetable that's written separately.
- The stars, the warnings and the suggestions. That a suggestion is legal is checked on every call.
- Saving, damaged saves, two tabs at once, and links.
- All that the page shows. Its tests play whole years and read back the figures, the map and the preview. The scenery and the animation have only been looked at.

## The code

| In site/src | What it has |
|-|-|
| rules/ | The game, with its claims, and no vars or views. Begin with water.stet, game.stet and preview.stet |
| session.stet | The saved game, and the release that's being planned |
| app.stet, views/ | The page, with a style sheet beside each view that needs one |
| app.tests, *_page.tests | Page tests, whose steps are in player.tests |

The page uses Stet's look, icons, dialogs, toasts, tooltips and shortcuts, and extra/data_table for the logbook. It leaves out these parts:

- extra/data_table for the preview, which is a chart whose columns are buttons, with no rows to sort or filter.
- extra/sortable, which moves one row at a time, where a gate has to take a whole combination at once.
- extra/undo, since undoing a week would show the rain in advance. Cards can be taken back from a gate until the week ends.
- extra/zoomable, since the map is laid out again for a narrow screen.
