# One Too Many Singing

A Hebridean ghost story for two players at one keyboard, drawn in crayon by a seven-year-old. You thump a loop of wet tweed and pass it round a table of neighbours, one of whom came up out of the sea. There are six nights, six visitors and six tunes, and on Sunday you learn what the cloth was for.

It's written in Stet, whose pages are experimental. It has only been tried in Chromium.

    stet run --watch    # serves it at http://127.0.0.1:8080, and needs Node 22.15 or later
    stet prove
    stet test           # some tests need Chromium
    stet release        # writes the site to site/dist

## How to play

| | Thump | Point round the table | Whisper |
|-|-|-|-|
| Ishbel, on the left | S | A and D | W |
| Calum, on the right | ↓ | ← and → | ↑ |

Thump as the ring closes on your hands. When the lamp gutters, start counting passes. When a cold print comes up under one of you, count back that many seats, and both whisper who left it. Later nights crowd the table, turn the cloth back and have guests change chairs.

Space moves the story on, and Esc pauses. The keys on the screen can be tapped too. Eilidh counts with you on Monday, and on other nights if you ask.

## The rules that it keeps

These are **proved**, of the code in site/src/rules, for calls that return. That it never panics isn't proved.

- The cloth moves exactly one seat with each pass, and the print moves with it.
- There's exactly one stranger, who is never in a player's seat, and the print is left in front of them.
- Honest counting always finds the stranger. Counting back from any print that comes up leads to where the stranger sat when the lamp guttered, whatever turns and changes of seat there have been.
- There are enough prints. One is enough to be sure, and the song can't run out until a print has lain under each player's hands at least four times.
- During the verses, a print comes up exactly when it's in front of a player whose first thump of that beat is in time.
- Nobody is washed over unless both players name their seat. If whispering is open and both name the stranger's, the stranger is found.
- A real neighbour is never unmasked, and the stranger is never cleared. A night is won only by finding the stranger, and lost only by using up the washes.
- A pass never lengthens the tweed or slows the song.

These are **only tested**.

- The lamp gutters on the first beat of each of four verses, and each night has its own number of seats, turns and changes of seat.
- A thump is in time within 170 ms of the beat. Hammering or holding a key brings nothing up.
- Whispering opens with the first print, or when the song ends, after which there's no time limit. There are two washes a night. A whisper is taken back if its sitter changes seats.
- The tweed goes from 360 inches to 280, and every chair comes closer to every other.
- A night earns a shell for naming the visitor, one for being right first time, and one for landing two thumps in three. The best is kept in the browser, and each win opens the next night.
- The song waits while it's paused, the help is open or the tab is hidden.
- The page shows what the rules say. Test players who go only by its words and its lit keys win the whole week. Other tests read the canvas for the dark, the print, a whisper, the wash and who sits where.

The rest of the drawing was checked by eye. Tests check when each beat is cued, and the sound's pitches and levels were measured once, but nobody has listened to it.

## The code

In site/src, rules/ is the game, with no vars or views. picture/ draws it, sound/ sings it, and story/ has the words. session.stet holds the night that's being played, and the other files there are views and saved progress. There are no picture, font or sound files, apart from the tab's icon.

The page uses Stet's look, icons and dialog. It leaves out widgets/shortcuts, since the players' keys go by their place on the keyboard and not by their letters, and widgets/tabs, since choosing a day starts that night again rather than showing a panel, and the arrow keys belong to Calum.
