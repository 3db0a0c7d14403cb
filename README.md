# One Too Many Singing

This is a Hebridean ghost story for two players at one keyboard, drawn in crayon by Eilidh, who is seven. You and your neighbours thump a loop of wet tweed and pass it round the table to a song. One of them is a stranger, a visitor from the sea in a borrowed face, and you find out which by keeping time and counting. There are six nights, each with its own visitor and tune, and on Sunday you learn what the cloth was for.

## Start it

You need Stet and Node 22.15 or later. Run this in the project's folder, and open http://127.0.0.1:8080.

    stet run

## How to play

| | Thump | Point round the table | Whisper |
|-|-|-|-|
| Ishbel, on the left | S | A and D | W |
| Calum, on the right | ↓ | ← and → | ↑ |

You can tap the keys on the screen too. Space moves the story on, and Esc pauses.

1. **Thump** as the ring closes on your hands. After each thump the cloth is passed one seat, at first sunwise, which is clockwise.
2. **Count** the passes from when the lamp gutters and the room goes dark. That's when the stranger leaves a cold handprint on the cloth. It travels unseen until one of you thumps it up.
3. **Point** back from its finder by that many seats, and both **whisper** who left it.
4. Eilidh then paints a watery **wash** over that sitter, which shows who they really are. Finding the stranger wins the night and earns **shells**, and everyone sings a closing chorus. She has water for two tries.

For example, Monday's table is Ishbel, Morag, Angus, Peigi, Calum, Kirsty, Donald and Flora, going sunwise. The thump in the dark is nought. Say that the print comes up under Ishbel after three passes. Three seats back from her are Flora, Donald and then Kirsty, so it's Kirsty's. Ishbel presses A three times and Calum presses → once, and they whisper with W and ↑.

Later nights crowd the table, turn the cloth back and have guests change seats. Opposite passes cancel, and if anyone has moved, you follow whoever sat in that chair at the gutter. Eilidh counts with you on Monday, and on other nights if you ask.

## The rules

A sentence that ends with † is proved, and the rest are only tested.

### The song and the prints

- A night has one stranger, who stays the same all night and is never in a player's seat.† Any neighbour may be the stranger, and nothing gives away who it is or where an unseen print lies.
- The cloth is passed only as each beat ends, by exactly one seat, and the print moves with it.† It never turns back, and nobody changes seats, unless that's called on that beat, except that the chorus sets off sunwise.†
- No pass lengthens the tweed or slows the song.† The tweed goes from 360 inches to 280, and draws every chair closer.
- The lamp gutters as each of the four verses begins, and only then, and a print is left in front of the stranger.† The one before it dries then, so two are never confused.†
- During the verses, a print comes up exactly when it's in front of a player whose first thump of that beat is within 170 ms of the beat's middle.† A press that only arrives after the next pass counts for neither beat.† Holding a key brings nothing up, and nor does hammering it on Monday, though late on Saturday that sometimes works.
- Counting back from any print that comes up leads to where its maker sat at the gutter, and so does letting opposite passes cancel.†
- The song can't run out until a print has been under each player's hands in all four verses.†

### Naming

- Unless the song is held for a wash, whispering is open just when a hidden stranger's print has come up, or the song has ended.† A pause shuts it.
- A player whispers only for themselves, and only the seat that they're pointing at.† Pointing again takes the whisper back, and so does that sitter's moving.† Neither seat can be named on the beat in which two guests change places.†
- Nobody is washed unless both players name them, and nobody is washed twice.† Naming a hidden stranger always finds them, and naming a real neighbour always wastes a wash.† A wasted wash shows that neighbour's own secret.
- A night is won only by finding every stranger, and lost only by wasting two washes.† A stranger is made known only once they're found or the night is lost.†

### Shells and saving

- A night earns one shell for finding the stranger, and a second if that wasted no wash.† The third is never earned before the chorus ends.† It takes two thumps in three from the pair, and naming the stranger before a beat's thump isn't a miss.
- Each day keeps its best, which never falls.† It's saved in the browser as soon as the stranger is named, and again when the chorus ends. A win opens the next night, but the days along the top show it only once the words do.
- The save also keeps whether Eilidh is asked to count. Two tabs that play at once keep the better win, and a save from before the tides still opens.
- Choosing a day starts its ordinary night at once, and drops the one in play without asking.
- If a save can't be read, it's set aside and the week starts again. If saving fails, the page says so and play goes on. That warning can cover a phone's keys until it's dismissed.

### The spring tide

Once all six nights are won, Sunday tells of the spring tide, and each day's opening page offers it. A tide has that day's seats, turns, changes of seat and tune, under a full moon in place of the crescent. Only these rules differ.

- There are three strangers and six verses, and those still hidden take turns to leave the print.† Their order is secret. They turn out to be that day's visitor and then the next two days', going round from Saturday to Monday, whichever seat is named first.
- Each hidden stranger has a print under each player's hands in two verses before the song can run out.†
- From the end of the fourth verse until the chorus, the tweed is 280 inches and the beat is at its quickest.† Neither gets there any sooner.
- Finding a stranger uses no water and moves nothing, and only the third leads to the chorus.† Their own prints stop counting, and one that's on the cloth dries at once.† The words say so, and keep count of the hidden, and Eilidh's count of passes goes on.
- A named visitor stays at the table in white crayon, under their borrowed name. The third brings the sea into the kitchen, and a lost tide shows all three.
- A tide earns pearls in place of shells, and neither changes the other.† The third pearl takes a score of two thumps in three from each player.† That the score has the whole night's thumps is only tested. Each day's best is on every button that offers its tide.
- Winning offers the next day's tide, or Sunday, and losing offers the same tide again.

### On to the next verse

- A verse can be cut short only in a tide's first five, while the song is held for a wash and someone is still hidden.† It's offered beside "Make room and carry on" once the words tell of a named visitor, and never after a wasted wash. N chooses it, by its letter and not its place, and does nothing at any other time.
- The verse then ends with the bar of four beats that's being sung, and the next sets off the way that the cloth was going.† The bar keeps its tune, and the next verse has all its own turns. The words say that a new verse is coming until it does, and a pause or a wash doesn't undo the choice.
- Choosing it moves nothing, and changes no count of thumps.† The beats that are cut never happen, so the tweed shrinks in larger steps. Every other verse runs to its end unless the night is settled first, and until one is cut each is sung as it was composed.†
- It's never held back if the verse's print has dried.† It's held back, without saying why, if it might leave a hidden stranger short of prints. That's only when the first visitor is named in verse 3 or 5, with another's print on the cloth. Even then it's offered if, by the bar's end, the cloth will have gone right round, or a print that has come up will have reached both players.

### Eilidh's help

- The words tell of every gutter, turn and change of seats. Each turn and change is sounded once, and rings out however the song is held.
- Her advice says when passes cancel, and when to follow a guest who has moved, but never names the sitter. If she's counting, she adds how many seats to go and which way, and labels a print that has gone only one way with its count. She goes by the latest print whose maker is hidden.
- The last verse's print keeps its count, advice and label until the night is settled, even through a wasted wash. For an earlier print she repeats just the passes, and only while everyone sits where they did at its gutter.
- A lost night draws that print's path as the words appear, in place of the arrows and trails. Each pass is numbered and each turn marked, and a dashed arrow leads on to a maker who has moved. With no print there's no path.

### The picture and the page

- The picture is true to the game, so it can be counted by. A print's label and Eilidh's count are on clean paper in front of everything, and fade with the lamp.
- Names are in front of the players' rings, which stop short of their own sitter's name. On a lost night they're in front of everything, and clear of the path's numbers and Auntie Partan's eyes.
- Each change of seats leaves a trail, with its own colour and lane, clear of the lamp, the print and the count. The arrows are outside the loop, between the seats.
- However the browser stalls, the song goes on by at most 250 ms between frames.† It pauses when the help opens, the tab is hidden or the window loses the focus. If the browser's graphics restart, the song waits until the picture is back as it was, and goes on a second later unless it was paused.
- The picture and the keys hold still through a night. On any upright screen from 360×550 up, they and all the buttons are in reach without scrolling, and the keys are at least 44 px high.
- The words have the room that's left, and new ones start at their top. Until the night is settled, they fit at 360×640, 800×600 and 1280×800. A smaller screen, a wider font or a touch screen's taller buttons may make them scroll.
- "How to play" always opens at its heading, and Esc or "Close" shuts it. Space moves the story on whatever was clicked last.

## How far it's been checked

The proofs are of site/src/rules and progress.stet, for calls that return. That the page gives the rules the right keys and times, shows what they say and saves when it should is only tested.

No index, sum or requirement in the rules can fail, short of a count running out of numbers. Four things there are checked at run time: a table has neighbours, every sitter has a seat, a stranger who's being named is hidden, and no song lasts two million years. The rest of the page isn't proved not to panic.

The compiler checks three claims in app.stet. The picture, the words and the sound never ask the rules who a stranger is or where the print lies, or have them count back, though they may ask who has been named and what a lost night shows. Only the drawing loop tells the clock of a frame, and only `session.go_to_next_verse` cuts a verse. That the secret doesn't get out some other way, such as by the offer of the next verse, is only tested.

These are the known limits.

- Nobody has listened to the sound. Its timing is tested, and its pitches, levels and ringing out were measured once.
- Stet's pages are experimental, and this one has been tried only in Chromium, with its font. Graphics restarts were tried on a software GPU, where the picture was back within a second and a half, and on no real driver or phone.
- A thump is judged by when its key was pressed only while the page holds the focus, which is tested. Keys that arrive late or during a stall were tried only by hand.
- Whether the drawing looks right was checked by eye. The tests check the order of its marks and a sample of its pixels, so they can miss one thing covering another.

## The code

    stet prove
    stet test --scripts
    stet release

These prove the claims, run the tests, some of which need Chromium, and write the site to site/dist. `stet run --watch` serves it as you edit.

In site/src, rules/ is the game, with no vars or views. picture/ draws it, from a Frame and through the Paper port, sound/ sings it, and story/ has the words. session.stet holds the night that's being played, and the other files there are views and saved progress. There are no picture, font or sound files, apart from the tab's icon.

Each .tests file is named for what it tests, except the shared helpers: players and screens for the page, rules/playing for a Game, and picture/moments, tracing and onlooker for a Frame. The scripts in test/ run on the built site. The spec functions and the tests' plain models are kept apart from the code that they check, however alike they look.

The page uses Stet's look, icons and dialog. It leaves out widgets/shortcuts, since the players' keys go by their place and not their letters, and widgets/tabs, since choosing a day starts a night and the arrow keys belong to Calum.
