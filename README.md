# One Too Many Singing

A Hebridean ghost story for two players at one keyboard, drawn in crayon by a seven-year-old. You thump a loop of wet tweed and pass it round a table of neighbours, one of whom came up out of the sea. There are six nights, six visitors and six tunes, and on Sunday you learn what the cloth was for. After that, the spring tide brings them back three at a time.

It's written in Stet, whose pages are experimental. It has only been tried in Chromium.

    stet run --watch    # serves it at http://127.0.0.1:8080, and needs Node 22.15 or later
    stet prove
    stet test --scripts # some tests need Chromium
    stet release        # writes the site to site/dist

## How to play

| | Thump | Point round the table | Whisper |
|-|-|-|-|
| Ishbel, on the left | S | A and D | W |
| Calum, on the right | ↓ | ← and → | ↑ |

Thump as the ring closes on your hands. When the lamp gutters, start counting passes. When a cold print comes up under one of you, count back that many seats, and both whisper who left it. Later nights crowd the table, turn the cloth back and have guests change chairs.

Space moves the story on, and Esc pauses. On a tide, N goes on to the next verse once a visitor is named. The keys on the screen can be tapped too. Eilidh counts with you on Monday, and on other nights if you ask.

## The finer points

- **A night is saved as soon as both name the stranger,** with its shell for naming and any for being right first time. The shell for keeping time waits for the chorus's end. The days along the top show the win only once the words do. Choosing a day starts it without asking.
- **When a print has gone both ways,** the words say that opposite passes cancel. If Eilidh is counting, she adds how many seats to go from the finder, and which way. She never names the sitter. If any guests have changed seats since that print's gutter, the words say to follow whoever sat there then.
- **A print from the last verse outlasts the song.** Its count, its advice and any label stay until the night is settled. After a wasted wash, the words give them again as soon as they've said who it was, and the label comes back with the print on carrying on. For an earlier verse's print Eilidh repeats just the passes, and only while everyone sits where they did at its gutter.
- **Each turn and each change of seats is sounded once,** whether the song is held by a pause, the help, a hidden tab, a restart of the graphics or a wasted wash, and a call that has begun rings out. The chorus sets off sunwise with no call.
- **The picture and the keys keep their place and size** through a night. On any upright screen from 360×550 up, they're all on the screen with no dragging, along with the days, the help, the sound button and the story's choices. The keys there are at least 44 px high.
- **The words have the room that's left,** and scroll only if they need more. New words start at their top. Until the night is settled, they all fit on a screen of 360×640, 800×600 or 1280×800. A wider font, or a touch screen's taller buttons, may make the longest scroll.
- **"How to play" opens at its heading,** every time. Esc and "Close" shut it.
- **If the browser's graphics restart, the picture comes back by itself,** as it was. A song that's going on waits for it, and for a second more, and then carries on. One that's paused stays paused.
- **A missed print dries at the next gutter,** so that two are never confused.
- **The thump's window is always 170 ms each way,** so late on Saturday, hammering sometimes lands in it. A thump that the browser delivers after the next pass counts for neither beat.
- **A lost night draws its working.** The print's path runs from the chair where it was left to its finder, with each pass numbered and each turn marked. If its maker has moved since, a dashed arrow joins that chair to where they sit now. It appears with the words, in place of the arrows and the trails. With no print to go by there's no path.
- **Every name can be read once a night is lost,** in front of the paint and the path, and clear of the path's numbers. If Auntie Partan is on the far side, hers slides down below her eyes.
- **A print's label and Eilidh's running count are on clean paper,** in front of everything, so no visitor or passing guest hides them. They fade out with the lamp at a gutter.
- **Each trail has its own colour and lane,** clear of the lamp and Eilidh's count. The arrows are outside the loop, between the seats.
- **Names are written in front of the players' rings,** and a ring stops short of its own sitter's name.

## The spring tide

Once all six nights are won, Sunday tells of the spring tide, and each day's opening page offers it. It has that day's seats, turns, changes of seat and tune, and every rule of a night holds but these.

- **Three neighbours are strangers.** They're that day's visitor and the next two days', going round from Saturday to Monday. The visitors are met in that order, whichever seat is named first, so that who one is says nothing about the others.
- **The moon in the window is full.** An ordinary night's is a crescent.
- **The song has six verses.** The tweed is down to 280 inches, and the beat at its quickest, as the fourth ends.
- **The hidden strangers take turns** to leave the print, in a secret order.
- **Whispering is open** while any print that has come up was left by a stranger who's still hidden, and once the song has ended.
- **Naming any hidden stranger finds them,** and uses no water. The song carries on from where it stopped, and only the third brings the sea and the chorus. Two wasted washes lose the night, which then shows all three.
- **A named visitor stays at the table** in white crayon, under their borrowed name, and whispering their seat does nothing. If the print on the cloth is theirs it dries at once, whether or not it has come up, and the words say so. Eilidh's running count of passes goes on.
- **A named visitor's prints count for nothing.** Eilidh, and a lost night's working, go by the latest print to come up whose maker is still hidden.
- **A tide earns up to three pearls:** for naming all three, for wasting no wash, and for two thumps in three from each player. They're saved as shells are, with the third naming as the win, and each day's best is on every button that offers its tide. Pearls and shells never change each other.
- **Winning offers the next day's tide,** or Sunday, and losing offers the same tide again. The days along the top always start an ordinary night.

### On to the next verse

- **It's offered beside "Make room and carry on",** once the words tell of a visitor who was named in one of a tide's first five verses, with others still hidden. N chooses it, by its letter and not its place, and does nothing at any other time.
- **The verse ends with the bar of four beats that's being sung,** to that bar's own tune. Until the lamp gutters, the words say that a new verse is coming. A pause or a wash doesn't undo it.
- **The beats that are cut never happen.** They have no passes, turns, changes of seat or thumps due. The tweed and the beat still get to their ends as the fourth verse does, in larger steps. A pair who never choose it get the whole song.
- **The cloth still never turns in the dark.** If Saturday's verse is cut between its two turns, the next sets off the way that the cloth is going, and has both of its own.
- **It's held back if it might leave a hidden stranger short of prints,** since each is owed one under each player's hands in two verses. That's only when the first visitor is named in verse 3 or 5, while another's print is on the cloth. Even then it's offered if that print is sure to have reached both players by the bar's end: either the cloth will have gone right round, or the print has come up and can be followed. So the offer says nothing of a print that's unseen.

## The rules that it keeps

### Proved

These are proved of the code in site/src/rules and progress.stet, for calls that return. The proofs stop there. That the page gives the rules the right keys and times, shows what they say and saves when it should is only tested.

**The song and the cloth**

- However the browser stalls, and whatever is pressed, the song goes on by at most 250 ms between one frame and the next.
- The cloth is passed once as each beat ends, and at no other time. Each pass moves it exactly one seat, the way that was called for that beat, and the print moves with it.
- The cloth never turns back, and nobody changes seats, unless it's called on that beat. The exception is the chorus, which sets off sunwise.
- A pass never lengthens the tweed or slows the song. From the end of a tide's fourth verse until its chorus, the tweed is 280 inches and the beat is at its quickest, whichever verses were cut.

**Prints**

- There's exactly one stranger, or three different ones on a tide. They're the same sitters all night, and are never in a player's seat.
- The lamp gutters as each verse begins, and only then. The print is left in front of the hidden stranger whose turn it is.
- During the verses, a print comes up exactly when it's in front of a player whose first thump of that beat is within 170 ms of the beat's middle. A key press that only arrives after the next pass counts for neither beat.
- Honest counting always finds the stranger. Counting back from any print that comes up leads to where its maker sat when the lamp guttered, whatever turns and changes of seat there have been.
- Letting opposite passes cancel, as Eilidh does, leads to the same chair. No print that's kept for her to go by is a named visitor's.
- There are enough prints, whichever verses are cut. The song can't run out until each hidden stranger has had a print under each player's hands in two verses of a tide, or in all four of an ordinary night.

**Naming**

- Unless the song is held for a wash, whispering is open just when a hidden stranger's print has come up, or the song has ended. That a pause shuts it is only tested.
- A player can whisper only for themselves, and only the seat that they're pointing at. Pointing again takes the whisper back, and so does that sitter's changing seats. On the beat in which two guests change places, neither seat can be named.
- Nobody is washed over unless both players name their seat, and nobody is washed twice.
- If both name a hidden stranger, that stranger is found, which uses no water on a tide. If both name a real neighbour, it costs a wash. A wash never mistakes one for the other.
- Finding a stranger moves nothing. The print on the cloth dries just if it's theirs, and only their prints stop counting. Only the last to be found leads to the chorus.
- A night is won only by finding every stranger, and lost only by wasting both washes. A stranger is made known only once they're found or the night is lost.

**On to the next verse**

- A verse can be cut only on a tide, in its first five verses, while the song is held for a wash and someone is still hidden. It always can be then, if the wash found a visitor and the verse's print has dried. The rest of when it's offered is only tested, including that it never is after a wasted wash.
- Choosing it moves nothing on the table, and changes neither the clock nor any count of thumps landed or due.
- The verse then ends with its bar, and the next sets off the way that the cloth was going.
- Every other verse runs to its last beat, unless the night is settled first. Until one is cut, each is sung just as it was composed.

**Shells and pearls**

- The first is earned exactly when every stranger has been found, and the second when that wasted no wash.
- The one for keeping time is never earned before the chorus ends. On a tide it's earned just when each player's score is at least two thumps in three. That the score has the whole night's thumps, both landed and due, is only tested.
- Recording them keeps the better of the old and the new, and lowers no day's best. Shells and pearls never change each other.

No index, sum or requirement in the rules can fail, short of a count running out of numbers. That leaves out night.stet, whose choice of which visitor comes next is only tested, and four calls of `panic`, which are **checked at run time**: a table has neighbours, every sitter has a seat, a stranger who's being named is among the hidden, and no song lasts two million years. The rest of the page isn't proved not to panic.

The **compiler checks** three more things, by the claims in app.stet.

- The picture, the words and the sound never ask the rules who a stranger is or where the print lies, or have them count back. They may ask who has been named, who a lost night's strangers were and which left its print, and whether the next verse is on offer. That nothing gives the secret away by some other route, such as that offer, is only tested.
- Only the drawing loop tells the clock of a frame.
- A verse is cut only by way of `session.go_to_next_verse`. That just N and its button call it is only tested.

### Only tested

- Each night has its own number of seats, turns and changes of seat, and any neighbour may be the stranger, or have any turn on a tide.
- A tide agrees with a plain model of a loop of cloth, whoever is named and when, with verses cut or not. Its tweed and its beat don't get to their ends before the fourth verse does.
- The next verse is offered once the words tell of the visitor, and is held back only where the rules above say. N and its button do the same. The words tell of the new verse until its gutter, through a pause or a wash, and a change of seats that's cut is never told, sounded or drawn.
- Tides are offered only once the week is won, and a save from before them still opens. Pearls are saved at the third naming, even with another tab playing.
- Holding a key brings nothing up, and nor does hammering it on Monday.
- The page keeps the focus all night, which a thump needs if it's to be judged by when its key was pressed. Space moves the story on whatever was clicked last. A test's browser can't deliver a key late or during a stall, so those two were tried by hand.
- The tweed goes from 360 inches to 280, and every chair comes closer to every other.
- A night earns a shell for naming the visitor, one for being right first time, and one for landing two thumps in three. Naming the stranger before a beat's thump isn't a miss. The best is kept in the browser, and each win opens the next night. A win outlasts a reload or a choice of day from the moment that the stranger is named, and the days don't show it before the words do.
- The song waits while it's paused, the help is open, the tab is hidden, the browser can't draw or frames are slow to come.
- After a restart of the graphics, the next frame is the same to the last pixel, and the night can still be won. test/graphics_restart.mjs crashes Chromium's GPU process under the cover, Monday, a tide and Sunday, and in a hidden tab. That GPU is drawn in software, and no real driver or phone was tried. Timed by hand on it, the picture was back within a second and a half.
- The words tell of every gutter, turn and change of seats. Test players who go only by the words and the lit keys win the whole week.
- A reader who does just what Eilidh says gets to the stranger, on every beat that a print is on show, once the song has ended and after a wasted wash. On a tide she goes by the latest print whose maker is hidden, and the words keep count of the hidden.
- The picture and the keys hold still, and the words fit, through Friday, Saturday and Saturday's tide on those three screens. A pause, a wash, the longest caption and the two choices after a naming are tried on four more as well. That's with the font that the test's browser has.
- Each click or tap on "Ask Eilidh to count", or on its box, changes the box and is saved.
- The help opens at its heading on nine screens, and can be read to its end by mouse, finger or keyboard.
- All is in reach, and the page doesn't scroll, through Saturday's tide on three short phones, and on the cover, opening pages, a naming, a win and Sunday at fourteen upright sizes, with a touch screen and without. New words start at their top.
- The picture can be counted by. The cloth is drawn moving one seat a pass, the way that the arrows and the hands go, and lies still through a wasted wash. Each turn has its sign, the dark falls on the gutter, and the ring closes just as the thump is due. Eilidh's count, a print's label, the trails, the ticks and the whispers' rings are true. A test player who goes only by the picture finds the stranger.
- Nothing is drawn over a print's label or Eilidh's count, and they don't touch each other, in frames that are picked at random from random tides.
- Nothing gives away the stranger, or a print that hasn't come up. Two nights that differ only in who the stranger is have the same marks, words and tune, through a whole song and a wasted wash. So do two tides that differ in the two who are hidden once the third has been named. While no print is on show, the offer of the next verse goes by just what the players have been told.
- The wash shows each night's own visitor in the stranger's chair, or a neighbour's own secret. It never goes over a guest who's still drawn nearer the chair that they left. A lost night shows both, and Sunday has Dad and all six visitors. On a tide each wash adds one visitor, whose white crayon follows them from seat to seat.
- A lost night's path is the one that its print took, and none of its numbers touch each other or a name, for every path that the test's songs give. The names are drawn last, and keep off the visitors' eyes. No trail between any two seats meets the lamp, an arrow, the print or Eilidh's count.

Most tests of the picture run the real drawing code on tracing paper (picture/tracing.tests), which keeps each mark in order. It shows that what the players go by is drawn after the table or the guest that it lies on. Apart from the label and the count, it doesn't show what else may cover it. picture.tests reads pixels from the real canvas, for the dark, the print, the turn sign, a trail, the closing rings, a tick, a whisper, who sits where, each visitor, one who sits on, a label beside one, a lost night and its names, a path, the moon and Sunday.

Whether the drawing looks right was checked by eye. Tests check when each beat is cued and that each turn and change of seats is sounded once, however the song is held. The sound's pitches and levels were measured once, and so was a turn's ringing out through a pause, but nobody has listened to it.

## The code

In site/src, rules/ is the game, with no vars or views. picture/ draws it, from a Frame and through the Paper port, sound/ sings it, and story/ has the words. session.stet holds the night that's being played, and the other files there are views and saved progress. test/ has the one script, which runs on the built site. There are no picture, font or sound files, apart from the tab's icon.

The page uses Stet's look, icons and dialog. It leaves out widgets/shortcuts, since the players' keys go by their place on the keyboard and not by their letters, and Esc and N are a line each beside them, and widgets/tabs, since choosing a day starts that night again rather than showing a panel, and the arrow keys belong to Calum.
