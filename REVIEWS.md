# Reviews

## 2027-01-08, at e953ae7

### What was tried

All of this was on the built page, in Chromium.

- About 750 nights and tides, on all six days, were played by a script that goes only by the words and keeps its own model of the cloth. It missed thumps, paused, wasted washes, named visitors in any order and cut verses. The prints, Eilidh's advice, the offer of the next verse, the tweed, the thump totals and the saves all agreed with it. The words fitted at 360×640, 800×600 and 1280×800.
- With real keys, clicks and touches: a whole tide, two thumbs at once, a double click on "On to the next verse", and the help opened during a wash. Five of Saturday's tides in a row, with sound, used no more memory by the end.
- A save that's cut short is set aside, and the week starts again. A save that fails is reported, and play goes on.
- Lost tides on Friday and Saturday were looked at, for their names and paths.

One small bug was found, and none in the rules.

### Bugs

1. **"How to play" opens at its end, with the basic rules out of sight, on a phone or in a short window.**
   - Input: open the page at 360×640, and tap "How to play".
   - Right answer: the help opens at its heading and its first step. It's where a newcomer learns to thump, count, point and whisper, and 360×640 and 800×600 are screens that README.md says the game fits.
   - What it did: it opened scrolled right to the bottom, 874 px down, partway through a sentence about the spring tide. The heading and all four steps were above the top, and the reader has to think of scrolling up. At 390×844 it hides the heading, Thump and Count, at 800×600 the heading and Thump, and at 1366×650 the heading and the opening paragraph. At 1280×800 it all fits.

### For the owner to decide

README.md gives both of these, so they aren't counted as bugs.

- **"On to the next verse" is sometimes missing where the ticket asks for it.** On Monday's tide, bring up verse 1's print, and name its maker after 1 pass of verse 3. The only choice is "Make room and carry on", and N does nothing. The help says that this can happen, but the words on the page don't say why. It keeps the earlier ticket's promise of two verses' prints for each hidden stranger, so one of the two rules has to give. It came up in about 1 in 80 of the script's namings in verses 1 to 5.
- **One click on a day throws away the night that's being played,** without asking. A click on "Tue" in verse 3 of Monday's tide, with a visitor named, went straight to Tuesday's opening page, and there's no way back. Saved shells and pearls are safe.

## 2027-01-08, a second look, at ba03570

### What was tried

This looked at the page around the rules, since the first review had played the rules hard. It was all on the built page, in Chromium.

- Doing things twice: each click of "Ask Eilidh to count" and of the sound button, double clicks and double taps on the story's buttons, a held Enter, and N in the help.
- The browser's graphics restarting, storage that's blocked from the start, a browser with no sound, two tabs winning different nights, and a processor slowed four times.
- 23 more window sizes, and a win, a song's end and a loss on every night and tide with a touch screen's taller buttons. With those, three captions overflow by 2 to 5 px, and scroll.
- About 340,000 random keys, clicks, pauses and frames, half of them with resizes and drawing. Nothing panicked.
- The sound's level through Saturday's tide. It didn't clip, and it's silent when paused or turned off. Still nobody has listened to it.
- Pictures of tides late in the song, with named visitors beside the players.

Three bugs were found, and none in the rules. The first review's bug is still there.

### Bugs

1. **The picture goes blank until a reload if the browser's graphics restart.** That can happen when a graphics driver resets, or a phone takes memory back from a browser in the background.
   - Input: start Chromium with its canvas on the GPU. With no GPU, `--use-angle=swiftshader --enable-unsafe-swiftshader --ignore-gpu-blocklist --enable-gpu` does it. Start Monday's song, and pause in verse 1. Restart the graphics with DevTools' `Browser.crashGpuProcess`, wait eight seconds, and carry on.
   - Right answer: the picture comes back. The browser restored the canvas, and a plain one that was added to the same page as a check drew again. The game is played by its picture.
   - What it did: the picture was an empty cream sheet, with no table, neighbours or rings, while the song went on and nothing said what was wrong. It was still blank 20 seconds later and after a resize, and in another run after choosing Tuesday. Only a reload brought it back, which loses the night in play. Saved shells were safe.

2. **Clicking the words "Ask Eilidh to count" works once, and then does nothing.**
   - Input: with Monday won, choose Tuesday. Click the words beside the box, wait two seconds, and click them again.
   - Right answer: the first click ticks the box and the second clears it, as two clicks on the box itself do.
   - What it did: the box stayed ticked through the second click and every later one, and Eilidh counted in the song. It's the same the other way round, so a pair who turn her off can't ask her back. Taps on a phone do the same, and it's still stuck on Wednesday's opening page or the tide's. The small box itself and Space both work. The words work once more after a reload, a song or a visit to Monday.

3. **Auntie Partan's claw is drawn over the number on a print's label.**
   - Input: play Tuesday's tide with Eilidh counting, at 1280×800, until the second stranger to be named is Peigi, in seat 11 beside Ishbel. She's then Auntie Partan. Have Ishbel bring up verse 6's print, and let the song end.
   - Right answer: the label can be read. README.md says that it stays until the night is settled, and the ticket "Keep the win, and keep the count" says that what the players go by "isn't covered by something drawn later".
   - What it did: the white claw hid most of the 4 in "4 back", and struck through the 0 in "10 back". During the verse it hides the number for part of each beat. The words under the picture still give the right count.

### For the owner to decide

- **On a short phone, the thump keys start below the screen.** At 360×560 or 375×553, about what a small phone has left under its browser's bars, only the two whisper keys show, cut off, while the caption has room to spare. The page needs 613 px. Dragging it up shows the rest, but nothing says to. README.md promises only a full 360×640, and says that on a smaller screen it's the caption that scrolls.
- **On a phone that can't save, the warning lies over the keys.** With storage blocked, at 360×640, "Your changes couldn't be saved on this device" comes up at the naming, and covers most of both thump keys as the chorus starts. It can be dismissed.
