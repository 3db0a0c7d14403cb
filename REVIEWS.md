# Reviews

## 2027-01-08, at e953ae7

### What was tried

All of this was on the built page, in Chromium.

- About 750 nights and tides, on all six days, were played by a script that goes only by the words and keeps its own model of the cloth. It missed thumps, paused, wasted washes, named visitors in any order and cut verses. The prints, Eilidh's advice, the offer of the next verse, the tweed, the thump totals and the saves all agreed with it. The words fitted at 360×640, 800×600 and 1280×800.
- With real keys, clicks and touches: a whole tide, two thumbs at once, a double click on "On to the next verse", and the help opened during a wash. Five of Saturday's tides in a row, with sound, used no more memory by the end.
- A save that's cut short is set aside, and the week starts again. A save that fails is reported, and play goes on.
- Lost tides on Friday and Saturday were looked at, for their names and paths.

One small bug was found, and none in the rules.

### Bugs

1. **"How to play" opens at its end, with the basic rules out of sight, on a phone or in a short window.**
   - Input: open the page at 360×640, and tap "How to play".
   - Right answer: the help opens at its heading and its first step. It's where a newcomer learns to thump, count, point and whisper, and 360×640 and 800×600 are screens that README.md says the game fits.
   - What it did: it opened scrolled right to the bottom, 874 px down, partway through a sentence about the spring tide. The heading and all four steps were above the top, and the reader has to think of scrolling up. At 390×844 it hides the heading, Thump and Count, at 800×600 the heading and Thump, and at 1366×650 the heading and the opening paragraph. At 1280×800 it all fits.

### For the owner to decide

README.md gives both of these, so they aren't counted as bugs.

- **"On to the next verse" is sometimes missing where the ticket asks for it.** On Monday's tide, bring up verse 1's print, and name its maker after 1 pass of verse 3. The only choice is "Make room and carry on", and N does nothing. The help says that this can happen, but the words on the page don't say why. It keeps the earlier ticket's promise of two verses' prints for each hidden stranger, so one of the two rules has to give. It came up in about 1 in 80 of the script's namings in verses 1 to 5.
- **One click on a day throws away the night that's being played,** without asking. A click on "Tue" in verse 3 of Monday's tide, with a visitor named, went straight to Tuesday's opening page, and there's no way back. Saved shells and pearls are safe.
