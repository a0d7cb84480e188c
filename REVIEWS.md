# Reviews

## 2027-01-09, at 3cc997b

One bug was found, and it loses saved work. It was all tried on the built page, in Chromium.

### Bug: "Start over?" can erase another yard than the one that it names

**Input.** One tab and a mouse are enough.

1. Solve It Takes Two, so that it has work to lose.
2. In First Snow, draw Aspen and Denali as listening to Cinder, Biscuit to Aspen, and Cinder to Denali. Check the map, which is true.
3. Sound the siren for Denali alone. In the six seconds that the chorus plays, press "Yards", and then "Start First Snow over". Leave the question open.
4. The chorus ends, and "You know who starts the howling" opens on top of the question. Press its main button, "On to It Takes Two".
5. The question is still there: "Your trials, map and stars for First Snow will be erased." Press "Erase".

**The right answer.** It Takes Two keeps its work, since the player only agreed to erase First Snow. Either First Snow is erased, or the question lapses.

**What it did.** It erased It Takes Two's trials, confirmed map and three stars, with no message, and kept no copy. After a reload, the list of yards has First Snow with 3 of 3 stars and It Takes Two with 0 of 3. With "Stay a while" in step 4, the right yard is erased.

**"Take a hint?" goes wrong in the same way,** though that takes two tabs. Press Hint in an untouched First Snow, leave the question open, and solve that yard in a second tab. In the first, press "On to It Takes Two", and then "Take the hint". It Takes Two gets a hint and loses its second star, though the question was asked in First Snow.

### For the owner to decide

README.md names the first three as limits. Each was tried, and each loses work.

- **A killed browser loses recent moves.** Of four trials that were run four seconds apart, two were left.
- **One bad value in saved work empties every yard,** with no message. A threshold was set to 0 by hand in one yard. The old text is kept in storage, but a player has no way back to it. A book that can be read, but doesn't fit its yard, empties just that yard.
- **Two tabs that save in the same millisecond lose a move,** even in different yards. That happened 10 times of 10 by script, and is hard to do by hand.
- **A link that names no yard opens another, with no message.** In a new browser, `?yard=small-7.` (with a sentence's full stop) opens First Snow, and the address stays as it was.

### What else was tried

- **Random play against a separate model,** written in Python from the rules: 27 games to the end, in the six yards and a wild one of each pack, at widths from 320 to 1,280 pixels. They had about 2,000 steps, with 1,005 hints, 83 wrong guesses, reloads, the arrows and the logbook. Every chorus, ruler, howl's place, panel height, count of explanations, hint, verdict and star agreed.
- **The timeline:** the ticket's four trials in The Long Night, a chorus watched beat by beat, and one of eight columns on a phone. Two things are only cosmetic: "Siren" overlaps "1" in that chorus at 280 pixels, and at 320 "Trial 120 of 120" cuts off the word "Logbook". Both windows had a scroll bar.
- **Saving:** full storage (the page warns, and play goes on), starting over from another tab during a chorus, and 2,000 trials in one yard, which open in under half a second. A tab on the build from before hints says that it can't save, and the hints are kept. README.md said that it would drop them.
- **Input:** all 90 arrows of the largest map by touch, double clicks on Hint and on starting over, shortcuts after the focused button has gone or is disabled, and odd links.

The sound wasn't measured or listened to, and no other browser was tried.

## 2027-01-09, a second review, at 074b353

No new bug was found. The code hasn't changed since the review above, so its bug is still open. This one looked where that one didn't, on the built page in Chromium.

### For the owner to decide

- **A tab can stop saving, even once there's room.** Run a trial in First Snow, fill the browser's storage, run another, and dismiss the warning. Free the storage, and make a move in Two Sleds in a second tab. Two more trials in the first tab weren't saved, and the warning didn't come back. It showed four trials, and had one after a reload. Without the second tab, the next move saves everything.
- **Large text on a phone covers the house buttons.** With the browser's font at 24 pixels, on a screen 360 wide, each name in The Long Night overlaps the button before it. Only 4 of the 48 pixels across Biscuit's can be pressed. The page also scrolls sideways, and "Siren" touches "1" in the ticket's fourth case. At 20 pixels, about half of each crowded button is left.
- **Muting in one tab doesn't cut off a chorus in another.** The dogs that have started there howl on until it ends.
- **A dog's key follows the letter that's typed.** So it does nothing on a Russian layout. The buttons still work by keyboard.

### What else was tried

- **The sound, measured in real time.** In the ticket's fourth case, each dog came in on its beat, at sample rates from 8,000 to 96,000 Hz. Nothing clipped with ten starters, the siren restarted again and again, or the dogs' keys hammered: the highest peak was 0.80 of full scale. Ending, skipping, muting and leaving the yard each led to silence, with no oscillator left running.
- **The notebook, against a separate model.** The 513 clues on 174 dogs' pages, in four yards with random trials and maps, had the right dots under the right friends, and the right marks. The arrows and 96 forecasts ("Your map expects…") agreed too.
- **The logbook,** with 12 to 400 trials, on a desktop and a phone. Every row could be reached and had the right count. After sorting by any column, a press on a row brought back that row's trial.
- **The keyboard.** The Long Night was solved without a pointer. Escape closes stacked dialogs one at a time, and they open again. Caps Lock and other layouts' `?` work, and Ctrl, Alt and Meta with a dog's letter do nothing.
- **Leaving and coming back:** Back and Forward to a page that the browser had kept, in mid-chorus too, and a tab that was frozen while another played. No work was lost. With storage blocked the page warns and plays on, and it also plays on if storage is cleared while it's open.
- **Small screens and double presses.** Every button could be pressed at eleven sizes from 320 to 1,920 pixels wide, including a phone on its side. A double click or tap didn't answer a question that opened under it, or reach the page behind a dialog that it closed. The page can be read in forced colors.

Nobody listened to the sound, and no screen reader or other browser was tried.
