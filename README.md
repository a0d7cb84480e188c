# Who Starts the Howling

This is a deduction game about sled dogs, in a web page that synthesizes its own sound. Each husky joins a howl once enough of its own friends have started. You run trials to find out who listens to whom, and then raise the whole yard with as few starters as you can.

## Run it

The game is written in Stet, whose pages are experimental. You need `stet`, and Node 22.15 or later. Start the page from this folder:

    stet run --watch

1. Open http://127.0.0.1:8080. A new player begins in First Snow, a yard of four dogs.
2. Press Aspen, the first dog. The line under the yard says "Siren for Aspen."
3. Press **Sound the siren**, and listen for about four seconds.

That line now says "2 of 4 howled, from 1 starter.", and the timeline below it looks like this:

               Siren     1         2
    Aspen      *~~~~~~~~~~~~~~~~~~~
    Biscuit              1~~~~~~~~~
    Cinder     stayed quiet
    Denali     stayed quiet

Biscuit joined on beat 1, when only Aspen had started, so Biscuit listens to Aspen. That is the first arrow for your map.

## How to play

1. **Listen.** Pick dogs to start, take others indoors with their house buttons, and sound the siren. The timeline shows each entry, and the logbook keeps every trial.
2. **Draw.** On your map, drag from a friend to the dog that it sets off, or use the buttons on that dog's page. Say how many friends it needs, which is its *threshold*. Its page lines up its clues, and marks any that your map can't explain. It also counts the *explanations* that are left, each of which is a set of friends and a threshold that the dog could have.
3. **Check your map,** and **raise the yard** with the target number of starters, in either order.

If you're stuck, press **Hint** in the notebook, or the `?` key. You can play with the sound off, or by keyboard alone.

There are six yards of 4 to 10 dogs along a trail. There are also wild yards, which are made up from a seed and can be shared by their address. Your work is saved in the browser.

## What's proved

These hold for every yard and every trial. A yard's *book*, or casebook, holds all that you've done in it.

- **The chorus.** A listening dog joins on the beat after its threshold is met, and at no other time. Indoor dogs never howl, and influence nobody. A trial has just one chorus, which comes to an end, and the timeline is given the right number of columns for it.
- **The yards.** Some set of starters that meets the target wakes the entire yard, and no smaller set does. Each dog has a friend, and a threshold that it can meet. You're rightly told the most friends that a dog has. A wild yard has its pack's size and target.
- **Clues.** A dog's clues rule out just the explanations that your trials do. The count of those that are left is exact, and the true one is always among them.
- **Checking the map.** A check always reaches a verdict, confirms exactly the true map, and counts exactly the wrong guesses that the rules below define. A wrong guess names a dog that still had more than one explanation, and logs a new trial in which it defies your map. Any other check counts and logs nothing, and a fault that it names is real.
- **Your work.** Each star is earned exactly as the rules say. A trial is in the book once it's recorded, and a mark on the map changes just one dog. Short of starting over, no move changes a confirmed map, takes away an earned star, loses, reorders or repeats a trial, or makes the book unfit for its yard. Only a check confirms a map or counts a wrong guess, and only taking a hint changes the count of hints. Those last claims are on every method of `Casebook`, including any that's added later.
- **Questions.** The page starts a yard over, or lets a hint cost its star, only after a yes to a question about that same yard.
- **Hints.** Two yards that have given you the same evidence give you the same hint. A fact that a hint states is true, and isn't on your map yet. A trial that it sets up for a dog rules out an explanation. "Check your map." is only said of the true map, and the starters that a hint names are in a set that meets the target. Taking a hint changes nothing in the book but its hints, and never counts the same advice twice.
- **Saving.** A move changes no other yard's book. A save writes back every yard that has no unsaved move just as it was read, even a damaged one, and keeps any damaged book that it replaces. Unsaved moves are only dropped if another tab has saved in their yard, which is then reported, and they never overwrite its work unless that's damaged. Every wild yard that has a book is listed. All this relies on each yard having a key of its own, which is only tested.

The proofs are about the answers of the code in site/src/rules, apart from the one on questions. Three things are checked as the page runs instead:

- A dog, a trial or a book is checked on every call, to see that it belongs to the yard that it's used with. So is the yard that you agreed to a hint in.
- Code could replace a whole book without calling its methods, so every move is checked as it's saved, to see that it undoes nothing. Starting over skips that check, and so would new code that wrote to the storage itself.
- Saved work is ignored unless it fits its yard, so a wrong map can't pass as confirmed.

## What's only tested

- **The page.** Tests cover all that it shows and does, and that it gives the rules the right yard, dog, trial and answer. That includes dragging, links, a question's words and its lapsing, the order of the clues, and that nothing gives away a chorus that's still playing.
- **The layout.** Tests measure where each howl and label falls on the timeline. test/grid.py looks at its grid lines at eight widths, and test/large_text.py looks at names and house buttons with five fonts at eleven widths.
- **The choice of a hint.** It's compared with a slow model. That there's always a hint, and that doing as they say solves the yard, is tried by playing whole yards. Which hints are counted, and when one is withdrawn, are tested by example.
- **The storage.** Tests cover reading it, writing it, and the messages about it. Two tabs are compared with a model as the storage fills and empties, and damage is tried at every place in a yard's text.
- **That yards don't change.** The six are pinned friend by friend, and so are 43 seeds of each pack. That a seed ever finds a yard isn't proved, though all 100,000 of each pack have been run once.
- **The sound.** Page tests check which sounds are asked for. test/sound.py records the built page, and measures each dog's note, when it starts and ends, and that ten at once don't clip. No test judges whether it's pleasant.

## Limits

- If two tabs changed the same yard while one couldn't save, that tab's unsaved moves there are lost.
- Moves that are still unsaved go when the tab is closed or reloaded.
- A browser that's killed can lose the last minute of moves, and two tabs that save within milliseconds can lose one.
- Damage isn't noticed if it leaves a book that could have been saved, or takes a yard's name away with it. That yard then loses work with no message. In the same way, someone who edits the storage can add trials, or erase wrong guesses and hints.
- A book with a field that this release doesn't know counts as damaged. So if a later release adds one, a tab that's still open on this one will say that it couldn't read that yard.
- Muting in one tab doesn't cut off a chorus in another.
- A dog's key follows the letter that's typed, so it does nothing on a Russian layout.
- After Enter on Skip or Clear, no button has the keyboard's focus.
- At 320 pixels with a font of 24, the "Listens to" buttons in a yard of ten are only 11 pixels wide.
- At 320 pixels beside a scroll bar, "Trial 120 of 120" cuts off the word "Logbook".
- No screen reader has been tried, and no browser but Chromium.

## Working on it

    stet test             # runs the tests, some of them in Chromium
    stet test --scripts   # also runs the scripts in test/, which need Python 3.8 or later
    stet prove            # proves the claims
    stet release          # writes the site to site/dist

| Where | What it holds |
|-|-|
| site/src/rules/ | The game is here, with no vars or views. Begin with chorus.stet, and then casebook.stet. laws.stet and telling.stet are only proofs, and yards.stet has spoilers. |
| site/src/*.stet | These hold the page's state, and app.stet lays the page out. The top of saving.stet follows one move into storage. |
| site/src/views/ | These draw the page, each with its style sheet beside it. |
| site/src/sound/ | The voices and the synthesizer are behind a port that tests can listen to. |
| *.tests | Tests are beside their code, except that those of saved work are in site/src/saving/. The steps that page tests share are in site/src/playing.tests. |
| test/ | These scripts try the built page, through the driver in browser.py. |
| package.stet | It says which files may do the risky things, such as making a blank book. |

The page uses Stet's look, icons, dialogs, tabs, tooltips and shortcuts, and extra/data_table for the logbook. A dog's clues don't use extra/data_table, since its columns are at least 48 pixels wide, and nine wouldn't fit a phone. extra/undo is left out because the owner wants no Undo, and toasts because each message has a place beside what it's about, or has to stay and cover nothing.

## The rules

### What must always hold

The first three are from the brief, SPEC.md.

1. A dog joins on the beat after its whole-number threshold is met, and indoor dogs influence nobody.
2. The same trial always gives the same chorus, and the same timeline, however you come to it.
3. The target number of starters comes from a set that really wakes the entire yard.
4. Every entry on the timeline sits in the column of its own beat, and none is cut off.
5. Nothing gives away a chorus that's still playing.
6. A hint tells you only what follows from what you've heard and been told. Two yards that have given you the same evidence give you the same hint, and every fact that it states is true.
7. Hints always get you further. A trial that one sets up before the map is confirmed rules out at least one explanation, and doing as they say solves any yard.
8. No hint takes away a star that you've earned.
9. Trouble with one yard's saved work never costs you another yard's.
10. Whenever the page shows a move that it couldn't save, it tells you so.

A *move* is whatever writes in a yard's book: a trial, a mark on the map, a check, a hint, or starting over. Setting up a trial isn't one.

### Dogs, trials and stars

- Friendship goes one way. Every dog has at least one friend, and a threshold from 1 to its number of friends. You're told the most friends that any dog in the yard has.
- The starters howl on beat 0, whatever their thresholds, and a dog that has started keeps howling.
- Trials are free, and may have any number of starters. One that's repeated is logged once.
- A dog's page shows no clue that another implies. A threshold on your map comes down by itself only when too few friends are left.
- A yard has three stars: for the true map, for reaching it with no wrong guess or hint, and for raising the yard with the fewest starters that can. The first and the last together solve the yard.
- A check is a wrong guess only if the map is complete, fits all your trials, gives no dog more friends than you were told, and is still wrong. You're then shown a trial that catches it out, and checking that map again is free. A map that's confirmed is locked, until you start the yard over.

### Yards, links and questions

- A yard never changes, since links and saved work know it only by its name. A new yard needs a new name.
- The list of yards leads back to every wild one that you've begun, with its number of dogs and its stars.
- A link that names no yard opens the one that would open with no link, and puts that in the address. The page says "That link names no yard." until you make a move or open another yard. An empty name counts as no link.
- Your yes applies only to the yard that you were asked about. If another yard opens while "Start over?" or "Take a hint?" is open, the question lapses, as if you had cancelled it.

### The timeline and the screen

- A timeline has a column for the siren, and one for each beat up to the last on which a dog joined, but never fewer than three. While a chorus plays, even for a second time, only the beats heard so far count.
- The columns share the whole width equally. A howl runs from its own beat to the end of the chorus, and no grid line crosses the words "stayed quiet". The height of the rows depends only on the number of dogs, so the panel is the same size for every trial.
- At any width from 320 pixels, with any browser font from 16 to 24, every dog's name and house button is whole, uncovered and on the screen. The page doesn't scroll sideways, and no label on the timeline's ruler touches the next.
- The text follows the font, so the dogs take more rows where they must, and the map is taller. Where six dogs only just fit beside the notebook, they are in one row, with a phone's smaller names.

### Hints

The notebook has a Hint button until the yard is solved. It first skips any chorus that's playing, and it never draws on the map or sounds the siren. A hint that sets up sirens has a button beside it that names them and sounds them.

**Before the map is confirmed,** a hint is about the open dog. If that dog is settled (one explanation is left, and your map has it), the hint opens the first dog that isn't. If all are settled, it says "Check your map.", which is free and isn't counted. Otherwise it gives the first of these that applies, taking dogs alphabetically:

1. It names a friend that's in every explanation, and isn't drawn.
2. It names a drawn friend that's in no explanation.
3. It gives the threshold that every explanation has, if your map has another and enough friends are drawn to set it.
4. It sets up a trial with nobody indoors, whose sirens split the explanations most evenly by whether the dog joins on beat 1. Ties go to the smaller group, and then the alphabetically first.

Such a hint loses the second star. While that's at stake you're asked first, and declining reveals and counts nothing.

**Once the map is confirmed,** a hint takes the smallest set of starters that raises the yard and shares the most dogs with your sirens, the alphabetically first on a tie. It keeps the shared sirens, clears the rest of the setup, and adds the first dog that's missing. If none is, it says "Sound the siren."

**Each yard counts its hints** until it's started over. Advice is counted once: it's the same if it states the same fact, sets up the same sirens for the same dog, or has the same words on a confirmed map. A count above zero shows in the notebook, in the list of yards and on solving. Work that was saved before there were hints counts none.

**A hint is withdrawn** when the map changes in any tab or is confirmed, the setup or the yard changes, a chorus ends, or another tab logs a trial or starts the yard over.

### Saved work

**If storage is full or blocked,** play goes on, and "Not saved" runs down the page's left margin for as long as any move, in any yard, is unsaved. It can't be dismissed, and covers nothing. Once there's room, making a move or opening a yard saves all that the tab shows, and keeps what other tabs have saved.

**If another tab saves in a yard that has unsaved moves,** the saved work wins there. The tab that lost moves says so until you dismiss that or reload. Its other yards lose nothing, and saving goes on.

**A yard whose work can't be read, or doesn't fit it,** starts empty. It says "Your saved work for First Snow couldn't be read.", with its own name, until your first move there. If no yard's work can be read, every yard says "Your saved work couldn't be read." until your first move. So if the only yard that you've begun is damaged, it says both.

Nothing is repaired, but the damaged text stays in storage. A damaged book that a move replaces goes in the list `unread`, within the key `casebooks`. If a save would change that key's text in any other way, as when it isn't JSON, the text is first backed up to `casebooks.unread`, or `casebooks.unread.2` and so on. Nothing is saved until there's room for that copy.
