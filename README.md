# Who Starts the Howling

A deduction game about sled dogs, in a web page that synthesizes its own sound. Each husky joins a howl once enough of its own friends have started. You find out who listens to whom, and then raise the whole yard with as few starters as you can.

It's written in Stet, whose pages are experimental.

    stet run --watch      # serves it at http://127.0.0.1:8080, and needs Node 22.15 or later
    stet test             # runs the tests, some of them in Chromium
    stet test --scripts   # also checks the sound, the grid lines and large text, which needs Python 3.8 or later
    stet prove            # proves the claims
    stet release          # writes the site to site/dist

## How to play

1. **Listen.** Pick dogs to start, take others indoors with their house buttons, and sound the siren. The timeline shows each entry, and the logbook keeps every trial.
2. **Draw.** On your map, drag from a friend to the dog that it sets off, or use the buttons on that dog's page. Say how many friends it needs. Its page lines up its clues, and marks any that your map can't explain.
3. **Check your map,** and **raise the yard** with the target number of starters, in either order.

If you're stuck, press **Hint** in the notebook, or the `?` key.

There are six yards of 4 to 10 dogs, and wild ones that are made up from a seed and can be shared by their address. Your work is saved in the browser, and the list of yards leads back to every wild one that you've begun, with its number of dogs and its stars. The game can be played with the sound off, or by keyboard alone.

## Its rules

The brief left these open, so they were decided here.

- Friendship goes one way. Every dog has at least one friend, and a threshold from 1 to its number of friends. You're told the most friends that any dog in the yard has.
- The starters howl on beat 0, whatever their thresholds, and a dog that has started keeps howling.
- Trials are free, and may have any number of starters. One that's repeated is logged once.
- A yard has three stars: for the true map, for reaching it with no wrong guess or hint, and for meeting the target. The first and the last together solve the yard.
- A check is a wrong guess only if the map is complete, fits all your trials, gives no dog more friends than you were told, and is still wrong. You're then shown a trial that catches it out. A map that's confirmed is locked, until you start the yard over.
- A yard never changes, since links and saved work know it only by its name. A new yard needs a new name.
- A link that names no yard opens the one that would open with no link, and puts that in the address. The page says "That link names no yard." until you make a move or open another yard. An empty name counts as no link.
- Your yes applies only to the yard that you were asked about. If another yard opens while "Start over?" or "Take a hint?" is open, the question lapses, as if you had cancelled it.

## The timeline

A trial's timeline has a column for the siren, and one for each beat up to the last on which a dog joined, but never fewer than three. They share its whole width equally. A howl runs from its own beat to the end of the last, and no grid line crosses the words "stayed quiet". The height of the rows depends only on the number of dogs, so the panel stays the same size from trial to trial.

These must always hold:

- Every entry sits in the column of its own beat, and none is cut off.
- The same trial has the same timeline, however you come to it.
- Nothing gives away a chorus that's still playing. So while one plays, even for a second time, its timeline is fitted to the beats heard so far. It begins with three columns, and gains one as each beat after 2 sounds.

## Small screens and large text

At any width from 320 pixels, with any browser font from 16 to 24, every dog's name and house button is whole, uncovered and on the screen, and the page doesn't scroll sideways. No label on the timeline's ruler touches the next. The text follows the font, so the dogs take more rows where they must, and the map is taller. Where six dogs only just fit beside the notebook, they stay in one row, with a phone's smaller names.

## Hints

The notebook has a Hint button until the yard is solved. It first skips any chorus that's playing, and it never draws on the map or sounds the siren. A hint that sets up sirens has a button beside it that names them and sounds them, since on a phone the yard is far above.

These must always hold:

- A hint tells you only what follows from what you've heard and been told. Two yards that have given you the same evidence give you the same hint, and every fact that it states is true.
- Hints always get you further. A trial that one sets up before the map is confirmed rules out at least one explanation, and doing as they say solves any yard.
- No hint takes away a star that you've earned.

**Before the map is confirmed,** a hint is about the open dog. If that dog is settled (one explanation is left, and your map has it), the hint opens the first dog that isn't. If all are settled, it says "Check your map.", which is free and isn't counted. Otherwise it gives the first of these that applies, taking dogs alphabetically:

1. A friend that's in every explanation, and isn't drawn.
2. A drawn friend that's in no explanation.
3. The threshold that every explanation has, if your map has another and enough friends are drawn to set it.
4. A trial with nobody indoors, whose sirens split the explanations most evenly by whether the dog joins on beat 1. Ties go to the smaller group, and then the alphabetically first.

**Once the map is confirmed,** it takes the smallest set of starters that raises the yard and shares the most dogs with your sirens, the alphabetically first on a tie. It keeps the shared sirens, clears the rest of the setup, and adds the first dog that's missing. If none is, it says "Sound the siren."

- **The price.** A hint before the map is confirmed loses the second star. While that's at stake you're asked first, and declining reveals and counts nothing.
- **The count.** Each yard counts its hints until it's started over. Advice is counted once: it's the same if it states the same fact, sets up the same sirens for the same dog, or has the same words on a confirmed map. A count above zero shows in the notebook, in the list of yards and on solving. Work that was saved before there were hints has none, and keeps its stars.
- **A hint is withdrawn** when the map (in any tab), the setup or the yard next changes, or a chorus ends. It also goes when the map is confirmed, or another tab logs a trial or starts the yard over, since it could then be out of date.

## Saved work

These must always hold:

- Trouble with one yard's saved work never costs you another yard's.
- Whenever the page shows a move that it couldn't save, it tells you so.

A *move* is whatever writes in a yard's casebook: a trial, a mark on the map, a check, a hint, or starting over. Setting up a trial isn't one.

**If storage is full or blocked,** play goes on, and "Not saved" runs down the page's left margin for as long as any move, in any yard, is unsaved. It can't be dismissed, and covers nothing. Once there's room, your next move saves all that the tab shows, and keeps what other tabs have saved. So does opening a yard.

**Work that can't be read, or doesn't fit its yard,** costs only that yard. It starts empty, and says "Your saved work for First Snow couldn't be read.", with its own name, until your first move there. If no yard's work can be read, every yard says "Your saved work couldn't be read." until your first move. So if the only yard that you've begun is damaged, it says both.

Nothing is repaired, but the damaged text stays in storage. A book that a move replaces goes in the list `unread`, within the key `casebooks`. If a save would change that key's text in any other way, as when it isn't JSON, it's first copied to `casebooks.unread`, or `casebooks.unread.2` and so on. Nothing is saved until there's room for that copy.

## Limits

**Saved work**

- **If two tabs changed the same yard while one couldn't save, the saved work wins in that yard.** The other tab's unsaved moves there are lost, and it says so until you dismiss that or reload. Its other yards lose nothing, and saving goes on.
- Moves that are still unsaved go when the tab is closed or reloaded.
- Damage isn't noticed if it leaves a book that could have been saved, or takes a yard's name away with it. That yard then loses work with no message.
- A book with a field that this release doesn't know counts as damaged. So if a later release adds one, a tab that's still open on this one will say that it couldn't read that yard.
- It's in the browser's ordinary storage. A browser that's killed can lose the last minute of moves, and two tabs that save within milliseconds can lose one.

**Sound, keys and screens**

- Muting in one tab doesn't cut off a chorus in another.
- A dog's key follows the letter that's typed, so it does nothing on a Russian layout.
- After Enter on Skip or Clear, no button has the keyboard's focus.
- At 320 pixels with a font of 24, the "Listens to" buttons in a yard of ten are only 11 pixels wide.
- No screen reader has been tried, and no browser but Chromium.

## What's proved

These hold for every yard and every trial, within the limits under "Where the proofs stop". An *explanation* is a set of friends and a threshold that a dog could have.

**The chorus**

- A listening dog joins on the beat after its threshold is met, and at no other time. Starters begin on beat 0, indoor dogs never howl, and every chorus comes to an end.
- No howl comes from nowhere. A dog without the siren has a friend that started on the beat before it.
- Indoor dogs influence nobody. Make or break any friendships with them, and the chorus is the same.
- The same trial always gives the same chorus, since only one chorus obeys the rule.

**The timeline**

- A chorus gets enough columns for every entry. There are three, or else they end with the last beat on which a dog joined. Drawing them is only tested.

**The yards**

- The target is the size of a set of starters that really wakes the entire yard, and no smaller set does. The search for it ends.
- In the six yards and every wild one, each dog has a friend among the other dogs, and a threshold that it can meet. You're rightly told the most friends that any dog has.
- A wild yard has the number of dogs and the target that are set for a small, medium or large pack. That a seed ever finds such a yard is only tested, though all 100,000 seeds of each pack have been run once.

**Clues**

- A dog's clues rule out the same explanations as your trials do, even though clues that add nothing are left out.
- The count of a dog's explanations is exact: it has all those that fit your trials and don't have too many friends. The true one is always among them, so when just one is left, it's the truth.

**Checking the map**

- A check confirms a map exactly when it's the true one.
- It counts a wrong guess exactly when the map is complete, predicts every trial that you've run, gives no dog too many friends, and is wrong. It then names a dog, and logs a trial that you haven't run, in which that dog defies your map. Checking that map again is free.
- A wrong guess always names a dog that still had more than one explanation, of which your map was one.
- Any other check counts nothing and logs nothing. A dog that it names really has no friends on your map, really has too many, or really defies your map in the old trial that it shows.
- Any two explanations can be told apart by some trial, so a check always reaches a verdict.

**Your work and its stars**

A yard's *book*, or casebook, holds all that you've done in it.

- The first star is for a confirmed map, and the second for confirming it with no wrong guess or counted hint. The third is earned exactly when one of your trials raised the yard and no trial could with fewer starters.
- A trial that's recorded is in the book afterward. Drawing or erasing a friendship, or setting a threshold, changes just that dog. Its threshold comes down by itself only when too few friends are left.
- Short of starting over, no move changes a confirmed map, takes away a star that you've earned, loses or reorders a trial, logs one twice, or makes the book unfit for its yard. Only a check confirms a map or counts a wrong guess, and only taking a hint changes the count of hints. These claims are on the type `Casebook`, so a method that's added later has to keep them.
- The page starts a yard over, or lets a hint cost its star, only after you've said yes to a question about that same yard. That the question's words name it, and that it lapses, are only tested.
- Saving a move leaves every other yard's book alone, and every wild yard that has a book is listed. Both rely on each yard being saved under a name of its own, which is only tested.

**Saving**

- A save writes back every yard that has no unsaved move just as it was read, even a damaged one, and keeps any damaged book that it replaces.
- When a tab takes in what another has saved, each of its unsaved books is kept, is in storage already, or has its yard reported as losing moves. It's never dropped unless that same yard's saved work has changed, and never kept to overwrite new work that fits the yard.
- When the rules say that all is saved, the tab's books are the ones that it last read or wrote.

**Hints**

- A hint uses no secret of the yard. It depends only on your own moves, the choruses that you've heard, and what you've been told: the most friends that a dog has, the target, and whether your map is confirmed.
- A fact that a hint states is true of the real dog and of every explanation that's left, and isn't on your map yet.
- A trial that a hint sets up before the map is confirmed rules out at least one explanation.
- "Check your map." is only said of the true map. A dog that you're told to start is in a set that raises the yard within the target, and "Sound the siren." is only said of such a set.
- Taking a hint changes nothing in the book but its hints, and takes away no star that you've earned. The same advice is never counted twice.
- A hint that states a fact or asks about beat 1 always puts the second star out of reach. While that star is at stake, the rules give no such hint without a yes. A hint is refused only for lack of that yes, or when the yard is solved.

**Where the proofs stop**

- The proofs are about the rules' answers. It's only tested that the page gives the rules the right yard, dog and trial and your answer about a hint, and that it shows and saves what comes back.
- Code could replace a whole casebook without calling its methods. So every move is checked as it's saved, to see that it loses no trial, star, hint, confirmed map or count of wrong guesses. Starting over skips that check, and so would new code that wrote to the storage itself.
- Saved work is checked as it's read, and ignored unless it fits the yard, so a wrong map can't pass as confirmed. Someone who edits it by hand can still add trials or erase wrong guesses and hints.
- That a dog, a trial or a book belongs to the yard that it's used with is checked on every call, and so is that the yard which you agreed to a hint in is the open one.

## What's only tested

- All that the page shows and does, including the timeline, dragging, saving, and two tabs at once.
- Where each howl and label falls on the timeline, that none is cut off, the panel's height, and that every way to a trial gives the same timeline. test/grid.py looks at the grid lines in pictures of the built page, at eight widths from 320 to 1,920 pixels.
- That names and house buttons are whole and uncovered. test/large_text.py lays out a yard of each size, with five fonts at eleven widths.
- That nothing gives away a chorus that's still playing, including the timeline's columns. package.stet lets only the stage read a saved book.
- That there's always a hint to give, and that doing as they say ends with the yard solved. Each step is proved to be a sound one, and the whole way is played on generated yards of up to six dogs, the trail's six, and a wild one of each pack.
- Reading and writing the storage, and the messages about it. Two tabs are compared with a model as the storage fills and empties. That damage to one yard's text spares the others is tried with drawn damage, and with a stray mark at every place in it.
- Which yard a link opens, and the message if it names none.
- Which hint comes first: the dog, the order of the facts, the evenest trial and its two numbers, the nearest set of starters, and the ties. They're compared with a slow model. Which hints are counted, which advice counts as the same, and when a hint is withdrawn, are tested by example.
- That no clue is shown which another implies, and their order.
- That yards don't change. The six are pinned friend by friend, and so are 43 seeds of each pack. One page test opens saved work in a wild yard, on the JavaScript that players get.
- Which sounds are asked for, and in what order.
- The sound itself, which test/sound.py records from the built page and measures. Each dog is heard on its own note, and in a sample chorus each voice lasts from its beat to the end. Ten at once don't clip, and a chorus that ends or is cut short dies away and leaves no oscillator running. No test judges whether it's pleasant.

## The code

It's all in site/src, apart from the scripts for the sound, the grid lines and large text, in test/.

| Where | What |
|-|-|
| rules/ | The game, with no vars or views. Begin with chorus.stet. desk.stet, shelf.stet and archive.stet are about saved work, laws.stet and telling.stet are only proofs, and yards.stet has spoilers |
| game, stage, notes, hints, questions, travel, saving, keys | The open yard, the trial that's playing, the map, asking for a hint, asking for a yes, moving between yards, saving and shortcuts |
| sound/ | The voices, and the Web Audio synthesizer, behind a port that tests can listen to |
| views/ | What's drawn, with a style sheet beside each file that needs one |

The page uses Stet's look, icons, dialogs, tabs, tooltips and shortcuts, and extra/data_table for the logbook. A dog's clues don't use extra/data_table: they're a diagram of up to nine narrow columns, headed by the buttons that edit the map, and that package's columns are at least 48 pixels wide, which wouldn't fit a phone. extra/undo is left out because the owner wants no Undo, and toasts because each message has a place beside what it's about, or has to stay and cover nothing. The casebooks aren't in a `storage.slot`, since one that has failed to save can't be merged with another tab's work.
