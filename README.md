# Who Starts the Howling

A deduction game about sled dogs, in a web page that synthesizes its own sound. Each husky joins a howl once enough of its own friends have started. You find out who listens to whom, and then raise the whole yard with as few starters as you can.

It's written in Stet, whose pages are experimental. It has only been tried in Chromium.

    stet run --watch    # serves it at http://127.0.0.1:8080, and needs Node 22.15 or later
    stet test           # runs the tests, some of them in Chromium
    stet prove          # proves the claims
    stet release        # writes the site to site/dist

## How to play

1. **Listen.** Pick dogs to start, take others indoors with their house buttons, and sound the siren. The timeline shows each entry, and the logbook keeps every trial.
2. **Draw.** On your map, drag from a friend to the dog that it sets off, or use the buttons on that dog's page. Say how many friends it needs. Its page lines up its clues, and marks any that your map can't explain.
3. **Check your map,** and **raise the yard** with the target number of starters, in either order.

There are six yards of 4 to 10 dogs, and wild ones that are made up from a seed and can be shared by their address. Your work is saved in the browser. The game can be played with the sound off, or by keyboard alone.

## Its rules

The brief left these open, so they were decided here.

- Friendship goes one way. Every dog has at least one friend, and a threshold from 1 to its number of friends. You're told the most friends that any dog in the yard has.
- The starters howl on beat 0, whatever their thresholds, and a dog that has started keeps howling.
- Trials are free, and may have any number of starters. One that's repeated is logged once.
- A yard has three stars: for the true map, for reaching it with no wrong guess, and for meeting the target. The first and the last together solve the yard.
- A check is a wrong guess only if the map is complete, fits all your trials and is still wrong. You're then shown a trial that catches it out. A map that's confirmed is locked.

**These are proved,** for every yard and every trial:

- A listening dog joins on the beat after its threshold is met, and at no other time. Starters begin on beat 0, indoor dogs never howl, and every chorus comes to an end.
- No howl comes from nowhere. A dog without the siren has a friend that started on the beat before it.
- Indoor dogs influence nobody. Make or break any friendships with them, and the chorus is the same.
- The same trial always gives the same chorus, since only one chorus obeys the rule.
- The target is the size of a set of starters that really wakes the entire yard, and no smaller set does. That the search for it ends is only tested.
- Each clue that's taken from a trial is true of the real dog. Choosing which clues to show, and counting the explanations that are left, are only tested.
- A check confirms a map exactly when it's the true one, and the two ways of editing a map leave a confirmed one alone.

**These are only tested:**

- All that the page shows and does, including the timeline, dragging, the stars, saving, and two tabs at once.
- That a wrong guess gets a trial which exposes it. That's tried for every pair of ways that a dog in a yard of six could listen.
- That the six yards, and a sample of the wild ones, give each dog a threshold that it can meet.
- Which sounds are asked for, in what order, and that the synthesizer runs without an error. No test judges how it sounds.

## The code

It's all in site/src.

| Where | What |
|-|-|
| rules/ | The game, with no vars or views. Begin with chorus.stet. yards.stet has spoilers |
| game, stage, notes, travel, shelf, keys | The open yard, the trial that's playing, the map, moving between yards, saving and shortcuts |
| sound/ | The voices, and the Web Audio synthesizer, behind a port that tests can listen to |
| views/ | What's drawn, with a style sheet beside each file that needs one |

The page uses Stet's look, icons, dialogs, tabs, tooltips and shortcuts, and extra/data_table for the logbook. A dog's clues don't use extra/data_table: they're a diagram of up to nine narrow columns, headed by the buttons that edit the map, and that package's columns are at least 48 pixels wide, which wouldn't fit a phone. extra/undo is left out because a stroke is undone by drawing it again, and toasts because each message has a place beside what it's about.
