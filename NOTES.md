# Notes

## Open questions
None.

## Rules that must always hold
1. A lit cell never changes shape, whoever's light it is.
2. No shift cuts me or any treasure off from the entrance, or buries us. Two shifts never overlap, even if several of us move at the same moment.
3. If I'm killed, my light goes out, and my treasure drops where I stood, exactly once.
4. Treasure is never lost or copied. It pays once, as it comes home: its worth to its hauler, and at most as much again among its beacons. A kill, a disk error or a power cut never pays some and not others.
5. A player who is killed halfway through a move doesn't spoil the cave for the rest of us. Nor does a disk error, a power cut, or one after the other.
6. Nobody costs me a key by playing fast, by looking, or by pressing Ctrl-Z on `play` or `look`, however many of them there are. None of that holds the cave still, and I'm never told that it does.
7. Every cave that an earlier version opened still opens.
8. A trail only crosses open, lit cells, and each is one step nearer home.
9. I start at the entrance unless I ask to resume. Coming back changes no score and no treasure's counts, and moves nobody else.
10. I never play on in a cave that my path no longer leads to.

## Other rules

### Moves and shifts
- A move is a step or a rest. Walking into rock, rubble or the way out isn't one, or holding a key down in the dark would tunnel through the cave. It gives a message that says which was in the way.
- About three moves in ten try a shift, most likely near the player who moved. A shift never cuts off any open cell, even an empty one, or closes the cell that the step leads to.
- A player can rest once in 0.4 seconds, and faster presses are ignored. A press that had to wait behind turns counts from the earliest that it can have been made, so late rests may run closer together.
- Of several treasures on a cell, the cheapest is lifted first.
- A beacon's light is all that their flame reaches, rim included. A hauler who shares a name with a beacon, or stood as one for that treasure, gets the wage as well as the worth.

### Names, deaths and places
- Scores go by name and last as long as the file. Players are trusted: nothing checks whose a name is, two may use the same one, and someone who edits the file isn't caught.
- A name's 32 characters are code points. A longer `--name` is refused with exit code 2, and a longer $USER counts as no name. A longer name that's already in a cave keeps its score.
- A dead player's treasure drops at the next turn of any living player, or when the next one enters. Until then its cell can't close.
- Every light that goes out leaves a place once that's noticed, instead of any that its name had. That includes a game that was resumed too soon, and a light on the entrance, whose player then "came back". Rubble only matters if it's on the place as the name enters, and the place is used up even so.

### The screen
- A notice of why a key did nothing lasts until the next action, or until the screen learns that it's untrue: a treasure lies at your feet, the rubble has given, or the tank has been filled. It doesn't come back.
- "You start at the entrance." comes before every other message, except that the cave is held still. Even a key that does nothing ends it.
- A friend is drawn as the first letter from A to Z in their name, or as & if there's none or a character outside ASCII comes before it. Your own `@` is drawn over any friend in your cell, even a caller.
- Only the last five lines of news are kept. Equal wages are announced, and equal scores are listed, in the order of their names' bytes.

### Waiting
- The cave is held still when one turn, or another program's lock on the turn, keeps a player waiting for a second. A backup's shared lock on the whole file can do that, and so can a `play` or `look` that's stopped during its turn by SIGSTOP or a debugger, or a `play` by `kill -TSTP`. The player's key is then dropped, with a notice, and so is each later one after 10 ms, until the turn changes hands. `play` and `look` give up on starting after five seconds of that, but never while turns keep finishing. Someone who's stopped or killed while only waiting stalls nobody, though a stopped one can add 8 ms to each turn.
- `look` needs only to read the cave, and shows it as it was at one moment. It reads past a backup's lock at once, and past a stopped `look` or a shared lock on just the turn after a second. If Ctrl-Z suspends it before it has begun to print, it looks afresh after `fg`.
- A suspended player is alive, and keeps their light and their treasure. Oil burns while they're suspended or the cave is held still, and is charged at their next turn. So a beacon stands until then, and a flame can then go out even on the entrance.
- A call and a beacon's flame are saved, so `c` and `b` wait for the disk as a move does.

### Other programs' locks
- A cell that another program has locked exclusively can't shift, and is shown as lit. A lantern takes its own lock on it at the first turn after that one ends, and until then it can shift.
- A death is hidden by a lock that runs on past the file's end, or by a suspended player of a cave that's since been copied over. The treasure drops, and the place is left, only when that lock ends. Meanwhile a killed beacon counts just while all of their light is locked, whoever's locks those are.

### The file
- `new` never replaces a file. `play` exits with 1 if the cave is damaged or the disk fails. A file counts as damaged if someone hauls two treasures or calls with empty hands, or if a treasure credits more steps than it has counted.
- When a cave is swapped under a player, `play` saves nothing more, prints one line and exits with 1.
  - The line is "lanterns: the cave has been moved, removed or replaced" at a turn with something to save, if the path no longer leads to the open file. A second name or a symbolic link does no harm while it does. A loop of links, or a folder that the player may no longer enter, leads nowhere. A turn that's under way may still go into the old file, and if that loses its last name just then, the runtime may add two warnings.
  - It's "lanterns: the cave file was replaced or altered" at any turn, if the player's name, cell, load (with its counts) or call, or the ground in their light, isn't as they left it. That happens when a backup or another cave is copied over the file, or the disk loses their last move.
- A cave's title says version 3 from the first time that this program saves it, so that an older program can't go on to drop the places.
- Garbled sectors needn't be survived. A cave is refused for good if a sector with its map or both its ledgers is garbled. If only the newest ledger is, the last move is lost. A changed cell that cuts nothing off passes.
- A kill or a disk error in the middle of a shift may leave the new way open and the old one too. Nothing puts that rubble back.
