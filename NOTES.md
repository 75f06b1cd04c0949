# Notes

## Open questions
None.

## Rules that must always hold
1. A lit cell never changes shape, whoever's light it is.
2. No shift cuts me or any treasure off from the entrance, or buries us, even if several of us move at the same moment.
3. If I'm killed, my light goes out, and my treasure drops where I stood, exactly once.
4. Treasure is never lost or copied. It pays once, as it comes home: its worth to its hauler, and at most as much again among its beacons. A kill, a disk error or a power cut never pays some and not others.
5. A player who is killed halfway through a move doesn't spoil the cave for the rest of us. Nor does a disk error, a power cut, or one after the other.
6. However fast my friends press their keys, it never costs me one of mine, and I'm never told that a busy cave is being held still.
7. Two shifts never overlap.
8. Every cave that an earlier version opened still opens.
9. A trail only crosses open, lit cells, and each is one step nearer home.
10. Coming back changes no score and no treasure's counts, and moves nobody else.
11. Without `--resume`, a player starts at the entrance.
12. I never play on in a cave that my path no longer leads to.
13. People who only look, however many, and even if they press Ctrl-Z, never cost me a key.
14. The Ctrl-Z key never holds the cave still, on `play` or on `look`.

## Other rules
- A move is a step or a rest. Walking into rock, rubble or the way out gives a message that says which, and isn't one, or holding a key down in the dark would tunnel through the cave.
- Quitting is the same as being killed. Either leaves a place for `--resume`, once it's noticed, in place of any that the name had.
- A game that was resumed too soon, while the old one still ran or its death was hidden, leaves a place of its own like any other.
- A place that's under rubble when its name enters counts as no place, and is used up. If it has opened again by then, it's as good as ever.
- A place on the entrance is a place like any other, so the news says "came back", and there's no message.
- A notice of why a key did nothing lasts until the next action, or until the screen learns that it's untrue: a treasure lies at your feet, the rubble has given, or the tank has been filled. It doesn't come back.
- Any key ends "You start at the entrance.", even one that does nothing. Until then it comes before every other message, except that the cave is held still.
- A dead player's treasure drops at the next turn of any living player, or when the next one enters. Until then its cell can't close.
- A suspended player (Ctrl-Z) is alive, and keeps their light and their treasure. The oil is charged when they go on, so a suspended beacon stands until then.
- Oil burns while a player is suspended or the cave is held still, so a flame can then go out even on the entrance.
- A shift clears one cell of rubble and blocks one passage, most likely near the player who moved. About three moves in ten try one. It never cuts off any open cell, even an empty one, or closes the cell that the step leads to.
- A player can rest once in 0.4 seconds, and faster presses are ignored. A press that had to wait behind turns counts from the earliest that it can have been made, so late rests may run closer together.
- Explorers can share a cell, and each hauls one treasure at a time. A file in which someone hauls two counts as damaged.
- Of several treasures on a cell, the cheapest is lifted first.
- A cell that another program has locked exclusively can't shift, and is shown as lit. A lantern takes its own lock on it at the first turn after that one ends, and until then it can shift.
- A beacon's light is all that their flame reaches, rim included. A hauler who shares a name with a beacon, or stood as one for that treasure, gets the wage as well as the worth.
- Your own `@` is drawn over any friend in your cell, even a caller. The map that `look` prints has no `!`, `^` or trail.
- Equal wages are announced in the order of their names' bytes, as equal scores are listed. Only the last five lines of news are kept, and a wage that scrolls out is still paid.
- A call and a beacon's flame are saved, so `c` and `b` wait for the disk as a move does. A file counts as damaged if someone calls with empty hands, or a treasure credits more steps than it has counted.
- A cave's title says version 3 from the first time that this program saves it. An older program then says that it isn't a cave, and stops, since it would drop the places.
- Scores go by name and last as long as the file. Nothing checks whose a name is, and two players may use the same one.
- A `--name` of more than 32 code points is refused with exit code 2, and a longer $USER counts as no name. Longer names that a cave already has are kept, with their scores.
- A friend is drawn as the first letter from A to Z in their name, or as & if there's none or a character outside ASCII comes before it.
- While turns keep finishing, the cave is only busy: keys wait, and `play` and `look` don't give up. Players and `look`s wait in one line, and share the turns. One who is killed or stopped while only waiting stalls nobody, though a stopped one can add 8 ms to each turn.
- The cave is held still when one turn, or another program's lock on it, keeps a player waiting for a second. Their key is then dropped, with a notice, and so is each later one after 10 ms, until the turn changes hands. `play` and `look` give up on starting after five seconds of that.
- A backup can take a shared lock on the whole file. That holds the cave still, but not for `look`. So does a stopped `look`, or a shared lock on just the turn, though `look` waits a second before it reads past those.
- `look` needs only to read the cave, and shows it as it was at one moment.
- `new` never replaces a file. `play` exits with 1 if the cave is damaged or the disk fails.
- At a turn with something to save, if the path that `play` was given no longer leads to the file that it opened, it saves nothing and exits with 1. Its only line is "lanterns: the cave has been moved, removed or replaced". A second name or a symbolic link does no harm while the path leads to the same file. A loop of links, or a folder that the player may no longer enter, leads nowhere.
- If the swap comes during a turn, that turn may still go into the old file. If it takes the file's last name just then, the runtime may print two warnings as well as that line.
- `play` also exits with 1, and writes nothing, if the player's name, place, load (with its counts) or call, or the ground in their light, isn't as they left it. That happens when a backup or another cave is copied over the file, or the disk loses their last move.
- A player who is stopped during their turn (SIGSTOP, `kill -TSTP` or a debugger, but never the Ctrl-Z key) holds the cave still. The others are told so, and can't move until that process goes on or dies.
- Ctrl-Z suspends `look` once it has let go of its turn, or of its place in line. If it hadn't begun to print, it looks afresh after `fg`. SIGSTOP or a debugger can still stop it during its turn, and hold the cave still.
- Players are trusted. Anyone who may play may also edit the file, and a cheat isn't noticed.
- An explorer counts as alive while anyone locks their byte, far past the file's end. A lock that runs from a cell to the end does that, and so does a suspended player of a cave that's since been copied over. The treasure drops when that lock ends, and only then do they leave a place.
- A killed beacon counts while another program's lock hides their death and all of their light is locked, whoever's locks those are. If any of it is dark, they don't.
- Garbled sectors needn't be survived. A cave is refused for good if a sector with its map or both its ledgers is garbled. If only the newest ledger is, the last move is lost. A changed cell that cuts nothing off passes.
- A kill or a disk error in the middle of a shift may leave the new way open and the old one too. Nothing puts that rubble back.
