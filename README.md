# Lanterns in a Shifting Cave
A terminal game for people who share a Linux machine. There's no server, just one cave file. Your lantern holds shared locks on the bytes of the cells that it lights, and each move that you make tries to shift an unlit passage, under exclusive locks.

    stet release -o out/lanterns

    out/lanterns new cave            # carve a cave. --seed N carves the same one again
    chmod a+w cave                   # let others in, or use a group
    out/lanterns play cave           # everyone runs this. --name NAME, if not $USER, up to 32 characters
    out/lanterns play cave --resume  # start where your light went out
    out/lanterns look cave           # what's lit, who's there, and the scores

Keep the cave in a folder that the others can enter, but not directly in one that everyone can write, such as /tmp. There the program refuses to write to another user's file. If the cave is moved, removed or replaced while you play, your game stops at its next save, and you can `--resume` in the old file if it's still there. The game wants a UTF-8 terminal, and shows the whole cave at 80 by 24.

## Playing
Haul all seven treasures to the entrance, and a new hoard appears. The deeper ones are worth more gold.

           ██████            *        @  you, or @$ while hauling     << the entrance
           · · ·                      B  a friend                     $  treasure
       ██▒▒██· ██░░::░░               ██ rock, which never moves      *  its glint in the dark
       <<B · @ ▒▒    ░░               ▒▒ rubble, which may            ░░ :: as you remember them

| Key | |
|-|-|
| arrows, `hjkl` or `wasd` | walk |
| `g` | lift a treasure, or put it down for a friend |
| `-` `+` | dim or brighten the lantern |
| `b` | stand as a beacon, until your next step |
| `c` | call for a beacon while you haul, or stop calling |
| space | rest, which gives the cave a chance to shift |
| `q` | leave, dropping what you haul |

| Flame | Reach | A tank lasts | |
|-|-|-|-|
| beacon | 16 steps | 3 minutes | holds a long route open |
| bright | 6 steps | 3 minutes | |
| low | 2 steps | 9 minutes | the most that a hauler can manage |
| ember | your own cell | for ever | rubble beside you gives after about ten rests |

There's oil at the entrance. Everyone sees by everyone's light.

### Coming back
With `--resume`, you start on the cell where the last light of your name went out, whether you quit or were killed, and even if nobody has noticed yet. In every other way you're a newcomer, with empty hands, a full tank, a bright flame and no memory of the map. What you dropped stays wherever it is by then, and coming back isn't a move.

Each name has one such place, which lasts however long you're away, and through new hoards. Entering under that name uses it up, with or without `--resume`. If two lights of one name are found out together, the place is that of the one who entered later. A living player of that name is left alone, and gives no place. So if a dropped connection has left your old game running, end that first.

If there's no place to go back to, you read "You start at the entrance." until your first key. That also happens if your place is under rubble just then, since a passage can shift once your light has left it.

### Beacons
A beacon is a living player whose flame is a beacon, drawn as `B^`. One who is suspended still counts, and one who has been killed doesn't. Another program's lock is light, but never a beacon.

**Calling.** A hauler who presses `c` is drawn as `A!`, and the others read "ann calls for a beacon, at the !", unless they have a notice, a load, a treasure at their feet or no oil. Of several callers, the one with the richest treasure is named. A call isn't a move. It ends at the next `c`, or when the treasure leaves the hauler's hands. Where friends share a cell, a caller is drawn first, and then a beacon.

**The trail.** While you haul in a beacon's light, called or not, your screen alone marks the shortest walk home with `o`, as the cave is now. Where steps tie, it goes north, then south, west and east. It stops before the first cell that nobody lights, and you read "Steps home: 58, of which 30 lit."

**Wages.** Each treasure counts the steps that it's hauled, by anyone, up to and including the one onto the entrance. A step that ends in a beacon's light is credited to that beacon's name. If several light it, it goes to the one with the shortest walk to that cell, and then to the one who entered first. A beacon on the entrance, where oil is free, gives a trail but is passed over for credit.

When the treasure comes home, its hauler gets its whole worth. On top of that, each credited name gets the worth times its steps, divided by all the steps, rounded down. So 30 of the crown's 58 steps earn 36 gold. The counts stay with a treasure that's put down, dropped or changes hands, and a name keeps its credit after its player leaves. A new hoard starts from nothing.

### Older caves
Older caves open with their scores. They have no places for lights that were already noticed, and in those from before wages, the treasures' counts start from nothing. Once this version has played in a cave, older ones say that it isn't a cave, and anyone who's still playing one there is stopped. So upgrade together.

### The locks
The locks are real. `grep OFDLCK /proc/locks` lists them, and `head -20 cave` shows the bytes that they're on, which spoils the map. Those on the title are the turn, and the line for it. Any program that takes a shared `fcntl` lock on a cell is a lantern too. Give that lock a length: one of 0 runs on past the file's end, and while it's held, nobody's death is noticed. A killed beacon then goes on counting if all of their light is still locked.

## What's proved
The proofs take the kernel's locks on trust. Each is about a single turn that succeeds, or a part of one. A turn is one reading and saving of the cave, as when you enter, press a key, or your screen refreshes.

These gaps are shared by the rules below, and are only tested:
- That a turn succeeds, and does what your key or option asked for.
- The figures: how far each flame reaches, and what each treasure is worth.
- That the beacons who count, for wages and the trail, are all the living ones and no others.

The rules:
- **Lit cells hold still.** A player only changes a cell while holding an exclusive lock on it, which the kernel refuses if the cell is lit. That your own light stops your own shifts is only tested.
- **Your lantern locks what it lights.** After each turn, it has a shared lock on just the cells that your flame reaches, apart from any that another program has locked exclusively. A cell that stays lit is never unlocked on the way.
- **The screen doesn't invent light.** A cell is only drawn as lit if it was locked during your last turn, and you then remember its ground as it really is. That all light is shown, in the right shapes and places, is only tested.
- **Nobody is cut off.** Every player, and every treasure on the ground, has a walk to the entrance. That's checked on every shift and every read, by a search that's proved to be right.
- **Shifts never overlap.** A player reads the cave and saves it without giving up the turn.
- **Shifts and steps.** A shift clears one cell of rubble and blocks one passage, and nothing else changes the ground. A step takes you one cell that way, onto open ground, and moves nobody else.
- **You stay yourself.** Even if the file has been replaced, a turn never changes your name, and only your own step moves you.
- **You only save in the cave that you named.** Before a turn changes the file, it has seen that the path you gave still leads to that very file. That the game then stops if it doesn't, and goes on if it does, is only tested.
- **Saving.** The cave that's read is the one in the file. A shift's new way is synced before the old one closes, so nobody is cut off or buried halfway through. The ledger, which has the players, treasures and scores, is never written over its last copy. That the file survives a kill or a power cut is only tested.
- **Death.** Every turn removes the players who have died, and leaves the others as they were. What the dead hauled drops where they stood, once. A player counts as dead when nobody holds their lock, so another program's lock can hide a death. A newcomer has their lock before anyone can see them.
- **Coming back.** If you ask to resume, you start on your name's place if it's open, even if your death is only noticed as you enter. Otherwise you start at the entrance. Entering uses the place up, changes no ground, score or treasure's counts, and moves nobody else. Only a death gives a name a place: where its last light went out, or of two found together, the one who entered later. That other players' turns keep your place when they notice your death is only tested, as are the fresh lantern and map.
- **Treasure.** You haul one at a time, lift it or leave it only where you stand, and can't call with empty hands. It comes home as you step onto the entrance, and stays there. That pays you its worth and its beacons their wages, and nothing else changes a score. A new hoard only comes when the last is all home.
- **Wages.** Each step that a treasure is hauled is counted once, and credited as under "Beacons", never to someone who counts as dead. Nothing else changes the counts, and a new hoard has none. Each name gets exactly its share, and the shares add up to no more than the worth.
- **The trail.** You have one just when you haul in a beacon's light. It follows a shortest walk home over open, lit cells, and only stops at the entrance or before a dark cell. Its count of steps home is right. Its ties, and how it's drawn, are only tested.
- **Names.** Nobody enters with a name of more than 32 characters. A friend is drawn as a letter just when their name has one from A to Z with only ASCII before it. Which letter it is is only tested.

## What's only tested
- That players share the turns, lose no key to a busy cave, and pass someone who's stopped in line, and that a cave that's held still says so. This is tried on a simulated disk, with syncs of 10 to 300 ms.
- That `look`s share the turns too, cost nobody a key, and neither hide a backup's lock nor wait for it. This is tried on drawn crowds, and with 24 real loops of `look`.
- That Ctrl-Z suspends `play` and `look`, and never while they have a turn or a place in line. test/onlookers.py presses it at drawn moments.
- That the journal reads back what it was given, and that the file holds a whole cave after a kill, a power cut or a disk error at any point of a turn, or after a run of them. A power cut may lose the last move that was made. This is tried on a simulated disk, which saves blocks of 4,096 bytes and never garbles a sector.
- That the locks and the file stay right over many turns of several players, who come, go and race each other.
- That a kill, a disk error or a power cut pays a treasure's hauler and all of its beacons, or none of them, and nobody twice. They're paid in one ledger, so this rests on the journal.
- That a kill, a disk error or a power cut on the way back in doesn't lose your place, and that of several who race for one, just one gets it. Places are also compared with a plain model, in a cave that shifts.
- That a flame is saved as a beacon for just as long as it is one, and that a suspended beacon counts. Trails and wages are also compared with a plain model, in caves that shift.
- That the game stops if a replaced file has changed your load, or the ground in your light, and that it prints one line if the cave has been moved, removed or replaced.
- That a notice of why a key did nothing ends once it's untrue.
- That shifts and new hoards do happen, and their odds and places. Carving, oil, the keys, the news, what `look` prints, and the rest of the screen.
- The kernel's side of it. test/real_locks.py plays the built program on real terminals, kills players, and watches the file and its locks from outside.

Each move syncs the file, so the disk sets the pace. With syncs of 1 to 2 ms, 40 players who each pressed five keys a second had a key answered in about 5 ms.

When keys come faster than the disk can take them, players share the turns, and whoever has waited longest goes next, give or take a few places. Your share is about one move for each round of syncs: with eight players moving and syncs of 30 ms, that's four a second. Press faster than that, and your own keys run late, in order, `q` among them. None is lost, and everyone else still gets their share. A single sync of over a second can't be told from a frozen player, and counts as holding the cave still.

Each `look` waits in the same line, for a short turn of its own. On four cores, with ten players of whom nine were beacons, a step took about 30 ms beside 24 tight loops of `look`, and up to 7 seconds beside 400 or 1,000. None was lost. But a `look` that gets no processor time for a whole second of its turn can't be told from a frozen one either.
