# Lanterns in a Shifting Cave
This is a terminal game for friends who share a Linux machine. You explore a dark cave together and haul its treasure home. Passages shift in the dark but never in the light, so you need each other to hold the way open.

There's no server, just one cave file. Your lantern is a set of real locks on that file, and each move that you make may shift a passage that nobody has locked.

## Getting started
Build the game, carve a cave, and let other people write to it. Leave out `--seed` to get a different cave each time.

    stet release -o out/lanterns
    out/lanterns new cave --seed 7
    chmod a+w cave

Keep the cave in a folder that your friend can enter, but not directly in one that everyone can write, such as /tmp. There the game refuses to write to another user's file.

Now each of you runs one of these lines in that folder, in a UTF-8 terminal. The whole cave fits in 80 columns by 24 rows. A name can have up to 32 characters, and is $USER if you don't give one.

    out/lanterns play cave --name ann
    out/lanterns play cave --name bob

Ann goes in first, presses `d` to step east, and presses `-` to dim her lantern. Bob follows, and dims his too. From a third terminal, anyone can see what's lit, who's there and any scores:

    $ out/lanterns look cave
    ##. %%
    ##. ##
    @ @ %%
    ######

    Hoard 1: 0 of 7 home
    ann is exploring.
    bob is exploring.

On that map, `@` is a player, `##` is rock, `%%` is rubble and `.` is open ground.

## Playing
Haul all seven treasures to the entrance, and a new hoard appears. The deeper ones are worth more gold. You can haul one at a time, and you can share a cell with a friend.

           ██████            *        @  you, or @$ while hauling     << the entrance
           · · ·                      B  a friend                     $  treasure
       ██▒▒██· ██░░::░░               ██ rock, which never moves      *  its glint in the dark
       <<B · @ ▒▒    ░░               ▒▒ rubble, which may            ░░ :: as you remember them

| Key | What it does |
|-|-|
| arrows, `hjkl` or `wasd` | You walk. |
| `g` | You lift a treasure, or put it down for a friend. |
| `-` and `+` (or `=`) | You dim or brighten your lantern. |
| `b` | You stand as a beacon, until your next step. |
| `c` | You call for a beacon while you haul, or stop calling. |
| space | You rest, which gives the cave a chance to shift. |
| `q` | You leave, and drop what you haul. |

Everyone sees by everyone's light. A brighter flame burns more oil, and you can fill up at the entrance. If rubble is in your way, dim your lantern to an ember and rest beside it. It gives after about ten rests.

| Flame | Its reach | A tank lasts |
|-|-|-|
| beacon | 16 steps | 3 minutes |
| bright | 6 steps | 3 minutes |
| low | 2 steps | 9 minutes |
| ember | your own cell | for ever |

### Beacons
A hauler's flame can be no more than low, so the way home may shift ahead of them. A friend who stands as a beacon, drawn as `B^`, holds it open for as long as they live.

**Calling.** A hauler who presses `c` is drawn as `A!`, and the others read "ann calls for a beacon, at the !". The call ends at the next `c`, or when the treasure leaves their hands.

**The trail.** While you haul in a beacon's light, called or not, your own screen marks the shortest walk home with `o`, up to the first cell that nobody lights. You read "Steps home: 58, of which 30 lit."

**Wages.** Each step that a treasure is hauled is counted, and one that ends in a beacon's light is credited to that beacon's name. When the treasure comes home, its hauler gets its whole worth. On top of that, each beacon gets the worth times their share of the steps, rounded down. So 30 of the crown's 58 steps earn 36 gold. A beacon on the entrance, where oil is free, gives a trail but earns nothing.

### Coming back
If you quit or are cut off, add `--resume` to start where your light went out. That cell is your name's *place*. You come back with empty hands, a full tank, a bright flame and no memory of the map. If you have no place, or it's under rubble just then, you read "You start at the entrance."

## What's proved
The proofs take the kernel's locks on trust. Each is about one turn that succeeds, or a part of one. A turn is one reading and saving of the cave, as when you enter, press a key, or your screen refreshes.

- **Lit cells hold still.** A player only changes a cell while holding an exclusive lock on it, which the kernel refuses if the cell is lit.
- **Your lantern locks what it lights.** After each turn it has locked just the cells that your flame reaches, apart from any that another program has locked exclusively. A cell that stays lit is never unlocked on the way.
- **The screen doesn't invent light.** A cell is only drawn as lit if it was locked during your last turn, and you then remember its ground as it is.
- **Nobody is cut off.** Every player, and every treasure on the ground, has a walk to the entrance. That's checked on every shift and every read, by a search that's proved to be right.
- **Shifts never overlap.** A player reads the cave and saves it without giving up the turn. A shift clears one cell of rubble and blocks one passage, and nothing else changes the ground.
- **Only your own step moves you.** It takes you one cell that way, onto open ground. A turn never changes your name, even if the file has been replaced.
- **Saves are made in order.** The cave that's read is the one in the file, and nothing is saved until your path has been seen to lead to that file. A shift's new way is synced before the old one closes, so nobody is cut off or buried halfway. The last record of the players, treasures and scores is never written over by the next.
- **The dead drop their treasure once,** where they stood. Every turn removes those whose lock has gone, and leaves the others as they were. A newcomer has their lock before anyone can see them.
- **You come back to your place** if you ask to and it's open, and otherwise you start at the entrance. Entering uses the place up, changes no ground, score or treasure's counts, and moves nobody else. Only a death gives a name a place, which is where its last light went out.
- **Treasure is neither lost nor copied.** You haul one at a time, lift or leave it only where you stand, and can't call with empty hands. It comes home as you step onto the entrance, and stays there. That pays you and its beacons, and nothing else changes a score. A new hoard only comes when the last is all home.
- **Wages are exact.** Each hauled step is counted once, and credited to the right one of the beacons that were found, who were all seen to be alive. Nothing else changes the counts. Each name gets exactly its share, and the shares add up to no more than the worth.
- **The trail leads home.** You have one just when you haul in the light of a beacon that was found. It follows a shortest walk over open, lit cells, stops only at the entrance or before a dark cell, and counts the steps home rightly.
- **Names fit.** Nobody enters with a name of more than 32 characters. A friend is drawn as a letter just when their name has one from A to Z with only ASCII before it.

## What's only tested
- A turn succeeds, and does what your key or option asked for. Each flame's reach and each treasure's worth are as the game gives them.
- Your own light stops your own shifts, and the locks and the file stay right over many turns of players who come, go and race each other.
- Every living beacon is found, and no other. Trails, wages and places agree with plain models in caves that shift, which covers the trail's ties, and places that other players' turns record.
- The file reads back as it was saved, and holds a whole cave after any run of kills, disk errors and power cuts. Those pay everyone for a treasure or nobody, and lose no place, though a power cut may lose the last move. The simulated disk for this saves blocks of 4,096 bytes, and never garbles a sector.
- Of several players who race to come back to one place, just one gets it.
- Players and `look`s share the turns, and cost nobody a key. A cave that's held still says so, and Ctrl-Z never holds it still.
- The game stops with one line if its cave is moved, removed, replaced or copied over, and goes on otherwise.
- Carving, oil, the odds of a shift, new hoards, a returning player's fresh start, the keys, the messages, the news, the rest of the screen and what `look` prints are all only tested.
- The kernel does its part. The scripts in test/ play the built game on real terminals, kill players, and watch the locks from outside.

## Rare cases
NOTES.md has the rarer ones still.

**Several callers.** The one with the richest treasure is named. You don't read of a call while you have a notice, a load, a treasure at your feet or no oil. Where friends share a cell, a caller is drawn first, and then a beacon.

**Ties.** Where the trail's steps tie, it goes north, then south, west and east. If several beacons light a step, it's credited to the one with the shortest walk to that cell, and then to the one who entered first. One on the entrance is passed over.

**A treasure's counts** include the step onto the entrance. They stay with it when it's put down, dropped or changes hands, and a name keeps its credit after its player leaves. A new hoard starts from nothing.

**Places.** Each name has one, which lasts however long you're away, and through new hoards. It's there even if nobody has noticed your death yet, and entering uses it up, with or without `--resume`. If two lights of one name are found out together, the place is that of the one who entered later. A living player gives no place, so if a dropped connection has left your old game running, end that first.

**A swapped cave.** If the cave is moved, removed or replaced while you play, your game stops at its next save. You can `--resume` in the old file if it's still there.

**Older caves** open with their scores. They have no places for lights that were already noticed, and in those from before wages, the counts start from nothing. Once you've played in one, a game from before `--resume` says that it isn't a cave, and stops. So upgrade together.

**Other programs' locks.** `grep OFDLCK /proc/locks` lists the locks, and `head -20 cave` shows the bytes that they're on, which spoils the map. Any program that takes a shared `fcntl` lock on a cell is a lantern too, though never a beacon. Give that lock a length, since one of 0 runs on past the file's end, and hides every death while it's held.

## Timings
Each move syncs the file, so the disk sets the pace. With syncs of 1 to 2 ms, 40 players who each pressed five keys a second had a key answered in about 5 ms.

When keys come faster than the disk can take them, whoever has waited longest goes next, give or take a few. Eight players with syncs of 30 ms each get about four moves a second. If you press faster than that, your own keys run late, in order, `q` among them.

Each `look` waits in the same line. With ten players on four cores, a step took about 30 ms beside 24 tight loops of `look`, and up to 7 seconds beside 1,000. A sync that takes over a second, or a `look` that gets no processor time for a second of its turn, can't be told from a frozen player, and holds the cave still.
