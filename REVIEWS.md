# Reviews

## 2027-01-09, at c41f994
One small bug. Places are (column, row), from 0.

### Bug: a player isn't stopped when a cave that has a second name is replaced or removed
**Input.** `lanterns new cave --seed 7`, and `ln cave other`. Ann runs `lanterns play cave`. Then `cp cave backup; mv backup cave`, and she walks to the crown and hauls it home.

**Right answer.** `play` exits with 1 at her first step, with one line. NOTES.md says so "if it's removed or another file is renamed over it", as did the ticket in 22efae3, and that's what happens without the `ln`.

**What it did.** She plays on with no warning, reads "Gold 70", and `q` exits with 0. `lanterns look cave` then says "Hoard 1: 0 of 7 home", and has no scores. Her play went into `other` alone. She also plays on after `rm cave`.

### For the owner to decide
Each of these was seen, and none is ruled out.
1. **Rubble often takes a place.** This is the open question in NOTES.md. In seeds 1 to 40, ann quit on a passage about 20 steps toward the crown, and bob then hauled one hoard home. In 19 of the 40, her `--resume` started at the entrance, with no reason given, and the place was used up. About three open cells in ten are passages. The ticket says that a place "lasts however long they're away, and through new hoards".
2. **Trying `--resume` too soon can cost the place.** Ann's old game is still running at (13, 5), so `--resume` starts her at the entrance. She ends the old game, quits the new one, and resumes. She's at the entrance again, since the new game's place has replaced (13, 5). It's the same if another program's lock hid her death at the first try.
3. **A cave that's moved aside keeps its players.** After `mv -b backup cave`, or `mv cave old; lanterns new cave`, they go on in the old file with no warning, and what they earn never shows in `cave`.
4. **A suspended beacon never runs dry.** After 185 seconds, a running beacon was out of oil, and a stopped one still stood. So Ctrl-Z holds a route open and earns wages for as long as one likes.
5. **A killed beacon can take a living one's wage.** Bob and cy are beacons at (27, 11), another program locks from the last cell to the end, and bob is killed. The crown comes home, and bob gets 36 and cy nothing. README.md allows that, as his light is "still locked". But it's cy's lantern that covers it, and the ticket only settles the case where the program's own lock does.

### What was tried, and was right
All of it was with the built program, on real terminals and locks. Power cuts, and players who are different users, weren't tried.
- **Coming back:** after a quit, a kill, a closed terminal (also under nohup, stopped, unread, or in a stall), and SIGTERM, SIGINT and SIGQUIT. Eight racing for one place. Caves that the real programs of versions 1 and 2 wrote, with an old player still inside.
- **Faults:** a kill, EIO or ENOSPC at each write, sync and resize of a resume, a lift and a delivery, in 84 runs. No place was lost, and hauler and beacon were paid together or not at all.
- **Crowds:** twelve players through 38 hoards, 447 kills and over 1,100 shifts, in which nobody was cut off and a beacon's light held still. Eight with syncs of 30 ms, 100 at once, 32 loops of `look`, and 3,000 keys in one burst. No key was lost, and nobody was told of a stall.
- **Files:** cut short at every seventh byte, 1,500 changed bytes, copied over, emptied, doubled, too large for the limit, and through a symbolic link or a pipe.
- **Text and screens:** 24 odd names, keypad and unbound keys, sizes from 0 by 0 to 600 by 200, and Ctrl-Z with `bg` and `fg`. One quibble: the keypad's middle key doesn't end "You start at the entrance."

### What's called proved
In a scratch copy, every claim still held with four slips at once: a turn ignored steps north, a turn removed the dead without keeping their places, a bright flame reached 5 steps, and the crown was worth 60. The program has none of these faults, but README.md's list of what's proved shouldn't read as if it ruled them out.

## 2027-01-09, a second review, at 9131c35
One bug, which takes a heavy load. Places are (column, row), from 0.

### Bug: many `look`s at once cost the players their keys, and the cave is said to be held still
**Input.** On four cores, `lanterns new cave --seed 7`. Ten players enter, and all but ann press `b`. Start 16 of `while :; do lanterns look cave >/dev/null; done &`. Ann presses east or west, along open ground, once every two seconds.

**Right answer.** Every step happens, if late, and nobody sees a notice. NOTES.md says "While turns keep finishing, the cave is only busy: keys wait, and `play` and `look` don't give up", and rule 6 says that I'm never told that a busy cave is being held still. Nobody was stopped, and no other program had a lock. About 2,000 `look`s finished each second, and the longest took 51 ms.

**What it did.** In four runs, 6 to 9 of her 10 steps never happened, and all ten players read "Another process is holding the cave still." With 24 loops, she lost all 10, and a newcomer's `play` gave up after five seconds, with exit code 1. Draft and release builds did the same.

It takes fewer loops as more of the cave is lit. With players spread about and no beacons, keys were lost at 10 players and 12 loops, at 20 and 8, and at 40 and 4. None was lost at 2 players and 32 loops, or at 40 and 40 when each loop slept for 0.1 seconds.

### For the owner to decide
Each of these was seen, and none is ruled out.
1. **Ctrl-Z on `look` can hold the cave still.** On a loop of `look`, it did so in 2 of 80 presses. Keys were then dropped, and a newcomer's `play` gave up, until `fg`. NOTES.md says that the Ctrl-Z key never does this, but only of players.
2. **Oil burns while the cave is held still.** After a backup's lock of 185 seconds, a beacon at (13, 5) was out of oil, though no key could have dimmed the flame.
3. **A flame can go out on the entrance, where oil is free.** After that lock, or 185 seconds of Ctrl-Z, a beacon there was an ember with a full tank. One who kept running for as long still stood.
4. **A notice outlasts its cause.** Bob presses `g` just before ann puts the crown down in his cell. Three seconds later he still reads "There's nothing here to lift.", and his `@` hides the crown.
5. **Of two treasures on a cell, only the cheaper can be lifted.** Ann puts the crown down on the tin cup. The message names only the cup, and `g` only lifts and drops the cup, so it has to be hauled aside first.

### What was tried, and was right
All of it was with the built program. Players who are different users still weren't tried, since the reviewer may not change user.
- **Power cuts:** the real writes of two hauls, with resumes and 14 shifts, were replayed with random choices of the unsynced 512-byte sectors. All 1,240 files opened, none lost more than the last move, and hauler and beacon were paid together.
- **Screens and wages:** four players in each of six shifting caves, with kills and resumes, beside a separate model. The locks, about 13,000 screens, over 800 trails and the pay for 234 treasures all agreed with it.
- **Odds:** in 300 caves, rubble beside an ember gave after 11 rests on average, and 68 at worst. README.md says about ten.
- **Keys and terminals:** arrow keys that arrive in two pieces or in a burst, in a quiet cave and one with syncs of 30 ms. Ctrl-Z under a wrapper script, and with no shell. Closed or full standard streams, `TERM=dumb`, and the C locale.
- **Commands and files:** 14 odd values of $USER, seeds 1 to 5,000 and the largest and smallest, 20 racing to carve one cave, odd paths, `look cave >> cave`, another user's cave in a sticky folder, and 100,000 names with scores and places (`look` took 44 ms).
