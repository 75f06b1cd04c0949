# Lanterns in a Shifting Cave
A terminal game for people who share a Linux machine. There's no server, just one cave file. Your lantern holds shared locks on the bytes of the cells that it lights, and each move that you make tries to shift an unlit passage, under exclusive locks.

    stet release -o out/lanterns

    out/lanterns new cave       # carve a cave. --seed N carves the same one again
    chmod a+w cave              # let others in, or use a group
    out/lanterns play cave      # everyone runs this. --name NAME, if not $USER
    out/lanterns look cave      # what's lit, who's there, and the scores

Keep the cave in a folder that the others can enter, but not directly in one that everyone can write, such as /tmp. There the program refuses to write to another user's file. It wants a UTF-8 terminal, and shows the whole cave at 80 by 24.

## Playing
Haul all seven treasures to the entrance, and a new hoard appears. The deeper ones are worth more gold.

           ██████            *        @  you, or @$ while hauling     << the entrance
           · · ·                      B  a friend                     $  treasure
       ██▒▒██· ██░░::░░               ██ rock, which never moves      *  its glint in the dark
       <<B · @ ▒▒    ░░               ▒▒ rubble, which may            ░░ :: as you remember them

| Key | |
|-|-|
| arrows, `hjkl` or `wasd` | walk |
| `g` | lift a treasure, or put it down for a friend |
| `-` `+` | dim or brighten the lantern |
| `b` | stand as a beacon, until your next step |
| space | rest, which gives the cave a chance to shift |
| `q` | leave, dropping what you haul |

| Flame | Reach | A tank lasts | |
|-|-|-|-|
| beacon | 16 steps | 3 minutes | holds a long route open |
| bright | 6 steps | 3 minutes | |
| low | 2 steps | 9 minutes | the most that a hauler can manage |
| ember | your own cell | for ever | rubble beside you gives after about ten rests |

There's oil at the entrance. Everyone sees by everyone's light.

The locks are real. `grep OFDLCK /proc/locks` lists them, and `head -20 cave` shows the bytes that they're on, which spoils the map. Any program that takes a shared `fcntl` lock on a cell is a lantern too.

## What's proved
These take the kernel's locks on trust.
- **Lit cells.** A player only writes a cell while holding an exclusive lock on its byte. A lantern only counts a cell as lit once it has a shared lock, and doesn't unlock one that stays lit. Which cells a flame reaches is only tested.
- **Nobody is cut off.** In every cave that the program works with, each explorer and each treasure on the ground has a walk to the entrance. That's checked on every shift and every read, by a search that's proved never to pass a cave with a part cut off. A player reads the file and saves their change within one exclusive turn, so two shifts can't overlap.
- **Death.** An explorer is only removed once the kernel says that their lock is gone. What they hauled then lies where they stood, no other treasure moves, and removing them again changes nothing. That every death gets noticed is only tested.
- **Gold.** Walking, lifting, shifting and dying never change the sum of the scores and the treasure that's still out. A new hoard only comes when the last is all home, and changes no score.

## What's only tested
- That the file holds the cave that was saved, and a whole one after a kill, a power cut or a disk error at any point of a turn. That includes a power cut in the turns after a failed sync. A power cut may lose the last move.
- Carving, oil, the odds of a shift, the keys and the screen.
- The kernel's side of it. test/real_locks.py plays the built program on real terminals, kills players, and watches the file and its locks from outside.

Each move syncs the file, so the disk sets the pace. With syncs of 1 to 3 ms, 40 players who each pressed five keys a second had a key answered in about 5 ms.
