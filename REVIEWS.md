# Reviews

## 2027-01-07, at 7a9a5d5
Two bugs, both in what the line below the gauges announces. Each was seen in the built program. Plots are numbered from 1, and the ground is laid at dawn.

### Bugs
1. **A breakthrough is announced nearly three hours before any cloud breaks through.**
   - Input: `--seed 290`, and `n` `y` three times for day 4. Make plot 15 a meadow raised once, and every other plot a pond. Press Space.
   - Right answer: the line says that the lid is holding until a tower gets through it, at about 17:20. SPEC.md makes that the goal of the game, and the ticket says that a time in the news is when the thing happened.
   - What it did: at 14:33 it says `A cloud broke through the lid at 14:33!`, with only low puffs on the screen and clear sky above them. The only high cloud is one detached cell over plot 15, holding 0.0002 g, which can't be seen. The line is still up at 15:33 and 16:33, with the lid unbroken, and the real breakthrough is never told.
   - It happens on flat ground too: `--seed 3177`, day 3, with meadows on 4 and 16 and ponds elsewhere, gives 14:38 for a tower at 16:17. Of 1,596 simulated days on ground that was mostly ponds, 5 were over half an hour early, all on day 3 or 4.
2. **Cold outflow is announced where there's none.**
   - Input: `--seed 85`, day 1, with fields on 7, 9, 12 and 14, each raised twice, and ponds elsewhere. Press `s` and Space.
   - Right answer: no outflow at 17:45, since no cold air reached the ground or spread then. In SPEC.md the outflow is the storm's.
   - What it did: at 18:08 it says `Cold outflow hit the ground at 17:45. It may lift new towers as it spreads.` At 17:45 one drop neared the pond in plot 13, between two hills. The air there was calm, had been 2° cooler than its row since 16:05, and had warmed slightly in the last half hour. That plot's gauge still shows 0 at 18:08.
   - Of 117 simulated days with an outflow among such hills, 5 had it told for air that had got no colder in the last half hour.

### For the owner to decide
- **Should an outflow be news if its rain dries up on the way down?** Take `--seed 1020`, day 3, with meadows on 14 and 15 and fields elsewhere. At 16:45 the air on plots 7 to 11 is 3° colder than its row and is spreading both ways, and the picture shows it. No outflow is ever told, and dusk calls this towering storm weak, since every gauge is 0. README.md says that noticing the outflow is only tested.
- **Should the puffs get their five seconds?** The open question in NOTES.md is real: with `--seed 3`, all ponds, at the fast speed, they stayed 3.8 s. Nothing else was seen to get less, except at dusk.

### What was tried, and held
- The built program in a terminal, timed by the wall clock: the ticket's cases 1 and 8, and case 1 with an arrow key held, and again with pauses, the help, the question and resizing throughout. The times and case 1's gauges matched, and each piece stayed five seconds.
- Ctrl-Z and back, a hangup, no terminal, keys right after Esc, a capital and a pasted `y` at the question, a window that's too small, day 122, and the largest, smallest and bad seeds.
- At 48 by 12: the help, which scrolls by Page Down, the question, and a gauge of 1,091 drops.
- 720 whole days on random ground, on days 1 to 8, half of them with work all day long. None panicked, and the wind and the heat stayed within the tests' limits.

## 2027-01-07, a second look, at 395bdf2
One more bug, seen in the built program. The two above are still open, and weren't tried again.

### Bugs
1. **If the terminal stalls, the day runs on unseen, and its news is cut short or lost.**
   - Input: the ticket's case 1, which is `--seed 1` with flat fields on 3, 5 and 8 and ponds elsewhere. Run it on a pty of 80 by 24, with `COLORTERM=truecolor`, and press `s` and Space. When the clock shows 13:42, stop reading the program's output for 7 seconds, as a stalled terminal or connection would, and then read on.
   - Right answer: `A cloud broke through the lid at 12:51!` shows for five seconds, and then the outflow. NOTES.md says that a piece's five seconds start when it's first on the screen, and that "If the terminal can't keep up, the news slows down with the weather." The ticket and rule 14 say that the outflow is never told before its breakthrough has been, which README.md calls proved.
   - What it did: the clock jumped to 16:26, and the line went straight from the shower to `Cold outflow hit the ground at 13:53.` No frame had the breakthrough. Two runs gave the same result.
   - After a stall of 5 seconds, the breakthrough showed for 1.0 s. One of 25 seconds from 11:25 came back at dusk, with the whole storm missed. At the slow speed, one of 15 seconds from 12:45 lost the breakthrough too.
   - A steady but slow link can also cut it short. At 120 by 40, read at 20 KB a second, the breakthrough was on one frame, for 4.0 s, and the next frame was 93 minutes of the day later.

### For the owner to decide
- **Should the sun rise in the west?** On any day it rises on the left and sets on the right, and README.md and NOTES.md call the left west. A player who goes by the sun will read "west first" backwards. The marks `<` and `>` do point the way that the water runs.

### What was tried, and held
- Case 1 at 80 by 24, read steadily at 5 to 125 KB a second. The news came in order, and no piece was seen to get under five seconds.
- Windows from 1 by 1 up to 1000 by 12 and 48 by 400, and one that gives no size. With an arrow key held in a storm, Space paused within 0.1 s up to 320 by 90, and took 2.2 s at 480 by 135. Memory stayed at 7 MB over three retries.
- `TERM` as dumb, vt100 and unset, and redirected input and output, which are refused with a message. Ctrl-S, Ctrl-D, Ctrl-\\, a NUL, a byte that isn't UTF-8, and the starts of terminal replies didn't block later keys.
- Work undone at dawn and during a pause, after two retries, at 48 by 12 with no colors. Dusk's screen was the same as without it, with every gauge and `+` number in full.
- 1,300 simulated days, on untouched ground, all fields, all ponds, plateaus, scattered hills, and high hills raised and leveled over and over. None panicked, the lid held on all 130 untouched days, and no lightning came from a clear sky. Where dusk said that the lid held, no visible cloud had grown into a tower.
