# Notes

## Rules that must always hold
1. Air rises or sinks only by comparison with the air around it. Lighter air goes up, heavier air goes down, and air that matches its neighbors stays put, however hot they all are.
2. Cloud forms only where the air holds more moisture than its temperature allows.
3. Each gauge shows exactly the number of drops that landed in its column, and never any runoff.
4. Rain isn't made from nothing. The wind only moves water, and every drop is water that a cloud gave up.
5. My ground decides the weather. The lid stops the puffs over untouched ground, and well-prepared ground builds a storm whose outflow starts others.
6. Nothing that I do to the ground, at any time of day, breaks the sky.
7. The same seed and the same work at the same times give the same weather, gauges and runoff. The speed, a retry, a stall and a question that I turn down make no difference, and the runoff, the news, the lightning and the trickles change no weather.
8. A garden's runoff is exactly the drops that landed elsewhere today and ran downhill into it. No drop waters two gardens, or one twice.
9. A garden that has had a drink keeps it until the next dawn, whatever I do to the ground.
10. The game never moves on from a day unless I answered `y`, or it's dusk and all three gardens had a drink. If I stay, the ground, the cursor and the sky are as they were.
11. The line below the gauges never says that puffs only shade the ground while a gauge shows rain, and never speaks of a shower on the ground while every gauge shows 0.
12. The line never says that a cloud broke through the lid before there has been one to see above it, and never tells of the outflow before its breakthrough.
13. Only that line waits for me to read it. The sky, the gauges, the runoff and the score never do.
14. The day doesn't run on unseen behind a stalled terminal. A stall costs a second of weather at most, within the limits that README.md gives, and the rest of it counts toward no piece's five seconds.

## Other rules
These add to what SPEC.md and README.md say.

### The ground and the sky
- The left and right edges join, for the air, the rain, the runoff and the cursor.
- The sun rises on the left, and sets on the right.
- A hill has three heights, digging a pond levels it, and raising a pond makes it a meadow.
- Air that a hill buries stays as it was until the hill is lowered. Meanwhile it has no effect on the weather or the screen.

### Gauges and runoff
- A gauge's column is its plot's whole width. It counts the drops that a hill meets as it's raised, but not those that dry up on the way down or are still in the air at dusk.
- A drop runs off as soon as it's counted, and later work never moves that water. Only the plots' heights matter, and flat ground, ponds and gardens are all at 0.
- Drops take turns wherever both neighbors are lower, by however much. Each plot keeps its own turn, which only such drops advance, so the turn outlasts any work on the ground.
- The flowers, the score, the dusk line and whether `n` asks all count a garden's gauge and its runoff. Whether the storm was weak goes by the gauges alone.

### From one day to the next
- Each dawn, whether a retry or a new day, clears the gauges, the runoff, the turns and the news. Nothing is saved between runs.
- The next day keeps the ground, except that new gardens replace their plots and old ones become meadow.
- The outer gardens are 3 plots apart on day 1, and one more each day up to 8. After day 1, the lid may be up to half a degree warmer.

### The question and the keys
- The question can be read in full at 48 by 12: `Leave day 1 for good? Press y for day 2, or any other key to stay.`
- `q` and Ctrl-C quit at the question, and a key that closes it does nothing else. `y` does nothing when there's no question, and `n` does nothing while the help is open.
- A click or a paste is no answer, and leaves the question open. So does a key that the terminal library can't name, such as the keypad's 5 without Num Lock.
- Keys count in the order typed, however quickly they come, even right after Esc or during a stall. Alt and a key count as Esc and then the key.
- A signal ends the game during a stall too, which can take about 12 seconds if its output is blocked. Quitting or Ctrl-Z waits up to a second for the terminal's last reply. One that comes later shows in the shell as a few stray characters.

### The news
- The sunshine is news from the first step, the puffs from the first cloud, and the shower from the first drop in any gauge, garden or not. The puffs and the shower are news only if they come at an earlier step than the breakthrough. Each piece fits in 80 columns.
- The breakthrough is the first step at which a patch of two cells by two, at least 8 rows above the lid, holds a gram of cloud in all. The shower and dusk's line go by that same breakthrough.
- The outflow may come at the breakthrough's own step. Its 2° are measured from the average of the open air in its row, and its 1° from its own cell's running average.
- A piece's five seconds start when it's first on the screen. They're 25 minutes of the day at the slow speed or 125 at the fast, and a mix adds up. If the terminal can't keep up, the news slows down with the weather.
- With nothing waiting the last piece stays, and once it has had its five seconds the next shows as soon as it happens. Puffs that are still waiting at the first drop are never told, and nor is anything that's waiting at dusk.
- A time in the news is when the thing happened, however late it's told.
- "Heat saved" is the average gain of the open air below the lid since dawn, counting the heat that its vapor would give back. It keeps up with the sky, and a change in it isn't a new piece.

### The screen
- The weather waits while the help or the question is open, or the window is smaller than 48 by 12. In such a window only quitting works, and an open question is still there when it's large enough again.
- Gauges that don't fit side by side take extra lines, and so do the `+` numbers, which go below all the gauges. With no runoff, no line is set aside for them. If the numbers would squeeze the lid or the ground out of view, the line of keys is shortened to one row, or left out if even that is too much.
- The cursor covers its plot's `<` and `>`, so the top line has them after the plot's name. If that line is too narrow, it cuts the name short and keeps the marks.
- Water trickles along each slope that a drop has run down in the last 5 minutes of the day, whether or not it reached a garden. It stands still while the weather does, and is gone at dusk or once the slope is leveled.
