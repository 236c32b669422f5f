# Notes

## Rules that must always hold
1. Air rises or sinks only by comparison with the air around it. Lighter air goes up, heavier air goes down, and air that matches its neighbors stays put, however hot they all are.
2. Cloud forms only where the air holds more moisture than its temperature allows.
3. Each gauge shows exactly the number of drops that landed in its column, and never any runoff.
4. Rain isn't made from nothing. The wind only moves water, and every drop is water that a cloud gave up.
5. My ground decides the weather. The lid stops the puffs over untouched ground, and well-prepared ground builds a storm whose outflow starts others.
6. Nothing that I do to the ground, at any time of day, breaks the sky.
7. The line below the gauges never says that puffs only shade the ground while a gauge shows rain, and never speaks of a shower on the ground while every gauge shows 0.
8. The same seed and the same work give the same gauges and runoff, with or without a stall.
9. The game never moves on from a day unless I answered `y`, or it's dusk and all three gardens had a drink.
10. Asking and then staying changes nothing. The ground, the cursor and the sky are as they were, and dusk brings the same gauges as if I had never asked.
11. A garden's runoff is exactly the drops that landed elsewhere today and ran downhill into it. No drop waters two gardens, or one twice.
12. A garden that has had a drink keeps it until the next dawn, whatever I do to the ground.
13. Runoff changes no weather.
14. The outflow is never told before its breakthrough has been.
15. Only the line below the gauges waits for me to read it. The sky, the gauges, the runoff and the score never do, and the news has no effect on how a day ends.
16. The day doesn't run on unseen behind a stalled terminal. A stall costs a second of weather at most, within the limits that README.md gives, and the rest of it counts toward no piece's five seconds.
17. The line never says that a cloud broke through the lid before there has been one to see above it.

## Other rules
- The ground is 16 plots, each has a gauge, and a gauge's column is its plot's whole width.
- The left and right edges join, for the air, the rain, the runoff and the cursor.
- The sun rises on the left, and sets on the right.
- Each day waits at dawn (06:00) until Space, and stops at dusk (20:00). Drops still in the air then aren't counted, and nor are drops that dry up on the way down.
- Working the ground is free and unlimited. Gardens can't be changed. A hill has three heights, digging a pond levels it, and raising a pond makes it a meadow.
- A hill that's raised into falling rain catches the drops that it meets, and they count.
- Air that a hill buries stays as it was until the hill is lowered. Meanwhile it has no effect on the weather or the screen.
- A drop runs off as soon as it's counted, over the ground as it is at that moment. Only the plots' heights matter, and flat ground, ponds and gardens are all at 0. Later work never moves that water, or takes it back.
- Where both neighbors are lower, by however much, the drops that land take turns, left first. Each plot keeps its own turn, which only such drops advance, so the turn outlasts any work on the ground.
- The flowers, the score, the dusk line and whether `n` asks all count a garden's gauge and its runoff. Whether the storm was weak goes by the gauges alone.
- Each dawn, whether a retry or a new day, clears the gauges, the runoff and the turns.
- Trying a day again keeps the ground. The same work at the same times gives the same weather, at either speed.
- At dusk, with all three gardens watered, `n` starts the next day at once. At any other time it only asks, in a box that can be read in full at 48 by 12: `Leave day 1 for good? Press y for day 2, or any other key to stay.`
- At that question, `y` starts the next day, and `q` and Ctrl-C quit. Any other key closes it and does nothing else. `y` does nothing when there's no question, and `n` does nothing while the help is open.
- A click or a paste is no answer, and leaves the question open. So does a key that the terminal library can't name, such as the keypad's 5 without Num Lock.
- Keys count in the order typed, however quickly they come. That includes a key right after Esc. A terminal sends Alt and a key in the same way, so that counts as Esc and then the key.
- The next day keeps the ground, except that new gardens replace their plots and old ones become meadow.
- The outer gardens are 3 plots apart on day 1, and one more each day up to 8. After day 1, the lid may be up to half a degree warmer.
- While a day is under way, the line below the gauges tells up to five pieces of news: the sunshine from the first step, the puffs from the first cloud, the shower from the first drop in any gauge, garden or not, the breakthrough and the outflow. The puffs and the shower are news only if they come at an earlier step than the breakthrough. Each fits in 80 columns.
- The breakthrough is the first step at which a patch of two cells by two, at least 8 rows above the lid, holds a gram of cloud in all. The shower and dusk's line go by that same breakthrough.
- The outflow is the first step, from the breakthrough on, at which air on the ground is 2° colder than the open air in its row, is 1° colder than its own cell's running average over about half an hour, and has a drop anywhere between it and the lid. That drop needn't land.
- A piece stays for at least five seconds from when it's first on the screen, counted only while the weather runs. That's 25 minutes of the day at the slow speed or 125 at the fast, and a mix adds up. If the terminal can't keep up, the news slows down with the weather.
- News that comes meanwhile waits its turn, in the order that it happened, and a breakthrough goes before an outflow of the same step. With nothing waiting the last piece stays, and once it has had its five seconds the next shows as soon as it happens.
- The puffs are the one exception, because of rule 7. At the first drop in any gauge they give way at once to the next piece, or are never told if they were still waiting.
- A time in the news is when the thing happened, however late it's told. "Heat saved" keeps up with the sky, and a change in it isn't a new piece.
- Dusk's line and dawn's line show at once, and whatever was waiting is dropped. A retry or a new day starts the news afresh.
- "Heat saved" is the average gain of the open air below the lid since dawn, counting the heat that its vapor would give back.
- Gauges that don't fit side by side take extra lines, and so do the `+` numbers, which go below all the gauges. With no runoff, no line is set aside for them. If the numbers would squeeze the lid or the ground out of view, the line of keys is shortened to one row, or left out if even that is too much.
- If the top line is too narrow, it cuts the plot's name short and keeps its `<` and `>`.
- Water trickles along each slope that a drop has run down in the last 5 minutes of the day, whether or not it reached a garden. It stands still while the weather does, and is gone at dusk or once the slope is leveled.
- The weather waits while the help or the question is open, or the window is smaller than 48 by 12. In such a window only quitting works, and an open question is still there when it's large enough again.
- Keys still count during a stall, and a signal still ends the game, which can take about 12 seconds if its output is blocked. Quitting or Ctrl-Z waits up to a second for the terminal's last reply. One that comes later shows in the shell as a few stray characters.
- Lightning and the trickles are only for show. Nothing is saved between runs.
