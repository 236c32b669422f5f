# Thunderhead

Thunderhead is a terminal game about growing an afternoon thunderstorm. You lay out dark fields, ponds and hills under a slice of summer sky, and save up heat until a cloud breaks through the warm lid overhead. The bubbles, the towers and the rain all come from a simulation of the air. You win a day if each of its three gardens has had a drink of 60 drops by dusk.

The game looks best in a terminal of 80 by 24 or more, with 24-bit color. It also draws in 256 colors, 16 or none.

## Playing a day
Build the game with `stet build`, and start it with `tmp/main`. You get new days each time, unless you give it a `--seed`.

Each day waits at 06:00 until you press Space, and then runs until 20:00. The ground is a row of 16 plots, and you can work any but the gardens (`iii`) as often as you like, even while the day runs. The number below each plot is its rain gauge.

| Key | What it does |
|-|-|
| ← → | Choose a plot. |
| `f` `p` `m` | Make it a dark field for heat, a pond for damp, or a meadow. |
| ↑ ↓ | Raise or lower a hill. |
| Space | Run or pause the day. |
| `s` | Switch between slow (a day in 3 minutes) and fast (35 seconds). |
| `r` | Try this day again, on the same ground. |
| `n` | Go on to the next day. Unless this one is over and won, the game asks first: `y` leaves for good, and any other key stays. |
| `?` `q` | Show the help, or quit. |

### Your first storm

    stet build
    tmp/main --seed 1

The gardens are on plots 4, 6 and 7, and the cursor starts on plot 8. These keys put fields beside the gardens, and ponds everywhere else:

1. Press `f`, for a field on plot 8.
2. Press → and then `p`, ten times over, for ponds on plots 9 to 16, 1 and 2.
3. Press → `f` → → `f`, for fields on plots 3 and 5.
4. Press `s` and then Space, and watch for 35 seconds.

At dusk all three gardens are in flower, and the gauges read:

      0   12   85   98   16   108  232  168  19    0    8   74   19    0   18   17

### Hills and runoff
A hill draws bubbles to it, and can drain its rain into a garden. A drop is counted where it lands, and then runs to a lower neighbor. It keeps on that way while the next plot is lower still, so it never crosses level ground. If both neighbors are lower, the drops take turns, left first.

A drop that runs into a garden is that garden's runoff, and any other soaks away. Runoff shows below the garden's gauge, as in `+153`, and counts toward its 60 drops. The marks `<` and `>` show which way a plot drains, and `≈•≈` is water trickling down a slope.

### The news
The line below the gauges tells of the sunshine, the first puffs, an early shower, the breakthrough and the storm's cold outflow. Each piece stays for at least five seconds of running weather, and whatever happens meanwhile waits its turn, in order. Only the puffs give way sooner, at the first drop in a gauge. Dusk or a new dawn replaces the news at once.

## Limits
The breakthrough and the outflow have no sharp edges, so each goes by one simple rule, which can be wrong on a borderline day.

**The breakthrough** is when a cloud that's thick enough to see first stands clear of the lid by a fifth of the sky's height. A lower or fainter cloud isn't told, even if you can make it out. One that gets there is told even if it has no tower below it, or soon fades. A window smaller than 80 by 24 may not show it at once.

**The outflow** is when air on the ground is 2° colder than other air at its height, is 1° colder than it has been for the last half hour or so, and has rain above it, below the lid. That rain needn't land. An outflow isn't told if it's milder, comes down into air that's already as cold, is over before the breakthrough, or has no rain left above it. Cool air from a leveled hill, say, can be taken for one if rain is falling there.

**If the terminal stalls,** the weather and the news wait for it, and you miss a second of weather at most. The game notices a stall when its output blocks, or when the terminal stops replying to a question about its cursor. If a terminal never replies, the day runs on until the buffers on the way are full, which can take many seconds with few colors or over a network. The game can't see a stall beyond a program that replies by itself, such as tmux or mosh.

## What's proved
These proofs are about what happens inside the game. Drawing it on the screen is only tested.

- **Cloud** is only ever the water that air holds beyond what its temperature allows, and warmer air never allows less. How much it allows is only tested.
- **Air** is pushed toward lifting the lighter of two neighbors, and only their difference matters. Warming never makes air heavier, and just the rain that's in it weighs it down. What vapor and cloud do to its weight, and the wind that the pushes make, are only tested.
- **Water** is neither made nor lost, apart from what the ground and the wider sky give and take. Each drop is water that a cloud gave up. How much the ground and the wider sky give is only tested.
- **Each gauge** holds exactly the number of drops that have landed in its plot since dawn. The path that a drop falls along, and the shape of the hills, are only tested.
- **Runoff** follows the rules above just once for each drop, over the ground as it is when the drop lands. The score counts the gardens whose gauge and runoff come to 60, and neither number goes down before the next dawn.
- **A retry** starts from the day's untouched sky, with the same ground. The next day's gardens and sky depend only on the seed and its number, and the weather reads no clock and no other luck. Planting those gardens, and that `--seed` is used, are only tested.
- **A day is left** only if it's over and won, or you answer `y`. The weather waits for your answer, and staying changes nothing. That `n` asks, and that other keys close the question and reach nothing behind it, are only tested.
- **The news** never says that puffs only shade the ground while a gauge holds a drop, and never tells of a shower while none does. Each piece gets its five seconds as described above, counted in the game's beats, and the outflow is only told after the breakthrough. A breakthrough needs more than a trace of cloud well above the lid. That this cloud can be seen, that towers, puffs and outflows are noticed, that the news comes in the order that it happened, and that the beats keep real time, are only tested. So are the line's other words and numbers.

## What's only tested
- **The ground decides the weather.** On a few seeds, the lid stops the puffs over a meadow, and prepared ground grows a storm. On one layout, a second storm starts only if the first one's rain chills the air. It isn't promised that every day can be won.
- **Wild ground doesn't break the sky.** The heat, the water and the wind stay within earthly limits on six rough days, and air that a hill buries has no effect.
- **The same work brings the same day.** Whole days are played through the screen, at both speeds and with interruptions. Their gauges and runoff are checked to the drop, and their news to the minute.
- **The screen shows what's there.** Clouds, drops and trickles are drawn for every kind of terminal, and the numbers and the question are read in windows from 48 by 12 up.
- **The day waits for a stalled terminal.** A simulated terminal stalls at random, and the built program is stalled too.
