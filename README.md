# Thunderhead

A terminal game about growing an afternoon thunderstorm. Lay out dark fields, ponds and hills under a slice of summer sky, and save up heat until a cloud breaks through the warm lid. Each day, three gardens want 60 drops apiece by dusk. The bubbles, the towers and the cold outflow all come from a simulation of the air.

    stet build
    tmp/main            # new days each time
    tmp/main --seed 1   # the same days each time

It looks best in a terminal with 24-bit color, of 80 by 24 or more. It also draws in 256 colors, 16 or none.

| Key | What it does |
|-|-|
| ← → | Choose a plot |
| `f` `p` `m` | Make it a dark field (heat), a pond (damp) or a meadow |
| ↑ ↓ | Raise or lower a hill |
| Space | Run or pause. You can work the ground either way |
| `s` | Switch between slow (a day in 3 minutes) and fast (35 seconds) |
| `r` | Try this day again |
| `n` | Go on to the next day. It asks first unless the day is over and won: `y` leaves for good, and any other key stays |
| `?` `q` | Help, and quit |

For a first storm, start with `--seed 1`. Put a field on each side of every garden, make all the other plots ponds, and press Space. The number below each plot is its rain gauge.

Each piece of news below the gauges stays for at least five seconds while the weather runs, and whatever happens meanwhile waits its turn, unless dusk or a new dawn comes first. Only the puffs give way sooner, at the first drop in a gauge, since they no longer "only shade the ground".

If the terminal stalls, the weather and the news wait for it, and run on by themselves once it has caught up. A stall costs a second of weather at most. The game notices one when its output blocks, or when the terminal stops replying to a question about its cursor. That has two limits. If a terminal never replies, the day runs on until the buffers on the way are full. That takes well under a second on a local one of 80 by 24 with 24-bit color, but can take many with fewer colors or over a network. And the game can't see a stall beyond a program that takes the output and replies by itself, such as tmux or mosh.

## The breakthrough and the outflow
Neither has a sharp edge, so each goes by one simple rule, which can be wrong on a borderline day.

The breakthrough is when a cloud that's thick enough to see first stands well clear of the lid, by a fifth of the sky's height. A cloud that stays lower or fainter isn't told, even if you can make it out above the lid. One that gets there is told even if it has no tower below it, or soon fades. A window smaller than 80 by 24 may not show it at once.

The outflow is when air on the ground is 2° colder than other air at its height, is 1° colder than it has been for the last half hour or so, and has rain above it, below the lid. That rain needn't land. An outflow isn't told if it's milder, comes down into air that's already as cold, is over before the breakthrough, or has no rain left above it as it spreads. Cool air that arrives some other way, as when you level a hill, can be taken for one if rain is falling there.

## Runoff
Rain that lands on a hill is counted by that hill's gauge, and then runs downhill at once. It goes to a lower neighbor, keeps on that way while the next plot is lower still, and never crosses level ground. If both neighbors are lower, the drops take turns, left first. Plots 16 and 1 are neighbors.

A drop that runs into a garden is that garden's runoff, and any other soaks away. Runoff shows below the garden's gauge, as `+153`, and the garden has had a drink once the two come to 60.

In the row of plots, `<` marks a plot that drains left, and `>` one that drains right. The cursor covers those marks, so the top line has them after the plot's name. In the picture, `≈•≈` is water trickling down a slope.

To win by runoff, start with `--seed 1`. Put fields on plots 3, 5 and 8, raise each of them once, and make all the other plots ponds. No rain falls on the garden in plot 6, but `+153` runs into it.

## What's proved
These proofs are about what happens inside the game. Drawing it on the screen is only tested.

- **Cloud.** After every step, a cell has cloud only if it holds more water than its temperature allows, and the cloud is just that excess. Warmer air never allows less. The cloud and rain that are passed on for drawing are each cell's own. How much water the air allows is only tested.
- **Gauges.** Each gauge holds exactly the number of drops that have landed in its plot. No drop starts inside a hill. A drop is counted only when it meets the ground, it leaves the sky then, and no step leaves one in the earth. The gauges are empty at dawn, and neither a step nor any work on the ground takes a drop out of one. The path that a drop falls along, and the shape of the hills, are only tested.
- **Runoff.** Each drop that a gauge counts follows the rules above just once, over the ground as it is when the drop lands. A garden's runoff is exactly the drops that landed elsewhere today and stopped in it, so no drop waters two gardens, or one twice. Each dawn clears the runoff and the turns. Until then no gauge and no runoff ever goes down, whatever is done to the ground. The score counts the day's gardens whose gauge and runoff come to 60, so a garden keeps its drink.
- **Rising and sinking.** The push between neighboring air is toward lifting the lighter side, and is zero if they match. Making a whole row lighter by the same amount changes no push. Warming air never makes it heavier. Each cell is weighed down by just the rain that's in it, at a quarter to a third of a degree for each gram, and each step hands that lightness to the wind. What vapor and cloud do to lightness, and the wind that the pushes make, are only tested.
- **Water.** A step neither makes nor loses water, counting the air, the falling drops and those that have landed, apart from what the ground and the wider sky add and remove by design. How much those two give is only tested. Each new drop starts in a cloudy cell, and holds just the water that its cloud gave up. The wind also neither makes nor loses heat.
- **A new dawn.** Trying a day again starts from that day's untouched sky, with the same ground. The next day's gardens and sky depend only on the seed and its number. The compiler also checks that the weather draws on no luck but the seed, and reads no clock. Planting those gardens, that both speeds give the same day, and that `--seed` is used, are only tested.
- **Leaving a day.** Asking for the next day starts it at once if it's dusk and all three gardens have had a drink, and otherwise only opens the question. The weather waits while that's open. `y` then starts the next day, and no other key does. Opening and closing the question change nothing else in the game. That `n` opens it, that the other keys close it and reach nothing behind it, and the order of keys, are only tested.
- **The line below the gauges.** It never says that puffs only shade the ground while a gauge holds a drop. It tells of a shower only if a gauge holds a drop, and the first one landed before the game noticed a breakthrough. Until the game notices one, a shower is told at once, or as soon as the sunshine has had its five seconds. The outflow is told only as the next piece after the breakthrough. The game notices a breakthrough only when there's more than a trace of cloud well above the lid. That this cloud can be seen, that a tower is noticed, and noticing the first cloud and the outflow, are only tested. So are the line's other words and numbers.
- **Time to read.** A piece of news stays for at least five seconds of running weather, unless dusk or a new dawn comes first, or it's the puffs and a gauge holds a drop. Nothing waits behind a piece that has had its five seconds, and each dawn starts the news afresh. The seconds are counted in beats of 50 ms, and it's only tested that those keep real time and wait for a stalled terminal.
- **The order of the news.** The rule that picks the next piece never goes back, and never skips one that's waiting. That the game always follows that rule, which pieces wait, and that they come in the order that they happened, are only tested.

## What's only tested
- **The ground decides the weather.** Whole days are run, on a few seeds, to check that the lid stops the puffs over a meadow, that prepared ground grows a tower after noon with cold outflow and then another tower, and that the first day is won on both of the layouts above. It isn't promised that every later day can be won, and a hard one can be left for the next.
- **The outflow starts other storms.** On one layout and three seeds, each day is run twice from its first tower. A storm starts far away when the rain chills the air below the lid, and none does when it doesn't. On other ground, a second storm may start with no help from the outflow.
- **Wild ground doesn't break the sky.** Six rough days are run, some with all of the ground remade every few steps. The heat, the water and the wind stay within earthly limits, and the picture can be drawn. Arithmetic that could overflow is checked as the game runs.
- **What a hill buries has no effect.** On random ground, skies that differ only inside the hills get the same weather and the same screen. The heat saved, the outflow and the warmth in the picture go by the open air alone.
- **The picture.** The lid and the ground are drawn at every height from 3 rows to 70. Staged clouds and drops are drawn for every kind of terminal, and have to show where they are and nowhere else. Every screen of one stormy day, with no colors, is compared with its sky.
- **The same day again.** A stormy day with work partway through gives the same gauges at both speeds, and the first day's gauges at dusk are checked to the drop.
- **Runoff on the screen.** Days on hills, steps, terraces and flat ground are played through the screen, and their gauges and runoff are checked to the drop, which also shows that runoff changes no weather. One is played at both speeds, and at 48 by 12 with no colors. Staged deluges have to leave every number, the lid and the ground in view.
- **The question.** It's read in windows from 48 by 12 up, and outlasts one that's too small. Random bursts of keys are compared with a model, and a storm that's interrupted by two questions brings the same gauges at dusk.
- **The line below the gauges** is compared with them on every screen of the days that are played through the screen, unless the help covers them.
- **The news.** It's read to the minute at both speeds and at a mix of them, across a pause, the help, the question and a retry, and on days whose milestones come close together. The first day still ends with the same gauges. Random milestones are compared with a plain queue.
- **The breakthrough and the outflow.** Random clouds are compared with the picture, and cold air is staged on random ground, fresh or lying, with rain that gets to any height. Days with an unseen wisp, a dry storm, a cool hollow and an outflow on a hill are played through the screen.
- **Stalls.** A simulated terminal stalls at random, with output that blocks, piles up or is lost. The built program is stalled too, at both speeds, and has to tell all of its news, end with the same gauges, and stop at a signal.
