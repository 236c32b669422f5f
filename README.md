# Thunderhead

A terminal game about growing an afternoon thunderstorm. Lay out dark fields, ponds and hills under a slice of summer sky, and save up heat until a cloud breaks through the warm lid. Each day, three gardens want 60 drops apiece by dusk. The bubbles, the towers and the cold outflow all come from a simulation of the air.

    stet build
    tmp/main            # new days each time
    tmp/main --seed 1   # the same days each time

It looks best in a terminal with 24-bit color, of 80 by 24 or more. It also draws in 256 colors, 16 or none.

| Key | What it does |
|-|-|
| ← → | Choose a plot |
| `f` `p` `m` | Make it a dark field (heat), a pond (damp) or a meadow |
| ↑ ↓ | Raise or lower a hill |
| Space | Run or pause. You can work the ground either way |
| `s` | Switch between slow (a day in 3 minutes) and fast (35 seconds) |
| `r` `n` | Try this day again, or go on to the next |
| `?` `q` | Help, and quit |

For a first storm, start with `--seed 1`. Put a field on each side of every garden, make all the other plots ponds, and press Space. The number below each plot is its rain gauge.

## What's proved
- **Cloud.** After every step, a cell has cloud only if it holds more water than its temperature allows, and the cloud is just that excess. Warmer air never allows less. The amount that it allows, and the painting of cloud, are only tested.
- **Gauges.** When drops land, each gauge goes up by exactly the number that landed in its plot, and just those drops leave the sky. Forming, falling and evaporating change no gauge, and no step leaves a drop in the earth. That the screen shows each count in full is only tested.
- **Rising and sinking.** The push between neighboring air is toward lifting the lighter side, and is zero if they match. Warming a whole row alike changes no push. How light the air is, and the wind that the pushes make, are only tested.
- **Water.** The wind neither makes nor loses water or heat. Nor do forming, falling and evaporating drops make or lose water, and forming them takes no more from a cell than its cloud. The ground and the wider sky do add and remove water, by design.
- **The line below the gauges.** It never says that puffs only shade the ground while a gauge holds a drop. It tells of a shower exactly when a gauge holds one, the day is under way, and no breakthrough or outflow has been noticed. Noticing those, drawing the line, and its other words and numbers are only tested.

## What's only tested
Whole days are run, on a few seeds, to check that the lid stops the puffs over a meadow, that prepared ground grows a tower after noon with cold outflow and then another tower, that the first day above is won, and that wild ground doesn't break the sky. On the days that are played through the screen, the line below the gauges is compared with them on every screen, and the first day's gauges at dusk are checked to the drop. It isn't known that every later day can be won. Arithmetic that could overflow is checked as the game runs.
