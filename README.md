# Calling the Goats Home
A game for the terminal. Row along a fjord and time your calls, so that the goats, who walk toward whatever they hear loudest, follow echoes around the cliffs and reach the pen before dark. There are five evenings.

    stet build
    tmp/main

It needs a UTF-8 terminal of at least 80 by 24, whose font has 🐐 and 🚣.

| Key | What it does |
|-|-|
| Arrows | Row |
| a, d | Turn your aim left or right. Dots show where a shout and its first echo would go |
| Space | Shout, which costs 3 voice and carries far |
| s | Murmur, which costs 1 and soon dies away |
| p | Pause. From there, r starts the evening again and m opens the menu |
| q | Quit |

A call spreads as a yellow arc, and its echoes are pink. A goat walks toward the strongest one that has reached it in the last three seconds. A direct call drowns its own echo, so to lead a goat away from you, aim past it at the rock. The evening ends with a tally when every goat is home, night falls or your voice is gone.

## What's proved
- At each tick, a goat that's still out hears every ray of a call that's on its tile. If it steps, it also hears those on its new tile, and on a diagonal those within a third of a tile of the corner. It hears nothing else.
- It remembers each arrival for three seconds. With none in mind, it stands still.
- It steps only toward the strongest arrival that it remembered before the step. Rounding that arrival's direction to a point of the compass is only tested.
- It's always on a ledge or in the pen, and moves one tile at a time, so it stops at a cliff's edge.
- A goat that's in the pen stays there and is counted exactly once, and no other goat is counted.
- Every reflection takes at least a quarter of a call's strength.
- The voice that's left and the cost of the calls that were sent add up to the voice that you began with.

## What's only tested
- Where a call meets the rock, which way its echo goes, and that no call gets through.
- That a call's rays are close and slow enough that it can't pass through a goat unheard, and that the later of two equally strong arrivals wins.
- That each evening can be won, with half of its voice and daylight.
- How a goat cuts corners, rowing, when an evening ends, the tally's words, the screen and the keys.

Arithmetic and indexes that aren't proved safe are checked at run time.

## The code
The rules know nothing about the terminal. From the ground up, they're in src/ as grid, fjord, faces, sound, goat, herd and evening, and levels has the maps. scenery, scene and tally turn an evening into cells and words, view has the screens and the keys, and app says which screen is up.
