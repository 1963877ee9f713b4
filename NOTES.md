# Notes

## Open questions
None.

## Rules that must always hold
1. A goat never hears a call that hasn't reached it, and never moves until one has.
2. A goat walks toward the strongest arrival that it remembers, and no other way.
3. Every reflection weakens a call, and no call gets through rock.
4. A goat stops at a cliff edge. It's never in a ravine, the water or the rock.
5. Each goat that reaches the pen is counted home exactly once, and no other goat is.
6. Voice goes only on calls that were sent, and I can't spend more than I have.
7. Every evening can be won before dark, with the voice that it gives me.
8. A call never passes through a goat that's still out without the goat hearing it, whether the goat is standing or stepping.
9. A look never lies. If I press Enter, and neither call nor look again, every goat takes exactly the steps shown, and any ending shown is the one that I get.
10. Looking costs five seconds of light and nothing else. Whatever I try in a look, no voice is spent, and no goat hears it or moves, until I send it.
11. One press sends one call at most.
12. Two calls are never less than 0.6 seconds apart.
13. The aim, the calls, the trails, the labels and the pen are never drawn in the color of what's behind them, with 16 colors or more. A direct call and an echo differ in color.
14. No single key but Ctrl-C ends the program while I'm playing or looking, and taking back a `q` costs nothing.
15. While a call waits, the screen says so, in play and in a look.

## Other rules that a player would notice
- A call spreads 15 degrees to each side of its aim, and each key turns the aim by 15 degrees. It travels 12.5 tiles a second, and passes over ravines, the cliffs below the ledges, the pen and the goats.
- A call's last sound is half a tile short of its range, and a goat hears it on any part of its tile. So at exactly the range, a goat that's due east or south hears it, and one that's due west or north doesn't.
- A goat beside the boat faces the sound that it first hears, and not the boat itself. Of a call's rays in one tick, that's the leftmost, as the caller sees them.
- The goats step together every 0.6 seconds, each in one of eight directions, and can enter the pen from any side. What a goat meets during a step steers only its later steps.
- A goat's label is above it, or on the nearest free tile if the boat or another goat is there. Goats can share a tile, and their label then shows how many there are, and the way that one of them wants to go. Goats that are home fill the pen from its first tile, wherever they came in.
- With 256 colors, the aim's sides and a weak call are less faint than in full color. With 16 they aren't faint at all, and the dusk doesn't dim the fence. Grass, waves and crags may fade from sight.
- A waiting call goes after any stroke at that moment, and only then counts as the last call. If the evening ends just as it's due, it's dropped too, and the hint is back. It doesn't carry over to an evening that's started, afresh or again.
- A look can be taken only during play, and opens showing a shout. The gauge, the clock and the dusk show its cost at once. The arrows and `p` do nothing in it. A stroke that was asked for before it is still taken afterward, and a waiting call is shown going from where the boat would be by then.
- If a look's call is both too costly and too soon, it says `not enough voice`. Enter never makes a call wait.
- A trail's step has the color of the arrival that led it, and a tile that both a direct call and an echo lead onto shows both. A trail's end is underlined, and the count of steps includes those that are retraced. Goats, their labels and the boat are drawn over trails, and don't move aside for them.
- `Quit the game?` takes only `y`, `n` and Escape, and not another `q`. Ctrl-Z suspends the program there, as it does anywhere.
- Time stops in a pause, and while the terminal is too small. A look, the question or the tally waits behind that notice at no cost, but if the tally's first second wasn't over, it starts again. An Enter in that second is dropped, and not acted on later.
- Capital letters do nothing. Of two arrows that come before the next stroke, only the later counts.
- Escape and a key that follows it both count, in order, so Alt with a key counts as both. But Escape, `[` or `O`, and a third key, each within 0.05 seconds of the last, are taken for one key such as an arrow. And an arrow whose own bytes arrive further apart, as over a slow link, can't be told from an Escape.
- Any evening can be chosen from the menu, and Enter at the tally goes on to the next, whether or not this one was won. Nothing is saved.
