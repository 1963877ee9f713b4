# Notes

## Open questions
None.

## Rules that must always hold
1. A goat never hears a call that hasn't reached it, and never moves until one has.
2. A goat walks toward the strongest arrival that it remembers, and no other way.
3. Every reflection weakens a call, and no call gets through rock.
4. A goat stops at a cliff edge. It's never in a ravine, the water or the rock.
5. Each goat that reaches the pen is counted home exactly once, and no other goat is.
6. Voice goes only on calls that were sent, and I can't spend more than I have.
7. Every evening can be won before dark, with the voice that it gives me.
8. A call never passes through a goat that's still out without the goat hearing it, whether the goat is standing or stepping.
9. A look never lies. If I press Enter, and neither call nor look again, every goat takes exactly the steps shown, and any ending shown is the one that I get.
10. Looking costs five seconds of light and nothing else. Whatever I try in a look, no voice is spent, and no goat hears it or moves, until I send it.
11. One press sends one call at most.
12. Two calls are never less than 0.6 seconds apart.
13. The aim, the calls, the trails, the labels and the pen are never drawn in the color of what's behind them, with 16 colors or more. A direct call and an echo differ in color.
14. No single key but Ctrl-C ends the program while I'm playing or looking, and taking back a `q` costs nothing.
15. While a call waits, the screen says so, in play and in a look.

## Other rules that a player would notice
- Calls are aimed. A call spreads 15 degrees to each side of its aim, and each key turns the aim by 15 degrees.
- Sound travels 12.5 tiles a second, and weakens as it goes. With nothing in the way, a shout carries 60 tiles and a murmur 25. What leaves the map is lost.
- A call's last sound is half a tile short of its range, and a goat hears it on any part of its tile. So at the very end of the range, some goats hear it and some don't: at exactly 60 or 25 tiles, one that's due east or south does, and one that's due west or north doesn't.
- A goat beside the boat faces the sound that it first hears, and not the boat itself. Of a call's rays in one tick, that's the leftmost, as the caller sees them.
- Only rock reflects or blocks a call, and two rocks that touch at their tips leave no gap. A call passes over ravines, the cliffs below the ledges, the pen and the goats.
- A goat remembers an arrival for three seconds. Of two that are equally strong, it follows the later. If they came in the same tick, it keeps to the one that it heard first.
- A standing goat hears what's on its tile. One that steps also hears, at that moment, what's on the tile that it takes, and on a diagonal what's within a third of a tile of the corner that it crosses. What it meets during a step steers only its later steps.
- A goat takes a step every 0.6 seconds, in one of eight directions. If that step is barred, it stands, and doesn't slide along the edge.
- A goat can cut a corner, but won't leap between two ledges that only touch at their tips.
- With 256 colors, the aim's sides and a weak call are less faint than in full color. With 16 they aren't faint at all, and the dusk doesn't dim the fence. Grass, waves and crags may fade from sight.
- Goats can share a tile. Their label then shows how many there are, and the way that one of them wants to go.
- A goat's label is above it, or on the nearest free tile if the boat or another goat is there.
- The pen can be entered from any side.
- A press less than 0.2 seconds after the last call, or one that costs more voice than is left, does nothing, and leaves a waiting call as it is.
- In play, a press from 0.2 seconds after the last call, but before 0.6, makes a call wait, in place of any that was waiting. At 0.6 seconds it goes as if the key were pressed then, after any stroke at that moment. Only then is it paid for, and only then does it count as the last call.
- While a call waits, `Drawing breath to shout` or `Drawing breath to murmur` takes the place of the hint. A look's line begins with the same words, and then says `No other call` in place of `No call`.
- A call keeps waiting through a pause, a look or `Quit the game?`, and while the terminal is too small. If the evening ends before it's due, or just as it is, it's dropped, unpaid and uncounted, and the hint is back.
- When the voice runs out, the evening goes on until the last echo has died and the goats have forgotten it.
- Time stops during a pause, a look or `Quit the game?`, and while the terminal is too small. A look stays open then, and costs no more.
- `Quit the game?` takes only `y`, `n` and Escape, and not another `q`. Ctrl-Z suspends the program there, as it does anywhere. If the terminal gets too small, the question waits behind that notice, where `q` quits at once.
- A look can be taken only during play, with more than five seconds of light left. The gauge, the clock and the dusk on the map show its cost at once.
- A look opens showing a shout. The arrows and p do nothing in it, and the aim stays turned afterward. A stroke that was asked for before the look is still taken after it.
- Escape and a key that follows it both count, in order, however close together they come, so Alt with a key counts as both. But Escape, `[` or `O`, and a third key, each within 0.05 seconds of the last, are taken for one key such as an arrow. And an arrow whose own bytes arrive more than 0.05 seconds apart, as over a slow link, can't be told from an Escape.
- A look counts a waiting call, the calls in the air and what the goats remember. It runs until no call is waiting or in the air and no stray remembers one, or until the evening would end, so it doesn't show a nightfall that comes after all is still.
- If a look's call can't be sent, it says `not enough voice`, or failing that `too soon`, and shows what follows without it. Enter then neither sends it nor makes it wait.
- A look shows a waiting call going along the look's aim, from where the boat would be by then. After Enter it goes just so, however I row and aim, unless I replace it or look again. After Escape it follows the boat and the aim as usual.
- In a look, the line of goats says `home`, `→ pen`, `stays` or the number of steps, which counts those that are retraced.
- A step has the color of the arrival that led it, whatever the goat meets on the way. It's drawn as an arrow, and a tile that both a direct call and an echo lead onto shows both colors.
- A trail ends in the goat's initial, or in the number of strays that would finish there, underlined. Goats, their labels and the boat are drawn over trails, and don't move aside for them.
- The tally counts the looks. An evening that's started, afresh or again, has its full light, no looks and no call waiting.
- An Enter in the tally's first second is dropped, and not acted on later. If the terminal gets too small in that second, the second starts again when the tally is back.
- Any evening can be chosen from the menu, and Enter at the tally goes on to the next, whether or not this one was won. Nothing is saved.
