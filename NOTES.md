# Notes

## Open questions
1. Should a goat that's close to the boat walk toward the boat itself? Today it faces the first ray that it hears, and of a call's rays in one tick that's the leftmost, as the caller sees them. So a goat that's just north of the boat heads southeast if the call is aimed 15 degrees to the left of it, and south if it's aimed 15 degrees to the right. Facing the place that the call or its echo spreads from would be even-handed, but would change how some evenings play.
2. Should a call carry equally far each way? Today a goat that's exactly 60 tiles due east or south hears a shout, and one due west or north doesn't, and likewise for a murmur at 25. Making those alike would change when some calls arrive, by one tick.

## Rules that must always hold
1. A goat never hears a call that hasn't reached it, and never moves until one has.
2. A goat walks toward the strongest arrival that it remembers, and no other way.
3. Every reflection weakens a call, and no call gets through rock.
4. A goat stops at a cliff edge. It's never in a ravine, the water or the rock.
5. Each goat that reaches the pen is counted home exactly once, and no other goat is.
6. Voice goes only on calls that were sent, and I can't spend more than I have.
7. Every evening can be won before dark, with the voice that it gives me.
8. A call never passes through a goat that's still out without the goat hearing it, whether the goat is standing or stepping.

## Other rules that a player would notice
- Calls are aimed. A call spreads 15 degrees to each side of its aim, and each key turns the aim by 15 degrees.
- Sound travels 12.5 tiles a second, and weakens as it goes. With nothing in the way, a shout carries 60 tiles and a murmur 25. What leaves the map is lost.
- A call's last sound is half a tile short of its range, and a goat hears it on any part of its tile. So at the very end of the range, some goats hear it and some don't.
- Only rock reflects or blocks a call, and two rocks that touch at their tips leave no gap. A call passes over ravines, the cliffs below the ledges, the pen and the goats.
- A goat remembers an arrival for three seconds. Of two that are equally strong, it follows the later. If they came in the same tick, it keeps to the one that it heard first.
- A standing goat hears what's on its tile. One that steps also hears, at that moment, what's on the tile that it takes, and on a diagonal what's within a third of a tile of the corner that it crosses. What it meets during a step steers only its later steps.
- A goat takes a step every 0.6 seconds, in one of eight directions. If that step is barred, it stands, and doesn't slide along the edge.
- A goat can cut a corner, but won't leap between two ledges that only touch at their tips.
- Goats can share a tile. Their label then shows how many there are, and the way that one of them wants to go.
- A goat's label is above it, or on the nearest free tile if the boat or another goat is there.
- The pen can be entered from any side.
- A call within 0.6 seconds of the last one, or one that costs more voice than is left, isn't sent and costs nothing.
- When the voice runs out, the evening goes on until the last echo has died and the goats have forgotten it.
- Time stops during a pause, and while the terminal is too small.
- Any evening can be chosen from the menu, and Enter at the tally goes on to the next, whether or not this one was won. Nothing is saved.
