# Notes

## Open questions about the spec
- It doesn't say whether a call has a direction. Here the player aims it, since a call that went every way would always reach a goat in plain sight before its echo, and louder.
- It doesn't say how long "recent" is, or what a goat does about two arrivals that are equally strong. Here it remembers for three seconds, and follows the later of the two.

## Rules that must always hold
1. A goat never moves until a call has reached it.
2. A goat walks toward the strongest arrival that it remembers, and no other way.
3. Every reflection weakens a call, and no call gets through rock.
4. A goat stops at a cliff edge. It's never in a ravine, the water or the rock.
5. Each goat that reaches the pen is counted home exactly once, and no other goat is.
6. Voice goes only on calls that were sent, and I can't spend more than I have.
7. Every evening can be won before dark, with the voice that it gives me.
