# Reviews

## 2027-01-09, at 3bbc75b
No bug found.

### What I tried
- I played 300 random games, over all five evenings, through the real view and beside a separate model of the rules in NOTES.md (not committed). They mixed rowing, aiming, early presses, pauses, a small terminal and about 3,500 looks, and reached all three endings. I compared the goats, the boat, the voice and the light after each move, and the words of each look, waiting call and tally. All agreed but one look, by one step. In that game four rays hit the very point of a rock, where the rules don't say which face reflects them.
- I looked for ledges from which no shout leads a goat toward the pen. There are two, (34, 5) and (35, 6) in Home Water, and no goat can step onto either.
- On the built program, I tried double taps, a look and Ctrl-Z with a call waiting, 29 looks in one evening, restarting, resizing in a pause, no terminal, and a stream of keys at 400 by 120, where the clock kept pace.

### For the owner to decide
Each of these looks deliberate or follows from a rule, but could cost a player something. All are in Home Water.
1. **Should a look mention a waiting call?** Press Space, Space again 0.3 seconds later, and at once `l`, `n` and Enter. The look says `No call`, but a shout then goes, and the voice falls from 27 to 24. The trails do count that shout.
2. **Should Enter in a look make an early call wait, as Space does?** Press Space, `l` 0.3 seconds later, and Enter. The look says `Shout — too soon`, and the call is lost, along with five seconds of light.
3. **Should a look fix a waiting call?** This is the open question in NOTES.md. Press `s`, `d` three times, Space at 0.4 seconds, and then `l`, Enter, `a` three times and Right. The dots point north from the boat's new tile, but the shout goes northeast from the old one.
4. **Should the tally ignore Enter for a moment?** Enter sends a look's call, and also leaves the tally. With Enter repeating as night fell, the next evening began at once, and there's no way back to the tally.
5. **Is a double tap timed closely enough?** Presses are timed in ticks of 0.04 seconds. Two Spaces about 0.17 seconds apart cost a second shout in 3 tries of 8, and at 0.19 in 5 of 8, though the limit is 0.2. At 0.12 they never did.
6. **Should a key's repeat count as a press?** A second Space at 0.25 seconds costs a second shout. On a keyboard that starts repeating that soon, so does one slightly long press.
7. **Should Escape close a look when another key follows at once?** With Left 0.02 seconds after it, both keys were lost, and the look stayed open.
