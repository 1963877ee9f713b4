# Reviews

## 2027-01-09, at 3bbc75b
No bug found.

### What I tried
- I played 300 random games, over all five evenings, through the real view and beside a separate model of the rules in NOTES.md (not committed). They mixed rowing, aiming, early presses, pauses, a small terminal and about 3,500 looks, and reached all three endings. I compared the goats, the boat, the voice and the light after each move, and the words of each look, waiting call and tally. All agreed but one look, by one step. In that game four rays hit the very point of a rock, where the rules don't say which face reflects them.
- I looked for ledges from which no shout leads a goat toward the pen. There are two, (34, 5) and (35, 6) in Home Water, and no goat can step onto either.
- On the built program, I tried double taps, a look and Ctrl-Z with a call waiting, 29 looks in one evening, restarting, resizing in a pause, no terminal, and a stream of keys at 400 by 120, where the clock kept pace.

### For the owner to decide
Each of these looks deliberate or follows from a rule, but could cost a player something. All are in Home Water.
1. **Should a look mention a waiting call?** Press Space, Space again 0.3 seconds later, and at once `l`, `n` and Enter. The look says `No call`, but a shout then goes, and the voice falls from 27 to 24. The trails do count that shout.
2. **Should Enter in a look make an early call wait, as Space does?** Press Space, `l` 0.3 seconds later, and Enter. The look says `Shout — too soon`, and the call is lost, along with five seconds of light.
3. **Should a look fix a waiting call?** This is the open question in NOTES.md. Press `s`, `d` three times, Space at 0.4 seconds, and then `l`, Enter, `a` three times and Right. The dots point north from the boat's new tile, but the shout goes northeast from the old one.
4. **Should the tally ignore Enter for a moment?** Enter sends a look's call, and also leaves the tally. With Enter repeating as night fell, the next evening began at once, and there's no way back to the tally.
5. **Is a double tap timed closely enough?** Presses are timed in ticks of 0.04 seconds. Two Spaces about 0.17 seconds apart cost a second shout in 3 tries of 8, and at 0.19 in 5 of 8, though the limit is 0.2. At 0.12 they never did.
6. **Should a key's repeat count as a press?** A second Space at 0.25 seconds costs a second shout. On a keyboard that starts repeating that soon, so does one slightly long press.
7. **Should Escape close a look when another key follows at once?** With Left 0.02 seconds after it, both keys were lost, and the look stayed open.

## 2027-01-09, at 95022ec
One small bug, in the colors. I looked where the review above didn't: at the drawn map, at other terminals, and at every ray that a player can send.

### Bug
1. **On a terminal with 16 colors, the sides of the aim and a fading arc are invisible.**
   - Input: run `env -u COLORTERM TERM=xterm tmp/main`, press Enter, and then Space. `TERM=screen` and `TERM=linux` do the same.
   - Right answer: dots show the aim, and the arc is yellow or pink while it's in the air, as README.md says. It asks only for UTF-8, 80 by 24 and a font. With 256 colors they all show.
   - What it did: all 18 dots on the aim's two sides have the color of their background, as in `ESC[0;32;42m·`, green on green. Only the middle line shows, so the player can't see which goats a call would reach directly. The same is true in The Answering Wall, and of 31 dots of 33 in Two Shores, aiming east. From about 3.3 seconds after the shout, what's left of its echo is blue on blue, too. The goats still behave as they should.

### What I tried
- I compared all 1,381,320 rays of a shout, from each water tile of the five maps, with a separate tracer (not committed). They agreed at every tick, apart from 3,664 that hit the very corner of a rock's tile, where the rules don't say which face reflects them. All but 28 of those end about where a ray just beside them would.
- I checked 34,069 drawn frames of 250 random games against the game's state, 8,561 of them in a look. The boat, the goats, their labels, each dot of an arc, and the trails' places, colors and ends were right. In tmux, 85 still screens were the same after a full repaint.
- I won all five evenings on the built program, in real time, with the tests' solutions. Each tally was right, and led on to the next evening, or to the menu after the last.
- I tried 256 colors up to nightfall, `NO_COLOR`, four signals that end it, a closed terminal, a stopped process, output that wasn't read for 15 seconds, a paste, invalid bytes, mouse and focus reports, and sizes from 0 by 0 to 1000 by 300.

### For the owner to decide
These come after the seven above, which are still open.

8. **Should `q` ask first during play?** It's next to `a`, which aims, and one slip ends the program and loses the evening.
9. **Should keys work with Caps Lock on?** `A`, `D`, `S`, `L`, `P` and `Q` do nothing, and nothing says why, while the light goes on fading.
10. **Should the goats' beat be shown?** They all step on one beat of 0.6 seconds, counted from the start of the evening, so the same calls can lead them to different tiles. Starting the tests' solution 1 to 14 ticks late loses every time in Home Water and The Hidden Pasture, and never in The Answering Wall. Only a look tells the player beforehand.
11. **Should a label hide a trail?** In Home Water, press Space at the start, and `l` and `n` 4.5 seconds later. The look says `Bruse 1 step`, but his label covers that tile, so there's no trail and no `b`. In my random games, goats and labels hid the end of 6% of trails, and the whole of 3%.
