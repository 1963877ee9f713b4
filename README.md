# Calling the Goats Home
A game for the terminal. Row along a fjord and time your calls, so that the goats, who walk toward whatever they hear loudest, follow echoes around the cliffs and reach the pen before dark. There are five evenings.

    stet build
    tmp/main

It needs a UTF-8 terminal of at least 80 by 24, whose font has 🐐 and 🚣. Sixteen colors are enough.

| Key | What it does |
|-|-|
| Arrows | Row |
| a, d | Turn your aim left or right. Dots show where a shout and its first echo would go |
| Space | Shout, which costs 3 voice and carries far |
| s | Murmur, which costs 1 and soon dies away |
| l | Look before you call, which costs five seconds of light |
| p | Pause. From there, r starts the evening again and m opens the menu |
| q | Quit. It stops time and asks first: `y` quits, and `n` or Escape goes back at no cost |

At the menu, the pause, the tally and the notice that the terminal is too small, `q` quits at once. So does Ctrl-C, anywhere.

A call spreads as a yellow arc, and its echoes are pink. A goat walks toward the strongest one that has reached it in the last three seconds. A direct call drowns its own echo until the goat forgets the call, so to lead a goat away from you, aim past it at the rock. The evening ends with a tally when every goat is home, night falls or your voice is gone. The tally ignores Enter for its first second, in case you're still holding that key, but its other keys work at once.

## Drawing breath
Calls are at least 0.6 seconds apart. If you press Space or `s` a moment early, the call waits, and `Drawing breath to shout` or `Drawing breath to murmur` takes the place of the hint. When the 0.6 seconds are up, it goes by itself, from where the boat is then and along the aim that you have then, and only then costs its voice. So you can call one goat, ask for the next call and swing your aim.

A press within 0.2 seconds of the last call is ignored, so a double tap costs nothing. Only one call waits, and a later press takes its place if you have the voice for it. It keeps waiting through a pause, a look or the question that `q` asks, and is dropped at no cost if the evening ends first.

## Looking
With more than five seconds of light left, `l` stops time and shows what would follow if you sent one call now and no other. It counts a waiting call, the calls in the air and what the goats remember, and runs until all is still or the evening would end. Night comes five seconds sooner, however many calls you try, and the tally counts your looks.

| Key | What it does in a look |
|-|-|
| Space, s, n | Show a shout, a murmur or no call |
| a, d | Turn your aim, which stays turned |
| Enter | Send what's shown, and go on |
| Escape | Go on without a call |
| q | Quit, after asking |

Each stray's trail is a line of arrows, yellow where a direct call leads the step and pink where an echo does. It ends in the goat's initial, in lower case, or in a count if several would finish there. Below the map, each goat is said to be `home`, to reach the pen (`→ pen`), to stay or to take so many steps. The next line names the call, and any ending that would follow. If it says `not enough voice` or `too soon`, you're seeing what follows without that call, and Enter doesn't send it.

While a call waits, that line begins `Drawing breath to shout` or `Drawing breath to murmur`, and says `No other call` in place of `No call`. The waiting call is shown going along the look's aim. After Enter it goes just as it was shown, however you row and aim, unless you replace it or look again. After Escape it follows the boat and the aim as usual.

## What's proved
The proofs are about the rules, on any map. A call is a fan of rays, and the proofs follow each ray, and not the arc that they make together.

Times are by the game's clock, which moves in ticks of 0.04 seconds. Real time can differ by a tick, so a press that's 0.17 seconds after a call may count as 0.2, and cost voice.

Calls
- A call starts at its full strength, and from the boat, with one exception for a waiting call, below. Each of its rays goes on, tick by tick, until it's off the map or has no strength left, and there are no other rays.
- No ray gets into the rock or cuts through it, however thin the tip: the whole line from where it is to where it is a tick later is in the air.
- Only a face of rock turns a ray. The echo from one face is the ray's exact mirror image, and in a corner the next face reflects it again. Every reflection takes at least a quarter of its strength.
- The voice that's left and the cost of the calls that were sent add up to the voice that you began with.
- Two calls are never less than 0.6 seconds apart, and one press sends one call at most.
- In play, a press does nothing if it's less than 0.2 seconds after the last call, or costs more voice than is left. Otherwise, before 0.6 seconds its call waits, in place of any that was waiting, and from then on it goes at once.
- A waiting call goes at just 0.6 seconds, and is paid for then. If the evening has ended by then, it isn't sent or paid for. It goes from where the boat is and along your aim, except that Enter in a look fixes its place and aim.

Goats
- A goat begins with nothing in mind. At each tick, one that's still out hears every ray that's on its tile. If it steps, it also hears those on its new tile, and on a diagonal those within a third of a tile of the corner. It hears nothing else.
- It remembers each ray that it hears for three seconds: how strong it was, whether it was an echo, and where it came from, to within 23 degrees. With none in mind, it stands still.
- Each time that a step is due, it steps toward the strongest ray that it remembers by then, or stands if that way is barred. Of two that are equally strong it follows the later, and within a tick the one that it heard first.
- It's always on a ledge or in the pen, and moves one tile at a time, so it stops at a cliff's edge. It can step diagonally if at least one of the two tiles beside the step is ledge or pen, but can't leap between two ledges that only touch at their tips.
- A goat that's in the pen stays there and is counted exactly once, and no other goat is counted.

The evening
- It's won just when every goat is in the pen. Otherwise it ends at dark, or once there's no voice left, no call in the air and none in the mind of a goat that's still out. After that, time stops.
- Rowing and aiming change nothing about the goats, the calls in the air or the voice.

Looking
- A look needs more than five seconds of light, in an evening that hasn't ended. It brings the dark five seconds sooner, and adds one to the count. Opening it changes nothing about the goats, the calls in the air, the voice or the time, and a waiting call still waits. Nothing else makes the dark come sooner or later, and an evening begins with its full light and no looks.
- While a look is open, whatever is pressed, no time passes, no more light or voice is spent, no call is sent, and no goat hears anything or moves.
- A look plays ahead until all is still or the evening ends, and no further. It records each goat's steps, and the ray that led each one.
- A look comes true if you leave it by Enter, and then only row, aim and wait. Once all is still or the evening is over, every goat has taken exactly those steps, and any ending that it foresaw is the one that you have. That holds with a call waiting too, but not after Escape, when rowing or aiming can change that call. It's only tested that the look and Enter use the call that you chose, and that the screen shows those steps.

Quitting
- While you're playing or looking, on a terminal of at least 80 by 24, the game quits only if it has already asked, and `y` is pressed. That doesn't cover Ctrl-C or a signal, which end it anywhere.
- Asking, waiting at the question and taking it back change nothing about the evening, a waiting call or an open look, whatever is pressed. It's only tested that `q` asks, and that `y`, `n` and Escape answer.

## What's only tested
- That no call slips between two rocks that touch only at their tips, or is heard through them.
- Which of two faces in a ray's way reflects it first, and just where and which way it comes out of a corner.
- A call's aim, spread and speed, and that a shout carries 60 tiles and a murmur 25.
- That a call's rays are close and slow enough that it can't pass through a goat unheard.
- That each evening can be won, with half of its voice and daylight.
- Reading a map, what a call costs, the length of a stride and of the daylight, and rowing.
- That Space and `s` each make one press, that a call keeps waiting through a pause and while the terminal is too small, and that the screen says so in play and in a look.
- That a look fixes a waiting call just where it would have gone from anyway, and that Escape leaves it free.
- A look's trails and words, why it says that a call can't be sent, and that Enter sends the call that's shown and Escape none.
- That with 16 colors, 256 or more, the aim, the calls, the trails, the labels and the fence differ in color from their background until nightfall, and a direct call from an echo.
- That Escape and a key that's close behind it both count, and that an arrow is never an Escape, so long as its bytes arrive within 0.05 seconds of each other.
- The tally's words and its first second, the screen, the keys and the pace of play.

## What's checked at run time
- That no new ray is faster than sound along either axis, which the proof about rock relies on.
- That a map has only known marks, a boat on the water and its goats on ledges.
- Arithmetic and indexes that aren't proved safe. The proofs say nothing about a tick in which one of those checks fails.

## The code
The rules know nothing about the terminal. From the ground up, they're in src/ as grid, fjord, faces, sound, goat, herd and evening, forecast plays an evening ahead for a look, and levels has the maps. src/proofs/ shows why the faces seal the rock, and why a look comes true. scenery, scene and tally turn an evening into cells and words, view has the screens and the keys, and app says which screen is up.
