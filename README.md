# Calling the Goats Home
This is a game for the terminal. Goats are scattered on the ledges above a fjord, and you have to bring them to their pen before dark. You can only row a boat and call. A goat walks toward whatever it hears loudest, so you can draw it to you with your voice, or lead it around a cliff with an echo. There are five evenings to play, from easy to hard.

## Bring your first goat home
You need the Stet compiler, and a UTF-8 terminal of at least 80 by 24 whose font has 🐐 and 🚣. Sixteen colors are enough. Build the game and start it from this folder:

    stet build
    tmp/main

1. The menu opens with Home Water chosen. Press Enter to begin. Your boat is on the water, the goat Astrid is due north of it, and the fenced pen is between you.
2. Press `s` to murmur. A yellow arc spreads north, and the voice on the top line falls from 30 to 29. When the arc reaches Astrid, she starts to walk, and the line below the map says:

       Astrid ↓ call   Bruse grazes    Clover grazes

3. Wait about four seconds. She walks into the pen, and that line says:

       Astrid home     Bruse grazes    Clover grazes

Bruse and Clover are up to you. To stop, press `q` and then `y`.

## How to play
| Key | What it does |
|-|-|
| Arrows | Row |
| a, d | Turn your aim left or right. Dots show where a shout and its first echo would go |
| Space | Shout, which costs 3 voice and carries 60 tiles |
| s | Murmur, which costs 1 and carries 25 |
| l | Look before you call, which costs five seconds of light |
| p | Pause. From there, r starts the evening again and m opens the menu |
| q | Quit. It stops time and asks first: `y` quits, and `n` or Escape goes back at no cost |

A call spreads as a yellow arc, and its echoes from the rock are pink. A goat walks toward the strongest one that has reached it in the last three seconds, and stops at a cliff's edge. A direct call drowns its own echo until the goat forgets the call. So to lead a goat away from you, aim past it at the rock.

The evening ends when every goat is home, night falls or your voice is gone. A tally then shows which goats reached the pen, and how much voice was left. It ignores Enter for its first second, in case you're still holding that key, but its other keys work at once.

At the menu, the pause, the tally and the notice that the terminal is too small, `q` quits at once. So does Ctrl-C, anywhere.

## Drawing breath
Calls are at least 0.6 seconds apart. If you press Space or `s` a moment early, the call waits, and `Drawing breath to shout` or `Drawing breath to murmur` takes the place of the hint. When the 0.6 seconds are up, it goes by itself, from where the boat is then and along the aim that you have then, and only then costs its voice. So you can call one goat, ask for the next call and swing your aim.

A press within 0.2 seconds of the last call is ignored, so a double tap costs nothing. Only one call waits, and a later press takes its place if you have the voice for it. It keeps waiting through a pause, a look or the question that `q` asks, and is dropped at no cost if the evening ends first.

## Looking
With more than five seconds of light left, `l` stops time and shows what would follow if you sent one call now and no other. It counts a waiting call, the calls in the air and what the goats remember, and runs until all is still or the evening would end. Night comes five seconds sooner, however many calls you try, and the tally counts your looks.

| Key | What it does in a look |
|-|-|
| Space, s, n | Show a shout, a murmur or no call |
| a, d | Turn your aim, which stays turned |
| Enter | Send what's shown, and go on |
| Escape | Go on without a call |
| q | Quit, after asking |

Each stray's trail is a line of arrows, yellow where a direct call leads the step and pink where an echo does. It ends in the goat's initial, in lower case, or in a count if several would finish there. Below the map, each goat is said to be `home`, to reach the pen (`→ pen`), to stay or to take so many steps. The next line names the call, and any ending that would follow. If it says `not enough voice` or `too soon`, you're seeing what follows without that call, and Enter doesn't send it.

While a call waits, that line begins `Drawing breath to shout` or `Drawing breath to murmur`, and says `No other call` in place of `No call`. The waiting call is shown going along the look's aim. After Enter it goes just as it was shown, however you row and aim, unless you replace it or look again. After Escape it follows the boat and the aim as usual.

## What's proved
The compiler proves these rules for any map, and `stet prove` checks them. Two limits apply to them all:
- The game treats a call as a fan of rays. The proofs follow each ray, and not the arc that the rays make together.
- Times are by the game's clock, which moves in ticks of 0.04 seconds. Real time can differ by a tick, so a press that's 0.17 seconds after a call may count as 0.2, and cost voice.

### Sound
- A call starts at its full strength, from the boat. The one exception is a waiting call after Enter in a look, as described below.
- Each ray goes on until it's off the map or has no strength left. There are no rays but those of your calls.
- No ray gets into the rock or cuts through it, however thin the rock's tip is.
- Only a face of rock turns a ray, and it does so as a mirror would. In a corner, the next face reflects the ray again.
- Every reflection takes at least a quarter of a ray's strength.

### Voice and breath
- Your voice is spent only on the calls that were sent.
- Two calls are never less than 0.6 seconds apart, and one press sends one call at most.
- In play, a press does nothing if you lack the voice, or if the last call went less than 0.2 seconds ago. From 0.2 seconds its call waits, in place of any other, and from 0.6 it goes at once.
- A waiting call goes just 0.6 seconds after the last, and is paid for then. If the evening has ended by then, it isn't sent or paid for.
- A waiting call goes from where the boat is and along your aim, unless Enter in a look has pinned its place and aim.

### Goats
- A goat begins with nothing in mind, and stands still while it remembers nothing.
- A goat that's still out hears every ray on its tile. As it steps, it also hears those on its new tile, and on a diagonal those within a third of a tile of the corner. It hears nothing else.
- It remembers each ray for three seconds. It knows how strong the ray was, whether it was an echo, and where it came from, to within 23 degrees.
- When a step is due, it steps toward the strongest ray that it remembers, or stands if that way is barred. Of two that are equally strong it follows the later, and within a tick the one that it heard first.
- It moves one tile at a time, and is always on a ledge or in the pen, so it stops at a cliff's edge.
- It can step diagonally if there's ledge or pen on at least one side of the step. It can't leap between two ledges that only touch at their tips.
- A goat that's in the pen stays there and is counted exactly once. No other goat is counted.

### The evening
- You win just when every goat is in the pen. Otherwise the evening ends at dark, or once you have no voice, no call is in the air and no goat that's still out remembers one. After that, time stops.
- An evening begins with its full light and no looks, and only a look changes when the dark comes.
- Rowing and aiming change nothing about the goats, the calls in the air or the voice.

### Looking
- A look needs more than five seconds of light, in an evening that hasn't ended. It brings the dark five seconds sooner, and adds one to the count of looks.
- Opening a look changes nothing about the goats, the calls in the air, the voice or the time, and a waiting call still waits.
- While a look is open, no time passes, no more light or voice is spent, no call is sent, and no goat hears anything or moves.
- A look plays ahead until all is still or the evening ends, and no further. It records each goat's steps, and the ray that led each one.
- What it records comes true if you leave by Enter, and then only row, aim and wait. Once all is still or the evening is over, every goat has taken exactly those steps, and any ending that the look foresaw has come.
- That holds with a call waiting too. It doesn't hold after Escape, when rowing or aiming can change that call.

### Quitting
- While you're playing or looking, the game quits only if it has already asked, and you press `y`. That doesn't cover Ctrl-C, a signal or a terminal that's smaller than 80 by 24.
- Asking, waiting at the question and taking it back change nothing about the evening, a waiting call or an open look.

## What's only tested
These have tests, but no proof. `stet test --scripts` runs the tests.
- No call slips between two rocks that touch only at their tips, or is heard through them.
- Of two faces in a ray's way, the nearer reflects it first, and the ray comes out of a corner in the right place and direction.
- A call has the right aim, spread, speed, range and cost.
- A call's rays are close and slow enough that it can't pass through a goat unheard.
- Each evening can be won with half of its voice and daylight.
- Maps are read correctly, the boat rows as it should, and a stride and the daylight have the right lengths.
- Space and `s` each make one press. A call keeps waiting through a pause and while the terminal is too small, and the screen says that it's waiting, in play and in a look.
- A look pins a waiting call just where it would have gone from anyway, and Escape leaves that call free.
- A look uses the call that you chose. Enter sends that call, and Escape sends none.
- A look's trails and words show the steps that it recorded, and say why a call can't be sent.
- `q` asks before it quits, and `y`, `n` and Escape answer the question.
- With 16 colors, 256 or more, the aim, the calls, the trails, the labels and the fence differ in color from their background until nightfall. A direct call differs from an echo.
- Escape and a key that's close behind it both count. An arrow is never taken for an Escape, so long as its bytes arrive within 0.05 seconds of each other.
- The tally has the right words, and ignores Enter for its first second.
- The rest of the screen, the keys, the pace of play and the example above are as described here.

## What's checked at run time
The program checks these as it runs, and panics if one fails. The proofs say nothing about a tick in which that happens.
- No new ray is faster than sound along either axis. The proof about rock relies on that.
- A map has only known marks, its boat is on the water, and its goats are on ledges.
- Any arithmetic or index that isn't proved safe stays in range.

## The code
The source is in src/. The rules know nothing about the terminal.

| Module | What it has |
|-|-|
| grid, fjord, faces | Tiles and directions, the terrain, and the faces of its rock |
| sound | How a ray travels and is reflected |
| goat, herd | What a goat hears and where it walks, and which goats are home |
| evening | The boat, the voice, the light and a waiting call, tick by tick |
| forecast | An evening that's played ahead for a look |
| levels | The five maps |
| proofs/ | Why the faces seal the rock, and why a look comes true |
| app | Which screen is up, and every change from one to another |
| controls | What each key does |
| view | The layout of each screen |
| wording, tally | The words on the screen |
| scenery, scene, tint | How the map is drawn, and the colors of a call and an echo |
| main | The command line, and taking over the terminal |

A module's tests are in the .tests file with its name. The rules that span several modules have files of their own, which are hearing, breath, looking, quitting, menu and command_line. The tests share the helpers in helpers.tests and player.tests, and test/run.stet plays the built program.
