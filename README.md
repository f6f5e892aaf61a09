# Unstir the Leftovers

A puzzle for a browser that has WebGPU. In a thick enough stew, stirring backward undoes stirring forward. Each dish starts as a picture in carrots, peas and rice, crumbles into specks, and is scrambled under a lid by a few turns of overlapping paddles. Wind them back, last turn first, and the specks snap into crisp vegetables.

Drag around a paddle's hub to wind it, or use the arrow keys. The last turn leaves a whole circle and bends the earlier ones, and a gauge shows the streaks shortening or lengthening. Undo is free, and a hint costs a star. Twelve dishes hide from one to ten turns, and endless specials follow, with up to fourteen. A served dish can be replayed with the lid off. The browser keeps your stars, but not a half-solved dish.

    stet run      # serves it at http://127.0.0.1:8080
    stet prove    # proves the claims
    stet test     # takes a few minutes, since the page's tests draw in software

## The rules

Each speck is at a whole-number point. The points around a hub are sorted into rings, and one notch of a paddle moves each ring along by a whole number of places, so nothing is lost to rounding.

**Proved,** for every paddle that fits in the pot, and every speck:
- Turning a paddle forward and back by the same amount returns the speck to exactly where it was.
- Two turns in a row of one paddle do the same as one turn of their sum. Paddles that don't overlap can be turned in either order.
- A paddle moves nothing beyond its rim. No speck is lost or leaves the pot, and two that start apart never share a place.
- No stirring can ruin a dish. The stew keeps a list of turns, and reversing those brings every speck home.
- A scramble has as many turns as were asked for, each of 3 to 7 notches on one of that pot's paddles. A new puzzle's specks are just where its hidden turns take the picture's.
- A stew counts as restored exactly when every speck is home, whichever turns took it there.

The proofs are about calls that return. That moving one speck never panics is proved too, but that the rest of the game doesn't is only tested.

**Only tested:**
- That a turn moves specks at all, the right way and about the right distance, and that the dishes start out scrambled.
- That the game uses those rules: the pointer and the keys become the right turns, a restored stew is served at once, and Undo and hints lead where they should.
- The streak gauge, stars, saving, the replay, and which sounds are asked for.
- What's drawn. Tests read the page's words, and look at its pixels for the vegetables, specks, paddles, hints, sparkles, lid, steam and crockery. Between notches, and in the shape of each streak, the picture follows a floating-point copy of the stirring, which never feeds back into the rules.

It has only been run on Chromium's software GPU, and nobody has listened to the sounds.

## How far to trust the gauge

From the third dish on, the gauge's lowest reading doesn't tell you where to stop. On Sunflower Hotpot with seed 2, it reads 1.91 once the last hidden turn is undone, 1.86 four notches past that, and 1.73 at seven. Go by the crease at the paddle's rim, and by the sparkle when you let go.

These figures are from undoing every hidden turn of the first 22 dishes, on seeds 0 to 99, and winding on for 24 notches. No bound is proved, so another seed may be worse.

| Dishes | Turns where it's lowest past the right notch | The farthest past |
|-|-|-|
| 1 and 2 | none | |
| 3 to 7 | 7% to 33%, by dish | 7 notches |
| 8 to 12 | 20% to 31% | 13 notches, which is over a full circle |
| The first ten specials | 31% to 48% | 16 notches |

In one of those 18,200 turns it was lowest a notch short. In all of them it was lower with the turn undone than before, and it was always right about the turn that serves the dish.

## The code

It's all in site/src.

- rules/ has the whole-number rules and their proofs. Start with rings.stet, and then paddles.stet and stew.stet.
- food/ shapes the ingredients, and lays them out as pictures.
- play/ has the cranks, the menu, and game.stet, which takes a dish from start to finish.
- scene/ draws a game. There are no images, since shaders cut out every shape.
- The files beside them are the page, whose state is in kitchen.stet.

The page uses Stet's look, icons, dialog, tooltips and shortcuts. It leaves out extra/undo, which restores a copy of the old value, because here Undo winds the paddle back where you can watch it. It leaves out toasts, since they'd cover the pot, and one line of advice says all that's needed.
