# Unstir the Leftovers

A puzzle for a browser that has WebGPU. In a thick enough stew, stirring backward undoes stirring forward. Each dish starts as a picture in carrots, peas and rice, crumbles into specks, and is scrambled under a lid by a few turns of overlapping paddles. Wind them back, last turn first, and the specks snap into crisp vegetables.

Drag around a paddle's hub to wind it, or use the arrow keys. The last turn leaves a whole circle and bends the earlier ones, and a gauge shows the streaks shortening or lengthening. Undo is free, and a hint costs a star. Twelve dishes hide from one to ten turns, and endless specials follow, with up to fourteen. A served dish can be replayed with the lid off. The browser keeps your stars, but not a half-solved dish. The menu asks before it replaces one.

    stet run      # serves it at http://127.0.0.1:8080
    stet prove    # proves the claims
    stet test     # takes a few minutes, since the page's tests draw in software

## Finds, moves and hints

- **Found** counts the hidden turns that are undone now, whenever the paddles have been let go and are still. So it can fall. Each time that it rises, by Undo too, that paddle sparkles and chimes once. Winding through the right notch isn't a find.
- **Crease** says how sharply the stew is creased at the chosen paddle's rim. It's measured from the specks and their homes alone, and has to be lowest at the right notch for nine in ten hidden turns.
- **A find ends the move,** so any more winding of that paddle is a new one. Other windings in a row of one paddle are one move, and none if they cancel.
- **A star buys a hidden turn.** A hint leads back through the moves that are in the way, and then through the last hidden turn that's left, where it ends. It's free if that turn has been paid for, or if none is left, and then it leads all the way home. Stars stop at one, and the first dish's hint is free.

## The rules

Each speck is at a whole-number point. The points around a hub are sorted into rings, and one notch of a paddle moves each ring along by a whole number of places, so nothing is lost to rounding.

**Proved of the paddles,** for every one that fits in the pot, and every speck:
- Turning a paddle forward and back by the same amount returns the speck to exactly where it was.
- A turn of 1 to 7 notches, either way, moves every speck inside the paddle's rim, except one that's right on the hub.
- Two turns in a row of one paddle do the same as one turn of their sum. Paddles that the game counts as not overlapping can be turned in either order.
- A paddle moves nothing beyond its rim. Every speck of a picture starts in the pot. None is lost or leaves it, and two that start apart never share a place.

**Proved of the game,** for every dish and seed, and whatever the player does:
- A dish is won exactly when every speck is at its home in the picture, whichever turns took it there. The player's turns are made a notch at a time, so none can jump over the win.
- A dish has the paddles and the number of hidden turns that the menu gives it. Each hidden turn is of 3 to 7 notches, on a paddle that has a crank.
- The puzzle's specks are always just where the hidden turns, and then the player's listed moves, take the picture's, and in play those are the specks that the scene is given. There are no moves until the stirring is over.
- Reversing the last move, at once or a notch at a time, takes just that one off the list, and reversing them all puts every speck back where the hidden turns left it.
- No stirring can ruin a dish. The stew keeps a list of turns, all of this pot's paddles, and reversing those brings every speck home.
- Asking for a hint in play gives one, unless a crank that was still moving wins the dish. A hint is the first turn of that way home, and following it, at once or a notch at a time, leaves one turn fewer. No turn of another paddle can end a hint that you've paid for.
- Recording a dish's stars keeps the better of the old and the new, and changes no other dish's.

The proofs are about calls that return. That moving one speck never panics is proved too, but that the rest of the game doesn't is only tested.

**Checked on every call:** a new puzzle isn't already solved. `Puzzle.new` panics if its hidden turns leave every speck at home, and the rule about winning rests on that check. That no seed sets it off is only tested.

**Only tested:**
- That a turn moves specks the right way and about the right distance, and that paddles which are apart are counted so.
- That later dishes hide more turns, and that all start out well scrambled. On 100 seeds each, a tenth of a sample of the specks are far from home, in all twelve dishes and in 13 specials that cover every pot and number of turns that specials have.
- That the lid comes off and play begins, and that the pointer and each key become the right turns.
- That Undo winds the right crank back, that a hint's words name its turn, and that a star buys just one turn of the way home.
- That what the tips say of the hidden turns is true, and that the menu loses no moves unasked.
- That the replay shows the hidden turns and ends at the picture. It stirs a stew of its own, through the cranks, and no claim ties that one to the puzzle.
- The streak gauge, the count of turns found and which paddle sparkles, what hints cost in stars, saving, and which sounds are asked for.
- What's drawn. Tests read the page's words, and look at its pixels for the vegetables, specks, paddles, hints, sparkles, lid, steam and crockery. Between notches, and in the shape of each streak, the picture follows a floating-point copy of the stirring, which never feeds back into the rules.

It has only been run on Chromium's software GPU, and nobody has listened to the sounds.

## How far to trust the gauge

From the third dish on, the gauge's lowest reading doesn't tell you where to stop. On Sunflower Hotpot with seed 2, it reads 1.91 once the last hidden turn is undone, 1.86 four notches past that, and 1.73 at seven. Go by the crease at the paddle's rim, and by the sparkle when you let go.

These figures are from undoing every hidden turn of the first 22 dishes, on seeds 0 to 99, and winding on for 24 notches. No bound is proved, so another seed may be worse.

| Dishes | Turns where it's lowest past the right notch | The farthest past |
|-|-|-|
| 1 and 2 | none | |
| 3 to 7 | 7% to 33%, by dish | 7 notches |
| 8 to 12 | 20% to 31% | 13 notches, which is over a full circle |
| The first ten specials | 31% to 48% | 16 notches |

In one of those 18,200 turns it was lowest a notch short. In all of them it was lower with the turn undone than before, and it was always right about the turn that serves the dish.

Nor does a falling gauge mean that you have the right paddle. At the start of dishes 2, 3, 5, 8, 12 and 22, on seeds 0 to 99, a notch of the right paddle always lowered it, but so did a notch of some wrong one on 97 to 100 of the seeds. The right one lowered it most on every seed of dishes 2 and 3, and on 76 to 89 seeds of the others.

## The code

It's all in site/src.

- rules/ has the whole-number rules and their proofs. Start with rings.stet, and then paddles.stet and stew.stet.
- food/ shapes the ingredients, and lays them out as pictures.
- play/ has the cranks, the menu, and game.stet, which takes a dish from start to finish.
- scene/ draws a game. There are no images, since shaders cut out every shape.
- The files beside them are the page, whose state is in kitchen.stet.

The page uses Stet's look, icons, dialog, tooltips and shortcuts. It leaves out extra/undo, which restores a copy of the old value, because here Undo winds the paddle back where you can watch it. It leaves out toasts, since they'd cover the pot, and one line of advice says all that's needed.
