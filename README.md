# Unstir the Leftovers

This is a puzzle game for a browser that has WebGPU. In a thick enough stew, stirring backward undoes stirring forward. Each dish starts as a picture in carrots, peas and rice, crumbles into specks, and is scrambled under a lid by a few hidden turns of overlapping paddles. You work out those turns and wind them back, last turn first, until the specks snap into crisp vegetables and the dish is served.

Twelve dishes hide from one to ten turns, and endless specials follow, with up to fourteen. The browser keeps your stars and your half-solved dishes, and a link passes a scramble on to a friend.

## Serve your first dish

Start the game from this folder:

    stet run

1. Open <http://127.0.0.1:8080/?dish=3&seed=0>, which is Sunflower Hotpot.
2. Press **Stir it up**, and wait for the lid to come off.
3. Drag the **yellow** knob around its hub, **7 notches counterclockwise**, and let go. A whole circle is 12 notches. The paddle sparkles, and Found reads 1 of 3.
4. Wind the **blue** paddle **5 notches clockwise**, and then the **pink** one **5 notches clockwise**.

The page says "Served! Every speck is home, after 3 moves.", and **Replay** shows the stirring with the lid off. You can use the keys instead: up and down choose a paddle, right winds it clockwise, and left winds it back.

On other dishes you have to find the turns yourself. The last turn leaves a whole circle, and bends the earlier ones. The Streaks gauge shows which way to wind, and the Crease gauge shows where to stop. Undo is free, and a hint to a hidden turn costs one of the dish's three stars. If you switch Crease off and take no hint, the dish is served by eye.

## What's proved, and what's only tested

Stet's prover checks these things for every dish and every scramble:

- Turning a paddle forward and back by the same amount returns every speck to exactly the same whole-number place.
- Every scramble is made of turns that the player can make. No stirring can ruin a dish, since the game always knows a way home.
- A dish is won exactly when every speck is home, whichever turns took it there.
- A hint costs at most one star, and following it makes the way home one turn shorter.
- A game that has had Crease on show, or has given a hint, is never served by eye.
- A game that's resumed from its attempt has the specks and the moves that it was left with.

The proofs are about one game in one open page. What's drawn and heard, the layout, the gauges, the pointer and the keys are only tested. So is all that goes through the browser, such as saving, links and a second tab. There is [more on both](#more-on-the-proofs-and-tests) after the rules.

    stet prove            # proves the claims
    stet test --scripts   # takes about half an hour, since the page's tests draw in software

## The rules

### Finds, moves and hints

- **Found** counts the hidden turns that are undone now, whenever the paddles have been let go and are still. Each time that it rises, by Undo too, that paddle sparkles and chimes once. Winding through the right notch isn't a find. It falls if you wind the last find's paddle off its notch, but a turn on top of an overlapping move of your own is just another of your own.
- **A find ends the move,** so any more winding of that paddle is a new one. Other windings in a row of one paddle are one move, and none if they cancel.
- **A star buys a hidden turn.** A hint leads back through the moves that are in the way, and then through the last hidden turn that's left, where it ends. It's free if that turn has been paid for. If none is left, it's free and leads all the way home. Stars stop at one.
- **A hint back to your own find is free,** for as long as Undo can return to that find.
- **The first dish's hint is free,** and play begins with its paddle chosen.

### Serving by eye

- **Show Crease** is a switch that starts on, is the same for every dish and tab, and is remembered like Sound. While it's off, Crease has no number or bar, no tip mentions it, and its row just names the chosen paddle. It changes no speck, move, find or hint.
- **A dish is served by eye** if, since "Stir it up", Crease was never on show and no hint was taken, not even a free one. It earns three stars, with an eye beside them. The first dish is a lesson, and is never served by eye. Nor is a scramble that has cost a star, even if it's stirred up again.
- **One glance counts,** and Undo, Start over, a reload or another dish doesn't wipe out a glance or a hint. Only the next "Stir it up" does, so a scramble that's stirred up again can earn an eye from memory. Having the switch on does no harm while the dish is plated or under the lid. But an attempt comes back straight into play, so resuming it with the switch on is a glance, even when a reload does it.
- **The menu keeps a dish's eye for good,** however it's served later. Dishes that were served before there was a switch have none, and attempts from then can't earn one, since Crease was on show.

### Leftovers and links

- **Each dish keeps one attempt,** from "Stir it up" until it's served. It comes back straight into play, as it was when the paddles were last still. Ordering a dish resumes its attempt, and asks nothing.
- **The page opens** on the dish last played if that has an attempt, and otherwise on the first unserved one. Stirring, resuming, moving and taking a hint count as playing, but plating doesn't.
- **Back and Forward show just what a reload would,** since the page is loaded afresh. With one tab, no way of leaving the page and coming back loses a saved move without asking.
- **The menu** lists the twelve dishes, the first special, and each special that has an attempt, has stars, or follows one with stars.
- **Start over** takes back every move and ends any hint. **Stir afresh** throws the attempt out, and plates another scramble. Each asks first if there are moves.
- **Copy link** gives an address such as `?dish=3&seed=0`, for dishes 1 to 9999 and seeds 0 to 999999999, in digits alone. Opening it resumes that scramble, or else plates it in place of the dish's attempt, after asking if that has moves. The link stays in the address bar only while its dish is plated, and other parameters are left alone.
- **Paid stars belong to the scramble,** and outlast its attempt. A dish that's plated at random avoids the scrambles that have been paid for, unless nearly all have.
- **Two seeds that hide the very same turns are one scramble.** They share their payments, and a link to either resumes an attempt at the other.
- **An attempt that's unreadable or impossible is dropped alone.** That includes one with more than 16,777,216 notches, which a crank can't count.
- **Of two tabs on one dish, the one that moved last is kept.** Choosing a paddle or taking a hint isn't a move, and nor is "Stir it up", so those never replace another tab's moves. Tabs on one scramble share their glances and hints, whichever moved last.

### The page

- **A dish is played only while its pot can be seen,** which takes a visible tab and a GPU. Without those, no key or pointer stirs, winds, undoes or takes a hint, and the switch does no harm, since Crease isn't on show. So a page that has never been shown, or that says it needs WebGPU, costs no star or eye, and a dish that's resumed there is a glance only once it's seen. While the page is looking for a GPU, or says that it needs one, it also has no gauges or buttons of play, and withdraws a question from Start over or Stir afresh. Once the GPU is back, play goes on where it was.
- **A held paddle turns only as far as the hand takes it,** even if the page moves under it. In a small window a notice can still shift the pot, but a hint or a tip doesn't.
- **A sound that the browser won't play at its moment is never played.** So on a touch screen, the first drag of a resumed dish may be silent.
- **In any window from 320 by 320 up,** the pot spans at least 70% of the shorter side, no words lie on the cloth, and no button is covered or out of reach. In a small, squarish one the title comes last, and the page scrolls.
- **Each paddle's rim** is an unbroken line in its knob's color, and the chosen one's is bolder.

## Known limits

- **A browser that won't save may forget a paid star.** The page says that it won't save, keeps everything until it's closed or left, and tries again at the next save. But a reload, Back or Forward forgets whatever is still unsaved.
- **Hundreds of moves may take seconds to resume,** and a move of hundreds of notches may take seconds to undo.
- **An old tab can cost a new attempt its eye.** If a tab is left open on an attempt that had a glance or a hint, and that scramble is served and stirred up again in another, just passing the pointer over the old tab's paddles brings that back.
- **In high contrast (forced colors), the menu's current dish can hardly be read.**

## More on the proofs and tests

The whole-number points around a hub are sorted into rings, and one notch moves each ring along by a whole number of places, so nothing is lost to rounding.

**Also proved of the paddles,** for every one that fits in the pot:
- A turn of 1 to 7 notches, either way, moves every speck inside the rim, except one that's right on the hub, and none beyond it.
- Two turns in a row of one paddle do the same as their sum. Paddles that the game counts as not overlapping can be turned in either order.
- Every speck of a picture starts in the pot. None is lost or leaves it, and two that start apart never share a place. Moving one never crashes.

**Of the game:**
- A dish, new or resumed, has the paddles and the number of hidden turns that the menu gives it. Those turns are its seed's, and each is of 3 to 7 notches.
- The specks are always where the hidden turns, and then the moves, take the picture. There are no moves until the stirring is over. Paddles turn a notch at a time, so none jumps over the win.
- Windings in a row of one paddle are one move, unless a find divides them, and winding on never changes a move that a find has ended.
- Once Undo has begun, winding the last move back takes just that move off the list. Winding them all back puts every speck where the hidden turns left it.
- Found is counted afresh whenever the paddles come to rest, and chimes once just when it rises. It's 0 if the stew has just the hidden turns in it, and all of them if it has no turns left. The counts between are only tested.
- Asking for a hint in play gives one, unless a paddle that was still moving wins the dish. Half followed, it asks for just the notches that are left. Winding another paddle can't end a hint to a hidden turn.
- A hint is free on the first dish, or if no hidden turn is left, or if its turn has been paid for, or if Undo could return to the find of it. Which turn that is, and that nothing else costs a star, are only tested.
- Recording a dish's stars keeps the better of the old and the new, and changes no other dish's.

**Of leftovers and links:**
- A game has an attempt from "Stir it up" until it's served, which is brought up to date whenever the paddles come to rest.
- A resumed game also has the same way home, hint and chosen paddle, and is in play with no lid, sparkle or chime. Its stars, finds and knobs are only tested, and so is that a real attempt is never refused.
- Start over leaves no moves and no hint that was asked for, with the same scramble and stars.
- A game that's told of earlier payments marks just those hidden turns as paid, and gives no star back.
- Between two tabs' attempts, a move always wins. Choosing a paddle, taking a hint or "Stir it up" never replaces the other tab's moves, and the first two never bring back an attempt that it has ended. Stir afresh and links don't go by this rule, and that they ask first is only tested.
- Given which dishes have attempts and stars, the menu lists just the dishes named above.
- A link that's accepted is for the dish and seed that it spells out, and they're in range. That every such link is accepted is only tested.

**Of serving by eye:**
- The switch changes nothing but whether Crease is on show, and the chance of an eye.
- Every dish but the first starts with that chance. Crease on show, a hint or a paid star ends it for that game, and winding, Undo and Start over don't. A resumed game has it only if the page says so. When the browser's storage ends it is only tested.
- A dish is served by eye exactly when every speck is home and it still has the chance. It then has three stars. The page asks its store to give an eye only then, and never to remove one.
- The page takes a hint, or turns Crease on, only after its check that the pot can be seen, which passes only in a visible tab. That it fails with no GPU, and that the other keys and the pointer go by it, are only tested.

**Checked on every call:** a new puzzle isn't already solved, which the rule about winning rests on. `Puzzle.new` panics if its hidden turns leave every speck at home, and `Game.resume` refuses an attempt whose moves do. That no seed sets the first off is only tested.

**Only tested,** like any rule that isn't named above:
- That the rest of the game doesn't crash, that a turn moves specks the right way and about the right distance, and that paddles which are apart are counted so.
- That later dishes hide more turns, and that all start well scrambled. On 100 seeds each of the twelve dishes and 13 specials, a tenth of a sample of the specks are far from home.
- That play begins, that the replay shows the hidden turns and ends at the picture, that Undo, hints and sparkles name the right paddle, and that the tips are true.
- Against slow models, in every pot: which hidden turns count as undone, which move a find ends, where a hint leads, and that nobody pays for their own moves. Play after coming back is compared with a game that never left.
- The layout, in 144 windows from 320 to 1650 pixels a side. In seven small ones, the pixels behind the words are checked for cloth.
- What's drawn, by its pixels. Between notches, and in the shape of each streak, the picture follows a floating-point copy of the stirring, which never feeds back into the rules.

It has only been run in Chromium, on its software GPU. A script counts the notes that are played, but nobody has listened to them.

## How far to trust Crease

The picture's rows of specks get a kink where they cross the rim of a paddle that's been turned. Crease measures that at the chosen paddle, from 0 to 100, and is given only the specks and their homes. Even a smooth stew reads roughly 10 to 20, and one notch makes about 50.

These figures are for every hidden turn on seeds 0 to 99, with the later turns undone. Crease counts as right if its number is lower at the right notch than at each of the twelve on either side. It has to be right for nine in ten of the twelve dishes' turns together, and a test checks each figure.

| Dish | Hidden turns | Right | |
|-|-:|-:|-:|
| 1. Nothing Touching | 100 | 100 | 100% |
| 2. Dinner With a Grin | 200 | 200 | 100% |
| 3. Sunflower Hotpot | 300 | 300 | 100% |
| 4. Fish Friday | 300 | 300 | 100% |
| 5. Allotment Stew | 400 | 392 | 98.0% |
| 6. Slow Cooker | 400 | 398 | 99.5% |
| 7. Gravy Boat | 500 | 487 | 97.4% |
| 8. Buttered Fly | 600 | 578 | 96.3% |
| 9. Patchwork Pottage | 700 | 665 | 95.0% |
| 10. Family Tree | 800 | 758 | 94.8% |
| 11. Midnight Snack | 900 | 837 | 93.0% |
| 12. What the Cat Left | 1,000 | 924 | 92.4% |
| **All twelve** | 6,200 | 5,939 | 95.8% |
| Special No. 1 | 1,000 | 921 | 92.1% |
| Special No. 2 | 1,000 | 915 | 91.5% |
| Special No. 9 | 1,400 | 1,231 | 87.9% |
| Special No. 10 | 1,400 | 1,230 | 87.9% |

A paddle that was turned more than once can mislead it. Part of its rim keeps the earlier turn's crease, so the number dips again, and sometimes lower, a few notches past the right one.

## How far to trust Streaks

From the third dish on, its lowest reading doesn't tell you where to stop. On Sunflower Hotpot with seed 2, it reads 1.91 once the last hidden turn is undone, 1.86 four notches past that, and 1.73 at seven. Go by Crease, and by the sparkle when you let go.

These figures are from undoing every hidden turn of the first 22 dishes, on seeds 0 to 99, and winding on for 24 notches. No bound is proved, so another seed may be worse.

| Dishes | Turns where it's lowest past the right notch | The farthest past |
|-|-|-|
| 1 and 2 | none | |
| 3 to 7 | 7% to 33%, by dish | 7 notches |
| 8 to 12 | 20% to 31% | 13 notches, which is over a full circle |
| The first ten specials | 31% to 48% | 16 notches |

In one of those 18,200 turns it was lowest a notch short. In all of them it was lower with the turn undone than before, and it was always right about the turn that serves the dish.

Nor does a fall in Streaks mean that you have the right paddle. At the start of dishes 2, 3, 5, 8, 12 and 22, on seeds 0 to 99, a notch of the right paddle always lowered it, but so did a notch of some wrong one on 97 to 100 of the seeds. The right one lowered it most on every seed of dishes 2 and 3, and on 76 to 89 seeds of the others.

## The code

The program is in site/src. Its layouts are in site/style.css, which says how their lengths fit together.

- rules/ has the whole-number rules and their proofs. Start with rings.stet, and then paddles.stet and stew.stet.
- food/ shapes the ingredients, and lays them out as pictures.
- play/ has the cranks, the gauges, the menu, and game.stet, which takes a dish from start to finish. aid.stet is the part of it that can cost the eye. attempt.stet has what's saved of a game, and resuming makes each listed move again.
- scene/ draws a game. There are no images, since shaders cut out every shape.
- saving/ has all that the browser keeps. Start with saving.stet, which gives the steps of a save. fridge.stet has the keys for attempts, payments and eyes, chance.stet keeps the chance of an eye in step with its stored copy, and stars.stet and settings.stet have the rest.

The files beside those folders are the page.

| File | What it has |
|-|-|
| app.stet, panel.stet, dialogs.stet | The views, and the loop that draws each frame |
| kitchen.stet | The game that's being played, and the one way to change it |
| orders.stet | Which game a dish opens as |
| input.stet, keys.stet | What the pointer, the buttons of play and the keys do |
| questions.stet | Start over, Stir afresh and following a link, which ask before they lose moves |
| address.stet | The link in the address bar, and the clipboard |
| presence.stet | Whether the player can see the pot, and Back and Forward |
| notices.stet, sound.stet | The line of notices, and the sounds |

A file's tests are beside it, under its name. drawing.tests, layout.tests and eye.tests cover the whole page, and helpers.tests has what the page's tests share. test/sound.mjs listens to the built page in Chromium.

The page uses Stet's look, icons, dialog, tooltips and shortcuts. It leaves out extra/undo, which restores a copy of the old value, because here Undo winds the paddle back where you can watch it. It leaves out toasts, since they'd cover the pot, and a line above the advice says all that's needed.
