# Reviews

## 2027-01-08, of a443e43

I drove the built page in Chromium 156 by mouse, touch and keys. Most runs skipped the GPU's draw calls, for speed, and bug 1 was also seen with them on.

I tried the ticket's cases 1 to 4, double clicks, keys behind a dialog, letting go outside the pot, winding past the win, Back and Forward, two tabs, storage that's full or forbidden, no GPU, dish 9999, attempts of up to 2,000 moves, and about 60 window sizes. I also played 3,000 random games of up to 80 steps through the puzzle's rules, resuming after each step. None was refused, and none came back with another Found, hint or price. No proved rule failed.

### Bugs, worst first

**1. The browser's Back button shows an old attempt, and the next move wipes out the newer one.**
- Input: in one tab, open `?dish=3&seed=0` and stir it up. Open that link again in the same tab, and wind yellow 7 counterclockwise and blue 5 clockwise, so Found is 2 of 3. Press Back, wind blue 1 clockwise, and reload.
- Right: after Back, Found is 2 of 3, and the new move is the third. README.md says that an attempt comes back "as it was when the paddles were last still". Its exception is for two tabs, and this player has one.
- Seen: after Back, Found is 0 of 3, while the menu says "2 of 3 found". After the move and the reload, blue 1 is the only move. Nothing asked or warned. It needn't be the same link: stir up `?dish=5&seed=0`, open `?dish=3&seed=0`, order Allotment Stew and find three turns, and Back loses those in the same way.

**2. Passing the pointer over an old tab costs a new attempt its eye.**
- Input: in tab A, open `?dish=3&seed=0` and stir it up with Show Crease on. Open the link in tab B, and solve it there. In B, turn the switch off, open the link again, stir it up, and wind yellow 7 counterclockwise. Go to A, move the pointer over the pink paddle without pressing, and close A. In B, wind blue 5 clockwise and pink 5 clockwise.
- Right: "Served by eye!", and an eye. Since the last "Stir it up", neither tab has shown Crease or a hint. README.md says that the next "Stir it up" wipes out a glance, and A's was in an attempt that had already been served.
- Seen: "Served! Every speck is home, after 3 moves.", with three stars and no eye.

**3. In a narrow window the pot jumps as a hint ends, and winds the paddle that's held.**
- Input: on a touch screen of 320 by 480, open `?dish=5&seed=0`, stir it up, and wind yellow 5 counterclockwise and blue 5 clockwise. Take a hint, which says pink 3 clockwise. Drag pink's knob just that far, and hold it there with a tremor of half a pixel.
- Right: the paddle stays on the hinted notch, as it does at 320 by 568. Windows from 320 by 320 up are meant to be playable.
- Seen: the pot jumps 8 pixels, the paddle goes a notch too far, and the hint says "Drag the pink paddle 1 notch counterclockwise." With each tremor the pot and the paddle jump again, there and back. The pot also jumps at 320 by 520, but not in the wider windows that I tried.

**4. With no GPU, the H key still spends a star.**
- Input: open `?dish=3&seed=0`, turn the switch off, stir it up, and wind yellow 7 counterclockwise. Open the page again while the browser offers no GPU, so it says "This page needs a browser with WebGPU." Press H. Open it once the GPU is back, and wind blue 5 clockwise and pink 5 clockwise.
- Right: a page that shows no pot, buttons or hint takes no hint, so the dish is served by eye.
- Seen: H seems to do nothing, but the hint is bought. The dish gets two stars and no eye, and that scramble can never earn one.

### For the owner to decide

README.md allows each of these, and I saw each happen.

- **Should a reload be able to cost another dish its eye?** Leave Sunflower Hotpot half solved by eye, order Gravy Boat, turn the switch on while that's plated, and reload. The page opens on Sunflower Hotpot with Crease on show, so its eye is gone before the player can reach the switch. Nothing says so, then or when it's served.
- **Should a scramble that has cost a star ever earn an eye?** Today it gets two stars and none, as README.md's question says.
- **Should a scramble that was read with Crease earn an eye from memory?** Find two turns with Crease, Stir afresh, turn the switch off, and open the old link. Repeating those turns and the last is "Served by eye!"
- **Is a long wait to resume all right?** The page took about 1 second to open with 100 moves, 5 with 500, and 21 with 2,000.
- **May a full browser give a star back?** With storage full, take a hint, reload and solve the dish: it gets three stars. The page does say that it won't save.

## 2027-01-08, of 4db7fe6

The code is as it was in the review above, so I looked elsewhere, and didn't try bugs 1 to 4 again. I drove the built page in Chromium 156, mostly with the GPU's draw calls skipped.

I tried the sound's output, background tabs, high contrast, keys alone, a double click on Next dish, taps outside a dialog, a second finger and a cancelled touch, a crash of the GPU's process, the replay, eleven odd addresses, and play past dish 9999. In 208 window sizes, with a dish plated, in play, hinted and served, and with the menu or a question open, no button was covered or out of reach.

I also played 37 random games on the page itself, of about 1,300 steps in all, often without waiting for a paddle to stop. All 87 reloads came back the same, and the 27 dishes that were served had the right stars and eyes. No proved rule failed.

### Bugs, worst first

**5. A link that's opened in a background tab, and never looked at, costs the eye.**
- Input: open `?dish=3&seed=0`, turn the switch off, stir it up, and wind yellow 7 counterclockwise. Order Gravy Boat, and turn the switch on while that's plated. Open `?dish=3&seed=0` in a background tab, and close that without ever showing it. Turn the switch off, order Sunflower Hotpot, and wind blue 5 clockwise and pink 5 clockwise.
- Right: "Served by eye!", since Crease was never on show. README.md says that the switch does no harm "in a hidden tab". It also calls resuming with the switch on a glance, but the eye is kept if the background tab has no link, or has `?dish=3&seed=2`, and those open on the attempt too.
- Seen: "Served! Every speck is home, after 3 moves.", with three stars and no eye.

**6. On a touch screen, the first drag of a resumed dish is silent, and then all its clicks sound at once.**
- Input: open `?dish=3&seed=0`, stir it up, and close the tab. Open the page in a new one, with Sound on. Touching nothing else first, drag yellow 9 counterclockwise and let go. Some seconds later, drag it 1 clockwise.
- Right: one click for the last notch, at its usual peak of 0.12 of full scale, as there is if the page was tapped first. A browser may keep the first drag silent, but its clicks shouldn't come later.
- Seen: the ten clicks sound together, with a peak of 1.07, which is nine times the usual and past full scale. After a first drag of 24 notches it's 2.54. After the right one, of 7, the burst comes with the chime, at 0.80. I measured these, and didn't listen.

**7. In high contrast, the menu's current dish can hardly be read.**
- Input: turn on forced colors, as Windows' contrast themes do. Open `?dish=3&seed=0`, and press Menu. I used Chromium's emulation of them.
- Right: Sunflower Hotpot is as easy to read as the other dishes.
- Seen: its words are black on dark brown in the dark theme, and white on pale peach in the light one.

### For the owner to decide

- **Should a very long move be quicker to undo?** On `?dish=5&seed=0`, holding the right arrow for 30 seconds makes one move of 900 notches. Undo winds that back at 36 notches a second at most, and pressing it again to hurry froze the page for nearly 6 seconds. Nothing was lost.
