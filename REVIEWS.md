# Reviews

The three bugs below have since been fixed, as have three of the things that were left to the owner: the dismissed notice, the tap that wobbles and the help. README.md has today's rules.

## 2027-01-08, of be848a8

One bug was found, with two ways to reach it. Both need a second tab, and neither loses anything. None was found with a single tab.

### Bug: P hangs a second copy of a piece that another tab's save has already brought back

Start with tabs A and B on the starting Cascade, which has 16 pieces.

**After a refused save.**

1. Make the browser refuse saves (`set_storage_full(true)`). In A, take down the stone on (121, 51). A says that it couldn't save, and B still shows the stone.
2. Let saves work again. Before A next saves, drag that stone to (100, 40) in B. A follows, and has 16 pieces.
3. Press P in A.

**After a late save.**

1. In A, take down the small wheel on (125, 95), which is the frontmost piece.
2. Let a save of the unchanged 16 pieces arrive, as B's would if it saved in the same instant. (The earlier text was written back with `store`.) A follows, and the wheel is hanging as it was.
3. Press P in A.

**The right answer** is 16 pieces both times, since the piece is already on the wall. README.md's rule is that "putting a piece back hangs just that piece, once". Of the second case it also says: "If another tab's save undoes the taking down, so that the piece is hanging as it was, there's nothing to put back."

**The program** still offers "Put back the stone" or "Put back the wheel", and P makes 17 pieces, which are saved. The first case leaves stones on both (121, 51) and (100, 40). The second leaves two wheels on (125, 95), one hiding the other, and there are still 17 pieces after a reload.

### For the owner to decide

Each of these was seen, and may be deliberate.

- **Changes that couldn't be saved are dropped when another tab changes the pieces.** While saves are refused, add a tube and a chute in A, which says "Keep this page open". Let saves work again, and move a stone by one peg in B before A next saves. A's tube and chute are gone. At A's next save the notice goes too, as it would if they'd been saved.
- **Two pieces can come back swapped,** as README.md says. A large stone hangs on (100, 50), with a small one in front of it on (102, 50). A takes down the large one, B takes down the small one, A presses P, and B presses P. The large one is now in front. The ticket asks for "in front of and behind the same pieces as before".
- **A tab that slept can put its piece in front of a newer one.** A garden has a bell, a stone on (30, 30) and, in front, a large stone on (100, 50). A takes down the large one, and sleeps through a save that has the bell and just a new small stone on (102, 50). P puts the large one in front of that, though README.md says that pieces hung since are in front.
- **A save that's cut short in its moss costs its pieces too.** With the last 500 of Cascade's 7,206 bytes gone, the pieces' text is whole, but the garden is left off the shelf. There's a notice, and the text is set aside.
- **Another tab's change restarts the time of day,** as well as the water. Dusk jumps to daylight when a piece is taken down elsewhere. README.md mentions only the water.
- **Names can look blank or alike.** A zero-width space (U+200B) is accepted as a name, and so is "Cascade" with one added, beside "Cascade". Turkish "IŞIK" is accepted beside "Işık", though it's the same word in capitals.

### What else was tried

This was in page tests and pictures, in the simulated browser and on Chromium's software GPU. No real phone, GPU or screen reader was used.

- Putting back: double clicks on the button and the bin, double taps on the button at 360 by 640 and 640 by 340, Enter on both, Backspace and P during a drag, the keys once the wall has filled, an empty wall, a lost GPU, and the button beside a notice in both small windows.
- Two tabs hanging, taking down and putting back in turn. A drag that ends over a bar. Eight sessions of 150 random steps. Names with markup, quotes and 24 family emoji, each through a reload.
- The water, on 60 random crowded walls of 28 pieces, and with 28 spouts, stacked wheels, tubes and stones, and a tube on the lowest peg. Crossed chutes under eight spouts held all 4,500 drops in the air. The total was always 4,500 at the end, and all was still within 40 seconds of the spouts coming down.

## 2027-01-08, of cafe7bf

This looked where the review above didn't. The code hasn't changed since, so its bug is still open. Two more were found, both small, and neither loses saved work. Places are in cells. In a window of 800 by 608 with a mouse, cell (x, y) is at pixel (80 + 4x, 64 + 4y).

### Bug: a press on the top of a chute picks up the piece behind it

1. Hang a wheel on (40, 40), and then a chute on the same peg, so that the chute is in front. Leave their settings alone.
2. Click at (40, 38.5), which is on the dark band along the top of the chute.
3. Press Backspace.

**The right answer** is that the chute is selected and taken down. It's what is drawn under the pointer, and README.md says: "Where pieces overlap, a press picks up the one in front."

**The program** selects the wheel, and takes that down. About a third of the chute's drawn thickness does this, and a click at (40, 39.5) selects the chute. The tip of a tube does it too. With a large stone on (100, 80), and a large tube in front on (82, 87) facing right, a click on the tube at (100.5, 81.25) selects the stone.

### Bug: clicking a spout that was added restarts the water in another tab

1. With tabs A and B on the starting Cascade, click "Add a spout" in A, and press Escape. The spout hangs at 96.
2. Wait ten seconds for water to gather, and select the stone on (121, 51) in B.
3. In A, click the new spout at (96, 11), without moving the pointer.

**The right answer** is that A selects the spout, and nothing happens in B. README.md says that "a tap only selects a piece", and that the water starts again only when another tab changes the pieces: "Nothing else that another tab does disturbs the water or the selection."

**The program** empties B's tubes and air, and lets go of its stone. In one run the tubes went from 119 drops to 0. The spout hasn't moved on the screen, but its saved `y` has gone from 28 to 20. A second click does no harm, and nor does a click on a spout that Cascade started with. Pressing F on a stone or a spout, which have no button to turn them and look no different for it, restarts B in the same way.

### For the owner to decide

Each of these was seen, and may be deliberate.

- **Once "couldn't be saved" is dismissed, it doesn't come back while saves keep failing.** With the site's storage blocked, dismiss it, add Mill race, and hang a bell. Nothing more is said, and after a reload that garden is gone.
- **A tap that wobbles moves the piece.** At 360 by 640, a finger that slides two pixels while selecting a stone moves it by one peg, and that's saved. P can't undo it.
- **A hung stone has no moss of its own.** Drag a mossy one onto bare wall, and it's clean. Drag one that was never splashed onto moss, and it's mossy at once. The wall keeps all of its moss.
- **A tube's water and pivot show through a piece in front of it.** With a large tube on (100, 50) under a spout at 115, and a large stone in front on (101, 50), the water seems to lie on the stone.
- **On a phone the help opens scrolled to its end.** At 360 by 640 and 640 by 340 it shows the keys, while its title and how a tube tips are out of sight above.
- **The letter keys need a Latin layout.** The P key does nothing when it types "з". Caps Lock is fine.
- **A flood slows the page.** Fourteen spouts at flow 5, over fourteen crossed chutes, keep all 4,500 drops in the air. The page's thread was then always busy, at 6 frames a second with drawing turned off.

### What else was tried

Most of this was on the built site, in headless Chromium with its real clock, storage and content policy, and a software GPU. Touches and keys were sent through its debugging protocol. No real phone, GPU or screen reader was used.

- Storage that's blocked, and a quota that's really full and then freed by removing a garden. Killing the browser and starting it again, Back to a cached page, a frozen tab, and a crash of the GPU's process.
- Removing a garden by accident. The question's "Remove" can lie right over a card's bin, but a double click, a double tap and a held Enter all left the garden alone. Renaming and removing while another tab removes an earlier card.
- Ctrl, Alt and Meta with the keys, held arrows, two fingers, a canceled touch, and a drag out of the window. Names with a NUL, half a surrogate pair, a right-to-left override and 3,000 accents, each through a reload.
- A full wall in 170 sizes of window, by mouse and by touch, with a tube selected, with a piece to put back, and with a notice. Nothing covered a peg or a button. The water also kept running in windows from 1 by 1 to 9,000 by 300.
- Two windows taking 1,764 random steps between them. The tally was 4,500 on every frame, and no garden or saved moss was lost. The sound of three starting gardens never clipped, and stopped once it was turned off.
- Outside the browser, a tube of each size and weight under each flow, in 7,500 arrangements in all. Every one that took in water kept tipping. Five didn't knock, all of them the smallest and lightest tube just under a spout at flow 5. Each starting garden ran for 13 hours, and kept its rhythm and its 4,500 drops.
