# Reviews

## 2027-01-08, of be848a8

One bug was found, with two ways to reach it. Both need a second tab, and neither loses anything. None was found with a single tab.

### Bug: P hangs a second copy of a piece that another tab's save has already brought back

Start with tabs A and B on the starting Cascade, which has 16 pieces.

**After a refused save.**

1. Make the browser refuse saves (`set_storage_full(true)`). In A, take down the stone on (121, 51). A says that it couldn't save, and B still shows the stone.
2. Let saves work again. Before A next saves, drag that stone to (100, 40) in B. A follows, and has 16 pieces.
3. Press P in A.

**After a late save.**

1. In A, take down the small wheel on (125, 95), which is the frontmost piece.
2. Let a save of the unchanged 16 pieces arrive, as B's would if it saved in the same instant. (The earlier text was written back with `store`.) A follows, and the wheel is hanging as it was.
3. Press P in A.

**The right answer** is 16 pieces both times, since the piece is already on the wall. README.md's rule is that "putting a piece back hangs just that piece, once". Of the second case it also says: "If another tab's save undoes the taking down, so that the piece is hanging as it was, there's nothing to put back."

**The program** still offers "Put back the stone" or "Put back the wheel", and P makes 17 pieces, which are saved. The first case leaves stones on both (121, 51) and (100, 40). The second leaves two wheels on (125, 95), one hiding the other, and there are still 17 pieces after a reload.

### For the owner to decide

Each of these was seen, and may be deliberate.

- **Changes that couldn't be saved are dropped when another tab changes the pieces.** While saves are refused, add a tube and a chute in A, which says "Keep this page open". Let saves work again, and move a stone by one peg in B before A next saves. A's tube and chute are gone. At A's next save the notice goes too, as it would if they'd been saved.
- **Two pieces can come back swapped,** as README.md says. A large stone hangs on (100, 50), with a small one in front of it on (102, 50). A takes down the large one, B takes down the small one, A presses P, and B presses P. The large one is now in front. The ticket asks for "in front of and behind the same pieces as before".
- **A tab that slept can put its piece in front of a newer one.** A garden has a bell, a stone on (30, 30) and, in front, a large stone on (100, 50). A takes down the large one, and sleeps through a save that has the bell and just a new small stone on (102, 50). P puts the large one in front of that, though README.md says that pieces hung since are in front.
- **A save that's cut short in its moss costs its pieces too.** With the last 500 of Cascade's 7,206 bytes gone, the pieces' text is whole, but the garden is left off the shelf. There's a notice, and the text is set aside.
- **Another tab's change restarts the time of day,** as well as the water. Dusk jumps to daylight when a piece is taken down elsewhere. README.md mentions only the water.
- **Names can look blank or alike.** A zero-width space (U+200B) is accepted as a name, and so is "Cascade" with one added, beside "Cascade". Turkish "IŞIK" is accepted beside "Işık", though it's the same word in capitals.

### What else was tried

This was in page tests and pictures, in the simulated browser and on Chromium's software GPU. No real phone, GPU or screen reader was used.

- Putting back: double clicks on the button and the bin, double taps on the button at 360 by 640 and 640 by 340, Enter on both, Backspace and P during a drag, the keys once the wall has filled, an empty wall, a lost GPU, and the button beside a notice in both small windows.
- Two tabs hanging, taking down and putting back in turn. A drag that ends over a bar. Eight sessions of 150 random steps. Names with markup, quotes and 24 family emoji, each through a reload.
- The water, on 60 random crowded walls of 28 pieces, and with 28 spouts, stacked wheels, tubes and stones, and a tube on the lowest peg. Crossed chutes under eight spouts held all 4,500 drops in the air. The total was always 4,500 at the end, and all was still within 40 seconds of the spouts coming down.
