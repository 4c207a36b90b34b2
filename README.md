# Tipping Bamboo Water Garden

This is a calm thing to tinker with. You hang bamboo tubes on a stone wall beneath a spring, and water gathers in each one until it outweighs the red rings on the tail. Then the tube swings, empties into whatever lies below, and comes back with a knock. Splashed stone darkens and grows moss, ferns and flowers, which leave a picture of the garden's rhythm. A day lasts five minutes, and at night fireflies gather over the moss.

## Your first few minutes

Run `stet run`, and open the address that it prints in a browser that has WebGPU. A garden called Cascade is already running.

1. Press **Gardens**, and then **Bare wall**. This garden has just one spout.
2. Press **Tube**. A tube hangs with its mouth under the spout, and a gauge shows its leverage. In about four seconds that passes 140, and the tube tips, empties and comes back.
3. Beside **Weight**, press **5**. The tube now waits until its leverage passes 210.
4. Drag the tube out of the stream. Press Backspace to take it down, and P to put it back.
5. Hold a press on the wall to put a leaf in the water, and press on the pool to call the koi.
6. Reload the page. Your tube and the new moss are still there.

Select any piece to size it, turn it, or set its weight, slope, note or flow. The last two buttons turn on the sound and list the keys.

## The rules that must always hold

`stet prove` checks what's proved, for any arrangement of pieces, and `stet test` checks the rest.

1. **Every drop is in the spring, the air, a tube or the pool, whichever garden is open.** It's proved that those add up to 4,500, and that a swing crushes none: water keeps its place in a tube, and never overfills it. It's also proved that a drop leaves the air only at the waterline or by a tube's mouth, that no other water reaches the pool or a tube, and that none runs out of a tube whose mouth is up. How water flows, and that it isn't trapped for ever, are only tested.
2. **A tube tips only when the leverage of its water beats its counterweight.** Leverage is the sum of each cell's distance from the pivot, which is negative behind it. It's proved that at each step the mouth sinks if the water wins and otherwise rises, as far as it can, and that tinkering tips nothing. It's only tested that every tube under a drip goes all the way over, and comes to rest within five seconds of its water stopping.
3. **Nothing done to one garden changes another's pieces or moss.** This is proved of all that's done to a shelf, and so is that the other names stay. It's only tested that each button acts on the right garden.
4. **No garden, and none of its moss, is lost unless a person agreed to remove it, or is told that it couldn't be read or saved.** It's proved that a tab drops a garden only after a yes, or on finding the mark of its removal, that moss never dies back, and that a save is made with exactly the pieces and the moss. Storing it and reading it back are only tested, as is what the question and the notices say.
5. **No change that a person makes goes unsaved without their being told.** It's proved that each change to a piece, a name or the list of gardens is counted once it's on the shelf. The saving and the notice are only tested, and the first of the known limits below is a weak spot.
6. **A tap or a click on a piece leaves every saved piece exactly as it was.** It's proved that no piece or drop changes while a finger or a pen stays within 8 pixels of where it landed, or a mouse within 3. Reading the pointer is only tested, as is that a piece follows one that goes farther.
7. **Taking a piece down and putting it straight back leaves the same arrangement, in the same order.** This is proved, but the save in between works out again where the piece belongs, and that's only tested.
8. **Putting a piece back hangs just that piece, once, and takes no moss away.** It's proved that the piece has its old peg and settings, goes only into its own garden, and leaves the others alone. It's only tested that another tab's saves don't double it, within the known limits.

The proofs are about one tab, and cover each change but not the save that follows it. They share the pieces' sizes, weights and outlines with the code, so those are only tested. The compiler limits which code may make a garden, swing a tube, take in moss, remove a garden, forget a piece or write to the browser. That a name, a peg or a place in the order is allowed is checked as the page runs.

## The finer rules

These are only tested, except where they say that they're proved.

### The wall

- A wall holds 28 tubes, chutes, stones, wheels, bells and spouts. Water on a chute counts as in the air, and the pool seeps back to the spring.
- Poured water gets only into a tube on a lower peg. All is still within two minutes of the spouts stopping.
- It's proved that a tube keeps its tilt and water as it's moved, turned or weighted, that it spills into the air as it's taken down or resized, which sets it at rest, and that the other pieces and the moss are left alone.
- Moss grows thicker where splashes are more frequent. It's proved that it never grows on a dry patch, and that only water wets a dry wall.
- A press picks up the frontmost piece that's drawn there, or if it misses by a few cells, the nearest. A wheel counts as a whole disc, and a bell as hanging still. Shadows and the peg under a tube's tail don't count.
- From 640 by 340 or 360 by 640 up, no control or notice covers a peg, every button shows at its full size, and selecting a piece never moves the wall. The wall moves to make room, and shrinks only if it must.
- Dialogs open at their first words, and work by touch or by keys. A key that's pressed in one changes no piece.
- Losing the GPU lets go of whatever is held, and closes the shelf and its questions. It's proved that nothing can be selected or changed while the page knows that it has none.

### Putting a piece back

- "Put back", or P, hangs the last piece that was taken down in this tab, between the same pieces and behind any newer ones. It comes back selected, empty and at rest, and whatever was held is let go. Nothing else can be undone.
- The button shows only in that piece's garden, and gives way to a selected piece's buttons, though P still works. On a full wall it's disabled, and P does nothing.
- The piece is forgotten if another is taken down, its garden is removed, or the page is left or reloaded.
- It's also forgotten if another tab's pieces arrive before its taking down was saved, or have one more of the same kind, peg and settings. Facing counts only for a tube or a chute. That rule is proved, but not the facts that it's given.

### The shelf

The shelf lists up to eight gardens, oldest first, each with a picture, and marks the open one. It closes when one is opened or added.

- **Opening** a garden is proved to bring back its pieces and moss, on a dry wall with nothing selected. Its water and time of day start again. Opening the open one changes nothing, and a garden that no tab shows grows no moss.
- **Adding** opens a starting garden, or the open one's pieces on a bare wall. It takes its source's name, and if that's in use, the lowest free number from 2, with the name cut short and trimmed to fit. A full shelf refuses, which is proved, and says why.
- **Renaming** is proved to accept just 1 to 24 characters, as a reader counts them and without outer spaces, that aren't another garden's name. Comparing names, which ignores letter case, is only tested.
- **Removing** asks first, and if that garden was open, opens the first that's left. It's proved that the only one can't be removed, and that a removed one never comes back to that tab. The mark of its removal is never cleared.

### Saves and tabs

- Each garden is saved by itself, after each change, every ten seconds, and as a tab is hidden or left. The save from before there was a shelf is called "My garden", as is a garden whose name can't be read.
- If a save is refused, one notice says so until a save works, and the page keeps everything and goes on trying. Once dismissed, the notice returns with this tab's next refused change, or a new run of refusals. Other notices stay until they're dismissed.
- A garden that can't be read is left off the shelf, and its text is set aside under its key with `.unread` added. Damaged moss, or pieces past 28, cost only themselves. A notice says what was lost, and the damaged save stays until that's been shown.
- A tab that's already open puts back its own copy of a damaged garden at its next save, with a notice only if it was hidden. Whenever the shelf is empty, Cascade starts as a garden of its own.
- Tabs share the shelf, but each has its own open garden. A page starts on the last one that any tab opened, or else the first. If tabs add, rename or start Cascade at once, every garden is kept, even past eight or under one name.
- Tabs on one garden share its pieces, and it's proved that taking in another's moss keeps the thicker in each patch. Another tab's change to the pieces restarts the water and the time of day, and lets go of the selection. If it removes the garden, the first opens, with a notice. Nothing else that it does disturbs the water or the selection.
- A page from before the shelf goes on sharing "My garden". If it starts afresh, a newer tab takes its pieces and keeps the moss.

## Known limits

- Another tab's change to the pieces replaces any that this tab couldn't save, and the notice then goes as if they'd been saved.
- F on a stone, or on any piece that can't turn, changes its save invisibly, and so restarts another tab's water and time of day. So can an arrow up or down on a newly added spout.
- A save doesn't say which piece is which. So two tabs can put two neighbors back swapped, and a tab that slept can put its piece in front of a newer one. Another tab's matching piece is taken for the one that's down, and if a late save brings that one back changed, or loses its twin, P hangs a second.
- A save that's cut short in its moss loses its pieces too.
- Names can look blank or alike. A zero-width space is accepted, and so is "IŞIK" beside "Işık".
- The letter keys need a Latin layout.
- A stone has no moss of its own, and shows that of the wall behind it.
- A tube's water and pivot show through a piece in front, and a press there takes the piece in front.
- Pieces don't collide, and nor do drops. Water from below can get into the last cells of a tube's mouth.
- A flood can hold a light tube down for as long as it lasts, and one that keeps every drop in the air slows the page.
- A bar can cover the end of a piece that juts past the wall. In a very small window the bars may have to be scrolled, as may many notices.
- The page has run only on Chromium's software GPU, with no real phone, pen or screen reader, and no test listens to it.

## The code

It's all in site/src, and AGENTS.md says where tests go.

| Where | What |
|-|-|
| rules/ | The water, the pieces and the moss. Start with tube.stet and garden.stet. |
| world.stet, pond.stet | All that changes as time passes |
| hand.stet, hand/, room.stet | What the pointer and the keys do to it |
| visitor.stet, gap.stet, pairing.stet | The piece that's down: when it's forgotten, and where it goes back |
| shelf.stet, names.stet | The gardens and their names |
| archive.stet, save_keys.stet, keepsake.stet, losses.stet | What the browser stores, and what damage costs |
| stage.stet, stage/ | The page's state, with the shelf's actions, saving, following other tabs and the notices |
| app.stet, session.stet, keys.stet | The page, its handlers, and the limits on which code may do what |
| controls.stet, shelf_dialog.stet, sketch.stet | The buttons and the shelf, as a person sees them |
| display.stet, camera.stet, picture/ | The frames and the shaders. Start with painter.stet. |
| tones.stet, sound.stet | Sound |

The controls use Stet's look, icons, dialogs, toasts, tooltips and shortcuts. "Put back" isn't a toast, since a notice can move the wall. The shelf doesn't use extra/data_table or extra/sortable, since it has no columns and its order is fixed.
