# Tipping Bamboo Water Garden

Bamboo tubes hang on a stone wall beneath a spring. Water falls cell by cell and gathers in each tube until its leverage beats the red rings on the tail. Then the tube swings, empties into whatever lies below, and comes back with a knock. Splashed stone darkens, and over some minutes grows moss, ferns and flowers. A day lasts five minutes, and at night fireflies gather over the moss.

- Hang up to 28 tubes, chutes, stones, wheels, bells and spouts, and drag them about. A finger or a pen that stays within 8 pixels of where it landed, or a mouse within 3, only selects. Once it has gone farther, the piece follows it to any peg.
- A press picks up the frontmost piece that's drawn there, or if it misses by a few cells, the nearest. A wheel counts as a whole disc, and a bell as hanging still. Shadows and the peg under a tube's tail count for nothing, and nor do a tube's water and pivot where they show through a piece in front.
- Select a piece to size it, turn it, or set its weight, slope, note or flow. A tube shows its leverage as it fills.
- Put back the last piece that you took down, with its button or the key P.
- Press on the wall to hold a leaf in the water, or on the pool to call the koi. The keys L and K do the same, and the arrows move the leaf.
- Turn on the sound, or open the shelf of gardens. The help button lists the keys.

It needs WebGPU.

## Putting a piece back

"Put back the stone", or P, hangs the last piece that was taken down in this tab, on its peg and with its settings, in front of and behind the same pieces. It's then selected, and whatever was held is let go. A tube comes back empty and at rest, since its water fell as it was taken down. The piece can be put back once, until the page is left or reloaded, and nothing else is undone.

- The button gives way to a selected piece's buttons, though P still works. On a full wall it's disabled, and P does nothing.
- A piece goes back only into the garden that it came from. While another is open there's no button, and P does nothing. The piece waits until its garden is opened again, unless that's removed or another piece is taken down, in any garden.
- Pieces that have been hung since are in front of it. If another tab changes the pieces meanwhile, it keeps its place among those that are left. A save doesn't say which piece is which, so they're told apart by their order, kind, peg and settings. If two tabs each have one of two neighbors in that order down, the one that was taken down first may come back on the other side.
- When another tab's pieces replace this tab's, there's nothing left to put back if the taking down had never been saved, or if they have more pieces just like it than this tab had. "Just like it" means the same kind, peg and settings. Only a tube or a chute has a facing that counts.
- That rule can't tell everything apart. If the other tab hangs a new piece just like it, or moves or sets one to match, it's taken for the old one, which is forgotten. So is a piece whose taking down was never saved, even if the other tab hasn't got it. And if a late save undoes a taking down that was saved, but has the piece on another peg or with other settings, or has lost one just like it, P hangs a second one.

## The shelf

"Gardens" opens a shelf of up to eight, oldest first, each with its name and a small picture of its pieces and moss. The open one is marked. The shelf closes when a garden is opened or added, and it closes with its questions if the GPU goes.

- **Open** a garden, and its pieces and moss are as they were left. The water and the time of day start again, the wall is dry, and nothing is selected or held. A garden that no tab shows grows no moss. Opening the open one changes nothing.
- **Add** one of the five starting gardens, or the open garden's pieces on a bare wall. It goes last, and opens. It takes its source's name, and if that's in use in any letter case, a space and the lowest free number from 2. The name is cut short to fit, and loses any space that's left at the cut. A full shelf refuses, and says why.
- **Rename** takes 1 to 24 characters, once outer spaces are dropped, and refuses another garden's name in any letter case. A character is what a reader sees as one, such as a letter with its accent, or a flag.
- **Remove** asks first. If the garden was open, the first that's left opens. An only garden can't be removed.

**Tabs** share the shelf, but each has its own open garden. A page starts on the garden that was last opened in any tab, or else the first. Tabs on the same garden share its pieces and moss, and the water starts again when another tab changes the pieces. That also lets go of the selected piece, which visibly ends a drag or a change to it that's under way. Nothing else that another tab does disturbs the water or the selection, unless it removes the open garden. Then the first that's left opens, and a notice says why. That counts as opening it. A removed garden stays removed, and the mark of its removal is never cleared. If tabs add or rename at once, every garden is kept, even past eight or under one name. Whenever none is left, Cascade is started, and if two tabs start one in the same instant, both are kept.

**Saves.** The browser keeps each garden by itself, so damage to one costs no other. They're saved after each change, every ten seconds, and as a tab is hidden, closed or reloaded. A first visit has one garden, "Cascade", and the save from before there was a shelf is "My garden". If the browser refuses a save, a notice says so, and the page keeps every garden and tries again at each save. If that notice is dismissed, it comes back whenever a piece is changed in this tab, or a garden is added, renamed or removed, and the save is refused again. Time passing, selecting a piece and opening a garden don't bring it back, unless a save has worked meanwhile, and it never shows twice at once.

- A garden that can't be read is left off the shelf, and its text is set aside under its key with `.unread` added. If only its moss can't be read, its pieces hang on a bare wall, and if it has more than 28, the rest are left out. In each case a notice names the garden, if its name can be read, and says what was lost. The damaged save stays as it is until that notice has been shown.
- A tab that's already open puts a damaged garden back at its next save. A Cascade that another tab has started meanwhile is a garden of its own, so both are kept. There's no notice in that tab unless it was hidden, when it may have slept through changes that are now lost.
- A garden whose name can't be read is called "My garden", with no notice.
- A page from before the shelf that's still open goes on sharing "My garden". If it starts afresh, that replaces the pieces, but a newer tab keeps the moss.
- A notice stays until it's dismissed or the page is left, except that one about a refused save goes once a save has worked. In a short window the wall makes room for it, and goes back afterward.

## Running it

    stet run      # serves it, and prints its address
    stet prove    # proves the claims
    stet test     # runs the tests, which take some minutes, since they draw in software

## Its rules

Seven must always hold:

- Nothing done to one garden changes another's pieces or moss.
- No garden, and none of its moss, is lost unless a person agreed to remove it, or is told that it couldn't be read or saved.
- No change that a person makes goes unsaved without their being told.
- Every drop is in the spring, the air, a tube or the pool, whichever garden is open.
- A tap or a click on a piece leaves every saved piece exactly as it was.
- Taking a piece down and putting it straight back leaves the same arrangement, in the same order.
- Putting a piece back hangs just that piece, once, and takes no moss away.

These are proved for any arrangement of pieces, within the limits that follow the list:

- **Every drop is in the spring, the air, a tube or the pool.** Those always add up to 4,500, as time passes and as pieces are moved, resized or taken down. Water that's running over a chute counts as in the air, and the pool seeps back to the spring.
- **A swing crushes nothing.** It leaves each cell of water where it was in its tube, and no tube holds more than fits in it. In each step, a falling drop leaves the air only at the waterline or by a tube's mouth, and anything else that it meets can only move it. No other water gets to the pool or into a tube, and none runs out of a tube whose mouth is up.
- **A tube tips only when the leverage of its water beats its counterweight.** Leverage is the sum of each cell's distance from the pivot, which is negative behind it. At each step a tube's mouth goes down if the water wins, and otherwise comes back up, until it reaches the end of its swing. So an empty tube never tips, and a full one always does. A flood can hold a light tube down for as long as it lasts, since its water goes on winning.
- **Tinkering tips nothing.** A tube that's moved, turned or weighted keeps its tilt and its water. One that's resized starts again at rest, and its water joins the air, as it does if the tube is taken down. Hanging, changing or taking down a piece leaves the other pieces, the falling drops, the spring, the pool and the moss just as they were.
- **A tap changes no piece and no drop,** however a finger or a pen wobbles within 8 pixels of where it landed, or a mouse within 3. Reading the pointer's kind and pixel from the browser is only tested, as is that a piece follows a pointer that has gone farther.
- **Taking a piece down and putting it straight back leaves the same arrangement,** in the same order, with the same moss.
- **Putting a piece back hangs just that piece, once.** It has the peg and the settings of the last one that was taken down, and goes only into that garden. The other pieces keep their order, their water and their tilt, and the moss is as it was. It's then selected, nothing is held, and it's no longer remembered. With nothing to put back, or on a full wall, neither the garden nor the selection changes. When other pieces replace its garden's, it's kept just if its taking down was saved and they have no more that are just like it. Telling whether it was saved, whether two pieces are alike, and that a save has replaced the pieces, is only tested.
- **Moss never dies back, and never grows on a dry patch.** A dry wall stays dry while no water falls. A save holds the moss exactly. When another tab's moss is taken in, each patch keeps the thicker of the two, even if it's dry in this tab.
- **The pointer, the keys and the buttons take no moss from the open garden.**
- **Nothing done to one garden on a tab's shelf changes another.** Adding, renaming or removing one, returning the open one to the shelf, or taking in a save of one leaves every other's name, pieces and moss alone. Renaming changes only the name.
- **A tab loses no garden from its shelf, and no moss, unless that garden is removed,** whatever the browser holds or refuses. This doesn't cover its pieces: another tab's change to them replaces this tab's, even any that couldn't be saved. A garden is removed only after a person has said yes to a question, or when the browser has a mark of its removal, and then it never comes back to that tab. A person can't remove the only one. That the question names the right garden, and that it's the one that's marked, is only tested.
- **The shelf counts each change that's made in this tab** to a piece, a name or the list of gardens, and doesn't count moss or what it takes in from a save. That a dismissed notice comes back when the count goes up is only tested.
- **A garden opens as it was left.** The one that was open goes back on the shelf with its pieces and all of its moss. The other has just the pieces and moss that the shelf has for it, on a dry wall, with nothing selected or held. Opening the open one changes neither the garden nor the selection.
- **A shelf of eight or more refuses another.** One that's added has the pieces that it was given, and no moss. A typed name is accepted just when it has 1 to 24 characters without its outer spaces, and isn't taken. A copy never gets a name that's taken. Telling whether another garden has a name, in any letter case, is only tested, as is which number a copy gets.
- **A person can't change a garden that can't be seen.** While the page has no GPU, no key, button or touch selects, changes, takes down or puts back a piece, holds a leaf, calls the koi, or opens, adds, renames or removes a garden. That the page notices the GPU going and coming back is only tested.
- **A save has every piece,** with its peg and its settings, and a garden that's made from it has the same ones.

Where the proofs stop:

- The claims and the code share their geometry: the tubes' sizes and weights, the pieces' outlines, and where a mouth begins and ends. That's only tested, as is where poured or spilled water enters the air. A tube's outline stops short of its lip, so water from below can get into the last two or three cells of its mouth. The waterline is proved to stay at the foot of the wall.
- They say where water may go, and where moss may grow. That a tube does fill and empty, and that moss does grow, is only tested.
- They cover each change, but not the save that follows it. Every save, even in a lone tab, first looks for other tabs' changes, and works out again where the piece that's down belongs. So it's only tested that the piece is still remembered, in the right place, when P is pressed, even straight after it was taken down. It's also only tested that saving and following another tab keep the open garden's pieces, water and moss as they should.
- They're about one tab. Writing gardens to the browser and reading them back are only tested, and so is what another tab or a later visit finds.
- They limit which code may make a garden, swing a tube, take in moss, remove a garden or write to the browser. That each button and key does its own job, on its own garden, and that the page's clock keeps the moss as it runs, is only tested.

Some things are checked as the page runs: that a piece which is changed, taken down or put back has a place in the garden's order, that a saved garden's name, pegs and settings are allowed, that a copy's name isn't too long, and that a garden is on the shelf as it's opened.

These are only tested too:

- How water moves: that it lies level in a tube, runs the length of a chute, turns wheels, rings bells, and isn't trapped between pieces for ever.
- That a tube of each size and weight goes all the way over under a drip, empties and comes back, and that every tube, bell and wheel in the starting gardens gets its turn.
- That a tube comes back to rest within five seconds once water stops reaching it, however it was filled, and that all is still within two minutes of the spout stopping, whatever crowds a tube's lip.
- That the wall is wetted where the splashes are, and grows more moss where they're more frequent.
- That tabs follow each other's pieces, moss, names and removals, even after a save that's late, missed, refused or damaged, and that a tab saves as it's left. Three tabs race on generated steps, and must end with the same shelf and all of its moss.
- That a piece that's put back is saved and drawn, that its button shows when it should, and that it outlasts a wait, a hidden tab or a lost GPU, but not leaving the page. That it keeps its place as another tab changes the pieces is compared with a model on generated steps. So is that it ends up hanging just once, whichever saves are missed, late or refused, apart from what the rule can't tell apart.
- The shelf's order and pictures, which garden a page starts on, that Cascade starts when none is left, and that what's done to another garden leaves a tab's water and selection alone.
- That a notice names what a damaged save has lost, or says that a save was refused, and that there's none on a first visit or in a tab that has stayed in view. Whether a dismissed refusal comes back is compared, on generated steps, with what a browser that refuses nothing has saved. A notice is in a live region, but no real screen reader has been tried.
- That the help, the shelf and its questions open with their first words in sight, in windows down to 320 by 240.
- That the shelf works by touch and by keys at 360 by 640 and at 640 by 340.
- That no button, bar, hint or notice lies over a peg, and every button is on the screen at its full size, in windows from 640 by 340 or 360 by 640 up. Their room is set aside beforehand, so selecting a piece never moves the wall. In a short, wide window they stand beside it. The wall moves up to make room, and shrinks only if that isn't enough. A bar can still cover the end of a long piece that juts out past the wall. In a smaller window the bars may have to be scrolled, and so may the notices if there are many.
- That a press picks up the frontmost piece that's drawn there, to within half a cell, and that a near miss picks up the nearest. Both are compared with the shaders' own paint, for each kind, and generated sizes, facings and tilts.
- That a tap selects a piece and presses no button, that keys in a dialog change none, and that losing the GPU lets go of the selected piece and closes the shelf and its questions.
- The controls, the figures, saving, and the picture. The tests read pixels to find each kind of piece, the water, damp, moss, ferns, ripples, koi, lanterns and fireflies, and to see that a wet stone darkens and that ferns stand out. The backing of the hint and the tally has only been looked at.
- Which pitches the knocks and bells have. No test listens to them.

Pieces don't collide with each other, and nor do drops in the air. Water that a tube has poured can only get into a tube on a lower peg, so it can't go round in a circle. The page has been run only on Chromium's software GPU.

## The code

It's all in site/src.

| | |
|-|-|
| rules/ | The water, the pieces and the moss, with their claims. Start with tube.stet and garden.stet. trip.stet says what may become of a falling drop. |
| world.stet, pond.stet, hand.stet | What follows from the water, and what a person can do to it |
| gap.stet | Whether a piece that was taken down can go back, and where |
| picture/ | The shaders. painter.stet puts them in order, and edges.stet has the edges that they share with a press. There are no images. |
| shelf.stet, names.stet | The shelf and its gardens' names, with their claims |
| stage.stet, display.stet | The world that's shown, and when it's stepped, drawn and saved |
| app.stet, session.stet, controls.stet, keys.stet | The page and its handlers |
| shelf_dialog.stet, sketch.stet | The shelf as a person sees it |
| archive.stet, keepsake.stet | What the browser stores, and how tabs share it |
| tones.stet, sound.stet | Sound |

The controls use Stet's look, icons, dialogs, toasts, tooltips and shortcuts. "Put back" is a button among the controls and not a toast, since a notice can move the wall. The shelf is a plain list of cards, and not extra/data_table or extra/sortable, since it has no columns and its order is fixed.
