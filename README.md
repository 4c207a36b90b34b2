# Tipping Bamboo Water Garden

Bamboo tubes hang on a stone wall beneath a spring. Water falls cell by cell and gathers in each tube until its leverage beats the red rings on the tail. Then the tube swings, empties into whatever lies below, and comes back with a knock. Splashed stone darkens, and over some minutes grows moss, ferns and flowers. A day lasts five minutes, and at night fireflies gather over the moss.

- Hang up to 28 tubes, chutes, stones, wheels, bells and spouts, and drag them about.
- Select a piece to size it, turn it, or set its weight, slope, note or flow. A tube shows its leverage as it fills.
- Press on the wall to hold a leaf in the water, or on the pool to call the koi.
- Turn on the sound, or start afresh from one of five gardens. The help button lists the keys.

The browser keeps the pieces and the moss for the next visit. It needs WebGPU.

    stet run      # serves it, and prints its address
    stet prove    # proves the claims
    stet test     # runs the tests, which take some minutes, since they draw in software

## Its rules

These are proved, for any arrangement of pieces:

- **Every drop is in the spring, the air, a tube or the pool.** Those always add up to 4,500, as time passes and as pieces are moved, resized or taken down. Water that's running over a chute counts as in the air, and the pool seeps back to the spring.
- **A swing crushes nothing.** It leaves each cell of water where it was in its tube, and no tube holds more than fits in it. A falling drop leaves the air only at the waterline or by a tube's mouth, and anything else that it meets just pushes it aside. No other water gets to the pool or into a tube, and a tube loses none while its mouth is up.
- **A tube tips only when the leverage of its water beats its counterweight.** Leverage is the sum of each cell's distance from the pivot, which is negative behind it. At each step a tube's mouth goes down if the water wins, and otherwise comes back up, until it reaches the end of its swing. So an empty tube never tips, and a full one always does. A flood can hold a light tube down for as long as it lasts, since its water goes on winning.
- **Tinkering tips nothing.** A tube that's moved, turned or weighted keeps its tilt and its water. One that's resized starts again at rest, and its water joins the air, as it does if the tube is taken down. Hanging, changing or taking down a piece leaves the other pieces, the falling drops, the spring and the pool just as they were.
- **Moss never dies back, and never grows on a dry patch.** Starting afresh brings a new, bare wall.

These are only tested:

- How water moves: that it lies level in a tube, enters by the mouth, runs the length of a chute, turns wheels, rings bells, and isn't trapped between pieces for ever.
- That a tube of each size and weight goes all the way over under a drip, empties and comes back, and that every tube, bell and wheel in the starting gardens gets its turn.
- That a tube comes back to rest within five seconds once a flood stops, however it was filled.
- That the wall is wetted where the splashes are, and grows more moss where they're more frequent.
- The controls, the figures, saving, and the picture. The tests read pixels to find each kind of piece, the water, damp, moss, ferns, ripples, koi, lanterns and fireflies.
- Which pitches the knocks and bells have. No test listens to them.

Pieces don't collide with each other, and nor do drops in the air. The page has been run only on Chromium's software GPU.

## The code

It's all in site/src.

| | |
|-|-|
| rules/ | The water, the pieces and the moss, with their claims. Start with tube.stet and garden.stet. |
| world.stet, pond.stet, hand.stet | What follows from the water, and what a person can do to it |
| picture/ | The shaders. painter.stet puts them in order. There are no images. |
| app.stet, session.stet, controls.stet, keys.stet | The page and its state |
| keepsake.stet, tones.stet, sound.stet | Saving and sound |

The controls use Stet's look, icons, dialogs, menus, tooltips and shortcuts.
