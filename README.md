# Engravers Under the Bark

A spruce forest at dusk, with a few thousand bark beetles in it, drawn in the browser by WebGPU. A beetle that bores into a tree gives off an amber invitation. The tree floods its hole with resin, but a crowd can drain that faster than it refills. Once they're in, a blue scent says that there's no room, and latecomers move on to the neighbors. The tree turns gold and red, and falls, and the larvae under its bark become the next swarm. Droughts and rain come and go, the gaps seed themselves, and more beetles blow in when there are few.

- **Look** at a tree to see its resin and the two scents at its trunk.
- **Plant** spruces. Close neighbors compete for water, and so make less resin.
- **Water** a tree to quicken its resin, and to wash off beetles and scent.
- **Fell** a tree. It has no defense then, and draws beetles.
- **Touch a fallen log** to peel it open. Its occupants go on chewing as you watch, and pointing at a tunnel tells you whose it is.

Drag to pan, and scroll or pinch to zoom. `?` opens a field guide, which lists the keys. If your device asks for reduced motion, the forest starts paused.

    stet run      # serves it at http://127.0.0.1:8080
    stet prove    # proves the claims
    stet test     # runs the tests, some of them in Chromium

## The rules

These are proved:

- **Resin is spent in whole units, and never falls below zero.** Every unit that a tree has made is in its store or was spent on a beetle.
- **One beetle can't get past a healthy tree, but a crowd can.** It takes one to three units to pitch a beetle out, and a living tree that has them always does so, and pays exactly that. Beetles that come with no refill between them get in exactly when their costs add up to more than the store. Nothing breeds in a living tree, and neither age nor drought kills one.
- **A beetle that considers a trunk rejects it exactly when the crowding outweighs the invitation and it isn't too tired to fly on.** A tie is a landing. Which trunks it stops to consider is a matter of chance, and that and the scents that it's given are only tested.
- **No patch of inner bark feeds two larvae.** In a trunk's record of meals no patch appears twice, and each eater's portion is the number of its own meals. That the larvae grow by that record, and that the tunnels follow it, is only tested.
- **Tunnels never cross, and no larva passes through an entrance chamber.** The edges of neighboring tunnels may brush, so long as their middle lines don't cross. Those lines stay a twentieth of a patch apart, except where corridors meet in their own chamber. A larva's stays outside every chamber, and nobody's enters another's corridor, except where a larva's opens from its mother's. Whatever was chewed first stays as it is. What's proved is that every two stretches of tunnel in a log pass this measurement, at every moment. The arithmetic of the measurement is only tested, against a separate one.

These are only tested:

- Each corridor begins in a chamber, and each larva's tunnel is its own unbroken path from its mother's corridor. A lone mother raises nearly all of her young, and a packed trunk at least a hundred. A larva flies only after 26 patches, and a packed trunk raises fewer young for each mother.
- Beetles gather at an invitation, and a full tree sends latecomers to its neighbor while tired ones land on it. A crowd overcomes a tree that the same beetles can't one at a time, and watering can save it.
- Over four minutes with nobody tending it, every beetle is accounted for, and neither the trees nor the beetles die out.
- The picture shows trees, logs, beetles, both scents, resin, showers, tunnels and larvae where the forest has them, and the page's figures match it. No test looks for shadows, ferns, flowers, streaks of rain, or the eggs, pupae and mothers in a log. It has only been run on Chromium's software GPU.

## The code

It's all in site/src. rules/ has the three proved rules of the brief, in whole numbers. life/ is the forest, which runs on the CPU at twenty ticks a second, and starts from forest.stet. Its cut.stet says how near two tunnels may come, and tunnels.stet holds them to that. paint/ has the shaders, and starts from picture.stet. There are no images or meshes. world.stet joins the forest to the viewer's touches, and app.stet is the page.

The page uses Stet's look, icons, dialog, toasts, tooltips, shortcuts and extra/gestures. It leaves out extra/zoomable, which scales markup, where this canvas has to be redrawn sharply at each zoom. A peeled log isn't a dialog, since it's drawn on the canvas, which a modal dialog would put out of reach.

## Where the brief was silent

- The first beetle to get through kills the tree. A sapling's bark is too thin to attract any.
- A tired beetle that lands on a full trunk may find no place to begin a corridor, and then dies.
- An occupant steers toward whole bark, and stops if a tunnel is still in its way, which starves a larva that isn't grown. A mother whose way out of a chamber is blocked takes another, or tries for a new chamber, and she lays no egg where its niche would be blocked.
- Peeling a log does its brood no harm, and the log doesn't rot while it's open.
