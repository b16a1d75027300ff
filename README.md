# Engravers Under the Bark

A spruce forest at dusk, with a few thousand bark beetles in it, drawn in the browser by WebGPU. A beetle that bores into a tree gives off an amber invitation. The tree floods its hole with resin, but a crowd can drain that faster than it refills. Once they're in, a blue scent says that there's no room, and latecomers move on to the neighbors. The tree turns gold and red, and falls, and the larvae under its bark become the next swarm. Droughts and rain come and go, the gaps seed themselves, and more beetles blow in when there are few.

- **Look** at a tree to see its resin and the two scents at its trunk.
- **Plant** spruces. Close neighbors compete for water, and so make less resin.
- **Water** a tree to quicken its resin, and to wash off beetles and scent.
- **Fell** a tree. It has no defense then, and draws beetles. After a slip of the axe, press "Undo felling" or U.
- **Strip** a fallen log's bark to kill the young under it. A dead tree's card says how many are growing.
- **Touch a fallen log** with any other tool to peel it open. Its occupants go on chewing as you watch, and pointing at a tunnel tells you whose it is.
- **Press R,** or the chart button at the top, for the forester's record, which shows whether your tending helps.

Drag or press the arrows to pan, and scroll, pinch or press + and − to zoom. Shift and the arrows aim a ring in place of the pointer, and T touches what's under it. `?` opens a field guide, which lists the keys. If your device asks for reduced motion, the forest starts paused.

    stet run      # serves it at http://127.0.0.1:8080
    stet prove    # proves the claims
    stet test     # runs the tests, some of them in Chromium

## Questions for the owner

- **Is it right that the offer to undo a felling ends once a beetle gets into the tree, or it's stripped?** The ticket doesn't name either case, and each clashes with a rule below. Nothing breeds in a living tree, and no tunnel or meal is ever struck out. Nothing ever gets into a stripped log, as it could if that were a tree again. Those rules are kept. It's often felt: of the 79 grown trees at the start, each felled alone, 42 get a beetle within the ten seconds, and 11 within three.
- **Should a seedling that's planted right by the stump, before any time has passed, end the offer?** It does if the standing tree would have left it no room, since that felling couldn't be undone without a trace. Once time has passed, both may stand.

## Undoing a felling

- The last living tree that you felled can be stood up for ten seconds of the forest's own time, unless a beetle gets in, it's stripped or a seedling takes its room, as above. There's no going further back, and a new forest ends the offer. Felling a dead tree is never undone, and leaves the offer as it was.
- It acts at once, with any tool and even while paused. The tree stands where it stood, with the size and the resin that it had, and goes on growing. It stops smelling of fresh wood, and what's in the air fades as usual.
- Beetles that are still boring into it stay on, and meet its resin. Whatever else you did meanwhile stays done. If its log is open, that closes at once, and any other log stays open.
- The record counts it as alive again, and no longer as felled. The chart's earlier readings stay as they were.
- When nothing can be undone there's no button, and U says so and changes nothing. Showing the button moves no other.
- A felling that's undone before any time has passed leaves no trace, and a forest in which nothing is undone plays out just as it did before there was undoing.

## Stripping

- Only a fallen log can be stripped, and only once. It acts at once, even while paused, and an open log stays open. Only its button strips an open log, since a touch there points at a tunnel.
- The mothers stop, and every egg, larva and pupa is killed. Those that had flown or starved keep that fate.
- Beetles that were boring into it drop off unharmed, and none lands on it again, however tired. It gives off neither scent, and what's in the air fades as usual.
- Nothing gets into it, is chewed in it or flies out of it, ever. It rots at the usual time.
- A forest in which nothing is stripped plays out just as it did before there was stripping.

## The forester's record

- It counts from when this forest was first shown, and a new forest starts a new record.
- Trees at the start, planted and self-seeded equal those killed by beetles, felled and alive. Saplings are included, and a tree counts once, by what killed it.
- Young at the start and eggs laid equal those flown, starved, killed by stripping, lost with a rotten log and growing. What happened in a log stays counted after it's gone.
- Its chart shows the living trees and the beetles in the open over the last ten minutes of the forest's own time, each on its own scale, with the droughts and the strippings. It takes a reading each second. Each scale starts at 0 and grows to fit its line, and the marks of strippings that come together are stacked.

## What the owner has settled

- A log doesn't wait for its young. Those still inside when it rots die with it, and the record counts them. That happens after a clear-cut, since the grown ones stay under the bark while 5,000 beetles are out.
- A forest isn't saved, and "Start a new forest" doesn't ask first.
- Beetles weigh whole numbers, which are those on a tree's card. So a crowding of 50.9 ties with an invitation of 50.1, and the beetle lands.

## The rules

These are proved:

- **Resin is spent in whole units, and never falls below zero.** Every unit that a tree has made is in its store or was spent on a beetle. Nothing else spends any.
- **One beetle can't get past a healthy tree, but a crowd can.** It takes one to three units to pitch a beetle out, and a living tree that has them always does so, and pays exactly that beetle's cost. A tree that has spent no resin has at least three, and so has any that the page calls healthy. Beetles that come with no refill between them get in exactly when their costs add up to more than the store. The swarm counts a beetle in only if its tree was dead, or had less than that beetle costs. Nothing breeds in a living tree, and neither age nor drought kills one.
- **A beetle that considers a trunk rejects it exactly when the crowding outweighs the invitation and it isn't too tired to fly on.** The scents are rounded down to whole numbers, and a tie is a landing. That choice is the only way onto a trunk. The swarm only offers it for a trunk that the beetle is passing and could live in, and with the scents at that very trunk. It only looks at the nearest trunk, and whether it stops there is a matter of chance. That is only tested, as are how scent spreads and is smelled, and that the air in which each beetle looks around is the forest's own.
- **Every beetle is accounted for.** Each one that has ever been out in the open is still out, or got under some bark, or died. None is out twice, and no more than 5,000 are out at once. As the swarm moves, the trees gain exactly as many mothers as it counts in, and it loses no flier that has any flight left. As the broods are raised, it gains one beetle for each that leaves a tree. Those still under the bark when a log rots go with it, and the record counts them.
- **Once a log is stripped, nothing gets into it, is chewed in it or flies out of it, ever.** A log can always be stripped once, and nothing else can. That kills exactly the young that were growing, stops the mothers, and leaves every tunnel and every other fate as it was. Its borers drop off, changed in no other way, and no beetle is ever on it again. It has no scent to give off. That it's gone after the usual 115 seconds is only tested.
- **Only the last living tree that you felled can be stood up, and only once.** That's possible exactly while fewer than ten seconds of ticks have passed, no beetle has got in, it isn't stripped, and no seedling took its room before any time had passed. Felling a dead tree leaves the offer as it was, and a tree that beetles killed never comes back. Nothing moves a tree, or changes its growth or its resin while it's down. Undoing leaves it alive and upright with no scent to give off, takes one from the felled, and touches no other tree, tunnel, beetle, scent or reading of the chart. It puts away that tree's log and no other, and when it's refused it changes nothing. A felling that's undone straight away leaves the forest identical, but for the offer to undo an earlier one. That the same goes when other things were done in between, with no time passing, is only tested, as is the ending of the offer by a new forest.
- **The record always balances, and matches the forest.** Both of its sums hold, and the trees alive and the young growing now are those in the forest. The other totals are those of the trees that are there and the logs that have gone. Clearing a rotten log away changes none of them, except that its growing young become lost. A planting adds one to the planted, felling adds one to the felled only if the tree was alive, and stripping adds the log's growing young to the killed. That each line on the page is its total less what that was when the forest was first shown is only tested, against a notebook of every tree and egg.
- **No patch of inner bark feeds two larvae.** In a trunk's record of meals no patch appears twice, no meal is ever struck out, and each eater's portion is the number of its own meals. Only a bite adds to it, and a bite feeds its own eater alone, with at most four patches. Each stretch of tunnel ends in a patch that fed its eater. That a bite's other patches lie along it is only tested.
- **A larva grows only by that record, and pupates and flies only after 26 patches.** Its growth is its own meals out of 26, and none starves that has had them. So no trunk sends out more than 768 young. That the well fed do go on to fly, if the swarm has room for them, is only tested.
- **Each tunnel is the unbroken path of one occupant, who is at the end of it.** Every mother and egg has its first cut, since there's always room for that by the time it's made. Letting a beetle in, laying an egg and raising a brood never panic.
- **Tunnels never cross, and no larva passes through an entrance chamber.** The edges of neighboring tunnels may brush, so long as their middle lines don't cross. Those lines stay a twentieth of a patch apart, except where corridors meet in their own chamber. A larva's stays outside every chamber, and nobody's enters another's corridor, except where a larva's opens from its mother's. Whatever was chewed first stays as it is. What's proved is that every two stretches of tunnel in a log pass this measurement, at every moment. The arithmetic of the measurement is only tested, against a separate one.
- **A peeled log is drawn from its own tunnels and occupants.** A touch that picks out a log opens that log, unless the tool is Strip, and it stays in the forest while it's open. Its own gallery is what's given to be drawn. The lists that are made from that have one groove for each cut, in its place and at its width, and one figure for each occupant, with its stage, place and growth. The proof stops at those lists. Sending them to the GPU, the pixels that come of them, and which log or tunnel is under a finger are only tested.

These are only tested:

- Each corridor begins in a chamber, and each larva's tunnel in its own mother's corridor. A lone mother raises nearly all of her young. A packed trunk raises at least a hundred, but fewer for each mother.
- Beetles gather at an invitation, and a full tree sends latecomers to its neighbor while tired ones land on it. A log gives off its scents where beetles weigh it. Logs that lie across each other both draw beetles, and no tree is preferred for having come up first. A crowd overcomes a tree that the same beetles can't one at a time, and watering can save it.
- A forest in which nothing is stripped or undone plays out as it did before: two forests, one of them tended, reach the figures that the earlier program did after three minutes. Over seven minutes, felling and stripping the dead saves trees and thins the swarm.
- The "Undo felling" button shows just while there's a felling to undo, moves no other button, and does what U does. The offer's ten seconds stop for a pause and quicken with the forest. The tree is drawn upright and green again, and goes on growing.
- The chart has the last ten minutes of both lines, with their droughts and strippings. The record and the buttons fit a phone 360 pixels wide.
- Over four minutes with nobody tending it, neither the trees nor the beetles die out.
- A log doesn't rot away under a beetle that's boring into it. If one did, the swarm would panic. Only the galleries are proved never to panic, and elsewhere an index or a sum that isn't proved safe is checked at run time.
- A tree can be touched wherever it's painted, even as it falls, and each tool acts on the tree that's lit. Pointing at a tunnel names one who chewed there. An open log can't be moved out of view.
- The keys can do all that a mouse can, and those that pan and zoom work wherever the focus is.
- The picture shows trees, logs, beetles, both scents, resin and showers where the forest has them, and the page's figures match it. Each opening log shows its own tunnels, with bare wood between them, and a log that nobody got into shows none. An open log shows its mothers, eggs, larvae, pupae, exit holes and starved young, each in its color, and its tunnels grow as they're watched. A stripped log is pale in the forest, and opens with no bark, the same tunnels and its dead in slate gray. No test looks for shadows, ferns, flowers or streaks of rain. It has only been run on Chromium's software GPU.

## The code

It's all in site/src. rules/ has the three proved rules of the brief, in whole numbers. life/ is the forest, which runs on the CPU at twenty ticks a second, and starts from forest.stet. Its cut.stet says how near two tunnels may come, and tunnels.stet holds them to that. paint/ has the shaders, and starts from picture.stet. There are no images or meshes. world.stet joins the forest to the viewer's touches, and app.stet is the page. The record's counts come from life/tally.stet by way of record.stet, and chart.stet lays out its chart.

The page uses Stet's look, icons, dialog, toasts, tooltips, shortcuts and extra/gestures. It leaves out extra/zoomable, which scales markup, where this canvas has to be redrawn sharply at each zoom. A peeled log isn't a dialog, since it's drawn on the canvas, which a modal dialog would put out of reach. Nor is the record, so that the forest can be tended while it's shown. The "Undo felling" button isn't a toast's, since a toast goes by the clock and waits for the pointer, where the offer goes by the forest's time. It leaves out extra/undo, which would put back a copy of the whole forest, where only one tree should go back. It leaves out extra/data_table, since its counts are two short lists of labels with nothing to sort or filter, and its chart is plain SVG, since this copy of Stet has no part for charts.

## Where the brief was silent

- The first beetle to get through kills the tree. A sapling's bark is too thin to attract any.
- A tired beetle that lands on a full trunk may find no place to begin a corridor, and then dies.
- An occupant steers toward whole bark, and stops if a tunnel is still in its way, which starves a larva that isn't grown. A mother whose way out of a chamber is blocked takes another, or tries for a new chamber, and she lays no egg where its niche would be blocked.
- Where trees overlap, a touch finds the nearest, except that a log comes before any tree. Water falls at the foot of the tree that's touched, so one whose trunk is hidden is watered by its crown.
- A stripped log's mothers stay where they stopped, and aren't counted among the killed.
- Peeling a log does its brood no harm, and the log doesn't rot while it's open.
