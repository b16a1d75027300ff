# Engravers Under the Bark

A spruce forest at dusk, with a few thousand bark beetles in it, drawn in the browser by WebGPU. A beetle that bores into a tree gives off an amber invitation. The tree floods its hole with resin, but a crowd can drain that faster than it refills. Once they're in, a blue scent says that there's no room, and latecomers move on to the neighbors. The tree turns gold and red, and falls, and the larvae under its bark become the next swarm. Droughts and rain come and go, the gaps seed themselves, and more beetles blow in when there are few.

- **Look** at a tree to see its resin and the two scents at its trunk.
- **Plant** spruces. Close neighbors compete for water, and so make less resin.
- **Water** a tree to quicken its resin, and to wash off beetles and scent.
- **Fell** a tree. It has no defense then, and draws beetles. After a slip of the axe, press "Undo felling" or U.
- **Strip** a fallen log's bark to kill the young under it. A dead tree's card says how many are growing.
- **Touch a fallen log** with any other tool to peel it open. Its occupants go on chewing as you watch, and pointing at a tunnel tells you whose it is.
- **Press R,** or the chart button at the top, for the forester's record, which shows whether your tending helps.

Drag or press the arrows to pan, and scroll, pinch or press + and − to zoom. Shift and the arrows aim a ring in place of the pointer, and T touches what's under it. `?` opens a field guide, which lists the keys. If your device asks for reduced motion, the forest starts paused.

    stet run      # serves it at http://127.0.0.1:8080
    stet prove    # proves the claims
    stet test     # runs the tests, some of them in Chromium

## Which tree a touch finds

- A log comes before any tree, even one that stands in front of it, and even if the touch is a near miss of the log.
- Otherwise it's the tree that you see there, with any tool and at any zoom. Through the gaps in a crown, that may be one behind it.
- **At the ragged edge of a crown, either tree may be found.** That's within about a pixel of the edge, and in a notch where bare ground shows, which counts as a near miss.
- A near miss on bare ground still finds a tree. If it's near two, it finds the one in front.

## Undoing a felling

- The last living tree that you felled can be stood up for ten seconds of the forest's own time, unless a beetle gets in, it's stripped or a seedling takes its room, as below. There's no going further back, and a new forest ends the offer. Felling a dead tree is never undone, and leaves the offer as it was.
- It acts at once, with any tool and even while paused. The tree stands where it stood, with the size and the resin that it had, and goes on growing. It stops smelling of fresh wood, and what's in the air fades as usual.
- Beetles that are still boring into it stay on, and meet its resin. Whatever else you did meanwhile stays done. If its log is open, that closes at once, and any other log stays open.
- The record counts it as alive again, and no longer as felled. The chart's earlier readings stay as they were.
- When nothing can be undone there's no button, and U says so and changes nothing. Showing the button moves no other.
- For one real second after the button goes, for whatever reason and even while paused, a click or a tap where it was does nothing. Touches elsewhere act at once. The keys and dragging work as usual, and so does the button if another felling brings it back.
- Until time passes, water falls just where it would with a felled tree standing, whether or not you go on to undo.
- A felling that's undone before any time has passed leaves no trace, and a forest in which nothing is undone plays out just as it did before there was undoing.

## Stripping

- Only a fallen log can be stripped, and only once. It acts at once, even while paused, and an open log stays open. Only its button strips an open log, since a touch there points at a tunnel.
- The mothers stop, and every egg, larva and pupa is killed. Those that had flown or starved keep that fate.
- Beetles that were boring into it drop off unharmed, and none lands on it again, however tired. It gives off neither scent, and what's in the air fades as usual.
- Nothing gets into it, is chewed in it or flies out of it, ever. It rots at the usual time.
- A forest in which nothing is stripped plays out just as it did before there was stripping.

## The forester's record

- It counts from when this forest was first shown, and a new forest starts a new record.
- Trees at the start, planted and self-seeded equal those killed by beetles, felled and alive. Saplings are included, and a tree counts once, by what killed it.
- Young at the start and eggs laid equal those flown, starved, killed by stripping, lost with a rotten log and growing. What happened in a log stays counted after it's gone.
- Its chart shows the living trees and the beetles in the open over the last ten minutes of the forest's own time, each on its own scale, with the droughts and the strippings. It takes a reading each second. Each scale starts at 0 and grows to fit its line. Two strippings that are close in time may share a dot, and the key counts both.

## What the owner has settled

- A log doesn't wait for its young. Those still inside when it rots die with it, and the record counts them. That happens after a clear-cut, since the grown ones stay under the bark while 5,000 beetles are out.
- A forest isn't saved, and "Start a new forest" doesn't ask first.
- Beetles weigh whole numbers, which are those on a tree's card. So a crowding of 50.9 ties with an invitation of 50.1, and the beetle lands.
- The offer to undo ends once a beetle gets in or the log is stripped, or if a seedling takes the tree's room before any time has passed.
- Touches pass through a tree's card to the forest.
- While 5,000 beetles are out, the young in the trees that came up first fly first.
- Two strippings that are close in time may share a dot on the chart, whose key counts both.

## The rules

The rules below are proved, except where one says otherwise. The proofs leave out three things, which are only tested:

- **The controls and the screen:** what's painted under your finger, that each tool, key and button does its job, and that the page shows the forest's own figures and picture.
- **That things go on to happen:** beetles land and bore through, well-fed young fly, and logs rot away.
- **The forest's clock,** and so how long anything takes.

The rules are:

- **Resin is spent in whole units, and never falls below zero.** Every unit that a tree has made is still in its store, or was spent on a beetle.
- **One beetle can't get past a healthy tree, but a crowd can.** Pitching a beetle out costs one to three units, and a living tree that can pay always does. A tree that the page calls healthy has at least three, and so has one that has spent none. With no refill, a crowd gets in exactly when it costs more than the tree has.
- **Nothing breeds in a living tree, and neither age nor drought kills one.** The proof covers a single tree as it ages, in any weather. That the forest as a whole loses trees only to beetles and the axe is only tested.
- **A beetle rejects a trunk exactly when the crowding outweighs the invitation, unless it's too tired to fly on.** That choice is the only way onto a trunk. It only considers a trunk that it's passing and could live in. It weighs the scents there as whole numbers, and lands on a tie. Whether it stops to consider one, and how scent gets there, are only tested.
- **Every beetle in the open is accounted for.** Each one that has been out is still out, got under some bark, or died. None is out twice, none is lost in the air while it can still fly, and at most 5,000 are out at once. Each that gets in adds one mother to the trees, and each that leaves a tree adds one to the swarm.
- **Once a log is stripped, nothing gets into it, is chewed in it or flies out of it, ever.** Any log can be stripped once, and nothing else can be. That kills exactly the young that were growing, stops the mothers and changes no tunnel. Beetles that were boring in drop off unharmed, and none lands on it again. It gives off no scent.
- **Only the last living tree that you felled can be stood up, and only once.** The offer lasts ten seconds by the forest's clock. It ends sooner only if a beetle gets in, the log is stripped, or a seedling takes its room before any time has passed. Felling a dead tree leaves the offer as it was, and a tree that beetles killed never comes back. That a new forest ends the offer is only tested.
- **Undoing brings back that tree, and touches no other.** It stands where it stood, with the size and resin that it had, and the record has one fewer felled. Its log closes if it was open. No tunnel, beetle, scent in the air or reading of the chart changes. A refusal changes nothing.
- **A felling that's undone before any time has passed leaves no trace,** except that an earlier felling can no longer be undone. That's proved when you do nothing in between. With other touches in between, watering included, it's only tested.
- **Where a tree is painted, a touch never goes to a standing tree that isn't,** and a near miss still finds a tree. What's proved goes by the shader's own code, as the CPU runs it. That the GPU paints the same, that the one in front wins and that a log comes first are only tested.
- **The record always balances.** Both of its sums hold, and its trees alive and young growing are those in the forest. Planting a tree, felling a living one and stripping a log each add the right amount. When a log rots, its counts stay, and the young still inside count as lost. That everything else goes on the right line, counted from when the forest was first shown, is only tested.
- **No patch of inner bark feeds two larvae.** Each patch is eaten at most once, and no meal is ever struck out. A bite feeds only the one who takes it, with at most four patches, one of which is where that stretch of tunnel ends. That the others lie along the tunnel is only tested.
- **A larva pupates and flies only after eating 26 patches.** It grows only by its own meals, and none starves that has had 26. So no trunk sends out more than 768 young.
- **Each tunnel is the unbroken path of one occupant, who is at the end of it.** Every occupant has one, and whatever has been chewed stays as it is.
- **Tunnels never cross,** though their edges may brush. Their middle lines stay a twentieth of a patch apart, except where corridors meet in their chamber. No larva passes through an entrance chamber, and nobody enters another's corridor, except where a larva's tunnel opens from its mother's. What's proved is that every two stretches of tunnel pass the program's own check for this. That the check measures correctly is only tested.
- **A peeled log is drawn from its own tunnels and occupants.** Touching a log with any tool but Strip opens that log, and it doesn't rot away while it's open. What's given to be drawn has each of its tunnels in its place and at its width, and each occupant once, at its own stage and size.

These are only tested too:

- Each corridor begins in a chamber, and each larva's tunnel in its own mother's corridor. A lone mother raises nearly all of her young. A packed trunk raises at least a hundred, but fewer for each mother.
- Beetles gather at an invitation, and a full tree sends latecomers to its neighbor while tired ones land on it. A log gives off its scents where beetles weigh it. Logs that lie across each other both draw beetles, and no beetle prefers a tree for having come up first. A crowd overcomes a tree that the same beetles can't one at a time, and watering can save it.
- A forest in which nothing is stripped or undone plays out as it did before: two forests, one of them tended, reach the figures that the earlier program did after three minutes. Over seven minutes, felling and stripping the dead saves trees and thins the swarm.
- The "Undo felling" button shows just while there's a felling to undo, moves no other button, and does what U does. However it goes, its place takes no touch for a second. The offer's ten seconds stop for a pause and quicken with the forest. The tree is drawn upright and green again, and goes on growing.
- The chart has the last ten minutes of both lines, with their droughts and strippings. The record fits a phone 360 pixels wide.
- From 360 pixels wide and 320 high, upright or sideways, by mouse or finger, every button is in view and none overlaps another. For that, the field guide's buttons stay put while it scrolls, no notice shows over it, and a low window shows only the newest notice. It's tested in sixteen windows, with Chromium's emulated touch screen.
- A stripped log is gone after the usual 115 seconds.
- Over four minutes with nobody tending it, neither the trees nor the beetles die out.
- A log doesn't rot away under a beetle that's boring into it. If one did, the swarm would panic. Only the galleries are proved never to panic, and elsewhere an index or a sum that isn't proved safe is checked at run time.
- A tree can be touched wherever it's painted, even as it falls, and each tool acts on the tree that's lit. Pointing at a tunnel names one who chewed there. An open log can't be moved out of view.
- The keys can do all that a mouse can, and those that pan and zoom work wherever the focus is.
- The picture shows trees, logs, beetles, both scents, resin and showers where the forest has them, and the page's figures match it. Each opening log shows its own tunnels, with bare wood between them, and a log that nobody got into shows none. An open log shows its mothers, eggs, larvae, pupae, exit holes and starved young, each in its color, and its tunnels grow as they're watched. A stripped log is pale in the forest, and opens with no bark, the same tunnels and its dead in slate gray. No test looks for shadows, ferns, flowers or streaks of rain. It has only been run on Chromium's software GPU.

## The code

It's all in site/src. rules/ has the three proved rules of the brief, in whole numbers. life/ is the forest, which runs on the CPU at twenty ticks a second, and starts from forest.stet. Its cut.stet says how near two tunnels may come, and tunnels.stet holds them to that. paint/ has the shaders, and starts from picture.stet. There are no images or meshes. world.stet joins the forest to the viewer's touches, picking.stet asks the shaders which tree is under one, and app.stet is the page. The record's counts come from life/tally.stet by way of record.stet, and chart.stet lays out its chart.

The page uses Stet's look, icons, dialog, toasts, tooltips, shortcuts and extra/gestures. It leaves out extra/zoomable, which scales markup, where this canvas has to be redrawn sharply at each zoom. A peeled log isn't a dialog, since it's drawn on the canvas, which a modal dialog would put out of reach. Nor is the record, so that the forest can be tended while it's shown. The "Undo felling" button isn't a toast's, since a toast goes by the clock and waits for the pointer, where the offer goes by the forest's time. It leaves out extra/undo, which would put back a copy of the whole forest, where only one tree should go back. It leaves out extra/data_table, since its counts are two short lists of labels with nothing to sort or filter, and its chart is plain SVG, since this copy of Stet has no part for charts.

## Where the brief was silent

- The first beetle to get through kills the tree. A sapling's bark is too thin to attract any.
- A tired beetle that lands on a full trunk may find no place to begin a corridor, and then dies.
- An occupant steers toward whole bark, and stops if a tunnel is still in its way, which starves a larva that isn't grown. A mother whose way out of a chamber is blocked takes another, or tries for a new chamber, and she lays no egg where its niche would be blocked.
- Water falls at the foot of the tree that's touched, so one whose trunk is hidden is watered by its crown.
- A stripped log's mothers stay where they stopped, and aren't counted among the killed.
- Peeling a log does its brood no harm, and the log doesn't rot while it's open.
