# Engravers Under the Bark

This is a spruce forest to watch and to tend, drawn in the browser by WebGPU. It shows how a few thousand bark beetles overcome trees that none of them could alone, and lets you find out whether a forester can help.

A beetle that bores into a tree gives off an amber invitation. The tree floods the hole with resin, but a crowd can drain that faster than it refills. Once they're in, a blue scent of crowding sends latecomers on to the neighbors. The tree turns gold and red, and falls, and the larvae under its bark become the next swarm. Droughts and rain come and go, the gaps seed themselves, and more beetles blow in when there are few.

## Try it

You need Stet, and a browser that has WebGPU. Run this in the project's folder:

    stet run

1. Open http://127.0.0.1:8080, and click "Pause" at the bottom straight away. One tree, near the middle, is turning gold because beetles have killed it.
2. Click "Peel". A fallen log opens, and pointing at a tunnel tells you who chewed it. Click "Back to the forest".
3. Click "Fell", and then the gold tree. Click "Play", wait two seconds for the tree to land, and click "Pause".
4. Click "Strip", and point at the new log. Its card says how many young are growing in it, which is a few hundred. Click the log to strip it.
5. Press R for the forester's record. Those young are under "Killed by stripping". "Felled" is still 0, since it was the beetles that killed that tree.

## The controls

- **Look** shows a tree's card, which has its resin and the two scents at its trunk. A dead tree's card counts its young.
- **Plant** adds a spruce. Close neighbors compete for water, and so make less resin.
- **Water** quickens a tree's resin, and washes off beetles and scent.
- **Fell** cuts a tree down. It then has no defense, and draws beetles. "Undo felling", or U, takes back a slip of the axe.
- **Strip** takes the bark off a fallen log.

Drag or press the arrows to pan, and scroll, pinch or press + and − to zoom. Shift and the arrows aim a ring in place of the pointer, and T touches what's under it. The chart button at the top does what R does, and `?` opens a field guide that lists the keys. If your device asks for reduced motion, the forest starts paused.

## The rules

Each subject below has up to three lists.

- What's **proved** holds for every input. `stet prove` checks it.
- What's **only tested** holds in the cases that were tried. `stet test` runs those, which takes about a quarter of an hour. For one subject, name its file, as in `stet test site/src/page_tests/undoing.tests`.
- **Choices and limits** say how it's meant to be, and promise no check.

A rule that's marked *(settled)* is one that the owner has decided.

No proof covers the controls or the screen, or the forest's clock, and so how long anything takes. Nor does one say that things go on to happen, such as that beetles land and bore through, that well-fed young fly or that logs rot. All of that is only tested. Only the galleries are proved never to panic, and elsewhere an index or a sum that isn't proved safe is checked at run time.

### Trees

**Proved**
- Resin is spent in whole units, and never falls below zero. Every unit that a tree has made is still in its store, or was spent on a beetle.
- One beetle can't get past a healthy tree. Pitching a beetle out costs one to three units, and a living tree that can pay always does. A tree that the page calls healthy has at least three, and so has one that has spent none.
- With no refill, a crowd gets in exactly when it costs more than the tree has.
- The first beetle to get through kills the tree, and nothing breeds in a living one.
- No single tree dies as it ages, even in a drought.

**Only tested**
- The forest as a whole loses trees only to beetles and the axe.
- A crowd overcomes a tree that the same beetles can't one at a time, and watering can save it.
- A sapling's bark is too thin to attract beetles.
- A log that's left closed rots away 115 seconds after it falls, stripped or not. It never goes from under a beetle that's boring into it, which would make the swarm panic.
- Over four minutes with nobody tending it, neither the trees nor the beetles die out.

**Choices and limits**
- A forest isn't saved, and "Start a new forest" doesn't ask first *(settled)*.

### Beetles

**Proved**
- A beetle rejects a trunk exactly when the crowding outweighs the invitation, unless it's too tired to fly on. That choice is the only way onto a trunk, and a beetle only considers one that it's passing and could live in.
- It weighs the scents as whole numbers. So a crowding of 50.9 ties with an invitation of 50.1, and on a tie the beetle lands *(settled)*.
- Each beetle that has been out is still out, got under some bark, or died. None is out twice, none is lost in the air while it can still fly, and at most 5,000 are out at once.
- Each that gets in adds one mother to the trees, and each that leaves a tree adds one to the swarm.

**Only tested**
- Beetles stop to consider trunks, and the numbers that they weigh are those on a tree's card. A log gives off its scents where they weigh it.
- Beetles gather at an invitation, and a full tree sends latecomers to its neighbor while tired ones land on it.
- Logs that lie across each other both draw beetles, and no beetle prefers a tree for having come up first.

**Choices and limits**
- A tired beetle that lands on a full trunk may find no place to begin a corridor, and then dies.
- While 5,000 beetles are out, grown young wait under the bark, and those in the trees that came up first fly first *(settled)*.
- A log doesn't wait for its young. Those still inside when it rots die with it, as many do after a clear-cut *(settled)*.

### Under the bark

**Proved**
- No patch of inner bark feeds two larvae. Each patch is eaten at most once, and no meal is ever struck out. A bite feeds only the one who takes it, with at most four patches, one of which is where that stretch of tunnel ends.
- A larva pupates and flies only after eating 26 patches, so no trunk sends out more than 768 young. It grows only by its own meals, and none starves that has had 26.
- Each tunnel is the unbroken path of one occupant, who is at the end of it. Every occupant has one, and whatever has been chewed stays as it is.
- By the program's own check, tunnels never cross, though their edges may brush. Their middle lines stay a twentieth of a patch apart, except where corridors meet in their chamber. No larva passes through an entrance chamber, and nobody enters another's corridor, except where a larva's tunnel opens from its mother's.
- Touching a log with any tool but Strip peels it open, and it doesn't rot while it's open.
- What's given to be drawn is that log's own. It has each tunnel in its place and at its width, and each occupant once, at its own stage and size.

**Only tested**
- The check on crossing measures correctly, and a bite's other patches lie along the tunnel.
- Each corridor begins in a chamber, and each larva's tunnel in its own mother's corridor.
- A lone mother raises nearly all of her young. A packed trunk raises at least a hundred, but fewer for each mother.
- Pointing at a tunnel names one who chewed there, and an open log can't be moved out of view.

**Choices and limits**
- An occupant steers toward whole bark, and stops if a tunnel is still in its way, which starves a larva that isn't grown.
- A mother whose way out of a chamber is blocked takes another, or tries for a new chamber. She lays no egg where its niche would be blocked.
- Peeling a log does its brood no harm.

### Stripping

**Proved**
- Any fallen log can be stripped once, and nothing else can be. An open log stays open.
- Stripping kills exactly the eggs, larvae and pupae, and changes no tunnel. Young that had flown or starved keep that fate. The mothers stop where they are, and aren't counted among the killed.
- Beetles that were boring in drop off unharmed, and none lands on the log again, however tired.
- A stripped log gives off neither scent. Nothing gets into it, is chewed in it or flies out of it, ever.

**Only tested**
- It acts at once, even while paused, and the scent that's already in the air fades as usual.
- Only its button strips an open log, since a touch there points at a tunnel.
- Over seven minutes, felling and stripping the dead saves trees and thins the swarm.

### Undoing a felling

**Proved**
- Only the last living tree that you felled can be stood up, and only once. Felling a dead tree is never undone, and leaves the offer as it was. A tree that beetles killed never comes back.
- The offer lasts ten seconds by the forest's clock. Within one forest it ends sooner only if a beetle gets in, the log is stripped, or a seedling takes the tree's room before any time has passed *(settled)*.
- The tree stands where it stood, with the size and the resin that it had, and stops smelling of fresh wood. The record counts it as alive, and no longer as felled.
- Its log closes at once if it was open, and any other stays open. No other tree, tunnel, beetle, scent in the air or reading of the chart changes, so whatever else you did meanwhile stays done.
- When there's nothing to undo, asking changes nothing.
- A felling that's undone before any time has passed, with nothing done in between, leaves no trace, except that an earlier felling can no longer be undone.

**Only tested**
- It leaves no trace with other touches in between, too. For that, until time passes, water falls just where it would with a felled tree standing, whether or not you go on to undo.
- Undoing acts at once, with any tool and even while paused. The tree is drawn upright and green again and goes on growing, its scent fades from the air, and beetles that are still boring into it meet its resin.
- The ten seconds stop for a pause and quicken with the forest, and a new forest ends the offer.
- The button does what U does, shows just while there's a felling to undo, and moves no other button. When there's none, U says so.
- For one real second after the button goes, for whatever reason and even while paused, a click or a tap where it was does nothing. Touches elsewhere act at once. The keys and dragging work as usual, and so does the button if another felling brings it back.

### Which tree a touch finds

**Proved**
- Where a tree is painted, a touch never goes to a standing tree that isn't. This goes by the shader's own code, as the CPU runs it.
- A near miss on bare ground still finds a tree.

**Only tested**
- A log comes before any tree, even one that stands in front of it, and even if the touch is a near miss of the log.
- Otherwise it's the tree that the GPU shows there, at any zoom and even as it falls. Through the gaps in a crown, that may be one behind it. A near miss of two trees finds the one in front.
- Each tool acts on the tree that's lit. Water falls at its foot, so a tree whose trunk is hidden is watered by its crown.

**Choices and limits**
- At the ragged edge of a crown, either tree may be found. That's within about a pixel of the edge, and in a notch where bare ground shows, which counts as a near miss.
- Touches pass through a tree's card to the forest *(settled)*.

### The forester's record

**Proved**
- Trees at the start, planted and self-seeded equal those killed by beetles, felled and alive. Every tree counts once, saplings included.
- Young at the start and eggs laid equal those flown, starved, killed by stripping, lost with a rotten log and growing.
- Its trees alive and young growing are those in the forest. Planting a tree, felling a living one and stripping a log each add the right amount.
- When a log rots, what happened in it stays counted, and the young still inside count as lost.

**Only tested**
- Everything else goes on the right line, so a dead tree counts by what killed it. Counting begins when a forest is first shown, and a new forest starts a new record.
- The chart shows the living trees and the beetles in the open over the last ten minutes of the forest's time, with the droughts and the strippings. It takes a reading each second. Each line has its own scale, which starts at 0 and grows to fit.

**Choices and limits**
- Two strippings that are close in time may share a dot on the chart, whose key counts both *(settled)*.

### The screen

**Only tested**
- Each tool, key and button does its job, and the page's figures are the forest's own. The keys can do all that a mouse can, and those that pan and zoom work wherever the focus is.
- The picture shows trees, logs, beetles, both scents, resin and showers where the forest has them.
- An open log shows its tunnels with bare wood between them, and they grow as they're watched. A log that nobody got into shows none. Mothers, eggs, larvae, pupae, exit holes and starved young each have their color.
- A stripped log is pale in the forest, and opens with no bark, the same tunnels and its dead in slate gray.
- From 360 pixels wide and 320 high, upright or sideways, by mouse or finger, every button is in view and none overlaps another. For that, the field guide's buttons stay put while it scrolls, no notice shows over it, and a low window shows only the newest notice. The record fits that width too.

**Choices and limits**
- The page has only been tried in Chromium, with its software GPU and its emulated touch screen, and the buttons in sixteen windows. No test looks for shadows, ferns, flowers or streaks of rain.

## The code

It's all in site/src, apart from site/style.css.

- rules/ has the three proved rules of the brief, in whole numbers.
- life/ is the forest, which runs on the CPU at twenty ticks a second. Start from forest.stet, and see tree.stet for the stages of a tree's life. cut.stet says how near two tunnels may come, and tunnels.stet holds them to that.
- paint/ has the shaders, and starts from picture.stet. There are no images or meshes.
- world.stet joins the forest to the viewer's touches, and picking.stet asks the shaders which tree is under one.
- app.stet is the page, controls.stet hears the keys and the pointer, and late_click.stet guards the place of "Undo felling".
- The record's counts come from life/tally.stet by way of record.stet, and chart.stet lays out its chart.
- A file's tests are beside it, and page_tests/ has those of the page, by subject. They share the helpers in life/forest_helpers.tests, world_helpers.tests and page_tests/helpers.tests.

Spec functions, figures that a claim spells out, life/survey.tests, the `Notebook` in record.tests and `painted_at` in world.tests are independent checks. Keep each apart from the code that it checks.

The page uses Stet's look, icons, dialog, toasts, tooltips, shortcuts and extra/gestures. It leaves out these parts:

- extra/zoomable scales markup, but this canvas has to be redrawn sharply at each zoom.
- A modal dialog would put the canvas out of reach, so neither a peeled log nor the record is one.
- A toast goes by the clock and waits for the pointer, so it can't hold "Undo felling", which goes by the forest's time.
- extra/undo would put back a copy of the whole forest, where only one tree should go back.
- extra/data_table has nothing to sort or filter in the record's two short lists. The chart is plain SVG, since this copy of Stet has no part for charts.
