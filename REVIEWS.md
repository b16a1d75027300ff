# Reviews

Bugs 1, 2, 4, 5 and 6 below have since been fixed. The owner has left bug 3 as it is, and README.md has what else they've settled.

## 2027-01-09, of commit 0adba84

Three bugs, all seen in Chromium. Places are pixels of the window. "The start" is the first forest, paused by reduced motion.

### Bugs, worst first

**1. A double click on "Undo felling" fells another tree.**
- Input: at the start, at 800 × 480, choose Fell and click the spruce at (400, 240). Then click "Undo felling" at (584, 392) twice, 150 ms apart.
- Right answer: 0 felled, 89 alive and no button, as in the ticket's second case. Both clicks were meant for the button, whose job is to save a tree from a slip of the axe.
- It did: stood the first tree up, and felled the healthy spruce behind the button. The record has 1 felled and 88 alive. The button is back, so it looks as if nothing had happened.
- A single click does it too, if the offer has just ended. Play after that felling, and the button goes after 4.8 seconds. A click where it was then leaves 2 felled, with no warning.
- Both also happen at 360 × 640, with the spruce at (180, 320) and the button at (330, 540). They need a tree behind the button.

**2. A felling that's undone before any time has passed leaves a trace, if you water in between.**
- Input: at the start, at 800 × 480, choose Fell and click (611, 313). Choose Water and click (619, 348), just beside that trunk. Press U, and play.
- Right answer: the same forest as when that watering is all that you do. README.md says that such a felling "leaves no trace", and the ticket that the forest "plays out exactly as if that tree had never been felled".
- It did: poured the water somewhere else, missing that tree, and then undid the felling without a word. The forests part:

  | | Watering alone | Fell, water, undo |
  |-|-|-|
  | That tree after 20 seconds | Healthy, 253 resin | Under attack, 143 resin |
  | After a minute | 79 trees, 2,667 beetles, 6,255 eggs laid | 80 trees, 2,605 beetles, 6,630 eggs laid |

- Beside 83 of the 89 living trees there's a pixel where felling moves the water. It's rare for the water to miss the tree altogether.

**3. Two strippings a second apart can show as one mark on the chart.**
- Input: at the start, at 800 × 740, press R and play for 7.5 seconds. Pause, press L and "Strip this log". Play for one second, pause, and press L and "Strip this log" again.
- Right answer: two marks, one above the other. README.md says that "the marks of strippings that come together are stacked". They are, if the first wait is 6 seconds.
- It did: drew both at the same height and 0.4 pixels apart, so there's one dot over a key that says "2 strippings".

### For the owner to decide

- README.md's first question still matters. The offer to undo can end well before its ten seconds, and the button just goes, with no word of why. That's what makes the late click in bug 1 likely.
- Young are lost with their logs after a dense planting too, and not only after a clear-cut. With 310 seedlings planted at the start and nothing felled, 13,387 were lost in ten minutes. The record counts them.
- At the start, 17 larvae are still feeding with more than 26 patches eaten, so their story reads like "It has eaten 27 patches, and needs 26."

### Tried, with nothing found

- Four forests, each with 2,500 random touches, undoings, strippings, zooms and window sizes. Nothing panicked, the record balanced, resin added up, no beetle was on a stripped log, no patch was eaten twice and no tunnels crossed.
- Two forests left alone for an hour, the openings of the first 39 forests, and a forest planted as densely as it allows.
- The buttons in nine windows from 360 to 844 pixels wide. At 320, which isn't promised, their panel runs 8 pixels off the edge.
- A two-finger touch, a canceled touch, a right click and a drag that ends on a button.
- Keys while the field guide is open, a double click on "Start a new forest", a hidden tab, a lost GPU and 60 random steps on the page.
- No real GPU or phone was tried.

### What the proofs let through

With these seven slips together in a scratch copy, `stet prove` still proved all 257 claims. None is in the program, and the tests weren't run on them.

- A drought fells living trees.
- Self-seeded trees count as planted.
- The forest's clock runs five times too fast, so that the offer to undo lasts two seconds.
- No beetle ever bores through the bark.
- U and "Undo felling" do nothing.
- Fell cuts down a tree other than the one that's touched.
- The check on tunnels misses two that cross.

## 2027-01-09, second review, of commit 5171908

Three more bugs, all seen in Chromium, in the built site. The code hasn't changed since the first review, so its three still stand. Places and "the start" are as above. The touch screen was Chromium's emulated one.

### Bugs, worst first

**4. A touch on the gold tree's crown fells a healthy tree that isn't drawn there.**
- Input: at the start, at 1280 × 720, choose Fell and click (500, 407). That's gold needles, low on the dying tree, with more gold for 5 pixels all round.
- Right answer: the gold tree falls, and the record has 0 felled and 89 alive. README.md says that "a tree can be touched wherever it's painted". Its exception for trees that overlap doesn't apply, since no other tree is painted there.
- It did: felled the healthy spruce whose tip is below that spot. The record has 1 felled and 88 alive, and the gold tree still stands.
- Zooming in to aim doesn't help. Scroll all the way in at that spot, and the green tip is about 50 pixels away, but the click still fells it.
- A mouse at least lights the wrong tree first. A finger gets no warning: at 390 × 844, tap Fell and then (30, 477).
- It isn't a rare spot. A fifth of what shows of the gold tree acts on a living tree that isn't painted there (291 of 1,460 pixels). Over the whole first screen, about 7% of the trees' pixels go to a standing tree that isn't painted there. Both figures come from running the shader's and the picker's code on the CPU. This may be behind some of the slips that the ticket complains of.

**5. On a phone that's turned sideways, the buttons run off the screen.**
- Input: open the page on a touch screen at 667 × 375.
- Right answer: every button is in view, as it is at 360 pixels wide.
- It did: put "Fast forward" at x = 652 to 696, so that only a sliver of it shows. At 641 to 652 pixels wide none of it does, and a phone has no F key. It's cut off at every width from 641 to 695.

**6. On a touch screen, the record's button covers part of the field guide's.**
- Input: on a touch screen at 360 × 640, tap the foot of the book icon, at (316, 51).
- Right answer: the field guide opens. README.md says that the buttons fit a phone 360 pixels wide.
- It did: opened the forester's record. The guide's button runs from y = 22 to 66, and the record's from 49 to 93. While the record is shown, its amber button hides the foot of the book. They overlap on a tablet too, by 9 pixels at 820 × 1180.

Neither 5 nor 6 happens with a mouse, whose buttons are smaller. No test of the page uses a touch screen.

### For the owner to decide

- A tap on a tree's card goes through to the forest behind it. At the start, on a touch screen at 360 × 640, tap (180, 320), choose Fell and tap the card at (200, 230). That fells a living tree that the card was covering. The style sheet does this on purpose, but README.md doesn't say so, and tapping a card is a natural way to try to put it away.
- While 5,000 beetles are out, the young in the trees that came up first fly first. Fell every living tree at the start and wait 110 seconds. In the first quarter of those trees, 2,571 young have flown and 304 are still inside. In the second, it's 727 and 2,134. Two more forests did the same. So a tree's place in that order largely decides whose young are lost with a rotten log. README.md's "no tree is preferred for having come up first" seems to be only about where beetles land.
- Holding P down switches between pause and play at each repeat of the key, so it may end on either. Someone who holds it to stop the ten seconds may find the forest running.
- At 360 × 640 the record covers more than half of the screen, and all but the top of a tree's card. README.md means the forest to be tended while it's shown.

### Tried, with nothing found

- The site as `stet build` makes it, in real time, with a mouse and with a touch screen. It logged no error.
- U with Caps Lock on, and a tool's digit with Shift, as a French keyboard needs. Shift+U does nothing, and nor does that key on a Russian layout.
- Whether a tooltip or a toast blocks "Undo felling", and whether a tap that fells a tree also presses the button that then appears under it.
- A double click on "Peel". In five widths from 360 to 1280, "Strip this log" never comes up where "Peel" was.
- The field guide, the record and an open log on small touch screens, upright and sideways.
- On the CPU, a forest with 250 seedlings planted and then clear-cut three times in 13 minutes, with a log held open after each. Nothing panicked.
- No real GPU or phone was tried.
