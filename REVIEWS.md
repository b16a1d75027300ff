# Reviews

## 2027-01-09, of commit 0adba84

Three bugs, all seen in Chromium. Places are pixels of the window. "The start" is the first forest, paused by reduced motion.

### Bugs, worst first

**1. A double click on "Undo felling" fells another tree.**
- Input: at the start, at 800 × 480, choose Fell and click the spruce at (400, 240). Then click "Undo felling" at (584, 392) twice, 150 ms apart.
- Right answer: 0 felled, 89 alive and no button, as in the ticket's second case. Both clicks were meant for the button, whose job is to save a tree from a slip of the axe.
- It did: stood the first tree up, and felled the healthy spruce behind the button. The record has 1 felled and 88 alive. The button is back, so it looks as if nothing had happened.
- A single click does it too, if the offer has just ended. Play after that felling, and the button goes after 4.8 seconds. A click where it was then leaves 2 felled, with no warning.
- Both also happen at 360 × 640, with the spruce at (180, 320) and the button at (330, 540). They need a tree behind the button.

**2. A felling that's undone before any time has passed leaves a trace, if you water in between.**
- Input: at the start, at 800 × 480, choose Fell and click (611, 313). Choose Water and click (619, 348), just beside that trunk. Press U, and play.
- Right answer: the same forest as when that watering is all that you do. README.md says that such a felling "leaves no trace", and the ticket that the forest "plays out exactly as if that tree had never been felled".
- It did: poured the water somewhere else, missing that tree, and then undid the felling without a word. The forests part:

  | | Watering alone | Fell, water, undo |
  |-|-|-|
  | That tree after 20 seconds | Healthy, 253 resin | Under attack, 143 resin |
  | After a minute | 79 trees, 2,667 beetles, 6,255 eggs laid | 80 trees, 2,605 beetles, 6,630 eggs laid |

- Beside 83 of the 89 living trees there's a pixel where felling moves the water. It's rare for the water to miss the tree altogether.

**3. Two strippings a second apart can show as one mark on the chart.**
- Input: at the start, at 800 × 740, press R and play for 7.5 seconds. Pause, press L and "Strip this log". Play for one second, pause, and press L and "Strip this log" again.
- Right answer: two marks, one above the other. README.md says that "the marks of strippings that come together are stacked". They are, if the first wait is 6 seconds.
- It did: drew both at the same height and 0.4 pixels apart, so there's one dot over a key that says "2 strippings".

### For the owner to decide

- README.md's first question still matters. The offer to undo can end well before its ten seconds, and the button just goes, with no word of why. That's what makes the late click in bug 1 likely.
- Young are lost with their logs after a dense planting too, and not only after a clear-cut. With 310 seedlings planted at the start and nothing felled, 13,387 were lost in ten minutes. The record counts them.
- At the start, 17 larvae are still feeding with more than 26 patches eaten, so their story reads like "It has eaten 27 patches, and needs 26."

### Tried, with nothing found

- Four forests, each with 2,500 random touches, undoings, strippings, zooms and window sizes. Nothing panicked, the record balanced, resin added up, no beetle was on a stripped log, no patch was eaten twice and no tunnels crossed.
- Two forests left alone for an hour, the openings of the first 39 forests, and a forest planted as densely as it allows.
- The buttons in nine windows from 360 to 844 pixels wide. At 320, which isn't promised, their panel runs 8 pixels off the edge.
- A two-finger touch, a canceled touch, a right click and a drag that ends on a button.
- Keys while the field guide is open, a double click on "Start a new forest", a hidden tab, a lost GPU and 60 random steps on the page.
- No real GPU or phone was tried.

### What the proofs let through

With these seven slips together in a scratch copy, `stet prove` still proved all 257 claims. None is in the program, and the tests weren't run on them.

- A drought fells living trees.
- Self-seeded trees count as planted.
- The forest's clock runs five times too fast, so that the offer to undo lasts two seconds.
- No beetle ever bores through the bark.
- U and "Undo felling" do nothing.
- Fell cuts down a tree other than the one that's touched.
- The check on tunnels misses two that cross.
