// A page of a field guide, which says what's going on and lists the keys.
import widgets/dialog { Dialog }
import widgets/shortcuts
import ./controls

pub view Guide() {
  <Dialog class="guide" aria-label="Field guide" on.close={controls.run(:guide)}>
    <h2 tabindex="-1" autofocus>"Field guide"</h2>
    <p>
      "A healthy spruce floods each beetle's hole with resin, so one beetle alone is pitched out. But "
      "while it bores it gives off an "
      <b class="invitation">"invitation"</b>
      ". Every failed attempt costs the tree some "
      <b class="resin">"resin"</b>
      ", and a crowd can drain it faster than it refills."
    </p>
    <p>
      "Once they're in, the mothers add a second scent that means "
      <b class="crowding">"no room"</b>
      ". Where that's the stronger, latecomers turn blue and try the trees next door. Only a beetle "
      "that's too tired to fly on lands anyway."
    </p>
    <p>
      "The tree turns gold, then red, and falls. Under its bark each mother has cut a corridor, and "
      "each of her larvae a tunnel of its own. Those that find enough to eat become the next swarm."
    </p>
    <p>
      "Felling a killed tree doesn't stop its young, who start to fly after about 25 seconds. So "
      "foresters also strip the log's bark. That kills every egg, larva and pupa in it, and no beetle "
      "lands on it again. Point at the dead trees to see which have the most young growing, and "
      "open the forester's record to see whether your tending helps."
    </p>
    <p>
      "If you fell a living tree by mistake, you have ten seconds to undo that. It's too late once a "
      "beetle has got into it, or you've stripped it."
    </p>
    <p>"Drag or press the arrows to look around, and scroll, pinch or press + and − to zoom."</p>
    <shortcuts.Sheet commands={controls.commands}/>
    <footer>
      <button
        on.click={
          controls.ask(:new_forest)
          controls.run(:guide)
        }
      >
        "Start a new forest"
      </button>
      <button class="primary" on.click={controls.run(:guide)}>"Close"</button>
    </footer>
  </Dialog>
}
