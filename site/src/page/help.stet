// A few words on what's going on, and the keys.
import icons { Icon }
import widgets/dialog
import widgets/shortcuts
import ./controls

pub view Help() {
  var is_open = false

  <button
    class="ghost icon"
    aria-label="How it works"
    data-tip="How it works"
    on.click={@is_open = true}
  >
    <Icon name={icons.circle_question_mark}/>
  </button>
  if @is_open {
    <dialog.Dialog aria-label="How it works" on.close={@is_open = false}>
      // With the focus on the button, it would open at its end.
      <h2 tabindex="-1" autofocus>"How it works"</h2>
      <p>
        "Copper dissolves from the bars, follows the electric field, and settles on any silver that has a wire. The field crowds onto points, so they grow thick and lumpy while hollows stay bare."
      </p>
      <p>
        "The solution turns pale where its copper is used up, and pale solution rises. The coat is drawn magnified, with a ring for every 10 µm."
      </p>
      <p>
        "For an even coat, put bars all round, draw shields off the tips, lower the voltage and keep the bath moving. Watch the “Arriving now” line flatten, and then strip the coat for a clean try."
      </p>
      <p>
        "“Undo” takes back your last stroke, however long ago it was, and so does Ctrl+Z, or Cmd+Z on a Mac. Outline that it erased or drew over comes back with the coat that it had, and the rest keeps what it has now. There's one step and no redo, and it goes when you strip, hang a pendant, set up an entry or reload."
      </p>
      <p>
        "Each verdict is kept in the notebook, and “Write it down” adds a try at any moment. The clock counts the bath's own seconds while the supply is on. “Hands-on” means that you changed something, stirred or switched the supply back on after it started, so that rig alone may not repeat the result."
      </p>
      <p>
        "A gesture that changes nothing and stirs nothing doesn't count, and the rod only stirs once you've moved it. Hanging a pendant ends any gesture that's under way."
      </p>
      <p>
        "Plating that covers the pendant all over always gets a verdict. A gesture or an undo that takes it from short to covered gets one only if that shape of silver has had none since the clock was zeroed."
      </p>
      <p>
        "“Set up” brings back an entry's rig, voltage and air, and your bests are the notebook's highest verdicts. This browser keeps the notebook and the tank for your next visit, but not the coat."
      </p>
      <p>
        "With a keyboard, tab to the tank. The arrow keys move the tool, and go further with Shift. Tap Space to tap, or hold it to drag."
      </p>
      <shortcuts.Sheet commands={controls.commands}/>
      <button class="primary" on.click={@is_open = false}>"Back to the bath"</button>
    </dialog.Dialog>
  }
}
