import icons { Icon }
import widgets/dialog
import widgets/shortcuts

import ./dial { Dial }
import ./keys

pub view Help(on.close) {
  <dialog.Dialog class="help" aria-label="How to play" on.close={on.close()}>
    <header>
      <h2>"How to play"</h2>
      <button class="ghost icon" aria-label="Close" on.click={on.close()}>
        <Icon name={icons.x}/>
      </button>
    </header>
    <p>
      "Each stitch should have six more worked into it, like petals. With fewer, the fabric cups, and "
      "with more, it ruffles. This piece is pressed flat and too fuzzy to count, but an arrow that's "
      "carried clockwise around a stitch gives it away:"
    </p>
    <div class="specimens">
      <Specimen kind="cup" petals={5} caption="A cup turns it with the walk"/>
      <Specimen kind="regular" petals={6} caption="A regular stitch doesn't turn it"/>
      <Specimen kind="ruffle" petals={7} caption="A ruffle turns it against the walk"/>
    </div>
    <Steps/>
    <h3>"Choosing a loop"</h3>
    <Choosing/>
    <h3>"Taking a move back"</h3>
    <p>
      <b>"Undo"</b> ", or " <shortcuts.KeyCaps keys={keys.undo_command.keys}/>
      ", takes back your latest change to the pins, the crosses or the waiting loop, and then the one "
      "before. It's free. It can't take back a walk or anything before that, the relaxing, or the star "
      "that a suggestion cost."
    </p>
    <details>
      <summary>"Keys, while the chart has the focus"</summary>
      <shortcuts.Sheet commands={keys.commands}/>
    </details>
  </dialog.Dialog>
}

view Specimen(kind: Literal, petals: Int, caption: Str) {
  <figure>
    <svg class="flower {kind}" viewBox="-50 -50 100 100" role="img" aria-label="{petals} petals">
      for petal in 0..petals {
        <path d="M0 -4 C-30 -58 30 -58 0 -4 V-36" transform="rotate({360 * petal / petals})"/>
      }
    </svg>
    <Dial sixths={F64(6 - petals)}/>
    <figcaption>{caption}</figcaption>
  </figure>
}

view Steps() {
  <ol>
    <li>
      <b>"Drag a loop, and send the beetle."</b>
      " Each groove costs a step, so round loops are the best value. A loop that crosses itself is "
      "refused, and costs nothing. The dull border is always regular."
    </li>
    <li>
      <b>"Read the arrow."</b>
      " It adds up all that's inside, in sixths of a turn, so a cup and a ruffle can cancel out. "
      "Clockwise counts as plus, and walking the other way flips the sign."
    </li>
    <li>
      <b>"Tap a stitch to pin it."</b>
      " Tap again for another kind of pin, a cross or nothing. Pins are free."
    </li>
    <li>
      <b>"Relax the fabric."</b>
      " You get one try. There's a star for being right, a second for being sure, and a third for "
      "keeping to par as well, with no suggestion."
    </li>
  </ol>
}

view Choosing() {
  <ul>
    <li>
      <b>"Look at the forecast."</b>
      " It shows each turn that your loop could give, and in how many of the arrangements that still "
      "fit. Even bars mean that any answer rules out a lot, and one tall bar that you'll probably "
      "learn little. It's free, and ignores your pins and crosses."
    </li>
    <li>
      <b>"A loop with only one turn teaches nothing,"</b>
      " so you're asked before the beetle walks it."
    </li>
    <li>
      <b>"Ask for a suggestion"</b>
      " when no loop is waiting, by the button or the S key. Reshape it, clear it or send it. A game "
      "in which one has been shown earns two stars at most."
    </li>
    <li>
      <b>"Look back in the notebook."</b>
      " Each entry says how many arrangements fitted before and after it, and whether it taught "
      "nothing. Once the game is over, it also says what was really inside."
    </li>
  </ul>
}
