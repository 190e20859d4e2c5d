// The sheet that explains the page.
import widgets/dialog
import widgets/shortcuts

import ../state/keyboard
import ../state/place

pub view Help() {
  <dialog.Dialog class="help" aria-label="How it works" on.close={place.close_help()}>
    <h2 tabindex="-1" autofocus>"How it works"</h2>
    <ol>
      <li>
        <b>"Listen. "</b>
        "Each fader is a gene, and plays one voice. On every beat, the cables push it one notch up "
        "or down. Once the whole mix repeats by itself, the creature is adult, and that's its song."
      </li>
      <li>
        <b>"Touch. "</b>
        "Press a fader to hold it still, or drag it. When its lamp is lit, a hold of four beats "
        "tips the creature into another song. You can pause, rewind and try again."
      </li>
      <li>
        <b>"Tend. "</b>
        "Keep adults in the nest, and feed them. They rest only when nothing is playing, and they "
        "hear the desk even if you mute it. Neglect silences them, but never harms them."
      </li>
      <li>
        <b>"Cross. "</b>
        "Two fed and rested adults can lay an egg. It inherits their cables, and none of your touches."
      </li>
      <li>
        <b>"Compose. "</b>
        "On the Stage, make a piece and give up to six creatures a row each. Switch bars and voices "
        "on and off, or drag across the bars. A creature starts its song afresh with each run of "
        "bars. Pieces are saved as you go, and download as sound for free."
      </li>
      <li>
        <b>"Perform. "</b>
        "Play starts from the playhead, if every singer has the food and rest that its row needs. "
        "That's enough to leave it 10% of each after its last bar. You can edit as it plays, but it "
        "stops if that leaves anyone short. A shorter part or a faster tempo needs less."
      </li>
      <li>
        <b>"Loop. "</b>
        "With Loop on, a piece goes back to beat 1 after its last beat, and plays on until you stop "
        "it, or a singer lacks what another time round needs. A download is still once through."
      </li>
    </ol>
    <h3 class="caps">"Keys"</h3>
    <p>
      "Hold " <kbd>"1"</kbd> " to " <kbd>"8"</kbd> " to hold the faders. "
      <kbd>"↑"</kbd> " and " <kbd>"↓"</kbd> " move the one that has the focus."
    </p>
    <shortcuts.Sheet commands={keyboard.at_the_desk}/>
    <h3 class="caps">"Keys on the Stage"</h3>
    <p>
      <kbd>"←"</kbd> " and " <kbd>"→"</kbd> " go along a row's bars, and " <kbd>"Space"</kbd>
      " switches one. Hold " <kbd>"Shift"</kbd> " as you go, to make the next bars like it."
    </p>
    <shortcuts.Sheet commands={keyboard.stage_only}/>
    <footer><button class="primary" on.click={place.close_help()}>"Close"</button></footer>
  </dialog.Dialog>
}
