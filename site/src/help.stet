import widgets/dialog

pub view Help(on.close) {
  <dialog.Dialog class="help" aria-label="How to play" on.close={on.close()}>
    // The dialog scrolls to whatever has the focus, which would otherwise be Close.
    <h2 tabindex="-1" autofocus>"How to play"</h2>
    <p>
      "You’re Ishbel and Calum, at the two ends of the table. One of your neighbours came up out of the sea."
    </p>
    <ol>
      <li>
        <strong>"Thump"</strong>" with "<kbd>"S"</kbd>" and "<kbd>"↓"</kbd>
        " as the ring closes on your hands. You get one try each beat, and then the cloth is passed exactly one seat."
      </li>
      <li>
        <strong>"Count"</strong>
        " from when the lamp gutters. The thump in the dark is nought, and that’s when the stranger leaves a print. It travels unseen until one of you thumps it up. A missed print dries at the next gutter."
      </li>
      <li>
        <strong>"Point"</strong>
        " with "
        <kbd>"A"</kbd>" "
        <kbd>"D"</kbd>
        " and "
        <kbd>"←"</kbd>" "
        <kbd>"→"</kbd>
        ". A print that comes up on three was left three seats back from whoever found it. Your own two seats count."
      </li>
      <li>
        <strong>"Whisper"</strong>" with "<kbd>"W"</kbd>" and "<kbd>"↑"</kbd>
        ". When you both name the same seat, Eilidh paints over it. She has water for two tries."
      </li>
    </ol>
    <p>
      "Sunwise is clockwise, and a pass widdershins undoes one. If someone changes chairs, wait till they sit, and name their new seat."
    </p>
    <p>
      <strong>"The spring tide"</strong>
      " comes once all six nights are won, and each day offers it. Three strangers take turns to leave the print, through six verses. Naming one uses no water, and their prints stop counting. You earn a pearl for naming all three, one for wasting no wash, and one if you each land two thumps in three."
    </p>
    <p>
      "When you’ve named a visitor and others are still hidden, "<kbd>"N"</kbd>
      " goes on to the next verse as soon as the bar is sung. The beats that are cut don’t count for or against you. It isn’t offered in the last verse, or while you may need the print that’s going round."
    </p>
    <p>
      <kbd>"Esc"</kbd>" pauses, and "<kbd>"Space"</kbd>
      " moves the story on. You can tap the keys on the screen instead, or play alone with a hand for each."
    </p>
    <button class="primary" on.click={on.close()}>"Close"</button>
  </dialog.Dialog>
}
