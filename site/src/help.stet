// The dialog that explains the game.
import widgets/dialog { Dialog }
import widgets/shortcuts
import ./dialog_header { DialogHeader }
import ./game { max_homecomings }
import ./keys
import ./stars { Star }
import ./words

pub view Help(on.close) {
  <Dialog class="help" aria-label="How to play" on.close={on.close()}>
    <DialogHeader title="How to play" on.close={on.close()}/>
    <div class="parts">
      <div>
        <p>
          "Everybody has too many zucchini. Empty your basket before {max_homecomings} throws come home."
        </p>
        <ol>
          <li>
            <b>"Drag in the street to aim, "</b>
            "then press Throw. The pin shows where it will stop."
          </li>
          <li>
            <b>"That yard's owner keeps it "</b>
            "if it's the size that they wish for, and they have none yet."
          </li>
          <li>
            <b>"Otherwise they hurl it on "</b>
            "from that spot, always with the angle and strength on their name plate. Small ones fly farthest, and giants love a trampoline."
          </li>
          <li>
            <b>"Anyone who gets the same one twice sends it home, "</b>
            "even if the first time was on an earlier throw. A red eye marks those who have seen it."
          </li>
        </ol>
        <p>
          "Slide the "
          <b>"binoculars"</b>
          " to see what would happen at any spot. That's always free."
        </p>
        <p>
          "A street has "
          <b>"three stars: "</b>
          "{words.list(Star.all.map(star => "“{star.label}”"))}. "
          "Start over doesn't give back the star that a hint costs, though it forgives an Undo."
        </p>
        <p>
          "Leave a street half played, and you'll "
          <b>"pick up where you left off, "</b>
          "with any hint or Undo still counted. Only the last street that you threw on is remembered, until you win it, start it over or undo every throw."
        </p>
        <p>
          "To set a friend a puzzle, press Streets and then "
          <b>"Make a street."</b>
          " The editor says whether it can be won. Save and play, and then Copy link to send it."
        </p>
      </div>
      <shortcuts.Sheet class="wide-only" commands={keys.commands}/>
    </div>
  </Dialog>
}
