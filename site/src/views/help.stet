// The rules at a glance, and the fuller help behind the question mark.
import icons { Icon }
import widgets/shortcuts
import ../commands { commands }
import ./markings { JottingSign, LapSign, LevelSign, MarkSign, UphillSign }
import ./titled_dialog { TitledDialog }

pub view Legend() {
  <ul class="legend">
    <Entry words="A clue is the height gained by one clockwise lap of its court.">
      <LapSign/>
      <text>"+2"</text>
    </Entry>
    <Entry words="An arrow points uphill. A flight counts +1 that way, and −1 the other.">
      <rect x="-19" y="-14" width="38" height="28" rx="3"/>
      <UphillSign/>
    </Entry>
    <Entry words="A level flight counts 0.">
      <rect x="-19" y="-14" width="38" height="28" rx="3"/>
      <LevelSign/>
    </Entry>
    <Entry words="Every flight descends from a peak."><MarkSign mark={:peak}/></Entry>
    <Entry words="Every flight climbs out of a pit."><MarkSign mark={:pit}/></Entry>
    <Entry words="Drag across courts to lasso them. A lap of the rope gains the sum of the clues inside.">
      <path class="cord" d="M-17 -17H17V1H1V17H-17Z"/>
    </Entry>
    <Entry words="Pencil jots down a slope that a flight can’t have, and shows the two that are left. No flight descends round a +3 court, so each climbs or is level.">
      <rect class="open" x="-19" y="-14" width="38" height="28" rx="3"/>
      <g transform="scale(0.7)"><JottingSign ruled_out={:down}/></g>
    </Entry>
  </ul>
}

view Entry(words: Str, children: view()) {
  <li><svg viewBox="-20 -20 40 40" aria-hidden="true">children()</svg>{words}</li>
}

pub view Help(on.close) {
  <TitledDialog class="help" title="How to play" on.close={on.close()}>
    <p>
      "Set every flight so that every clue and mark holds. Each puzzle has one answer, and needs no guessing."
    </p>
    <div class="halves">
      <div>
        <Legend/>
        <h3>"Pencil"</h3>
        <p>
          "With Pencil on, tap an open flight to rule out uphill one way, uphill the other, level, or nothing. "
          "A drag rules out descending as you go, so drag clockwise round a +3 court. "
          "A lasso then offers any flights that your jottings settle, and shows their slopes in gold."
        </p>
      </div>
      <div>
        <h3>"Mouse or finger"</h3>
        <p>
          "Tap a flight to turn it: uphill one way, uphill the other, level, and open again. "
          "A right click turns it back. Or drag along the walkways, and they climb as you go. "
          "Tap a mark to set its flights, and a court to put it in the lasso or take it out."
        </p>
        <h3>"Links"</h3>
        <p>
          "“Copy a link to this board” is the "
          <Icon name={icons.link}/>
          " button at the top of the page. "
          "Whoever opens the link can play on from your flights and jottings. A solved board’s link gives just the puzzle."
        </p>
        <h3>"Keyboard"</h3>
        <p>
          "Tab to the board, and move with the arrows. Enter taps, and Shift with an arrow drags. "
          "0 levels a flight, and Backspace clears it. With Pencil on, 0 rules out level, and Backspace rubs out a jotting."
        </p>
        <shortcuts.Sheet commands={commands}/>
      </div>
    </div>
  </TitledDialog>
}
