// The rules, each with a small picture.
import icons { Icon }
import widgets/dialog
import widgets/shortcuts
import ../commands { commands }
import ../scene/pirogue { Pirogue }
import ../scene/pose { Point, Pose }
import ../session

pub view Help(on.close) {
  <dialog.Dialog class="help light" aria-label="How to play" on.close={on.close()}>
    <header>
      <h2>"How to play"</h2>
      <button class="ghost icon" aria-label="Close" on.click={on.close()}>
        <Icon name={icons.x}/>
      </button>
    </header>
    <p>
      "The boats are coming in, and there's only one crew to meet them. Before each wave, pick one bow or stern to hold. "
      "Pick it again, or press the red button, to let the wave come."
    </p>
    <ol>
      <Rule title="The held boat swings">
        view picture() { <SwingPicture/> }
        "She makes a quarter turn round the rope. If she lies broadside, her free end swings toward the beach. "
        "Otherwise it swings the way the wave leans. If anything is in the block that she'd sweep, she stays put."
      </Rule>
      <Rule title="The others surge and fall back">
        view picture() { <SurgePicture/> }
        "They go forward as many squares as the wave is strong, until they ground or meet something. "
        "Then the backwash drags out any that haven't grounded, by two squares if there's room."
      </Rule>
      <Rule title="More than half grounds a boat">
        view picture() { <GroundPicture/> }
        "With more than half her squares on dry sand, she stays. Bow first in her own place, she's home for good. "
        "Any other way she's stranded, until you swing her off."
      </Rule>
    </ol>
    <p>
      "Land them all before the tide runs out. To let a wave run, hold a boat that's home. "
      "Par is the fewest waves that it can be done in, and earns three stars. One wave more earns two. "
      "The tide's last three waves, which are paler and have a dashed edge, are beyond par."
    </p>
    <h3 class="topic">"Undo and Redo"</h3>
    <p>
      "Undo takes back a wave, and keeps it ahead for Redo. Playing that same hold by hand keeps the rest ahead, "
      "and any other hold drops them. Restart drops them too, and can itself be undone."
    </p>
    <h3 class="topic">"The lookout"</h3>
    <p>
      "Switch the lookout on to be told whether par is still in reach, what the best is if it's gone, "
      "or that the boats can't all be landed. It never says which end to hold. "
      "From a lost game, Go back undoes to the latest position that can be won, "
      "and otherwise to the latest with par in reach. "
      "It's switched off when you come back to a game that's had no help so far."
    </p>
    <h3 class="topic">"Pennants"</h3>
    <p>
      "Win in par with no help, and you earn a pennant, which is never lost. "
      "A hint is help, and so is the lookout's word anywhere but at the start. "
      "Undo doesn't clear that, but Restart does. Help never costs you a star."
    </p>
    <details>
      <summary>"Keyboard"</summary>
      <shortcuts.Sheet commands={commands(session.bay.boats.size)}/>
    </details>
  </dialog.Dialog>
}

view Rule(title: Str, picture: view(), children: view()) {
  <li>
    <svg viewBox="0 0 300 400" aria-hidden="true">
      <rect class="sea" width="300" height="400"/>
      picture()
    </svg>
    <div><h3>{title}</h3><p>children()</p></div>
  </li>
}

fn pointing(x: F64, y: F64, degrees: F64) -> Pose { Pose { stern: Point { x, y }, degrees } }

view SwingPicture() {
  <g opacity="0.45"><Pirogue number={0} length={3} at={pointing(50.0, 100.0, 0.0)}/></g>
  <Pirogue number={0} length={3} at={pointing(50.0, 100.0, 90.0)}/>
  <path class="arrow" d="M 255 150 Q 245 295 110 305 m 22 -22 l -22 22 l 24 18"/>
  <circle class="pivot" cx="50" cy="100" r="16"/>
}

view SurgePicture() {
  <Pirogue number={2} length={2} at={pointing(100.0, 50.0, 0.0)}/>
  <path class="arrow" d="M 110 105 V 360 m -22 -22 l 22 22 l 22 -22"/>
  <path class="arrow back" d="M 195 360 V 190 m -22 22 l 22 -22 l 22 22"/>
}

view GroundPicture() {
  <rect class="sand" y="200" width="300" height="200"/>
  <Pirogue number={0} length={3} at={pointing(80.0, 150.0, 90.0)}/>
  <Pirogue number={1} length={2} at={pointing(220.0, 150.0, 90.0)}/>
  <path class="arrow back" d="M 220 88 V 22 m -22 22 l 22 -22 l 22 22"/>
}
